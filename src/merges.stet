// Which merges would lose an adoption. A merged person is printed with the second id's entry alone,
// so it has to have any adoption that a return gives to the first.
import ./docket { Docket }
import ./tree { Entry, Id }

// The first and second id of each, in the rulings' order. A ruling on the second id settles the
// matter. If he's in dispute, one account that has the adoption is enough for now.
pub fn losing_an_adoption(docket: Docket) -> List<(Id, Id)> {
  claim every first, ruling in docket.clan.rulings {
    if ruling.merged_into is some(second) and would_lose(docket, first, second) {
      result.has((first, second))
    }
  }

  docket.clan.rulings.filter_map((first, ruling) => {
    second = try ruling.merged_into
    if would_lose(docket, first, second) { (first, second) } else { none }
  })
}

fn would_lose(docket: Docket, first: Id, second: Id) -> Bool {
  adoptions = docket.readings.of(first).filter(said => said.entry.adopted_by is not none)
  if adoptions.is_empty() or docket.clan.rulings.has(second) { return false }
  if docket.held.has(second) {
    return not docket.accounts(second).any(entry => adoptions.all(said => keeps(entry, said.entry)))
  }

  entry = docket.entry(second) else return true
  not adoptions.all(said => keeps(entry, said.entry))
}

fn keeps(entry: Entry, adopted: Entry) -> Bool {
  entry.adopted_by == adopted.adopted_by
    and (adopted.parent is none or entry.parent == adopted.parent)
}
