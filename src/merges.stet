// Which merges would lose an adoption. A merged person is printed with the second id's entry alone,
// so it has to have any adoption that a return gives to the first.
import ./clan { BranchId }
import ./docket { Docket }
import ./readings { agreed }
import ./tree { Entry, Id, Tree }

// Asks one question for each, in the rulings' order. Call it before any other question but the
// disputes.
pub fn ask_about_adoptions(edit docket: Docket) {
  claim guards_adoptions(docket)

  losing = docket.clan.rulings.keys().filter(first => would_lose(docket, first))
  spec at_first = docket
  for at, first in losing {
    invariant docket.still_holds(at_first)
    invariant every done in losing[..at] { is_guarded(docket, done) }

    second = docket.clan.merged_into(first) else panic("only a merge loses an adoption")
    docket.ask(:lost_adoption(first), [second])
  }
}

// A ruling on the second id settles the matter. If he's in dispute, one account that has the
// adoption is enough for now.
fn would_lose(docket: Docket, first: Id) -> Bool {
  claim result or is_guarded(docket, first)

  second = docket.clan.merged_into(first) else return false
  adoptions = docket.readings.of(first).filter(said => said.entry.adopted_by is not none)
  if adoptions.is_empty() or docket.clan.rulings.has(second) { return false }
  if docket.held.has(second) {
    return not docket.all_accounts(second)
      .any(entry => adoptions.all(said => keeps(entry, said.entry)))
  }

  entry = docket.entry(second) else return true
  not adoptions.all(said => keeps(entry, said.entry))
}

fn keeps(entry: Entry, adopted: Entry) -> Bool {
  entry.adopted_by == adopted.adopted_by
    and (adopted.parent is none or entry.parent == adopted.parent)
}

// ## What's proved of them

pub spec fn guards_adoptions(docket: Docket) -> Bool {
  every first, _ in docket.clan.rulings { is_guarded(docket, first) }
}

// Whether the id that this one is merged into is held, or ruled on, or has each of its adoptions.
spec fn is_guarded(docket: Docket, first: Id) -> Bool {
  second = docket.clan.rulings.get(first)?.merged_into() else return true
  if docket.held.has(second) or docket.clan.rulings.has(second) { return true }
  every said in docket.readings.of(first) {
    if said.entry.adopted_by is not none {
      if agreed(docket.readings.of(second)) is some(entry) {
        has_the_adoption(entry, said.entry)
      } else {
        has_the_adoption(docket.clan.baseline.get(second), said.entry)
      }
    }
  }
}

// Whether an adoption that's returned under a merged id is in the tree under the second id, unless
// that one is held or ruled on.
pub spec fn keeps_its_adoption(docket: Docket, tree: Tree, said: Entry) -> Bool {
  second = docket.clan.rulings.get(said.id)?.merged_into() else return true
  said.adopted_by is none
    or docket.held.has(second)
    or docket.clan.rulings.has(second)
    or has_the_adoption(tree.get(second), said)
}

spec fn has_the_adoption(printed: Entry?, said: Entry) -> Bool {
  printed is some(entry)
    and entry.adopted_by == said.adopted_by
    and (said.parent is none or entry.parent == said.parent)
}

pub proof fn no_adoption_is_dropped(docket: Docket, tree: Tree, branch: BranchId, said: Entry) {
  require guards_adoptions(docket), docket.readings.has(branch, said)
  require every id: Id { docket.entry(id) == tree.get(id) }

  claim keeps_its_adoption(docket, tree, said)
}
