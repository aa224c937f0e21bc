// The rules that the returned entries have to meet, each written once.
//
// Two modules apply them. The join has one account of each person, in a tree. The outlook has all
// the accounts that a held person could end with, and asks only about a fault that they all have.
import ./clan { Clan }
import ./docket { Docket, Problem }
import ./tree { Entry, Family, Id, misfit_in }

// Why an entry won't go below its parents in this family.
pub fn misfit<F: Family>(clan: Clan, family: F, entry: Entry) -> Problem? {
  if entry.parents().first_where(id => clan.has_struck(id)) is some(parent) {
    return :struck_parent(parent)
  }

  match try misfit_in(family, entry, may_be_founder: entry.id == clan.founder().id) {
    :already_listed => panic("only a tree refuses a second entry")
    :no_birth_parent => :no_birth_parent
    :adopted_by_birth_parent => :adopted_by_birth_parent
    :parent_missing(parent) => :unknown_parent(parent)
    :wrong_generation(under) =>
      :wrong_generation(entry, family.first_account(under) else panic("the parent was found"))
  }
}

// Whom to ask about this person's misfit. If a miscounted child stands as in the old edition, it's
// the parent's generation that was changed.
pub fn people_in(clan: Clan, id: Id, misfit: Problem) -> List<Id> {
  :wrong_generation(child, parent) = misfit else return [id]
  stands_as_before = clan.baseline.get(id) is some(before)
    and before.generation == child.generation
    and before.listed_under() == parent.id
  if stands_as_before { [parent.id, id] } else { [id] }
}
