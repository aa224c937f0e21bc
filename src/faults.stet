// The four rules that the returned entries have to meet, each written once:
// - An entry fits below its parents (`misfit`).
// - A change has the word of each branch that Keepers needs for it (`silent_among`).
// - Nobody is their own ancestor (`lineage.cycles`).
// - No two children share a place in the birth order (`Places`).
//
// Two modules apply them. The join has one account of each person, in a tree. The outlook has all
// the accounts that a held person could end with, and asks only about a fault that they all have.
// So a rule is changed here alone, but a new one has to be applied in both, or another question
// could hide it. Both ask about an entry's fit before its confirmation.
import ./clan { BranchId, Clan }
import ./docket { Problem }
import ./readings { Readings }
import ./tree { Entry, Family, Id, misfit_in }

// Why an entry won't go below its parents in this family.
pub fn misfit<F: Family>(clan: Clan, family: F, entry: Entry) -> Problem? {
  // No entry that's read with the merges has a merged parent, so this one is struck.
  if entry.parents().first_where(id => clan.is_ruled_out(id)) is some(parent) {
    return :struck_parent(parent)
  }

  match try misfit_in(family, entry, may_be_founder: entry.id == clan.founder().id) {
    :already_listed => panic("only a tree refuses a second entry")
    :no_birth_parent => :no_birth_parent
    :adopted_by_birth_parent => :adopted_by_birth_parent
    :parent_missing(parent) => :unknown_parent(parent)
    :wrong_generation(under) =>
      :wrong_generation(entry, family.first_account(under) else panic("the parent was found"))
  }
}

// Whom to ask about this person's misfit. If a miscounted child stands as in the old edition, it's
// the parent's generation that was changed.
pub fn people_in(clan: Clan, id: Id, misfit: Problem) -> List<Id> {
  :wrong_generation(child, parent) = misfit else return [id]
  stands_as_before = clan.baseline.get(id) is some(before)
    and before.generation == child.generation
    and before.listed_under() == parent.id
  if stands_as_before { [parent.id, id] } else { [id] }
}

// Those of the needed branches whose returns don't list this person.
pub fn silent_among(needed: [BranchId], readings: Readings, id: Id) -> List<BranchId> {
  said = readings.of(id)
  needed.filter(branch => not said.any(reading => reading.branch == branch))
}

// The children who have each place in a birth parent's order. A child who was adopted away still
// has theirs.
pub type Places { children: Map<(Id, Int), List<Id>> = Map() }

pub fn Places.new() -> Places { Places {} }

pub fn Places.add(edit self, entry: Entry) {
  @children.get_or_insert((entry.parent else return, entry.order), []).push(entry.id)
}

pub data SharedPlace { parent: Id, order: Int, children: List<Id> }

// The places that more than one child has, in the order in which they were first taken.
pub fn Places.shared(self) -> List<SharedPlace> {
  claim if result.is_empty() {
    every one: Entry, other: Entry {
      if @has(one) and @has(other) and one.parent is not none {
        one.id == other.id or one.parent != other.parent or one.order != other.order
      }
    }
  }

  @children.filter_map(((parent, order), children) => {
    if children.size > 1 { SharedPlace { parent, order, children } } else { none }
  })
}

// Whether this entry has its place here. The founder needs none.
pub spec fn Places.has(self, entry: Entry) -> Bool {
  parent = entry.parent else return true
  @children.get((parent, entry.order)) is some(ids) and ids.has(entry.id)
}
