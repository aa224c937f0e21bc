// The book as it would be printed now, and what still stands in its way.
import ./clan { BranchId }
import ./docket { Docket, Question }
import ./keepers { Keepers }
import ./tree { Tree }

pub data Edition { tree: Tree, keepers: Keepers, docket: Docket }

pub type Standing =
  | new
  | corrected
  | confirmed
  | carried_over          // No branch that can speak for them has listed them.
  | held(question: Size)  // They're carried over while this question is open.

// How a person in the tree came to be printed as they are.
pub fn Edition.standing(self, id: Str) -> Standing {
  if @docket.held.get(id) is some(question) { return :held(question) }
  if not @docket.old_edition.has(id) { return :new }
  if @docket.is_changed(id) { return :corrected }

  keepers = @keepers.of(id)
  is_vouched_for =
    @docket.readings.of(id).any(said => keepers.is_empty() or keepers.has(said.branch))
  if is_vouched_for { :confirmed } else { :carried_over }
}

// The branches able to settle a question: those that list the people in it, those that these people
// or their parents belong to, and those whose word it's waiting for.
pub fn Edition.addressees(self, question: Question) -> List<BranchId> {
  var branches = Set<BranchId>()
  if question.problem is :unconfirmed(silent) { branches.extend(silent) }
  for id in question.about {
    branches.extend(@docket.readings.witnesses(id) + @own_branches(id))
    for entry in @docket.versions(id) {
      for parent in entry.parents() { branches.extend(@own_branches(parent)) }
    }
  }

  branches.keys().sorted()
}

// A shared ancestor has no branch of their own, so a slip about one of their children isn't sent
// to the whole clan. Someone who's held out of the tree belongs to whoever lists them.
fn Edition.own_branches(self, id: Str) -> List<BranchId> {
  if not @tree.has(id) { return @docket.readings.witnesses(id) }
  if @keepers.home(id) is some(branch) { [branch] } else { [] }
}
