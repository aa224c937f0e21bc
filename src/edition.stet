// The book as it would be printed now, and what still stands in its way.
import ./clan { BranchId }
import ./docket { Docket, Question, StandIns }
import ./keepers { Keepers }
import ./tree { Entry, Id, Tree }

pub data Edition { tree: Tree, keepers: Keepers, docket: Docket }

pub type Standing =
  | ruled
  | new
  | corrected
  | confirmed
  | carried_over          // No branch that can speak for them has listed them.
  | held(question: Size)  // They're carried over while this question is open.

// How a person in the tree came to be printed as they are.
pub fn Edition.standing(self, id: Str) -> Standing {
  if @docket.held.get(id) is some(question) { return :held(question) }
  if @docket.clan.rulings.has(id) { return :ruled }
  if not @docket.clan.baseline.has(id) { return :new }
  if @docket.is_changed(id) { return :corrected }

  keepers = @keepers.of(id)
  is_vouched_for =
    @docket.readings.of(id).any(said => keepers.is_empty() or keepers.has(said.branch))
  if is_vouched_for { :confirmed } else { :carried_over }
}

// The branches able to settle a question: those that list the people in it, those that these people
// or their parents belong to, and those whose word it's waiting for.
pub fn Edition.addressees(self, question: Question) -> List<BranchId> {
  claim if question.problem is :unconfirmed(silent) {
    every branch in silent { result.has(branch) }
  }

  claim every id in question.about {
    every branch: BranchId {
      if @has_a_stake(branch, id) { result.has(branch) }
    }
  }

  claim if question.problem is :perhaps_one_person {
    every id in question.about {
      every said in @docket.readings.of(id) { result.has(said.branch) }
    }
  }

  claim if question.problem is :lost_adoption(merged) {
    every said in @docket.readings.of(merged) {
      every branch: BranchId {
        if said.branch == branch or @is_home_to_a_parent(branch, said.entry) { result.has(branch) }
      }
    }
  }

  Set.of(@stakeholders(question) + @needed_for_problem(question)).keys().sorted()
}

// The branches of the people in a question, and of the parents in each account that it shows.
fn Edition.stakeholders(self, question: Question) -> List<BranchId> {
  claim every id in question.about {
    every branch: BranchId {
      if @has_a_stake(branch, id) { result.has(branch) }
    }
  }

  claim if question.problem is :lost_adoption(merged) {
    every said in @docket.readings.of(merged) {
      every branch: BranchId {
        if @is_home_to_a_parent(branch, said.entry) { result.has(branch) }
      }
    }
  }

  shown = @docket.accounts_shown_in(question)
  question.about.flat_map(id => @home_and_listers(id))
    + @homes_of_parents(shown)
    + @stand_ins(question.stand_ins, shown)
}

// The branches that some kinds of problem also need.
fn Edition.needed_for_problem(self, question: Question) -> List<BranchId> {
  match question.problem {
    :unconfirmed(silent) => silent
    // Even an overruled entry can make a namesake, and only its branch can withdraw it.
    :perhaps_one_person => @listers_of_any(question.about)
    :lost_adoption(merged) => @docket.readings.listers(merged)
    else => []
  }
}

// The branch that this person is in, and those that list them, unless they're ruled on.
fn Edition.home_and_listers(self, id: Id) -> List<BranchId> {
  claim if @keepers.home(id) is some(home) { result.has(home) }
  claim every said in @docket.readings.of(id) {
    result.has(said.branch) or @docket.clan.rulings.has(id)
  }

  var branches = @docket.listers_unless_ruled(id)
  if @keepers.home(id) is some(home) { branches.push(home) }
  branches
}

// A shared ancestor has no home, so a slip about one of their children isn't sent to the whole
// clan.
fn Edition.homes_of_parents(self, entries: [Entry]) -> List<BranchId> {
  claim every entry in entries {
    every branch: BranchId {
      if @is_home_to_a_parent(branch, entry) { result.has(branch) }
    }
  }

  entries.flat_map(entry => entry.parents().filter_map(id => @keepers.home(id)))
}

// Who is asked on behalf of these entries' parents, if they're held out of the tree.
fn Edition.stand_ins(self, choice: StandIns, entries: [Entry]) -> List<BranchId> {
  match choice {
    :whoever_lists_them => entries
      .flat_map(entry => entry.parents())
      .filter(id => not @tree.has(id))
      .flat_map(id => @docket.listers_unless_ruled(id))
    :future_homes(homes) => homes
  }
}

fn Edition.listers_of_any(self, ids: [Id]) -> List<BranchId> {
  claim every id in ids {
    every said in @docket.readings.of(id) { result.has(said.branch) }
  }

  ids.flat_map(id => @docket.readings.listers(id))
}

// The branches that would be reminded of a question.
pub fn Edition.owing_an_answer(self) -> Set<BranchId> {
  Set.of(
    @docket.questions.flat_map(
      question => @addressees(question).filter(branch => question.is_due_from(branch))
    )
  )
}

// A question that a branch isn't asked, and those of its people who are held back with it.
pub data Delay { question: Question, people: List<Id> }

// The delays of each branch that has any. Its people are those that it has or lists.
pub fn Edition.delays(self) -> Map<BranchId, List<Delay>> {
  var delays = Map<BranchId, List<Delay>>()
  for at, waiting in @docket.waiting() {
    question = @docket.questions[at]
    asked = @addressees(question)
    var by_branch = Map<BranchId, List<Id>>()
    for id in waiting {
      for branch in Set.of(@home_and_listers(id)) {
        if not asked.has(branch) { by_branch.get_or_insert(branch, []).push(id) }
      }
    }

    for branch, people in by_branch {
      delays.get_or_insert(branch, []).push(Delay { question, people })
    }
  }

  delays
}

// Whether a branch lists this person, or is home to them, or to either parent by any account. A
// ruling takes the place of every listing and account.
spec fn Edition.has_a_stake(self, branch: BranchId, id: Id) -> Bool {
  if @docket.clan.rulings.get(id) is some(ruling) {
    return @is_home_to(branch, id)
      or (ruling.verdict is :print(entry) and @is_home_to_a_parent(branch, entry))
  }

  @is_home_to(branch, id)
    or (@docket.clan.old_edition.get(id) is some(before) and @is_home_to_a_parent(branch, before))
    or any said in @docket.readings.of(id) {
      said.branch == branch or @is_home_to_a_parent(branch, said.entry)
    }
}

spec fn Edition.is_home_to_a_parent(self, branch: BranchId, entry: Entry) -> Bool {
  (entry.parent is some(parent) and @is_home_to(branch, parent))
    or (entry.adopted_by is some(adopter) and @is_home_to(branch, adopter))
}

spec fn Edition.is_home_to(self, branch: BranchId, id: Id) -> Bool {
  @tree.has(id) and @keepers.home(id) == branch
}
