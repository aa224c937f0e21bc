// The open questions, and the people who are held back until they're settled. A held person keeps
// the old edition's entry, or stays out of the tree if they're new. Nobody whom the editors have
// ruled on is held.
//
// An account of a person is an entry that a return, the old edition or a ruling gives for them. A
// lister of theirs is a branch whose return has one.
import ./clan { BranchId, Clan }
import ./readings { Readings, Returns, agreed }
import ./rulings { Ruling }
import ./tree { Entry, Id, Tree }

pub type Problem =
  | disagreement
  | no_birth_parent
  | adopted_by_birth_parent
  | unknown_parent(Id)
  | struck_parent(Id)
  | wrong_generation(child: Entry, parent: Entry)
  | own_ancestor
  | same_birth_order
  | perhaps_one_person
  | lost_adoption(merged: Id)  // The question is about the id that this one is merged into.
  | unconfirmed(silent: List<BranchId>)

// Whether a question about this person, with this problem, finds fault with their own entry.
pub fn Problem.finds_fault_with(self, id: Id) -> Bool {
  match self {
    :wrong_generation(child, _) => child.id == id
    :no_birth_parent
      | :adopted_by_birth_parent
      | :unknown_parent(_)
      | :struck_parent(_)
      | :own_ancestor => true
    :disagreement | :same_birth_order | :perhaps_one_person | :lost_adoption(_) | :unconfirmed(_) =>
      false
  }
}

pub data Question { problem: Problem, about: List<Id>, stand_ins: StandIns = :whoever_lists_them }

// A question goes to the branches of its people's parents. A parent who's held out of the tree has
// no branch there, so these are asked in its place.
pub type StandIns =
  | whoever_lists_them
  | future_homes(List<BranchId>)  // The branches that the outlook finds the parents could be in.

// A question that another hid. It may be an earlier one, with more people in it.
pub data Finding { question: Question, replaces: Size? = none }

// Whether a branch that's asked this owes an answer. One that has given its word isn't reminded of
// another's silence.
pub fn Question.is_due_from(self, branch: BranchId) -> Bool {
  @problem is not :unconfirmed(silent) or silent.has(branch)
}

pub type Docket {
  pub readonly clan: Clan,
  pub readonly readings: Readings,
  pub readonly questions: List<Question> = [],
  // For each held person, the position of the question that they're waiting on.
  pub readonly held: Map<Id, Size> = Map(),
  // For each who only waits, whose being held is the cause. A cause comes before those who wait.
  causes: Map<Id, Id> = Map(),
}
  claim every _, question in @held { question < @questions.size }
  claim every id, _ in @held { not @clan.rulings.has(id) }
  claim every id, _ in @causes { @held.has(id) }
  // Everyone whom the returns differ on is held, or has been ruled on.
  claim every id, said in @readings.by_person {
    agreed(said) is not none or @held.has(id) or @clan.rulings.has(id)
  }

// It starts with a question about each person whom the returns differ on.
pub fn Docket.new(clan: Clan, replies: Returns) -> Docket {
  all = Readings(replies, clan.rulings)
  disputed = all.by_person.keys()
    .filter(id => agreed(all.of(id)) is none and not clan.rulings.has(id))
    .sorted()
  var questions = List<Question>(), held = Map<Id, Size>()
  for at, id in disputed {
    invariant every done in disputed[..at] { held.has(done) }
    invariant every _, question in held { question < questions.size }

    held[id] = questions.size
    questions.push(Question { problem: :disagreement, about: [id] })
  }

  Docket { clan, readings: all, questions, held }
}

// Everyone whom the baseline or a return lists, sorted so that no return comes first.
pub fn Docket.everyone(self) -> List<Id> {
  claim every id: Id {
    if @clan.baseline.has(id) or @readings.by_person.has(id) { result.has(id) }
  }

  newcomers = @readings.by_person.keys().filter(id => not @clan.baseline.has(id))
  (@clan.baseline.entries.map(entry => entry.id) + newcomers).sorted()
}

// Each different account in the returns or the old edition, even if it's overruled.
pub fn Docket.all_accounts(self, id: Str) -> List<Entry> {
  claim every reading in @readings.of(id) { result.has(reading.entry) }
  claim if @clan.old_edition.get(id) is some(before) { result.has(before) }

  var accounts = Set.of(@readings.of(id).map(reading => reading.entry))
  if @clan.old_edition.get(id) is some(before) { accounts.add(before) }
  accounts.keys()
}

// The accounts that could yet be printed for this person. A ruling leaves no choice.
pub fn Docket.printable_accounts(self, id: Str) -> List<Entry> {
  claim every entry: Entry {
    if @could_print(id, entry) { result.has(entry) }
  }

  ruling = @clan.rulings.get(id) else return @all_accounts(id)
  if ruling.verdict is :print(entry) { [entry] } else { [] }
}

pub spec fn Docket.could_print(self, id: Str, entry: Entry) -> Bool {
  if @clan.rulings.get(id) is some(ruling) { return ruling.verdict == :print(entry) }
  @clan.old_edition.get(id) == entry or any said in @readings.of(id) { said.entry == entry }
}

// The accounts that a question lays side by side.
pub fn Docket.accounts_shown_in(self, question: Question) -> List<Entry> {
  claim every id in question.about {
    every entry: Entry {
      if @could_print(id, entry) { result.has(entry) }
    }
  }

  claim if question.problem is :lost_adoption(merged) {
    every said in @readings.of(merged) { result.has(said.entry) }
  }

  accounts = question.about.flat_map(id => @printable_accounts(id))
  if question.problem is :lost_adoption(merged) {
    @all_accounts(merged) + accounts
  } else {
    accounts
  }
}

// Each account that differs from the ruling on this person.
pub fn Docket.overruled_accounts(self, id: Str, ruling: Ruling) -> List<Entry> {
  claim every said in @readings.of(id) { said.entry == ruling.entry() or result.has(said.entry) }
  claim if @clan.old_edition.get(id) is some(before) {
    before == ruling.entry() or result.has(before)
  }

  @all_accounts(id).filter(entry => entry != ruling.entry())
}

// For each branch, the ids on which a ruling overrules its return, in the rulings' order.
pub fn Docket.overruled_by_branch(self) -> Map<BranchId, List<Id>> {
  var ids = Map<BranchId, List<Id>>()
  for id, ruling in @clan.rulings {
    differing = @readings.of(id).filter(said => said.entry != ruling.entry())
    for branch in Set.of(differing.map(said => said.branch)) {
      ids.get_or_insert(branch, []).push(id)
    }
  }

  ids
}

// The branches that list this person. It's empty if they're ruled on, since that's settled.
pub fn Docket.listers_unless_ruled(self, id: Str) -> List<BranchId> {
  if @clan.rulings.has(id) { [] } else { @readings.listers(id) }
}

// Whether this is the baseline's entry, or else the one that all who list the person agree on.
pub spec fn Docket.is_on_record(self, entry: Entry) -> Bool {
  @clan.baseline.get(entry.id) == entry or agreed(@readings.of(entry.id)) == entry
}

// The entry to print for this person, as the questions stand.
pub fn Docket.entry(self, id: Id) -> read Entry? {
  claim result == @clan.baseline.get(id)
    or every reading in @readings.of(id) { result == reading.entry }
  claim if @clan.baseline.has(id) { result is not none }
  claim if result is some(entry) { entry.id == id and @is_on_record(entry) }

  is_up_to_the_returns = not @held.has(id) and not @clan.rulings.has(id)
  if is_up_to_the_returns and agreed(@readings.of(id)) is some(entry) { return entry }
  try @clan.baseline.get(id)
}

// Whether the entry to print is new, or differs from the baseline's.
pub fn Docket.is_changed(self, id: Str) -> Bool {
  entry = @entry(id) else return false
  before = @clan.baseline.get(id) else return true
  entry != before
}

// For a question's position, those who are held back with it, though it isn't about them.
pub fn Docket.waiting(self) -> Map<Size, List<Id>> {
  ids = @held.keys().filter(id => not @questions[@held[id]].about.has(id))
  ids.sorted().group_by(id => @held[id])
}

// Whether everyone who was held in an earlier docket is still held.
pub spec fn Docket.still_holds(self, earlier: Docket) -> Bool {
  every id: Id {
    if earlier.held.has(id) { @held.has(id) }
  }
}

pub fn Docket.ask(edit self, problem: Problem, about: [Id]) {
  claim @still_holds(old self) and every id in about { @held.has(id) or @clan.rulings.has(id) }

  for id in about {
    if not @held.has(id) and not @clan.rulings.has(id) { @held[id] = @questions.size }
  }

  @questions.push(Question { problem, about })
}

// Like `ask`, unless the fault may only follow from someone's being held. Then the changes wait on
// the question about that `cause`, so that one mistake doesn't raise one about every descendant.
pub fn Docket.report(edit self, problem: Problem, about: [Id], cause: Id?) {
  claim @still_holds(old self)

  other = cause else return @ask(problem, about)
  question = @held[other]
  for id in about {
    if @is_changed(id) {
      @held[id] = question
      @causes[id] = other
    }
  }
}

// Someone who was only waiting is now held for the question about them, and so is whoever waits
// with them.
pub fn Docket.ask_hidden(edit self, found: [Finding]) {
  claim @still_holds(old self)

  var moved = Set<Id>()
  for finding in found {
    at = finding.replaces else @questions.size
    if finding.replaces is not none {
      @questions[at] = finding.question
    } else {
      @questions.push(finding.question)
    }

    for id in finding.question.about {
      is_free = not @held.has(id) or @causes.has(id)
      if is_free and not @clan.rulings.has(id) and moved.add(id) { @held[id] = at }
    }
  }

  @causes.retain((id, _) => not moved.has(id))
  for id, cause in @causes { @held[id] = @held[cause] }
}

// The first of these people who is held, and has an account that would mend a fault.
pub fn Docket.find_cause(self, suspects: [Id], would_mend: fn(Entry) -> Bool) -> Id? {
  try suspects.first_where(id => @held.has(id) and @printable_accounts(id).any(would_mend))
}
