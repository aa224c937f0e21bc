// The open questions, and the people who are held back until they're settled. A held person keeps
// the old edition's entry, or stays out of the tree if they're new.
import ./clan { BranchId, Clan }
import ./readings { Readings, Returns, agreed }
import ./tree { Entry, Id, Tree }

pub type Problem =
  | disagreement
  | no_birth_parent
  | adopted_by_birth_parent
  | unknown_parent(Id)
  | wrong_generation(child: Entry, parent: Entry)
  | own_ancestor
  | same_birth_order
  | perhaps_one_person
  | unconfirmed(silent: List<BranchId>)

pub data Question { problem: Problem, about: List<Id> }

// Whether a branch that's asked this owes an answer. One that has given its word isn't reminded of
// another's silence.
pub fn Question.is_due_from(self, branch: BranchId) -> Bool {
  @problem is not :unconfirmed(silent) or silent.has(branch)
}

pub type Docket {
  pub readonly old_edition: Tree,
  pub readonly readings: Readings,
  pub readonly questions: List<Question> = [],
  // For each held person, the position of the question that they're waiting on.
  pub readonly held: Map<Id, Size> = Map(),
}
  claim every _, question in @held { question < @questions.size }
  // Everyone whom the returns differ on is held.
  claim every id, said in @readings.by_person { agreed(said) is not none or @held.has(id) }

// It starts with a question about each person whom the returns differ on.
pub fn Docket.new(clan: Clan, replies: Returns) -> Docket {
  all = Readings(replies)
  disputed = all.by_person.keys().filter(id => agreed(all.of(id)) is none).sorted()
  var questions = List<Question>(), held = Map<Id, Size>()
  for at, id in disputed {
    invariant every done in disputed[..at] { held.has(done) }
    invariant every _, question in held { question < questions.size }

    held[id] = questions.size
    questions.push(Question { problem: :disagreement, about: [id] })
  }

  Docket { old_edition: clan.old_edition, readings: all, questions, held }
}

// Everyone whom the old edition or a return lists, sorted so that no return comes first.
pub fn Docket.everyone(self) -> List<Id> {
  claim every id: Id {
    if @old_edition.has(id) or @readings.by_person.has(id) { result.has(id) }
  }

  newcomers = @readings.by_person.keys().filter(id => not @old_edition.has(id))
  (@old_edition.entries.map(entry => entry.id) + newcomers).sorted()
}

// Each different entry that the returns or the old edition have for this person.
pub fn Docket.versions(self, id: Str) -> List<Entry> {
  claim every reading in @readings.of(id) { result.has(reading.entry) }
  claim if @old_edition.get(id) is some(before) { result.has(before) }

  var versions = Set.of(@readings.of(id).map(reading => reading.entry))
  if @old_edition.get(id) is some(before) { versions.add(before) }
  versions.keys()
}

// Whether this is the old edition's entry, or else the one that all who list the person agree on.
pub spec fn Docket.is_on_record(self, entry: Entry) -> Bool {
  @old_edition.get(entry.id) == entry or agreed(@readings.of(entry.id)) == entry
}

// The entry to print for this person, as the questions stand.
pub fn Docket.entry(self, id: Str) -> Entry? {
  claim result == @old_edition.get(id)
    or every reading in @readings.of(id) { result == reading.entry }
  claim if @old_edition.has(id) { result is not none }
  claim if result is some(entry) { entry.id == id and @is_on_record(entry) }

  if not @held.has(id) and agreed(@readings.of(id)) is some(entry) { return entry }
  try @old_edition.get(id)
}

// Whether the entry to print is new, or differs from the old edition's.
pub fn Docket.is_changed(self, id: Str) -> Bool {
  entry = @entry(id) else return false
  before = @old_edition.get(id) else return true
  entry != before
}

// For a question's position, those who are held back with it, though it isn't about them.
pub fn Docket.waiting(self) -> Map<Size, List<Id>> {
  ids = @held.keys().filter(id => not @questions[@held[id]].about.has(id))
  ids.sorted().group_by(id => @held[id])
}

// Whether everyone who was held in an earlier docket is still held.
pub spec fn Docket.still_holds(self, earlier: Docket) -> Bool {
  every id: Id {
    if earlier.held.has(id) { @held.has(id) }
  }
}

pub fn Docket.ask(edit self, problem: Problem, about: [Id]) {
  claim @still_holds(old self) and every id in about { @held.has(id) }

  for id in about {
    if not @held.has(id) { @held[id] = @questions.size }
  }

  @questions.push(Question { problem, about })
}

// Like `ask`, unless the fault may only follow from someone's being held. Then the changes wait on
// the question about that `cause`, so that one mistake doesn't raise one about every descendant.
pub fn Docket.report(edit self, problem: Problem, about: [Id], cause: Id?) {
  claim @still_holds(old self)

  question = @held[cause else return @ask(problem, about)]
  for id in about {
    if @is_changed(id) { @held[id] = question }
  }
}

// The first of these people who is held, and has a version that would mend a fault.
pub fn Docket.find_cause(self, suspects: [Id], would_mend: fn(Entry) -> Bool) -> Id? {
  try suspects.first_where(id => @held.has(id) and @versions(id).any(would_mend))
}
