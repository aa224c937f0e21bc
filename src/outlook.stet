// Finds the questions that others hide. The join checks each entry against the tree, where nothing
// that's held is to be seen. Here each is checked against all that the tree could become, and a
// fault is asked about if it's there whichever accounts are taken. The rules are the join's, and
// are in faults.stet.
import ./clan { BranchId }
import ./docket { Docket, Finding, Problem, Question }
import ./faults { Places }
import ./keepers { Keepers }
import ./lineage
import ./readings { agreed }
import ./tree { Entry, Family, Id, Tree }

// The accounts that a person could be printed with, starting with those that are returned, and the
// branches that they could be in.
data Prospect { accounts: List<Entry>, homes: List<BranchId?> }

type Outlook {
  docket: read Docket,
  tree: read Tree,
  keepers: read Keepers,
  prospects: Map<Id, Prospect> = Map(),  // Anyone else will stay as they are in the tree.
  found: List<Finding> = [],
  // The positions of the questions about each person, with those found after the docket's.
  asked: Map<Id, List<Size>> = Map(),
}

// The tree has to be up to date with the docket.
pub fn hidden_questions(
  docket: Docket,
  tree: Tree,
  keepers: Keepers,
  everyone: [Id],
) -> List<Finding> {
  if docket.held.is_empty() { return [] }

  var outlook = Outlook { docket, tree, keepers }
  for at, question in docket.questions {
    for id in question.about { outlook.asked.get_or_insert(id, []).push(at) }
  }

  for id, _ in docket.held {
    outlook.prospects[id] = Prospect {
      accounts: docket.printable_accounts(id),
      homes: [keepers.home(id)],
    }
  }

  (clear, tangled) = lineage.parents_first(everyone, id => outlook.possible_parents(id))
  outlook.find_homes(tangled)
  outlook.check_cycles(tangled)
  order = clear + tangled
  for id in order { outlook.check_person(id) }
  outlook.check_birth_order(order)
  outlook.found
}

// ## What each person could become

// Those in a person's prospect, or else their one entry in the tree.
fn Outlook.foreseen_accounts(self, id: Id) -> [Entry] {
  if @prospects.get(id) is some(prospect) { return prospect.accounts }
  at = @tree.positions.get(id) else return []
  @tree.entries[at..at + 1]
}

// Someone who's in question may end with any account. Anyone else is taken as returned.
fn Outlook.accounts_to_check(self, id: Id) -> [Entry] {
  if @asked.has(id) { @foreseen_accounts(id) } else { @foreseen_accounts(id).first_items(1) }
}

fn Outlook.possible_parents(self, id: Id) -> List<Id> {
  accounts = @accounts_to_check(id)
  if accounts is [only] { return only.parents() }
  accounts.filter_map(entry => entry.parent).sorted()
    + accounts.filter_map(entry => entry.adopted_by).sorted()
}

fn Outlook.sure_parents(self, id: Id) -> List<Id> {
  accounts = @accounts_to_check(id)
  first = accounts.first() else return []
  first.parents().filter(parent => accounts.all(entry => entry.parents().has(parent))).sorted()
}

// Someone who's asked to correct their generation may well do so.
fn Outlook.generations(self, id: Id) -> List<Int> {
  var generations = @foreseen_accounts(id).map(entry => Int(entry.generation))
  for problem in @problems(id) {
    if problem is :wrong_generation(child, parent) and child.id == id {
      generations.extend(
        @foreseen_accounts(parent.id).filter_map(above => above.generation.checked_add(1))
      )
    }
  }

  generations
}

Outlook is Family {
  fn first_account(self, id: Id) -> read Entry? { @foreseen_accounts(id).first() }
  fn may_also_be_in(self, id: Id, generation: Int) -> Bool { @generations(id).has(generation) }
}

fn Outlook.homes(self, id: Id) -> List<BranchId?> {
  if @prospects.get(id) is some(prospect) { prospect.homes } else { [@keepers.home(id)] }
}

fn Outlook.prospect(self, id: Id, take accounts: List<Entry>) -> Prospect {
  var homes = Set<BranchId?>()
  for above in Set.of(accounts.map(entry => entry.listed_under())) {
    for home in if above is some(parent) { @homes(parent) } else { [none] } {
      homes.add(@keepers.home_below(id, home))
    }
  }

  Prospect { accounts, homes: if homes.is_empty() { [none] } else { homes.keys() } }
}

// Nobody on a cycle comes after both parents, so their branches are worked out from the heads down.
fn Outlook.find_homes(edit self, tangled: [Id]) {
  (order, _) = lineage.parents_first(tangled, id => {
    is_head = @keepers.home_below(id, none) is not none
    if is_head {
      []
    } else {
      @accounts_to_check(id).filter_map(entry => entry.listed_under())
    }
  })

  for id in order { @prospects[id] = @prospect(id, @foreseen_accounts(id)) }
}

// ## The questions

fn Outlook.question(self, at: Size) -> read Question {
  @docket.questions.get(at) else @found[at - @docket.questions.size].question
}

fn Outlook.problems(self, id: Id) -> List<Problem> {
  if @asked.get(id) is some(positions) { positions.map(at => @question(at).problem) } else { [] }
}

fn Outlook.ask(edit self, problem: Problem, about: [Id]) {
  var homes = Set<BranchId>()
  for id in about {
    accounts = @docket.printable_accounts(id)
    for parent in accounts.flat_map(entry => entry.parents()) {
      homes.extend(@homes(parent).filter_map(home => home))
    }

    @asked.get_or_insert(id, []).push(@docket.questions.size + @found.size)
    @prospects[id] = @prospect(id, accounts)
  }

  question = Question { problem, about, stand_ins: :future_homes(homes.keys().sorted()) }
  @found.push(Finding { question })
}

fn Outlook.check_cycles(edit self, tangled: [Id]) {
  for group in lineage.cycles(tangled, id => @sure_parents(id)) {
    if not group.any(id => @problems(id).has(:own_ancestor)) { @ask(:own_ancestor, group) }
  }
}

// Works out a person's prospect from their parents', and asks about any fault in their own entry.
fn Outlook.check_person(edit self, id: Id) {
  is_held = @prospects.has(id)
  if not is_held and not @possible_parents(id).any(parent => @prospects.has(parent)) { return }

  // A change that some outcome would put in question may yet be withdrawn.
  accounts = copy @accounts_to_check(id)
  is_sure = @asked.has(id) or accounts.all(entry => @is_sure_to_pass(entry))
  prospect = @prospect(id, if is_sure { accounts } else { @foreseen_accounts(id) })
  if is_held or prospect.homes != @homes(id) { @prospects[id] = prospect }

  // Unless it's disputed, a change has to answer for its own faults, though the old entry has none.
  is_agreed = agreed(@docket.readings.of(id)) is not none
  @check_accounts(id, if is_agreed { accounts.first_items(1) } else { accounts })
}

fn Outlook.is_sure_to_pass(self, entry: Entry) -> Bool {
  if @misfit(entry) is not none or not @silences(entry).all(silent => silent.is_empty()) {
    return false
  }

  above = entry.listed_under() else return true
  @generations(above).all(generation => generation == entry.generation - 1)
}

// Asks about a fault that all of these accounts have, unless the person has one to mend already.
fn Outlook.check_accounts(edit self, id: Id, accounts: [Entry]) {
  if accounts.is_empty() or @problems(id).any(problem => problem.finds_fault_with(id)) { return }
  if accounts.any(entry => @misfit(entry) is none) { return @check_confirmed(id, accounts) }

  // Miscounts are one fault, and if any of them puts the parent in question, that one is asked.
  misfits = accounts.filter_map(entry => @misfit(entry))
  is_one_fault = misfits.all(misfit => misfit is :wrong_generation(_, _))
    or misfits.all(misfit => misfit == misfits[0])
  questions = misfits.map(misfit => (misfit, faults.people_in(@docket.clan, id, misfit)))
  if is_one_fault and questions.max_by(each => each.1.size) is some((misfit, about)) {
    @ask(misfit, about)
  }
}

fn Outlook.misfit(self, entry: Entry) -> Problem? { faults.misfit(@docket.clan, self, entry) }

fn Outlook.check_confirmed(edit self, id: Id, accounts: [Entry]) {
  var silent = @silences(accounts[0])[0]
  for problem in @problems(id) {
    match problem {
      :perhaps_one_person | :lost_adoption(_) => return  // These are asked in its place.
      :unconfirmed(asked) => silent.retain(branch => not asked.has(branch))
      else => {}
    }
  }

  for entry in accounts {
    if silent.is_empty() { return }
    for lacking in @silences(entry) { silent.retain(branch => lacking.has(branch)) }
  }

  if not silent.is_empty() { @ask(:unconfirmed(silent), [id]) }
}

// For each way that its parents could be placed, the branches whose word an entry would lack.
fn Outlook.silences(self, entry: Entry) -> List<List<BranchId>> {
  before = @docket.clan.baseline.get(entry.id)
  if before == entry { return [[]] }

  var placings: List<Map<Id, BranchId>> = [Map()]
  for parent in entry.parents() {
    placings = @homes(parent).flat_map(home => placings.map(earlier => {
      var homes = copy earlier
      if home is some(branch) { homes[parent] = branch }
      homes
    }))
  }

  placings.map(homes => {
    faults.silent_among(@keepers.needed_given(homes, entry, before), @docket.readings, entry.id)
  })
}

// Only someone whose accounts all give them one place is sure to take it.
fn Outlook.check_birth_order(edit self, order: [Id]) {
  var places = Places()
  for id in order {
    accounts = @accounts_to_check(id)
    first = accounts.first() else continue
    if accounts.all(entry => entry.parent == first.parent and entry.order == first.order) {
      places.add(first)
    }
  }

  for place in places.shared() {
    if not @foreseen_accounts(place.parent).is_empty() { @check_place(place.children.sorted()) }
  }
}

// There's one question for each place, and none if it's shared only by ids that may be one person.
fn Outlook.check_place(edit self, ids: [Id]) {
  positions = ids.flat_map(id => @asked.get(id) else [])
  for at, shared in positions.group_by(at => at) {
    is_enough = @question(at).problem is :same_birth_order | :perhaps_one_person
    if is_enough and shared.size == ids.size { return }
  }

  at = positions.first_where(at => @question(at).problem is :same_birth_order)
    else return @ask(:same_birth_order, ids)
  about = Set.of(@question(at).about + ids).keys().sorted()
  @found.push(Finding { question: Question { problem: :same_birth_order, about }, replaces: at })
}
