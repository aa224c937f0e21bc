// Which faults are there however the open questions end, found the slow way: by writing out every
// ending as a plain list of people. It shares nothing with the join.
import ./clan { Clan }
import ./docket { Question }
import ./model
import ./readings { Returns }
import ./tree { Entry, Id }

pub type Fault =
  | misfit(Id, why: Text)
  | needs_word(Id, branch: Text)
  | same_place(Id, Id)
  | cycle(List<Id>)

// One entry for everyone whom any source lists.
pub type Ending = Map<Id, Entry>

const max_endings = 64

// The faults that no choice of accounts for the people in question would mend, and nor would
// putting right a generation that's in question. It's none if there are too many choices to try.
pub fn lasting_faults(
  clan: Clan,
  returns: Returns,
  questions: [Question],
  held: Set<Id>,
) -> List<Fault>? {
  in_question = Set.of(questions.flat_map(question => question.about))
  accounts = clan.baseline.entries + returns.values().flat_map(listed => listed)
  var corrections = List<Entry>()
  for question in questions {
    :wrong_generation(child, parent) = question.problem else continue
    for above in accounts.filter(
      entry => entry.id == parent.id and not clan.rulings.has(child.id)
    ) {
      corrections.push(Entry { ..child, generation: above.generation + 1 })
    }
  }

  // Someone who waits is taken as returned, unless some ending would put their entry in question.
  var shaky = Set<Id>()
  loop {
    endings = try all_endings(clan, returns, in_question.union(shaky), corrections)
    faults = endings.map(ending => faults_in(clan, returns, ending))
    more = faults
      .flat_map(found => found.filter(fault => fault is not :same_place(_, _)))
      .flat_map(fault => people_in(fault))
      .filter(id => held.has(id) and not in_question.has(id) and not shaky.has(id))
    if not more.is_empty() {
      shaky.extend(more)
      continue
    }

    // Giving up a change that's only waiting is no way to mend its own fault.
    return faults[0].filter(fault => every at in 0..endings.size {
      faults[at].has(fault)
        or people_in(fault).any(id => shaky.has(id) and endings[at][id] != endings[0][id])
    })
  }
}

fn people_in(fault: Fault) -> List<Id> {
  match fault {
    :misfit(id, _) | :needs_word(id, _) => [id]
    :same_place(one, other) => [one, other]
    :cycle(ids) => ids
  }
}

// Anyone who's `open` may have any of their accounts. The first ending has the returned ones.
pub fn all_endings(
  clan: Clan,
  returns: Returns,
  open: Set<Id>,
  more: [Entry] = [],
) -> List<Ending>? {
  entries = model.not_ruled_on(clan, returns).values().flat_map(listed => listed)
    + clan.baseline.entries
    + more
  var endings: List<Ending> = [Ending()]
  for id, accounts in Set.of(entries).keys().group_by(entry => entry.id) {
    if not open.has(id) or accounts.size == 1 {
      for edit ending in endings { ending[id] = accounts[0] }
      continue
    }

    endings = accounts.flat_map(account => endings.map(ending => with_entry(ending, account)))
    if endings.size > max_endings { return none }
  }

  endings
}

fn with_entry(take ending: Ending, entry: Entry) -> Ending {
  ending[entry.id] = entry
  ending
}

fn faults_in(clan: Clan, returns: Returns, ending: Ending) -> List<Fault> {
  var faults = List<Fault>()
  above = Map.of(ending.keys(), id => (id, ancestors(ending, id)))
  for id, entry in ending {
    if above[id].has(id) {
      faults.push(:cycle(above[id].filter(other => above.get(other)?.has(id) == true).sorted()))
    } else if misfit(clan, ending, entry) is some(why) {
      faults.push(:misfit(id, why))
    } else {
      for branch in concerned(clan, ending, entry) {
        if not model.listing(returns, id).has(branch) { faults.push(:needs_word(id, branch)) }
      }
    }

    if not ending.has(entry.parent else continue) { continue }
    for other, rival in ending {
      if id < other and rival.parent == entry.parent and rival.order == entry.order {
        faults.push(:same_place(id, other))
      }
    }
  }

  faults
}

fn ancestors(ending: Ending, id: Id) -> List<Id> {
  var found = ending[id].parents(), at = 0
  while at < found.size {
    if ending.get(found[at]) is some(entry) {
      for parent in entry.parents() { found.push_unique(parent) }
    }

    at += 1
  }

  found.dedup()
  found
}

fn misfit(clan: Clan, ending: Ending, entry: Entry) -> Text? {
  if entry.parents().first_where(id => clan.is_ruled_out(id)) is some(id) {
    return "{id} is struck"
  }

  if entry.parent is none {
    is_founder = entry.id == clan.founder().id and entry.adopted_by is none
    return if is_founder { none } else { "no birth parent" }
  }

  if entry.parent == entry.adopted_by { return "adopted by the birth parent" }
  if entry.parents().first_where(id => not ending.has(id)) is some(id) { return "no {id}" }
  above = ending[try entry.listed_under()]
  if entry.generation == above.generation + 1 { none } else { "generation" }
}

fn concerned(clan: Clan, ending: Ending, entry: Entry) -> List<Text> {
  var branches = speakers(clan, ending, entry.id)
  if clan.baseline.get(entry.id) is some(before) {
    if before == entry { return [] }
    if Entry { ..entry, name: before.name, generation: before.generation } == before {
      return branches
    }

    for id in before.parents() { branches.extend(model.speakers(clan, clan.baseline, id)) }
  }

  branches + entry.parents().flat_map(id => speakers(clan, ending, id))
}

fn speakers(clan: Clan, ending: Ending, id: Id) -> List<Text> {
  if branch_of(clan, ending, id) is some(own) { return [own] }
  clan.branches
    .filter(branch => model.line_of(clan.baseline, branch.head).has(id))
    .map(branch => Text(branch.id))
}

pub fn branch_of(clan: Clan, ending: Ending, id: Id) -> Text? {
  var at = id
  for _ in 0..ending.size {
    if clan.branches.first_where(branch => branch.head == at) is some(own) { return own.id }
    at = try (try ending.get(at)).listed_under()
  }

  none
}
