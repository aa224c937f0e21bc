// Draws a whole clan and its returns from a seed. The old edition may have adoptions, branches
// inside branches, lines with no branch, and a founder who heads a branch. Generated parameters
// would shrink better, but they lean so far toward the founder that they seldom undo an adoption.
import random { Rng }
import ./clan { Branch, Clan, ClanFile }
import ./readings { Returns }
import ./rulings { Ruling, Rulings }
import ./sample { Birth }
import ./tree { Entry, Id }

// `rounds` has the returns as they stand at the start, and after each change.
pub data Trial { clan: Clan, rounds: List<Returns> }

pub fn draw(seed: u64) -> Trial {
  var rng = random.new(seed)
  chens = draw_clan(edit rng)
  var people = copy chens.old_edition.entries, returns = Returns()
  var rounds: List<Returns> = [returns]
  for _ in 0..10 {
    entry = draw_entry(edit rng, people)
    sent = [entry] + if rng.chance(0.7) { recounted(people, entry) } else { [] }
    for each in sent { put(edit people, each) }

    // Most changes come from nearly everyone, or few would get as far as being printed.
    count = chens.branches.size
    for branch in rng.sample(chens.branches, pick(edit rng, [1, max(count - 1, 1), count, count])) {
      for each in sent { put(edit returns.get_or_insert(branch.id, []), each) }
    }

    rounds.push(returns)
  }

  Trial { clan: chens, rounds }
}

// A clan and returns whose changes build on each other, so that a question about one bears on the
// rest. Now and then a branch leaves an entry out, or they all forget to recount someone.
pub fn draw_family(edit rng: Rng) -> (Clan, Returns) {
  chens = draw_clan(edit rng)
  var people = copy chens.old_edition.entries, changed = List<Entry>()
  var returns = Map.of(chens.branches, branch => (branch.id, List<Entry>()))
  for _ in 0..rng.between(2, 7) {
    var entry = draw_entry(edit rng, people)
    near = rng.choice(changed) else entry
    if rng.chance(0.6) {
      entry = match rng.below(4) {
        0 => Entry { ..entry, adopted_by: near.id, generation: near.generation + 1 }
        1 => Entry { ..near, id: "kin{people.size}", name: "Kin {people.size}" }
        else => sample.child("kin{people.size}", near.generation + 1, near.id, rng.between(1, 3))
      }
    }

    for each in [entry] + recounted(people, entry).filter(_ => rng.chance(0.8)) {
      put(edit people, each)
      put(edit changed, each)
      for at, branch in rng.sample(chens.branches, chens.branches.size) {
        if at == 0 or rng.chance(0.9) {
          put(edit returns[branch.id], each)
        } else {
          returns[branch.id].retain(other => other.id != each.id)
        }
      }
    }
  }

  (chens, returns)
}

// The returns, with one branch that lists this entry giving a rival account of it as well.
pub fn disputing(take returns: Returns, entry: Entry, rival: Entry) -> Returns {
  branch = returns.keys().first_where(id => returns[id].has(entry)) else panic("it was returned")
  returns[branch].push(rival)
  returns
}

// The same trial, with rulings in force from the start.
pub fn draw_ruled(seed: u64) -> Trial {
  var drawn = draw(seed), rng = random.new(seed +% 1)
  for _ in 0..rng.between(1, 8) {
    proposed = draw_one_more_ruling(edit rng, drawn)
    drawn.clan.set_rulings(proposed) catch _ {}
  }

  drawn
}

// The trial's rulings with one added or replaced, which may make them faulty. Most are about
// someone whom a return lists.
pub fn draw_one_more_ruling(edit rng: Rng, drawn: Trial) -> Rulings {
  returned = drawn.rounds.flat_map(returns => returns.values().flat_map(listed => listed))
  entry = if rng.chance(0.6) {
    pick(edit rng, returned)
  } else {
    draw_entry(edit rng, drawn.clan.baseline.entries)
  }

  var rulings = copy drawn.clan.rulings
  is_struck = rng.chance(if drawn.clan.old_edition.has(entry.id) { 0.1 } else { 0.5 })
  rulings[entry.id] = Ruling {
    verdict: if is_struck { :strike } else { :print(entry) },
    reason: "Of {entry.id}.",
  }

  rulings
}

// The same trial, with merges among its rulings. Some are of people whom it had already. Others are
// of a new id, which one branch has used for someone all along.
pub fn draw_merged(seed: u64) -> Trial {
  var drawn = draw_ruled(seed), rng = random.new(seed +% 2)
  for number in 0..rng.between(1, 4) {
    var proposed = draw_one_more_merge(edit rng, drawn)
    if rng.chance(0.7) {
      (branch, listed) = draw_return(edit rng, drawn)
      entry = pick(edit rng, listed)
      id = pick(edit rng, [entry.id] + entry.parents())
      twin: Id = "twin{number}"
      for edit returns in drawn.rounds {
        if edit returns.get(branch) is some(people) { misname(edit people, id, twin) }
      }

      proposed = with_merge(drawn.clan.rulings, twin, id)
    }

    drawn.clan.set_rulings(proposed) catch _ {}
  }

  drawn
}

// The trial's rulings with a merge added, which may make them faulty.
pub fn draw_one_more_merge(edit rng: Rng, drawn: Trial) -> Rulings {
  ids = draw_return(edit rng, drawn).1.flat_map(entry => [entry.id] + entry.parents())
  first = pick(edit rng, ids)
  with_merge(drawn.clan.rulings, first, pick(edit rng, ids + drawn.clan.rulings.keys()))
}

fn draw_return(edit rng: Rng, drawn: Trial) -> (Text, List<Entry>) {
  returns = drawn.rounds[drawn.rounds.size - 1]
  branch = pick(edit rng, returns.keys())
  (branch, returns[branch])
}

fn with_merge(take rulings: Rulings, id: Id, into: Id) -> Rulings {
  rulings[id] = Ruling { verdict: :merge(into), reason: "Of {id}." }
  rulings
}

fn misname(edit people: List<Entry>, id: Id, twin: Id) {
  for edit entry in people {
    if entry.id == id { entry.id = twin }
    if entry.parent == id { entry.parent = twin }
    if entry.adopted_by == id { entry.adopted_by = twin }
  }
}

pub fn draw_clan(edit rng: Rng) -> Clan {
  var births = List<Birth>()
  for _ in 0..rng.below(12) {
    adopter: u8? = if rng.chance(0.4) { u8(rng.below(256)) } else { none }
    births.push(Birth { parent: u8(rng.below(256)), adopter })
  }

  people = sample.grown(births)
  heads = rng.sample(people, rng.between(1, 5)).map(head => head.id)
  branches = heads.map(head => Branch { id: "house-{head}", name: "House {head}", head })
  sample.valid(ClanFile { title: "Trial", branches, people })
}

type Change =
  | unchanged
  | birth
  | adopted_birth
  | rename
  | reorder
  | move
  | adopt
  | unadopt
  | mistake

type Mistake = namesake | miscount | no_parent | unknown_parent

// An entry that a branch might return, for one of these people or a new one. It may be faulty.
pub fn draw_entry(edit rng: Rng, people: [Entry]) -> Entry {
  var entry = pick(edit rng, people)
  other = pick(edit rng, people).id
  new_id: Id = "new{people.size}"
  newborn = sample.child(new_id, 1, entry.id, next_place(people, entry.id))
  match pick(edit rng, Change.all) {
    :unchanged => {}
    :birth => entry = newborn
    :adopted_birth => entry = Entry { ..newborn, adopted_by: other }
    :rename => entry.name = "Other {entry.name}"
    :reorder => entry.order = rng.between(1, 4)
    :move => entry = Entry { ..entry, parent: other, order: next_place(people, other) }
    :adopt => entry.adopted_by = other
    :unadopt => {
      entry = rng.choice(people.filter(each => each.adopted_by is not none)) else entry
      entry.adopted_by = none
    }
    :mistake => match pick(edit rng, Mistake.all) {
      :namesake => entry = Entry { ..entry, id: new_id, order: 99 }
      :miscount => return Entry { ..entry, generation: entry.generation + 1 }
      :no_parent => entry.parent = none
      :unknown_parent => entry.parent = "nobody"
    }
  }

  if people.first_where(each => entry.listed_under() == each.id) is some(above) {
    entry.generation = above.generation + 1
  }

  entry
}

// The clan as it would be with this entry, and those below it recounted, unless that has a fault.
pub fn amended(chens: Clan, entry: Entry) -> Clan? {
  var people = copy chens.old_edition.entries
  for each in [entry] + recounted(people, entry) { put(edit people, each) }
  Clan.of(ClanFile { title: chens.title, branches: chens.branches, people }) catch _ { return none }
}

// Replaces the entry that has this one's id, or adds it.
pub fn put(edit people: List<Entry>, entry: Entry) {
  people.retain(other => other.id != entry.id)
  people.push(entry)
}

pub fn pick<T: Copy>(edit rng: Rng, choices: [T]) -> T { choices[rng.below(choices.size)] }

fn next_place(people: [Entry], parent: Id) -> Int {
  (people.filter(other => other.parent == parent).map(other => other.order).max() else 0) + 1
}

// The descendants whose generations follow from a changed entry's.
fn recounted(people: [Entry], entry: Entry) -> List<Entry> {
  var line: List<Entry> = [entry], at = 0
  while at < line.size {
    for other in people {
      is_wrong = other.listed_under() == line[at].id and other.generation != line[at].generation + 1
      if is_wrong and not line.any(done => done.id == other.id) {
        line.push(Entry { ..other, generation: line[at].generation + 1 })
      }
    }

    at += 1
  }

  line[1..]
}
