// A small clan for the tests to share.
//
//     root ─┬─ e (east) ─┬─ e1
//           │            └─ e2
//           ├─ w (west) ─── w1
//           └─ s (south) ── s1
import ./clan { Branch, Clan, ClanFile }
import ./edition { Edition }
import ./join
import ./readings { Returns }
import ./rulings { Ruling, Rulings }
import ./tree { Entry, Id, Ordinal }

pub fn child(id: Id, generation: Ordinal, parent: Id, order: Ordinal = 1) -> Entry {
  Entry { id, name: id.upper_ascii(), generation, parent, order }
}

pub fn file() -> ClanFile {
  ClanFile {
    title: "Chen Genealogy",
    branches: [
      Branch { id: "east", name: "East House", head: "e" },
      Branch { id: "west", name: "West House", head: "w" },
      Branch { id: "south", name: "South House", head: "s" },
    ],
    people: [
      Entry { id: "root", name: "ROOT", generation: 1 },
      child("e", 2, "root"),
      child("w", 2, "root", 2),
      child("s", 2, "root", 3),
      child("e1", 3, "e"),
      child("e2", 3, "e", 2),
      child("w1", 3, "w"),
      child("s1", 3, "s"),
    ],
  }
}

pub fn valid(clan_file: ClanFile) -> Clan {
  Clan.of(clan_file) catch e { panic("the sample is valid: {e}") }
}

pub fn chens() -> Clan { valid(file()) }

// East's second son, as an entry that gives him to the head of west.
pub fn adopted_e2() -> Entry { Entry { ..printed("e2"), adopted_by: "w" } }

// The same clan, but with that adoption already in its old edition.
pub fn chens_with_adoption() -> Clan {
  people = file().people.map(entry => if entry.id == "e2" { adopted_e2() } else { entry })
  valid(ClanFile { ..file(), people })
}

pub fn rulings_of(entries: [Entry], struck: [Id] = []) -> Rulings {
  var all = Map.of(
    entries,
    entry => (entry.id, Ruling { verdict: :print(entry), reason: "{entry.id} was seen." }),
  )
  for id in struck {
    all[id] = Ruling { verdict: :strike, reason: "{id} never was." }
  }

  all
}

// The text of a rulings.json that has these.
pub fn rulings_file(rulings: [Text]) -> Text { "\{\"rulings\": [{rulings.join(", ")}]}" }

pub fn ruling(clan: Clan, rulings: Rulings) -> Clan {
  var ruled = copy clan
  ruled.set_rulings(rulings) catch e { panic("the rulings are valid: {e}") }
  ruled
}

// The same clan, with these entries ruled and these ids struck out.
pub fn chens_ruling(entries: [Entry], struck: [Id] = []) -> Clan {
  ruling(chens(), rulings_of(entries, struck))
}

// The same clan, with one id merged into another, and these entries ruled.
pub fn chens_merging(id: Id, into: Id, entries: [Entry] = []) -> Clan {
  var all = rulings_of(entries)
  all[id] = Ruling { verdict: :merge(into), reason: "{id} is {into}." }
  ruling(chens(), all)
}

// The old edition's entry for this person.
pub fn printed(id: Str) -> Entry { chens().old_edition.entry(id) }

pub fn joined(east: [Entry] = [], west: [Entry] = [], south: [Entry] = []) -> Edition {
  joined_to(chens(), east, west, south)
}

pub fn joined_to(
  clan: Clan,
  east: [Entry] = [],
  west: [Entry] = [],
  south: [Entry] = [],
) -> Edition {
  var returns = Returns()
  returns["east"] = east
  returns["west"] = west
  returns["south"] = south
  join.join(clan, returns)
}

pub data Birth { parent: u8, adopter: u8? }

// A larger clan that has no faults.
pub fn grown(births: [Birth]) -> List<Entry> {
  var people = file().people
  for number, birth in births {
    parent = people[Int(birth.parent) % people.size]
    order = people.count(other => other.parent == parent.id) + 1
    var entry = child("n{number}", parent.generation + 1, parent.id, order)
    if birth.adopter is some(pick) and people[Int(pick) % people.size] != parent {
      adopter = people[Int(pick) % people.size]
      entry = Entry { ..entry, adopted_by: adopter.id, generation: adopter.generation + 1 }
    }

    people.push(entry)
  }

  people
}
