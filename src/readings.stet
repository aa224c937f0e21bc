// The returns, laid side by side and sorted by person. Nothing here records when a return came.
import ./clan { BranchId }
import ./tree { Entry, Id }

// Each branch's latest return. A branch that hasn't replied has none.
pub type Returns = Map<BranchId, List<Entry>>

// What one branch says about one person.
pub data Reading { branch: BranchId, entry: Entry }

pub type Readings { pub readonly by_person: Map<Id, List<Reading>> }

pub fn Readings.new(replies: Returns) -> Readings {
  // No branch's word is dropped.
  claim every _, listed in replies {
    every entry in listed { result.has(entry) }
  }

  var all = Readings { by_person: Map() }
  branches = replies.keys().sorted()
  for at, branch in branches {
    invariant every done in branches[..at] {
      every entry in replies[done] { all.has(entry) }
    }

    all.add_return(branch, replies[branch])
  }

  all
}

fn Readings.add_return(edit self, branch: BranchId, listed: [Entry]) {
  claim every entry in listed { @has(entry) }
  claim every entry: Entry {
    if (old self).has(entry) { @has(entry) }
  }

  for entry in listed { @add(Reading { branch, entry }) }
}

fn Readings.add(edit self, reading: Reading) {
  claim @has(reading.entry)
  claim every entry: Entry {
    if (old self).has(entry) { @has(entry) }
  }

  @by_person.get_or_insert(reading.entry.id, []).push(reading)
}

pub fn Readings.of(self, id: Str) -> [Reading] {
  if @by_person.get(id) is some(found) { found } else { [] }
}

pub spec fn Readings.has(self, entry: Entry) -> Bool {
  @by_person.get(entry.id) is some(found) and any reading in found { reading.entry == entry }
}

// The branches whose returns list this person.
pub fn Readings.witnesses(self, id: Str) -> List<BranchId> {
  var branches = @of(id).map(reading => reading.branch)
  branches.dedup()
  branches
}

// The entry that every reading gives, if there is one.
pub fn agreed(readings: [Reading]) -> Entry? {
  claim if result is some(entry) {
    every reading in readings { reading.entry == entry }
  }

  claim (result is not none)
    == (readings.size > 0 and every a in readings {
      every b in readings { a.entry == b.entry }
    })

  first = try readings.first()
  if readings.all(reading => reading.entry == first.entry) { first.entry } else { none }
}

pub proof fn the_order_of_replies_settles_nothing(these: [Reading], those: [Reading]) {
  require is_permutation(these, those)

  claim agreed(these) == agreed(those)
}
