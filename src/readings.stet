// The returns, laid side by side and sorted by person. Nothing here records when a return came.
import ./clan { BranchId }
import ./tree { Entry, Id }

// Each branch's latest return. A branch that hasn't replied has none.
pub type Returns = Map<BranchId, List<Entry>>

// What one branch says about one person.
pub data Reading { branch: BranchId, entry: Entry }

pub type Readings { pub readonly by_person: Map<Id, List<Reading>> }

pub fn Readings.new(returns: Returns) -> Readings {
  var by_person = Map<Id, List<Reading>>()
  for branch in returns.keys().sorted() {
    for entry in returns[branch] {
      by_person.get_or_insert(entry.id, []).push(Reading { branch, entry })
    }
  }

  Readings { by_person }
}

pub fn Readings.of(self, id: Str) -> [Reading] {
  if @by_person.get(id) is some(found) { found } else { [] }
}

// The branches whose returns list this person.
pub fn Readings.witnesses(self, id: Str) -> List<BranchId> {
  var branches = @of(id).map(reading => reading.branch)
  branches.dedup()
  branches
}

// The entry that every reading gives, if there is one.
pub fn agreed(readings: [Reading]) -> Entry? {
  claim if result is some(entry) {
    every reading in readings { reading.entry == entry }
  }

  claim (result is not none)
    == (readings.size > 0 and every a in readings {
      every b in readings { a.entry == b.entry }
    })

  first = try readings.first()
  if readings.all(reading => reading.entry == first.entry) { first.entry } else { none }
}

pub proof fn the_order_of_replies_settles_nothing(these: [Reading], those: [Reading]) {
  require is_permutation(these, those)

  claim agreed(these) == agreed(those)
}
