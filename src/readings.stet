// The returns, laid side by side and sorted by person. Nothing here records when a return came.
import ./clan { BranchId }
import ./rulings { Rulings, as_read }
import ./tree { Entry, Id }

// Each branch's latest return. A branch that hasn't replied has none.
pub type Returns = Map<BranchId, List<Entry>>

// What one branch says about one person, read with the editors' merges.
pub data Reading { branch: BranchId, entry: Entry }

pub spec fn has_returned(
  replies: Returns,
  rulings: Rulings,
  branch: BranchId,
  entry: Entry,
) -> Bool {
  replies.get(branch) is some(listed) and lists(listed, rulings, entry)
}

pub spec fn lists(listed: [Entry], rulings: Rulings, entry: Entry) -> Bool {
  any said in listed { as_read(rulings, said) == entry }
}

pub type Readings { pub readonly by_person: Map<Id, List<Reading>> }
  claim every id, found in @by_person {
    every reading in found { reading.entry.id == id }
  }

pub fn Readings.new(replies: Returns, rulings: Rulings) -> Readings {
  // No branch's word is dropped, made up or credited to another.
  claim every branch, listed in replies {
    every entry in listed { result.has(branch, as_read(rulings, entry)) }
  }

  claim result.come_from(replies, rulings)

  var all = Readings { by_person: Map() }
  branches = replies.keys().sorted()
  for at, branch in branches {
    invariant every done in branches[..at] {
      every entry in replies[done] { all.has(done, as_read(rulings, entry)) }
    }

    all.add_return(branch, replies[branch], rulings)
  }

  all
}

fn Readings.add_return(edit self, branch: BranchId, listed: [Entry], rulings: Rulings) {
  claim every other: BranchId, entry: Entry {
    @has(other, entry)
      == ((old self).has(other, entry) or (other == branch and lists(listed, rulings, entry)))
  }

  for entry in listed { @add(Reading { branch, entry: as_read(rulings, entry) }) }
}

fn Readings.add(edit self, reading: Reading) {
  claim every branch: BranchId, entry: Entry {
    @has(branch, entry)
      == ((old self).has(branch, entry) or (branch == reading.branch and entry == reading.entry))
  }

  @by_person.get_or_insert(reading.entry.id, []).push(reading)
}

pub fn Readings.of(self, id: Str) -> [Reading] {
  if @by_person.get(id) is some(found) { found } else { [] }
}

pub spec fn Readings.has(self, branch: BranchId, entry: Entry) -> Bool {
  @by_person.get(entry.id) is some(found)
    and any reading in found { reading.branch == branch and reading.entry == entry }
}

pub spec fn Readings.come_from(self, replies: Returns, rulings: Rulings) -> Bool {
  every branch: BranchId, entry: Entry {
    if @has(branch, entry) { has_returned(replies, rulings, branch, entry) }
  }
}

// The branches whose returns list this person.
pub fn Readings.listers(self, id: Str) -> List<BranchId> {
  claim every branch: BranchId {
    result.has(branch) == any reading in @of(id) { reading.branch == branch }
  }

  var branches = @of(id).map(reading => reading.branch)
  branches.dedup()
  branches
}

// The entry that every reading gives, if there is one.
pub fn agreed(readings: [Reading]) -> read Entry? {
  claim if result is some(entry) {
    every reading in readings { reading.entry == entry }
  }

  claim (result is not none)
    == (readings.size > 0 and every a in readings {
      every b in readings { a.entry == b.entry }
    })

  first = try readings.first()
  if readings.all(reading => reading.entry == first.entry) { first.entry } else { none }
}

pub proof fn what_is_agreed_was_returned(
  all: Readings,
  replies: Returns,
  rulings: Rulings,
  entry: Entry,
) {
  require all.come_from(replies, rulings)

  claim if agreed(all.of(entry.id)) == entry {
    any _, listed in replies { lists(listed, rulings, entry) }
  }

  if agreed(all.of(entry.id)) == entry {
    first = all.of(entry.id)[0]
    prove all.has(first.branch, entry)
  }
}

pub proof fn the_order_of_replies_settles_nothing(these: [Reading], those: [Reading]) {
  require is_permutation(these, those)

  claim agreed(these) == agreed(those)
}
