// Which branches can speak for each person.
import ./clan { BranchId, Clan }
import ./tree { Entry, Id }

pub type Keepers {
  headed_by: Map<Id, BranchId>,
  // For each ancestor of a head in the old edition, the branches that descend from them.
  descendants: Map<Id, List<BranchId>> = Map(),
  old_homes: Map<Id, BranchId> = Map(),
  homes: Map<Id, BranchId> = Map(),
}

// The keepers of a tree that has yet to be grown. Call `add` for each person who goes into it.
pub fn Keepers.new(clan: Clan) -> Keepers {
  var keepers = Keepers { headed_by: Map.of(clan.branches, branch => (branch.head, branch.id)) }
  for entry in clan.old_edition.entries { keepers.add(entry) }
  keepers.old_homes = replace(edit keepers.homes, Map())

  for branch in clan.branches {
    var id = branch.head
    while clan.old_edition.entry(id).listed_under() is some(ancestor) {
      keepers.descendants.get_or_insert(ancestor, []).push(branch.id)
      id = ancestor
    }
  }

  keepers
}

pub fn Keepers.add(edit self, entry: Entry) {
  if @home_for(entry) is some(branch) { @homes[entry.id] = branch }
}

// The branch that this person is listed in. It's none above the heads, and on a line that has none.
pub fn Keepers.home(self, id: Str) -> BranchId? { try @homes.get(id) }

fn Keepers.home_for(self, entry: Entry) -> BranchId? {
  if @headed_by.get(entry.id) is some(branch) { return branch }
  @home(try entry.listed_under())
}

// A person's own branch, or for a shared ancestor, every branch that descends from them.
pub fn Keepers.of(self, id: Str) -> List<BranchId> { @home_or_descendants(id, @home(id)) }

fn Keepers.home_or_descendants(self, id: Str, home: BranchId?) -> List<BranchId> {
  if home is some(branch) { return [branch] }
  if @descendants.get(id) is some(branches) { branches } else { [] }
}

// The branches that have to return a new or changed entry before it's printed: the person's own,
// and if a link has changed, those of the parents that they had and will have. Otherwise one branch
// could settle another's link just by replying while that one was silent.
pub fn Keepers.needed_for(self, entry: Entry, old_entry: Entry?) -> List<BranchId> {
  var needed = Set.of(@home_or_descendants(entry.id, @home_for(entry)))
  if old_entry is some(before) {
    if before.has_same_links(entry) { return needed.keys().sorted() }
    for id in before.parents() { needed.extend(@home_or_descendants(id, @old_homes.get(id))) }
  }

  for id in entry.parents() { needed.extend(@of(id)) }
  needed.keys().sorted()
}
