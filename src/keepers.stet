// Which branches can speak for each person.
import ./clan { Branch, BranchId, Clan }
import ./concern { branch_headed_by, branch_of, concerns, is_listed_below, speaks_for }
import ./tree { Entry, Id, Tree }

pub type Keepers {
  headed_by: Map<Id, BranchId>,
  // For each ancestor of a head in the baseline, the branches that descend from them.
  descendants: Map<Id, List<BranchId>> = Map(),
  old_homes: Map<Id, BranchId> = Map(),
  homes: Map<Id, BranchId> = Map(),
}

// The keepers of a tree that has yet to be grown. Call `add` for each person who goes into it.
pub fn Keepers.new(clan: Clan) -> Keepers {
  claim result.are_for(clan) and result.homes.is_empty()

  var keepers = Keepers { headed_by: Map.of(clan.branches, branch => (branch.head, branch.id)) }
  prove keepers.know_the_heads(clan)
  for at, entry in clan.baseline.entries {
    invariant keepers.have_placed(clan.baseline, at)

    keepers.add(entry)
  }

  prove every id: Id { keepers.homes.get(id) == branch_of(clan, clan.baseline, id) } by {
    home_is_right(keepers, clan, clan.baseline, id)
  }

  keepers.old_homes = replace(edit keepers.homes, Map())

  for at, branch in clan.branches {
    invariant every done in clan.branches[..at] { keepers.know_the_line(clan, done) }

    keepers.add_line(clan, branch)
  }

  keepers
}

fn Keepers.add_line(edit self, clan: Clan, branch: Branch) {
  claim @know_the_line(clan, branch)
  claim every other: BranchId, id: Id {
    if (old self).descends(other, id) { @descends(other, id) }
  }

  var id = branch.head
  while clan.baseline.entry(id).listed_under() is some(ancestor) {
    invariant every other: BranchId, any_id: Id {
      if (old self).descends(other, any_id) { @descends(other, any_id) }
    }

    invariant every above: Id {
      if is_listed_below(clan.baseline, branch.head, above) {
        @descends(branch.id, above) or is_listed_below(clan.baseline, id, above)
      }
    }

    prove every above: Id {
      if is_listed_below(clan.baseline, id, above) {
        above == ancestor or is_listed_below(clan.baseline, ancestor, above)
      }
    } by {
      unfold is_listed_below(clan.baseline, id, above) 1
    }

    spec earlier = self
    @descendants.get_or_insert(ancestor, []).push(branch.id)
    prove @descends(branch.id, ancestor)
    prove every other: BranchId, any_id: Id {
      if earlier.descends(other, any_id) { @descends(other, any_id) }
    }

    id = ancestor
  }
}

pub fn Keepers.add(edit self, entry: Entry) {
  // It makes a difference only to this person's children.
  claim every other: Entry {
    if other.parent != entry.id and other.adopted_by != entry.id {
      @home_for(other) == (old self).home_for(other) and every branch: BranchId, before: Entry? {
        @need(branch, other, before) == (old self).need(branch, other, before)
      }
    }
  }

  if @home_for(entry) is some(branch) { @homes[entry.id] = branch }
}

// The branch that this person is listed in. It's none above the heads, and on a line that has none.
pub fn Keepers.home(self, id: Str) -> BranchId? { try @homes.get(id) }

fn Keepers.home_for(self, entry: Entry) -> BranchId? { @home_given(@homes, entry) }

fn Keepers.home_given(self, homes: Map<Id, BranchId>, entry: Entry) -> BranchId? {
  if @headed_by.get(entry.id) is some(branch) { return branch }
  try homes.get(try entry.listed_under())
}

// The branch that this person would be in, if the parent that they're listed under were in `above`.
pub fn Keepers.home_below(self, id: Str, above: BranchId?) -> BranchId? {
  if @headed_by.get(id) is some(branch) { branch } else { above }
}

// A person's own branch, or for a shared ancestor, every branch that descends from them.
pub fn Keepers.of(self, id: Str) -> List<BranchId> { @home_or_descendants(id, @home(id)) }

fn Keepers.home_or_descendants(self, id: Str, home: BranchId?) -> List<BranchId> {
  claim every branch: BranchId { result.has(branch) == @include(branch, id, home) }

  if home is some(branch) { return [branch] }
  if @descendants.get(id) is some(branches) { branches } else { [] }
}

// The branches that have to return a new or changed entry before it's printed: the person's own,
// and if a link has changed, those of the parents that they had and will have. Otherwise one branch
// could settle another's link just by replying while that one was silent.
pub fn Keepers.needed_for(self, entry: Entry, old_entry: Entry?) -> List<BranchId> {
  claim every branch: BranchId { result.has(branch) == @need(branch, entry, old_entry) }

  @needed_given(@homes, entry, old_entry)
}

// The branches that would be needed if one of the entry's parents were listed as in `moved`. It's
// none unless that's known to put the parent in a branch.
pub fn Keepers.needed_after(
  self,
  moved: Entry,
  entry: Entry,
  old_entry: Entry?,
) -> List<BranchId>? {
  var homes = Map.of_pairs(entry.parents().filter_map(id => (id, try @home(id))))

  // Whoever they'd be listed under may have yet to be added.
  homes[moved.id] = @home_for(moved) else try @home_given(@old_homes, moved)
  @needed_given(homes, entry, old_entry)
}

// The branches that would be needed if the entry's parents were in these branches.
pub fn Keepers.needed_given(
  self,
  homes: Map<Id, BranchId>,
  entry: Entry,
  old_entry: Entry?,
) -> List<BranchId> {
  claim every branch: BranchId {
    result.has(branch) == @need_given(homes, branch, entry, old_entry)
  }

  var needed = Set.of(@home_or_descendants(entry.id, @home_given(homes, entry)))
  if old_entry is some(before) {
    if before.has_same_links(entry) { return needed.keys().sorted() }
    needed.extend(@of_parents(before, @old_homes))
  }

  needed.extend(@of_parents(entry, homes))
  needed.keys().sorted()
}

fn Keepers.of_parents(self, entry: Entry, homes: Map<Id, BranchId>) -> List<BranchId> {
  claim every branch: BranchId {
    result.has(branch) == @include_for_a_parent(branch, entry, homes)
  }

  entry.parents().flat_map(id => @home_or_descendants(id, homes.get(id)))
}

// ## What's proved of them

spec fn Keepers.know_the_heads(self, clan: Clan) -> Bool {
  every id: Id { @headed_by.get(id) == branch_headed_by(clan, id) }
}

spec fn Keepers.descends(self, branch: BranchId, id: Str) -> Bool {
  @descendants.get(id) is some(branches) and branches.has(branch)
}

spec fn Keepers.know_the_line(self, clan: Clan, branch: Branch) -> Bool {
  every id: Id {
    if is_listed_below(clan.baseline, branch.head, id) { @descends(branch.id, id) }
  }
}

pub spec fn Keepers.are_for(self, clan: Clan) -> Bool {
  @know_the_heads(clan)
    and (every id: Id { @old_homes.get(id) == branch_of(clan, clan.baseline, id) })
    and every branch in clan.branches { @know_the_line(clan, branch) }
}

// Whether just the first `count` people in the tree have been added.
pub spec fn Keepers.have_placed(self, tree: Tree, count: Int) -> Bool {
  count <= tree.entries.size
    and (every at in 0..count {
      @homes.get(tree.entries[at].id) == @home_for(tree.entries[at])
    })
    and every id, _ in @homes { tree.positions.get(id) is some(at) and at < count }
}

spec fn Keepers.include(self, branch: BranchId, id: Str, home: BranchId?) -> Bool {
  if home is some(own) { own == branch } else { @descends(branch, id) }
}

spec fn Keepers.include_for_a_parent(
  self,
  branch: BranchId,
  entry: Entry,
  homes: Map<Id, BranchId>,
) -> Bool {
  (entry.parent is some(parent) and @include(branch, parent, homes.get(parent)))
    or (entry.adopted_by is some(adopter) and @include(branch, adopter, homes.get(adopter)))
}

pub spec fn Keepers.need(self, branch: BranchId, entry: Entry, old_entry: Entry?) -> Bool {
  @need_given(@homes, branch, entry, old_entry)
}

spec fn Keepers.need_given(
  self,
  homes: Map<Id, BranchId>,
  branch: BranchId,
  entry: Entry,
  old_entry: Entry?,
) -> Bool {
  if @include(branch, entry.id, @home_given(homes, entry)) { return true }
  before = old_entry else return @include_for_a_parent(branch, entry, homes)
  not before.has_same_links(entry)
    and (@include_for_a_parent(branch, entry, homes)
      or @include_for_a_parent(branch, before, @old_homes))
}

pub proof fn home_is_right(keepers: Keepers, clan: Clan, tree: Tree, id: Id) {
  require keepers.know_the_heads(clan), keepers.have_placed(tree, tree.entries.size)
  decreases (tree.positions.get(id) else -1) + 1

  claim keepers.homes.get(id) == branch_of(clan, tree, id)

  if tree.get(id) is some(entry) and entry.listed_under() is some(above) {
    home_is_right(keepers, clan, tree, above)
  }
}

pub proof fn all_concerned_are_needed(keepers: Keepers, clan: Clan, tree: Tree, entry: Entry) {
  require keepers.are_for(clan),
    keepers.have_placed(tree, tree.entries.size),
    tree.entries.has(entry)

  claim every branch in clan.branches {
    if concerns(clan, tree, branch, entry) {
      keepers.need(branch.id, entry, clan.baseline.get(entry.id))
    }
  }

  prove every id: Id { keepers.homes.get(id) == branch_of(clan, tree, id) } by {
    home_is_right(keepers, clan, tree, id)
  }
}
