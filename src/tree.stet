// The family tree. It grows from the founder downward, and refuses any entry that would break one
// of its rules, so every Tree is fit to print.
import json { Json }
import ./labels { Blemish, Label }

pub type Id = Label
pub type Ordinal = Int where 1 <= it

// What the old edition or a return says about one person.
pub data Entry {
  id: Id,
  name: Label,
  generation: Ordinal,
  parent: Id? = none,  // The birth parent. Only the founder has none.
  order: Ordinal = 1,  // The place among the birth parent's children.
  adopted_by: Id? = none,
}

pub Entry is Json

pub fn Entry.listed_under(self) -> Id? {
  claim result == if @adopted_by is some(adopter) { adopter } else { @parent }

  @adopted_by else @parent
}

// The birth parent and the adoptive parent, as far as there are any.
pub fn Entry.parents(self) -> List<Id> {
  var parents = List<Id>()
  if @parent is some(parent) { parents.push(parent) }
  if @adopted_by is some(adopter) { parents.push(adopter) }
  parents
}

// The first blemish in its name or any of its ids.
pub fn Entry.blemish(self) -> Blemish? {
  labels.blemish(@id)
    else labels.blemish(@name)
    else try @parents().filter_map(id => labels.blemish(id)).first()
}

pub fn Entry.has_same_links(self, other: Entry) -> Bool {
  @parent == other.parent and @order == other.order and @adopted_by == other.adopted_by
}

pub type Misfit =
  | already_listed
  | no_birth_parent
  | adopted_by_birth_parent
  | parent_missing(Id)
  | wrong_generation(under: Id)

// The people among whom an entry's parents are looked for. They're a tree, or else all that a tree
// could become, where someone may have several accounts.
pub trait Family {
  first_account(self, id: Id) -> read Entry?

  // Whether they could be in a generation that their first account doesn't give.
  may_also_be_in(self, id: Id, generation: Int) -> Bool
}

// Why an entry won't go below its parents, whichever accounts of them are taken.
pub fn misfit_in<F: Family>(family: F, entry: Entry, may_be_founder: Bool) -> Misfit? {
  parent = entry.parent else {
    return if may_be_founder and entry.adopted_by is none { none } else { :no_birth_parent }
  }

  if entry.adopted_by == parent { return :adopted_by_birth_parent }
  var above = family.first_account(parent) else return :parent_missing(parent)
  if entry.adopted_by is some(adopter) {
    above = family.first_account(adopter) else return :parent_missing(adopter)
  }

  due = entry.generation - 1
  if above.generation == due or family.may_also_be_in(above.id, due) { return none }
  :wrong_generation(above.id)
}

pub type Tree {
  pub readonly entries: List<Entry> = [],
  pub readonly positions: Map<Text, Size> = Map(),
}
  // Each id stands for one entry, and each entry has its own id.
  claim every id, at in @positions { at < @entries.size and @entries[at].id == id }
  claim every at in 0..@entries.size { @positions.get(@entries[at].id) == at }
  // Everyone but the founder has a birth parent in the tree, even if they were adopted.
  claim every at in 1..@entries.size { @entries[at].parent is not none }
  // Both parents come before their child, which is why nobody is their own ancestor.
  claim every at in 0..@entries.size {
    if @entries[at].parent is some(id) { @positions.get(id) is some(above) and above < at }
  }
  claim every at in 0..@entries.size {
    if @entries[at].adopted_by is some(id) { @positions.get(id) is some(above) and above < at }
  }
  // A child is one generation after the adoptive parent, or if there's none, the birth parent.
  claim every at in 0..@entries.size {
    if (@entries[at].adopted_by else @entries[at].parent) is some(id) {
      @entries[at].generation == @entries[@positions[id]].generation + 1
    }
  }

pub fn Tree.new() -> Tree { Tree {} }

pub fn Tree.has(self, id: Str) -> Bool { @positions.has(id) }

pub fn Tree.get(self, id: Str) -> read Entry? { @entries[try @positions.get(id)] }

pub fn Tree.entry(self, id: Str) -> read Entry { @get(id) else panic("the person is in the tree") }

pub Tree is Family {
  fn first_account(self, id: Id) -> read Entry? { @get(id) }
  fn may_also_be_in(self, _id: Id, _generation: Int) -> Bool { false }
}

// Adds a person below their parents, or returns the reason why they don't fit.
pub fn Tree.add(edit self, entry: Entry) -> Misfit? {
  // The entry is kept whole, with both of its relationships, and nobody else's changes.
  claim @entries == if result is none { old @entries + [entry] } else { old @entries }

  if @has(entry.id) { return :already_listed }
  if misfit_in(self, entry, may_be_founder: @entries.is_empty()) is some(misfit) { return misfit }
  @positions[entry.id] = @entries.size
  @entries.push(entry)
  none
}

// No two children of one birth parent have the same place, even if one of them was adopted away.
// It's not one of a Tree's own rules, since the join finds all who share a place by adding them.
pub spec fn Tree.has_clear_birth_order(self) -> Bool {
  every later in 0..@entries.size {
    every earlier in 0..later {
      @entries[earlier].parent != @entries[later].parent
        or @entries[earlier].order != @entries[later].order
    }
  }
}

// Whether each person in `line` is the child, by birth or by adoption, of the next one.
pub spec fn Tree.is_ancestry(self, line: [Size]) -> Bool {
  (every at in line { at < @entries.size }) and every step in 1..line.size {
    @entries[line[step - 1]].parent == @entries[line[step]].id
      or @entries[line[step - 1]].adopted_by == @entries[line[step]].id
  }
}

pub proof fn nobody_is_their_own_ancestor(tree: Tree, line: [Size]) {
  require line.size >= 2, tree.is_ancestry(line)

  claim tree.entries[line[0]].id != tree.entries[line[line.size - 1]].id

  ancestors_come_earlier(tree, line, line.size - 1)
}

proof fn ancestors_come_earlier(tree: Tree, line: [Size], steps: Int) {
  require 1 <= steps < line.size, tree.is_ancestry(line)

  claim line[steps] < line[0]

  if steps > 1 { ancestors_come_earlier(tree, line, steps - 1) }
}
