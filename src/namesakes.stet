// Which ids may be one person. Two branches may each give their own id to a child who passed from
// one to the other, and the adoptive branch may well list him as simply its own.
import unicode
import ./clan { BranchId }
import ./readings { Readings }
import ./tree { Entry, Id, Tree }

// What two people may have in common.
type Likeness = name | parent | birth_parent

// Whether this is one of a parent's children of one name, and neither the old edition nor any one
// return lists all of those.
pub spec fn is_in_doubt(before: Tree, said: Readings, id: Id, name: Text, parent: Text) -> Bool {
  is_child_called(before, said, id, name, parent) and not are_told_apart(before, said, name, parent)
}

spec fn are_told_apart(before: Tree, said: Readings, name: Text, parent: Text) -> Bool {
  (every id: Id {
    if is_child_called(before, said, id, name, parent) { before.has(id) }
  })
    or any branch: BranchId {
      every id: Id {
        if is_child_called(before, said, id, name, parent) {
          any reading in said.of(id) { reading.branch == branch }
        }
      }
    }
}

spec fn is_child_called(before: Tree, said: Readings, id: Id, name: Text, parent: Text) -> Bool {
  is_given(before, said, id, :name, name) and is_given(before, said, id, :parent, parent)
}

// Whether the old edition or some return gives a person this name or parent.
spec fn is_given(before: Tree, said: Readings, id: Id, likeness: Likeness, key: Text) -> Bool {
  (before.get(id) is some(entry) and gives(entry, likeness, key))
    or any reading in said.of(id) { gives(reading.entry, likeness, key) }
}

spec fn gives(entry: Entry, likeness: Likeness, key: Text) -> Bool {
  match likeness {
    :name => unicode.name_key(entry.name) == key
    :parent => entry.parent == key or entry.adopted_by == key
    :birth_parent => entry.parent == key
  }
}
