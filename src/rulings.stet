// What the editors have ruled, and how a return is read with their merges.
import ./tree { Entry, Id }

// With no entry, the id is struck out. A merge strikes it out too, and says who it really is.
pub data Ruling { entry: Entry?, merged_into: Id? = none, reason: Text }
  where entry is none or merged_into is none

// The ruling on each id, in the file's order.
pub type Rulings = Map<Id, Ruling>

// A returned entry as it's read, with each merged parent replaced by the id that they're merged
// into.
pub fn as_read(rulings: Rulings, said: Entry) -> Entry {
  // Nothing else is changed: not the birth order, and not a parent who isn't merged.
  claim result == Entry { ..said, parent: result.parent, adopted_by: result.adopted_by }
  claim result.parent == said.parent or is_merged(rulings, said.parent)
  claim result.adopted_by == said.adopted_by or is_merged(rulings, said.adopted_by)

  Entry {
    ..said,
    parent: said.parent.map(id => true_id(rulings, id)),
    adopted_by: said.adopted_by.map(id => true_id(rulings, id)),
  }
}

fn true_id(rulings: Rulings, id: Id) -> Id { rulings.get(id)?.merged_into else id }

spec fn is_merged(rulings: Rulings, parent: Id?) -> Bool {
  parent is some(id) and rulings.get(id) is some(ruling) and ruling.merged_into is not none
}
