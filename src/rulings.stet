// What the editors have ruled, and how a return is read with their merges.
import ./tree { Entry, Id }

pub data Ruling { verdict: Verdict, reason: Text }

// What a ruling does with its id.
pub type Verdict =
  | print(Entry)
  | strike           // The id is left out of the book.
  | merge(into: Id)  // It's left out too, and its children are read as those of the other id.

// What's printed for its id.
pub fn Ruling.entry(self) -> read Entry? {
  claim every entry: Entry { (result == entry) == (@verdict == :print(entry)) }

  if @verdict is :print(entry) { entry } else { none }
}

pub fn Ruling.merged_into(self) -> read Id? {
  claim every id: Id { (result == id) == (@verdict == :merge(id)) }

  if @verdict is :merge(into) { into } else { none }
}

// The ruling on each id, in the file's order.
pub type Rulings = Map<Id, Ruling>

// A returned entry as it's read, with each merged parent replaced by the id that they're merged
// into.
pub fn as_read(rulings: Rulings, said: Entry) -> Entry {
  // Nothing else is changed: not the birth order, and not a parent who isn't merged.
  claim result == Entry { ..said, parent: result.parent, adopted_by: result.adopted_by }
  claim result.parent == said.parent or is_merged(rulings, said.parent)
  claim result.adopted_by == said.adopted_by or is_merged(rulings, said.adopted_by)

  Entry {
    ..said,
    parent: said.parent.map(id => true_id(rulings, id)),
    adopted_by: said.adopted_by.map(id => true_id(rulings, id)),
  }
}

fn true_id(rulings: Rulings, id: Id) -> Id { rulings.get(id)?.merged_into() else id }

spec fn is_merged(rulings: Rulings, parent: Id?) -> Bool {
  parent is some(id) and rulings.get(id) is some(ruling) and ruling.verdict is :merge(_)
}
