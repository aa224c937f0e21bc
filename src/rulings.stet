// What the editors have ruled, as they write it in rulings.json.
import json { Json }
import unicode
import ./clan { refuse }
import ./labels
import ./tree { Entry, Id }

// With no entry, the id is struck out. A merge strikes it out too, and says who it really is.
pub data Ruling { entry: Entry?, merged_into: Id? = none, reason: Text }
  where entry is none or merged_into is none

// The ruling on each id, in the file's order.
pub type Rulings = Map<Id, Ruling>

data Written {
  entry: Entry? = none,
  strike: Id? = none,
  merge: Id? = none,
  into: Id? = none,
  reason: Text,
}

Written is Json

// A returned entry as it's read, with each merged parent replaced by the id that they're merged
// into.
pub fn as_read(rulings: Rulings, said: Entry) -> Entry {
  // Nothing else is changed: not the birth order, and not a parent who isn't merged.
  claim result == Entry { ..said, parent: result.parent, adopted_by: result.adopted_by }
  claim result.parent == said.parent or is_merged(rulings, said.parent)
  claim result.adopted_by == said.adopted_by or is_merged(rulings, said.adopted_by)

  Entry {
    ..said,
    parent: said.parent.map(id => true_id(rulings, id)),
    adopted_by: said.adopted_by.map(id => true_id(rulings, id)),
  }
}

fn true_id(rulings: Rulings, id: Id) -> Id { rulings.get(id)?.merged_into else id }

spec fn is_merged(rulings: Rulings, parent: Id?) -> Bool {
  parent is some(id) and rulings.get(id) is some(ruling) and ruling.merged_into is not none
}

// Checks the form of the rulings. `Clan.set_rulings` checks that they fit the old edition.
pub fn parse(text: [u8]) -> Rulings {
  file = json.parse(text)
  file.root().deny_unknown_names(["rulings"])
  var rulings = Rulings()
  for item in file.at("rulings").items() {
    (id, ruling) = read_one(item) catch e { refuse("{name(item, rulings.size + 1)}: {e}") }

    if rulings.has(id) { refuse("there are two rulings on {id}") }
    rulings[id] = ruling
  }

  rulings
}

fn read_one(item: json.Node) -> (Id, Ruling) {
  invisible = labels.invisible_in_json(item.at("entry"), labels.entry_fields)
    else labels.invisible_in_json(item, ["strike", "merge", "into"])
  if invisible is some(blemish) { refuse("it has {blemish}") }

  // The error's own text would hide the name of a misspelled field.
  written = item.decode_strict<Written>() catch e { refuse("\"{e.path}\": {e.reason}") }
  id = match (written.entry, written.strike, written.merge, written.into) {
    (some(entry), none, none, none) => entry.id
    (none, some(struck), none, none) => struck
    (none, none, some(merged), some(_)) => merged
    else => refuse(`it needs either "entry", or "strike", or "merge" and "into"`)
  }

  if id != unicode.trim(id) { refuse("the id has a space at one end") }
  if written.into is some(into) and into != unicode.trim(into) {
    refuse(`"into" has a space at one end`)
  }

  if written.reason.is_blank() { refuse("the reason is blank") }
  (id, Ruling { entry: written.entry, merged_into: written.into, reason: written.reason })
}

// What to call a ruling that may have any form.
fn name(item: json.Node, number: Int) -> Text {
  id = item.at("entry").at("id").as_text()
    else item.at("strike").as_text()
    else item.at("merge").as_text()
  if id is some(text) { "ruling {number}, on {text}" } else { "ruling {number}" }
}
