// What the editors have ruled, as they write it in rulings.json.
import json { Json }
import unicode
import ./clan { refuse }
import ./tree { Entry, Id }

// With no entry, the id is struck out.
pub data Ruling { entry: Entry?, reason: Text }

// The ruling on each id, in the file's order.
pub type Rulings = Map<Id, Ruling>

data Written { entry: Entry? = none, strike: Id? = none, reason: Text }

Written is Json

// Checks the form of the rulings. `Clan.set_rulings` checks that they fit the old edition.
pub fn parse(text: [u8]) -> Rulings {
  file = json.parse(text)
  file.root().deny_unknown_names(["rulings"])
  var rulings = Rulings()
  for item in file.at("rulings").items() {
    (id, ruling) = read_one(item) catch e { refuse("{name(item, rulings.size + 1)}: {e}") }

    if rulings.has(id) { refuse("there are two rulings on {id}") }
    rulings[id] = ruling
  }

  rulings
}

fn read_one(item: json.Node) -> (Id, Ruling) {
  // The error's own text would hide the name of a misspelled field.
  written = item.decode_strict<Written>() catch e { refuse("\"{e.path}\": {e.reason}") }
  id = match (written.entry, written.strike) {
    (some(entry), none) => entry.id
    (none, some(struck)) => struck
    else => refuse(`it needs either "entry" or "strike"`)
  }

  if id != unicode.trim(id) { refuse("the id has a space at one end") }
  if written.reason.is_blank() { refuse("the reason is blank") }
  (id, Ruling { entry: written.entry, reason: written.reason })
}

// What to call a ruling that may have any form.
fn name(item: json.Node, number: Int) -> Text {
  id = item.at("entry").at("id").as_text() else item.at("strike").as_text()
  if id is some(text) { "ruling {number}, on {text}" } else { "ruling {number}" }
}
