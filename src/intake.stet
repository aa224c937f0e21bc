// Reads the three files that come in. All are held to the same rule: each is refused whole if it
// has an unknown field or a bad value, or if a person's name or id has a Blemish, wherever it
// stands. The title, a branch's name and a ruling's reason may have one, and so may a saved return.
//
// They differ in their words, which mustn't change for a return, or its branch would be told again.
import json { Json }
import ./clan { Clan, ClanFile, refuse }
import ./labels { Blemish }
import ./rulings { Ruling, Rulings, Verdict }
import ./tree { Entry, Id }

// ## A return

pub data ReturnFile { people: List<Entry> }

pub ReturnFile is Json

// An entry is called by its position, since a return may list an id twice.
pub fn read_return(text: [u8]) -> List<Entry> {
  file = decode<ReturnFile>(text, (position, _) => position)
  for at, entry in file.people {
    if entry.blemish() is some(blemish) { refuse("people[{at}] has {blemish}") }
  }

  file.people
}

// ## The clan's file

// `Clan.of` checks the entries and the heads for blemishes, along with the old edition's other
// rules.
pub fn read_clan(text: [u8]) -> Clan { Clan.of(decode<ClanFile>(text, (_, id) => id)) }

// ## The rulings

data Written {
  entry: Entry? = none,
  strike: Id? = none,
  merge: Id? = none,
  into: Id? = none,
  reason: Text,
}

Written is Json

// `Clan.set_rulings` goes on to hold the ruled entries to the old edition's rules.
pub fn read_rulings(text: [u8]) -> Rulings {
  file = json.parse(text)
  file.root().deny_unknown_names(["rulings"])
  var all = Rulings()
  for item in file.at("rulings").items() {
    (id, ruling) = read_ruling(item) catch e { refuse("{name_ruling(item, all.size + 1)}: {e}") }

    if all.has(id) { refuse("there are two rulings on {id}") }
    all[id] = ruling
  }

  all
}

fn read_ruling(item: json.Node) -> (Id, Ruling) {
  invisible = find_invisible(item.at("entry"), entry_labels)
    else find_invisible(item, ["strike", "merge", "into"])
  if invisible is some(blemish) { refuse("it has {blemish}") }

  // The error's own text would hide the name of a misspelled field.
  written = item.decode_strict<Written>() catch e { refuse("\"{e.path}\": {e.reason}") }
  (id, verdict): (Id, Verdict) = match (
    written.entry,
    written.strike,
    written.merge,
    written.into,
  ) {
    (some(entry), none, none, none) => (entry.id, :print(entry))
    (none, some(struck), none, none) => (struck, :strike)
    (none, none, some(merged), some(into)) => (merged, :merge(into))
    else => refuse(`it needs either "entry", or "strike", or "merge" and "into"`)
  }

  refuse_if_padded("the id", id)
  if verdict is :merge(into) { refuse_if_padded(`"into"`, into) }
  if written.reason.is_blank() { refuse("the reason is blank") }
  (id, Ruling { verdict, reason: written.reason })
}

fn refuse_if_padded(what: Str, id: Id) {
  if labels.blemish(id) is some(:padded(_)) { refuse("{what} has a space at one end") }
}

// What to call a ruling that may have any form.
fn name_ruling(item: json.Node, number: Int) -> Text {
  id = item.at("entry").at("id").as_text()
    else item.at("strike").as_text()
    else item.at("merge").as_text()
  if id is some(text) { "ruling {number}, on {text}" } else { "ruling {number}" }
}

// ## Naming an invisible character
//
// Label refuses the marks of direction while it's being decoded, and can't say which one it met. So
// they're looked for in the JSON itself.

const entry_labels: List<Text> = ["id", "name", "parent", "adopted_by"]

fn find_invisible(item: json.Node, fields: [Text]) -> Blemish? {
  blemishes = fields.filter_map(field => labels.blemish(try item.at(field).as_text()))
  try blemishes.first_where(blemish => blemish is :invisible(_, _))
}

// It's strict, or a misspelled "adopted_by" would drop a relationship unnoticed. Only a file that's
// refused for a label is parsed again. `call` chooses between an item's position and its id.
fn decode<T: Json + Owned>(text: [u8], call: fn(Text, Text) -> Text) -> T {
  json.decode_strict<T>(text) catch e {
    list = e.path.cut('[').0
    if not e.has_own_message() or list is not "people" | "branches" { fail e }

    fields: List<Text> = if list == "people" { entry_labels } else { ["head"] }
    file = json.parse(text) catch _ { fail e }
    for at, item in (file.at(list).as_list() else fail e).list() {
      blemish = find_invisible(item, fields) else continue
      position = "{list}[{at}]"
      id = labels.spelled_out(item.at("id").as_text() else position)
      refuse("{call(position, id)} has {blemish}")
    }

    fail e
  }
}
