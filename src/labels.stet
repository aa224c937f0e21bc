// What's wrong with a name or an id that looks just like another. Label only rules out some of it,
// and has to go on reading what's been saved, so each file that comes in is checked.
import json
import unicode
import ./tree { Entry }

// Each blemish is worded to follow "has".
pub fn blemish_in(entry: Entry) -> Text? {
  for label in [entry.id, entry.name] + entry.parents() {
    if invisible_in(label) is some(blemish) { return blemish }
    if label != unicode.trim(label) { return "a space at one end of \"{label}\"" }
  }

  none
}

pub fn invisible_in(label: Str) -> Text? {
  c = try label.chars.first_where(each => is_invisible(each))
  "the invisible character {number(c)} in \"{spelled_out(label)}\""
}

pub const entry_fields: List<Text> = ["id", "name", "parent", "adopted_by"]

// The same, for fields that haven't been decoded. Label refuses the marks of direction itself, but
// can't say which one it met.
pub fn invisible_in_json(item: json.Node, fields: [Text]) -> Text? {
  try fields.filter_map(field => invisible_in(try item.at(field).as_text())).first()
}

pub data Culprit { at: Int, id: Text, blemish: Text }

// For a file that was refused, the first item in this list of it that has an invisible character.
pub fn culprit(file: [u8], refusal: json.Error, list: Str, fields: [Text]) -> Culprit? {
  if not refusal.has_own_message() or not refusal.path.starts_with(list) { return none }
  doc = json.parse(file) catch _ { return none }
  for at, item in (try doc.at(list).as_list()).list() {
    blemish = invisible_in_json(item, fields) else continue
    return Culprit { at, id: spelled_out(item.at("id").as_text() else "{list}[{at}]"), blemish }
  }

  none
}

fn is_invisible(c: Char) -> Bool {
  Int(c) is 0xAD | 0x200B..=0x200F | 0x202A..=0x202E | 0x2060..=0x2069 | 0xFEFF
}

fn number(c: Char) -> Text { "U+{Int(c).hex(4).upper_ascii()}" }

// It goes into letters, so it has nothing that could forge a line.
fn spelled_out(label: Str) -> Text {
  label.chars
    .map(c => if is_invisible(c) or c.is_unsafe_to_print() { "<{number(c)}>" } else { "{c}" })
    .join("")
}
