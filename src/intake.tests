import server/scenarios
import ./demo { yongning_in_west }
import ./rulebook { Rulebook }
import ./sample { adopted_e2, child }
import ./share { found_in }
import ./status { ruled, saved, shows, status_with }

const spaces: List<Char> = List
  .filled_by(0x10000, code => code)
  .filter_map(code => Char.of(u32(code)))
  .filter(c => c.is_space())

test "no kind of space is taken at either end of a name or an id, in a return or the old edition" {
  space = each(spaces)
  label = each("e2", "E2", "e", "w")
  padded = each("{space}{label}", "{label}{space}", "{space}")
  (plain, quoted) = (json.encode(Text(label)), json.encode(padded))

  sent = json.encode(ReturnFile { people: [adopted_e2()] })
  expect found_in(sent.replace(plain, quoted)) is :unreadable(_)

  people = sample.chens_with_adoption().old_edition.entries
  expect read_clan(json.encode(ClanFile { ..sample.file(), people }).replace(plain, quoted)) fails
}

test "a full-width space may stand inside a name" {
  spaced = Entry { ..adopted_e2(), name: "陳\u{3000}安" }
  expect found_in(json.encode(ReturnFile { people: [spaced] })) == :people([spaced])
}

// The characters that README.md lists as invisible.
const invisible: List<Int> =
  [0xAD, 0xFEFF] + codes(0x200B, 0x200F) + codes(0x202A, 0x202E) + codes(0x2060, 0x2069)

// The code points around those, and some variation selectors.
const allowed: List<Int> = [
  0xAC, 0xAE, 0x2010, 0x206A, 0xFE00, 0xFE0F, 0xFEFC, 0xFF01, 0xE0100, 0xE01EF,
]

fn codes(first: Int, last: Int) -> List<Int> { List.filled_by(last - first + 1, at => first + at) }

fn char_of(code: Int) -> Char { Char.of(u32(code)) else panic("it's a character") }

// What's said of a return, an old edition and a ruling that have `changed` for one of e2's labels.
fn refusals(label: Str, changed: Str) -> List<Text?> {
  plain = json.encode(adopted_e2())
  entry = plain.replace(json.encode(Text(label)), json.encode(Text(changed)))

  sent = json.encode(ReturnFile { people: [sample.printed("e"), adopted_e2()] })
  file = json.encode(ClanFile {
    ..sample.file(),
    people: sample.chens_with_adoption().old_edition.entries,
  })

  [
    if found_in(sent.replace(plain, entry)) is :unreadable(why) { why } else { none },
    clan_refusal(file.replace(plain, entry)),
    ruling_refusal("\"entry\": {entry}"),
  ]
}

fn clan_refusal(file: Str) -> Text? {
  _ = read_clan(file) catch e { return "{e}" }
  none
}

fn ruling_refusal(fields: Str) -> Text? {
  file = "\{\"rulings\": [\{{fields}, \"reason\": \"Seen.\"}]}"
  Rulebook(sample.chens(), :contents(copy file.bytes)).refusal
}

test "an invisible character is refused anywhere in a name or an id, with its entry and its number" {
  code = each(invisible)
  (c, number) = (char_of(code), "U+{code.hex(4).upper_ascii()}")
  for label in ["e2", "E2", "e", "w"] {
    for changed in ["{c}{label}", "{label}{c}", "{label}{c}{label}", "{c}"] {
      [some(of_return), some(of_clan), some(of_ruling)] =
        refusals(label, changed) else panic("{number} got through")
      expect [of_return, of_clan, of_ruling].all(why => why.contains(number))
      expect of_return.starts_with("people[1] ") and not of_return.contains("{c}")
      if label != "e2" {
        expect of_clan.starts_with("e2 ") and of_ruling.contains("on e2")
      }
    }
  }

  for fields in [
    "\"strike\": \"x{c}\"",
    "\"merge\": \"x{c}y\", \"into\": \"y\"",
    "\"merge\": \"x\", \"into\": \"{c}y\"",
  ] {
    expect ruling_refusal(fields) is some(why) and why.contains(number) and why.contains("ruling 1")
  }

  headless = json.encode(sample.file()).replace(`"head":"w"`, "\"head\":\"w{c}\"")
  expect clan_refusal(headless) is some(why) and why.contains(number) and why.contains("west")
}

test "other characters are allowed, such as variation selectors" {
  expect refusals("E2", "陳{char_of(each(allowed))}").all(why => why is none)
}

test "each file has its own words for an invisible character, even a mark of direction" {
  (name, blemish) = each(
    ("E\u{200B}2", `the invisible character U+200B in "E<U+200B>2"`),
    ("E\u{200E}2", `the invisible character U+200E in "E<U+200E>2"`),
  )
  expect refusals("E2", name) == [
    "people[1] has {blemish}",
    "e2 has {blemish}",
    "can't use rulings.json: ruling 1, on e2: it has {blemish}",
  ]
}

test "each file has its own words for a space at one end of a name" {
  blemish = "a space at one end of \"E2\u{3000}\""
  expect refusals("E2", "E2\u{3000}") == [
    "people[1] has {blemish}",
    "e2 has {blemish}",
    "can't use rulings.json: with the ruling on e2 put in, e2 has {blemish}",
  ]

  not_a_label = "has to be one line of text, with no space at either end"
  expect refusals("E2", "E2 ") == [
    "\"people[1].name\": {not_a_label}",
    "\"people[5].name\": {not_a_label}",
    "can't use rulings.json: ruling 1, on e2: \"rulings[0].entry.name\": {not_a_label}",
  ]
}

test "a return that can't be decoded is sent back for its first invisible character" {
  sent = json.encode(ReturnFile { people: ["e", "e1", "e2"].map(id => sample.printed(id)) })
    .replace(`"E"`, "\"E\u{3000}\"")
    .replace(`"E1"`, "\"E\u{200B}1\"")
    .replace(`"E2"`, "\"E\u{200E}2\"")
  expect found_in(sent)
    == :unreadable(`people[1] has the invisible character U+200B in "E<U+200B>1"`)
}

// ## As the status shows them

fn on_name(name: Text, reason: Str) -> Text {
  "\{\"entry\": {json.encode(Entry { ..yongning_in_west, name })}, \"reason\": \"{reason}\"}"
}

test "the rulings are refused if a name has an invisible character" with scenarios {
  answer = status_with([ruled([on_name("陳\u{200B}永寧", "The hall tablet has him.")])])
  expect answer.exit_code == 2 and answer.stdout == ""
  expect answer.stderr.contains("west-1") and answer.stderr.contains("U+200B")
}

test "a return that was saved with an invisible character still opens, and a variation selector is allowed"
    with scenarios {
  answer = status_with([
    saved("south", [Entry { ..child("south-1", 4, "P9"), name: "陳永福\u{200B}" }]),
    ruled([on_name("陳永寧\u{E0100}", "The hall tablet has this form.")]),
  ])
  ruling = """
    陳永寧\u{E0100} [west-1], generation 4, child 1 of 陳文海 [P8]
       Reason: The hall tablet has this form.
    """
  expect answer == shows(south: "1 entry", rulings: [ruling], people: 12)
}
