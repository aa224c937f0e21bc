// These tests ask the real main for the status of the demo's clan. Other modules' tests use the
// helpers here to see a whole answer as the editors would.
import json
import server/scenarios { CommandResult, run_command, write_file }
import ./demo { founder_as_printed, founder_as_yuan, shichang, yongan, yongning, yongning_in_west }
import ./intake { ReturnFile }
import ./main
import ./sample { child, rulings_file }
import ./tree { Entry }

with scenarios

pub const ask_status = "clan.json work --status"

pub fn saved(branch: Str, people: [Entry]) -> (Text, Text) {
  ("returns/{branch}.json", json.encode(ReturnFile { people }))
}

pub fn ruled(rulings: [Text]) -> (Text, Text) { ("rulings.json", rulings_file(rulings)) }

// The status, with no share, when `work` has these files.
pub fn status_with(files: [(Text, Text)], clan_file: [u8] = demo.file) -> CommandResult {
  var answer = CommandResult {}
  scenarios.run(main.main, autostart: false, files: [("clan.json", clan_file)], () => {
    for (name, text) in files { write_file("work/{name}", text) }
    answer = run_command(ask_status)
  })

  answer
}

// The whole answer that has these parts, so that a test spells out only what's its own. The
// questions and the rulings are given without their numbers. The old edition has ten people.
pub fn shows(
  east: Str = "no return yet",
  west: Str = "no return yet",
  south: Str = "no return yet",
  north: Str = "no return yet",
  questions: [Text] = [],
  rulings: [Text] = [],
  people: Int = 10,
) -> CommandResult {
  open = if questions.size == 1 { "1 question" } else { "{questions.size} questions" }
  stdout = "east: {east}\nwest: {west}\nsouth: {south}\nnorth: {north}\n"
    + "{people} people, {open} open\n"
    + numbered("Questions left open", questions)
    + numbered("Rulings", rulings)
  CommandResult { stdout }
}

fn numbered(heading: Str, items: [Text]) -> Text {
  if items.is_empty() { return "" }
  var text = "\n## {heading}\n"
  for at, item in items { text.add("\n{at + 1}. {item}\n") }
  text
}

test "the status has a line for each branch, and the questions as the book would list them" {
  answer = status_with([
    saved("east", [founder_as_yuan, yongning]),
    saved("west", [founder_as_printed, yongning_in_west, shichang]),
    ("returns/south.json", `{"flaw": "\"people[0].name\": is needed"}`),
  ])
  stdout = """
    east: 2 entries, owes an answer
    west: 3 entries, owes an answer
    south: the last return couldn't be read
    north: no return yet
    10 people, 2 questions open

    ## Questions left open

    1. The returns differ on the name of 陳源 [P1].
       - 陳淵 [P1], generation 1
         (from east)
       - 陳源 [P1], generation 1
         (from west, the old edition)
       Please confer, and return the same entry.
       Asked of east, west.

    2. 陳永寧 [east-2] and 陳永寧 [west-1] have the same name and a parent in common. Are they one person?
       - 陳永寧 [east-2], generation 4, child 2 of 陳文山 [P6], adopted by 陳文海 [P8]
         (from east)
       - 陳永寧 [west-1], generation 4, child 1 of 陳文海 [P8]
         (from west)
       If so, please use one id, with the birth parent as "parent" and the adoptive parent as "adopted_by". If not, list them all in one return.
       Asked of east, west.
       Held back with it, from west: 陳世昌 [west-2], generation 5, child 1 of 陳永寧 [west-1]

    """
  expect answer == CommandResult { stdout }
}

test "a cycle is shown with every account of the people on it" {
  below_his_son = Entry { ..child("P6", 5, "east-1"), name: "陳文山" }
  question = """
    These links would make someone their own ancestor: 陳文山 [P6] and 陳永安 [east-1].
       - 陳文山 [P6], generation 5, child 1 of 陳永安 [east-1]
         (from east)
       - 陳文山 [P6], generation 3, child 1 of 陳德仁 [P2]
         (from the old edition)
       - 陳永安 [east-1], generation 4, child 1 of 陳文山 [P6]
         (from east)
       Please correct the link that's wrong.
       Asked of east.
    """
  expect status_with([saved("east", [below_his_son, yongan])])
    == shows(east: "2 entries, owes an answer", questions: [question], people: 10)
}

test "namesakes are listed before the entries that don't fit, and each has its own branches" {
  answer = status_with([
    saved("east", [yongan]),
    saved("west", [Entry { ..yongan, id: "west-1", adopted_by: "P8" }]),
    saved("south", [Entry { id: "south-1", name: "陳永福", generation: 4 }]),
    saved("north", [Entry { ..child("north-1", 4, "P10"), name: "陳永貴", adopted_by: "P10" }]),
  ])
  namesakes = """
    陳永安 [east-1] and 陳永安 [west-1] have the same name and birth parent. Are they one person?
       - 陳永安 [east-1], generation 4, child 1 of 陳文山 [P6]
         (from east)
       - 陳永安 [west-1], generation 4, child 1 of 陳文山 [P6], adopted by 陳文海 [P8]
         (from west)
       If so, please use one id. If not, list them all in one return.
       Asked of east, west.
    """
  adopted = """
    陳永貴 [north-1] is adopted by their own birth parent.
       - 陳永貴 [north-1], generation 4, child 1 of 陳文石 [P10], adopted by 陳文石 [P10]
         (from north)
       Please give the right parents.
       Asked of north.
    """
  fatherless = """
    陳永福 [south-1] has no birth parent.
       - 陳永福 [south-1], generation 4
         (from south)
       Please give the right parents.
       Asked of south.
    """
  owing = "1 entry, owes an answer"
  expect answer
    == shows(owing, owing, owing, owing, questions: [namesakes, adopted, fatherless], people: 10)
}

test "a branch whose return is empty owes its word on the founder, and the others owe nothing" {
  answer = status_with([
    saved("east", [founder_as_yuan]),
    saved("west", [founder_as_yuan]),
    saved("south", [founder_as_yuan]),
    saved("north", []),
  ])
  question = """
    The entry for 陳源 [P1] needs the word of north.
       - 陳淵 [P1], generation 1
         (from east, south, west)
       - 陳源 [P1], generation 1
         (from the old edition)
       If it's right, return it too. If it's wrong, correct it or withdraw it.
       Asked of east, north, south, west.
    """
  expect answer == shows(
    "1 entry",
    "1 entry",
    "1 entry",
    "0 entries, owes an answer",
    questions: [question],
    people: 10,
  )
}

test "the status exits with 3 for a damaged saved return" {
  answer = status_with([("returns/east.json", "[")])
  expect answer.exit_code == 3 and answer.stdout == ""
  expect answer.stderr.contains("returns/east.json is damaged")
}

test "the status exits with 3 if one saved return is cut off, though another is whole" {
  answer = status_with([saved("east", [yongan]), ("returns/west.json", `{"people": [`)])
  expect answer.exit_code == 3 and answer.stdout == ""
  expect answer.stderr.contains("returns/west.json is damaged")
}

test "the status exits with 2 if the clan's file has a mark of direction in a name" {
  clan_file = demo.file.replace("陳文林", "陳文\u{200E}林")
  answer = status_with([saved("east", [yongan])], clan_file)
  expect answer.exit_code == 2 and answer.stdout == "" and answer.stderr.contains("U+200E")
}
