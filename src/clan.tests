import ./intake
import ./sample { child }

fn refusal(people: [Entry] = [], branches: [Branch] = []) -> Text {
  var file = sample.file()
  file.people.extend(people)
  file.branches.extend(branches)
  _ = Clan.of(file) catch e { return e.message }
  "accepted"
}

test "the old edition may list people in any order" {
  file = ClanFile { ..sample.file(), people: sample.file().people.reversed() }
  chens = intake.read_clan(json.encode(file))
  expect chens.founder().id == "root" and chens.old_edition.entries.size == 8
}

test "a faulty old edition is refused" {
  expect refusal([child("x", 4, "e1")]) == "accepted"
  expect refusal([child("e1", 3, "e")]) == "e1 is listed twice"
  expect refusal([child("x", 5, "e1")]) == "x isn't one generation after e1"
  expect refusal([child("x", 4, "y")]) == "x is a child of y, who isn't listed"
  expect refusal([child("x", 4, "x")]) == "x is their own ancestor"
  expect refusal([child("x", 3, "e", 2)]) == "two people are child 2 of e"
  expect refusal([Entry { id: "x", name: "X", generation: 1 }]).contains("has no birth parent")
  expect Clan.of(ClanFile { ..sample.file(), people: [] }) fails Invalid { .. }
}

test "each branch needs its own id, and its own head in the old edition" {
  north = Branch { id: "north", name: "North House", head: "e1" }
  expect refusal(branches: [north]) == "accepted"
  expect refusal(branches: [Branch { ..north, id: "east" }]) == "two branches are called east"
  expect refusal(branches: [Branch { ..north, head: "e" }]) == "e is the head of two branches"
  expect refusal(branches: [Branch { ..north, head: "x" }]) == "x is a head, but isn't listed"
  expect intake.read_clan(json.encode(sample.file()).replace("east", "../x")) fails json.Error {
    ..,
  }
}
