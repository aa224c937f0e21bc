import json
import random
import server/scenarios { CommandResult }
import ./demo {
  founder_as_printed, founder_as_yuan, founder_ruled, on_founder, on_yongning, shichang, yongning,
  yongning_in_west, yongning_ruled,
}
import ./intake
import ./model
import ./sample { child, printed, rulings_file }
import ./status { ruled, saved, shows, status_with }
import ./trial

fn on(entry: Entry) -> Text { "\{\"entry\": {json.encode(entry)}, \"reason\": \"Seen.\"}" }

fn verdict(file: Str) -> Text {
  var chens = sample.chens()
  chens.set_rulings(intake.read_rulings(file)) catch e { return "{e}" }
  "accepted"
}

test "rulings keep the file's order, and are put into a copy of the old edition" {
  renamed = Entry { ..printed("e1"), name: "Other" }
  file = rulings_file([
    on(child("y", 5, "x")),
    `{"strike": "z", "reason": "Twice."}`,
    on(child("x", 4, "e1")),
    on(renamed),
  ])
  chens = sample.ruling(sample.chens(), intake.read_rulings(file))
  expect chens.rulings.keys() == ["y", "z", "x", "e1"]
  expect chens.rulings["z"] == Ruling { verdict: :strike, reason: "Twice." }
  expect chens.baseline.entries.size == 10 and chens.baseline.entry("e1") == renamed
  expect chens.old_edition.entries == sample.chens().old_edition.entries
  expect sample.ruling(chens, Rulings()).baseline.entry("e1") == printed("e1")
}

fn form(ruling: Str) -> Text { verdict(rulings_file([on(printed("w")), ruling])) }

test form {
  `{"strike": "x", "reason": "One.\nTwo. "}` => "accepted"
  `{"strike": "w", "reason": "No."}`         => "there are two rulings on w"
  `{"strike": "e2", "reason": "No."}`        => "e2 is in the old edition, and can't be struck out"
  `{"strike": "x", "reason": ""}`            => "ruling 2, on x: the reason is blank"
  `{"strike": "x", "reason": " \u3000\n"}`   => "ruling 2, on x: the reason is blank"
  `{"strike": "x\u3000", "reason": "No."}`   => "ruling 2, on x\u{3000}: the id has a space at one end"
  `{"reason": "No."}`                        => `ruling 2: it needs either "entry", or "strike", or "merge" and "into"`
}

test "a ruling in the wrong form is refused, with its id and the field at fault" {
  (ruling, field) = each(
    (`{"strike": "x"}`, "reason"),
    (`{"merge": "x", "into": "y"}`, "reason"),
    (`{"merge": "x", "reason": "One."}`, "into"),
    (`{"merge": "x", "into": "", "reason": "One."}`, "into"),
    (`{"merge": "x", "into": "y\u3000", "reason": "One."}`, "into"),
    (`{"strike": "x", "into": "y", "reason": "One."}`, "into"),
    (`{"strike": "x", "merge": "x", "into": "y", "reason": "One."}`, "merge"),
    (`{"entry": {"id": "x", "name": "X", "generation": 1}, "into": "y", "reason": "One."}`, "into"),
    (`{"strike": "x", "reason": "No.", "by": "Li"}`, "by"),
    (`{"entry": {"id": "x", "name": "X", "generation": 0}, "reason": "No."}`, "generation"),
    (
      `{"entry": {"id": "x", "name": "X", "generation": 2, "father": "e"}, "reason": "No."}`,
      "father",
    ),
    (
      `{"entry": {"id": "x", "name": "X", "generation": 1}, "strike": "y", "reason": "No."}`,
      "strike",
    ),
  )
  expect form(ruling).starts_with("ruling 2, on x: ") and form(ruling).contains(field)
}

test "a file in the wrong form is refused, and one with an empty list isn't" {
  expect verdict(rulings_file([])) == "accepted"
  file = each(
    "",
    "[]",
    `{}`,
    `{"rulings": null}`,
    `{"rulings": [3]}`,
    `{"rulings": [`,
    `{"rulings": [], "more": []}`,
    `{"rulings": [], "rulings": []}`,
  )
  expect verdict(file) != "accepted"
}

fn fit(entry: Entry) -> Text { verdict(rulings_file([on(printed("w")), on(entry)])) }

test fit {
  child("x", 4, "e1")                                    => "accepted"
  child("x", 4, "y")                                     => "with the ruling on x put in, x is a child of y, who isn't listed"
  child("x", 5, "e1")                                    => "with the ruling on x put in, x isn't one generation after e1"
  Entry { ..child("s", 4, "root", 3), adopted_by: "e1" } => "with the ruling on s put in, s1 isn't one generation after s"
  child("s", 4, "s1")                                    => "with the ruling on s put in, s1 is their own ancestor"
  child("e1", 3, "e", 2)                                 => "with the ruling on e1 put in, two people are child 2 of e"
  child("x", 3, "e")                                     => "with the ruling on x put in, two people are child 1 of e"
  Entry { id: "a", name: "A", generation: 1 }            => "with the ruling on a put in, a has no birth parent, and isn't the only founder"
  Entry { ..printed("e1"), name: "E1\u{3000}" }          => "with the ruling on e1 put in, e1 has a space at one end of \"E1\u{3000}\""
}

fn merge(id: Str, into: Str) -> Text {
  "\{\"merge\": \"{id}\", \"into\": \"{into}\", \"reason\": \"One.\"}"
}

fn strike(id: Str) -> Text { "\{\"strike\": \"{id}\", \"reason\": \"No.\"}" }

test "a merge is a ruling on its first id" {
  rulings = intake.read_rulings(rulings_file([merge("x", "y")]))
  expect rulings.keys() == ["x"]
  expect rulings["x"] == Ruling { verdict: :merge("y"), reason: "One." }
}

fn merging(rulings: [Text]) -> Text { verdict(rulings_file(rulings)) }

test merging {
  [merge("x", "y")]                          => "accepted"
  [merge("x", "e1"), merge("y", "e1")]       => "accepted"
  [merge("x", "y"), on(child("y", 4, "e1"))] => "accepted"
  [merge("x", "x")]                          => "x can't be merged into itself"
  [merge("x", "y"), strike("y")]             => "x can't be merged into y, which is struck out"
  [strike("y"), merge("x", "y")]             => "x can't be merged into y, which is struck out"
  [merge("y", "z"), merge("x", "y")]         => "x can't be merged into y, which is merged into z"
  [merge("x", "y"), merge("y", "x")]         => "x can't be merged into y, which is merged into x"
  [merge("e2", "e1")]                        => "e2 is in the old edition, and can't be merged into e1"
  [merge("x", "y"), merge("x", "z")]         => "there are two rulings on x"
  [merge("x", "e1"), on(child("y", 4, "x"))] => "with the ruling on y and x put in, y is a child of x, who isn't listed"
  [merge("x\u{3000}", "y")]                  => "ruling 1, on x\u{3000}: the id has a space at one end"
}

test "rulings are refused just when the old edition would be with them put in" (seed: u64) {
  var drawn = trial.draw(seed), rng = random.new(seed)
  has_merges = each(false, true)
  for _ in 0..20 {
    proposed = if has_merges and rng.chance(0.5) {
      trial.draw_one_more_merge(edit rng, drawn)
    } else {
      trial.draw_one_more_ruling(edit rng, drawn)
    }

    expected = model.as_if_printed(drawn.clan, proposed)
    drawn.clan.set_rulings(proposed) catch e {
      expect expected is none and proposed.keys().any(id => e.message.contains(id))
      continue
    }

    amended = expected else panic("faulty rulings were accepted")
    expect Set.of(drawn.clan.baseline.entries) == Set.of(amended.old_edition.entries)
  }
}

// ## As the status shows them

test "the status lists the rulings, and questions a child of a struck id" with scenarios {
  answer = status_with([
    saved("east", [founder_as_yuan, yongning]),
    saved("west", [founder_as_printed, yongning_in_west, shichang]),
    ruled([on_founder, `{"strike": "west-1", "reason": "He is east-2."}`, on_yongning]),
  ])
  question = """
    陳世昌 [west-2] is a child of [west-1], whom the editors struck out.
       - 陳世昌 [west-2], generation 5, child 1 of [west-1]
         (from west)
       Please give the right parents.
       Asked of west.
    """
  strike = """
    [west-1] is struck out.
       Reason: He is east-2.
       - 陳永寧 [west-1], generation 4, child 1 of 陳文海 [P8]
         (from west)
    """
  expect answer == shows(
    east: "2 entries",
    west: "3 entries, owes an answer",
    questions: [question],
    rulings: [founder_ruled, strike, yongning_ruled],
    people: 11,
  )
}

test "a brother who has a ruled man's place is questioned, and the ruled man's son is printed"
    with scenarios {
  answer = status_with([
    saved("south", [
      Entry { ..child("south-1", 4, "P9", 2), name: "陳永福" },
      Entry { ..child("south-2", 4, "P9"), name: "陳永祿" },
      Entry { ..child("south-3", 5, "south-1"), name: "陳世安" },
    ]),
    ruled([
      `{"entry": {"id": "south-1", "name": "陳永福", "generation": 4, "parent": "P9", "order": 1}, "reason": "He was born first."}`,
    ]),
  ])
  question = """
    陳永福 [south-1] and 陳永祿 [south-2] have the same place in the birth order.
       - 陳永福 [south-1], generation 4, child 1 of 陳文林 [P9]
         (from the editors)
       - 陳永祿 [south-2], generation 4, child 1 of 陳文林 [P9]
         (from south)
       Please number the children again, counting any who were adopted away.
       Asked of south.
    """
  ruling = """
    陳永福 [south-1], generation 4, child 1 of 陳文林 [P9]
       Reason: He was born first.
       - 陳永福 [south-1], generation 4, child 2 of 陳文林 [P9]
         (from south)
    """
  expect answer == shows(
    south: "3 entries, owes an answer",
    questions: [question],
    rulings: [ruling],
    people: 12,
  )
}

test "the rulings are refused whole if one strikes a man of the old edition" with scenarios {
  answer = status_with([
    saved("east", [yongning]),
    ruled([on_yongning, `{"strike": "P7", "reason": "He left the clan."}`]),
  ])
  expect answer == CommandResult {
    exit_code: 2,
    stderr: "clanbook: can't use rulings.json: P7 is in the old edition, and can't be struck out\n",
  }
}

test "a rulings.json that's empty or can't be read isn't taken for a missing one" with scenarios {
  answer = status_with([(each("rulings.json", "rulings.json/inside"), "")])
  expect answer.exit_code == 2 and answer.stderr.contains("can't use rulings.json")
}
