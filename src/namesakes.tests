import random
import server/scenarios
import ./checks {
  asked_of, asks_only, expect_no_harm, expect_order_changes_nothing, is_old_edition, subjects,
}
import ./demo {
  founder_as_printed, founder_as_yuan, on_yongning, shichang, yongning, yongning_in_west,
  yongning_ruled,
}
import ./readings { Returns }
import ./sample { adopted_e2, child, chens_ruling, chens_with_adoption, joined, joined_to, printed }
import ./status { ruled, saved, shows, status_with }
import ./trial

test "a child whom two branches gave different ids isn't printed twice" {
  born = Entry { ..child("east-1", 4, "e1"), name: "陳安" }
  edition = joined(east: [born], west: [Entry { ..born, id: "west-1", order: 2, adopted_by: "w1" }])
  expect asks_only(edition, :perhaps_one_person, ["east-1", "west-1"]) and is_old_edition(edition)
}

test "one child's two ids are questioned even if the name is typed differently" {
  born = Entry { ..child("east-1", 4, "e1"), name: "Chen An" }
  other = Entry { ..born, id: "west-1", name: "CHEN AN", order: 2 }
  expect asks_only(joined(east: [born], west: [other]), :perhaps_one_person, ["east-1", "west-1"])
}

test "a boy isn't printed twice because the return that has his adoption also corrects his name" {
  renamed = Entry { ..adopted_e2(), name: "Other" }
  edition = joined(east: [renamed], west: [Entry { ..child("x", 3, "w", 2), name: "E2" }])
  expect asks_only(edition, :perhaps_one_person, ["e2", "x"]) and is_old_edition(edition)
}

test "siblings may share a name if the old edition lists them both" {
  var file = sample.file()
  file.people.push(Entry { ..printed("e1"), id: "e3", order: 3 })
  expect joined_to(sample.valid(file), east: [printed("e1")]).docket.questions.is_empty()
}

test "siblings may share a name if one return lists them both" {
  elder = Entry { ..child("x", 4, "e1"), name: "陳氏" }
  expect joined(east: [elder, Entry { ..elder, id: "y", order: 2 }]).docket.questions.is_empty()
}

// With so few names and parents, they overlap in every way, and an id's accounts often differ.
test "when most people are namesakes, the join does no harm and no order changes it" (seed: u64) {
  var rng = random.new(seed), returns = Returns()
  chens = each(
    trial.pick(edit rng, [sample.chens(), chens_with_adoption()]),
    chens_ruling([Entry { ..adopted_e2(), name: "W1" }], struck: ["z"]),
    chens_ruling([Entry { ..child("x", 3, "s", 2), name: "E2" }, child("y", 3, "w", 2)]),
  )
  for order in 3..9 {
    entry = Entry {
      id: trial.pick(edit rng, ["e2", "w1", "x", "y", "z"]),
      name: trial.pick(edit rng, ["E2", "e2", "W1"]),
      generation: 3,
      parent: trial.pick(edit rng, ["e", "w", "s"]),
      order,
      adopted_by: if rng.chance(0.5) { trial.pick(edit rng, ["e", "w", "s"]) } else { none },
    }

    for branch in rng.sample(chens.branches, rng.between(1, 2)) {
      trial.put(edit returns.get_or_insert(branch.id, []), entry)
    }

    expect_no_harm(chens, returns)
    expect_order_changes_nothing(chens, returns)
  }
}

// ## With rulings

test "namesakes are settled by ruling on both or striking one, and not by ruling on one" {
  (x, y) = (child("x", 4, "e1"), Entry { ..child("y", 4, "w1"), name: "X" })
  adopted = Entry { ..x, adopted_by: "w1" }
  one = joined_to(chens_ruling([adopted]), [adopted], [y])
  expect asks_only(one, :perhaps_one_person, ["x", "y"]) and one.docket.held.keys() == ["y"]
  expect joined_to(chens_ruling([adopted, y]), [adopted], [y]).docket.questions.is_empty()
  expect subjects(joined_to(chens_ruling([], ["y"]), [adopted], [y])) == [["x"]]
}

test "an overruled entry still makes a namesake, and its branch is asked" {
  renamed = chens_ruling([Entry { ..printed("e2"), name: "Other" }])
  as_before = Entry { ..child("x", 3, "e", 3), name: "E2" }
  expect asks_only(joined_to(renamed, east: [as_before]), :perhaps_one_person, ["e2", "x"])

  edition =
    joined_to(renamed, east: [child("x", 3, "e", 3)], south: [Entry { ..printed("e2"), name: "X" }])
  expect asks_only(edition, :perhaps_one_person, ["e2", "x"])
    and asked_of(edition) == [["east", "south"]]
}

// ## As the status shows them

test "a ruling on one of two namesakes leaves the question open" with scenarios {
  answer = status_with([
    saved("east", [yongning]),
    saved("west", [yongning_in_west]),
    ruled([on_yongning]),
  ])
  question = """
    陳永寧 [east-2] and 陳永寧 [west-1] have the same name and a parent in common. Are they one person?
       - 陳永寧 [east-2], generation 4, child 2 of 陳文山 [P6], adopted by 陳文海 [P8]
         (from the editors)
       - 陳永寧 [west-1], generation 4, child 1 of 陳文海 [P8]
         (from west)
       If so, please use one id, with the birth parent as "parent" and the adoptive parent as "adopted_by". If not, list them all in one return.
       Asked of east, west.
    """
  expect answer == shows(
    east: "1 entry, owes an answer",
    west: "1 entry, owes an answer",
    questions: [question],
    rulings: [yongning_ruled],
    people: 11,
  )
}

test "a ruling on both namesakes says that they're two people" with scenarios {
  answer = status_with([
    saved("east", [founder_as_yuan, yongning]),
    saved("west", [founder_as_printed, yongning_in_west, shichang]),
    ruled([
      `{"entry": {"id": "west-1", "name": "陳永寧", "generation": 4, "parent": "P8", "order": 1}, "reason": "Two boys had this name."}`,
      on_yongning,
      `{"entry": {"id": "P1", "name": "陳源", "generation": 1, "order": 1}, "reason": "The hall tablet reads 源."}`,
    ]),
  ])
  namesake = """
    陳永寧 [west-1], generation 4, child 1 of 陳文海 [P8]
       Reason: Two boys had this name.
    """
  founder = """
    陳源 [P1], generation 1
       Reason: The hall tablet reads 源.
       - 陳淵 [P1], generation 1
         (from east)
    """
  expect answer == shows(
    east: "2 entries",
    west: "3 entries",
    rulings: [namesake, yongning_ruled, founder],
    people: 13,
  )
}
