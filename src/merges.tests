import server/scenarios { CommandResult }
import ./checks { asks_only, is_old_edition }
import ./demo {
  into_west, merged_into_east, merged_into_west, on_yongning, one_boy, shichang, yongning,
  yongning_in_west, yongning_ruled,
}
import ./docket { Problem }
import ./join { join }
import ./sample { child, chens_merging, joined_to, printed }
import ./status { ruled, saved, shows, status_with }
import ./trial

test "a merged id is left out and is nobody's namesake, and its line goes under the second id" {
  twin = Entry { ..printed("e1"), id: "x" }
  adopted = Entry { ..printed("e2"), generation: 4, adopted_by: "x" }
  edition = joined_to(chens_merging("x", "e1"), east: [
    twin,
    child("a", 4, "x", 2),
    child("b", 5, "a"),
    adopted,
  ])
  expect edition.docket.questions.is_empty() and not edition.tree.has("x")
  expect edition.tree.entry("a") == child("a", 4, "e1", 2) and edition.tree.has("b")
  expect edition.tree.entry("e2") == Entry { ..adopted, adopted_by: "e1" }
}

test "an entry that differs only by a merged parent agrees with a return, a ruling or the old edition" {
  chens = chens_merging("x", "e", [child("b", 3, "e", 4)])
  east = [child("e1", 3, "x"), child("a", 3, "x", 3), child("b", 3, "x", 4)]
  edition = joined_to(chens, east, west: [child("a", 3, "e", 3)])
  expect edition.docket.questions.is_empty() and edition.docket.overruled_by_branch().is_empty()
  expect edition.standing("e1") == :confirmed and edition.standing("a") == :new
}

test "a fault that a merge brings about is questioned like any other" {
  (entry, problem, about) = each(
    (child("a", 3, "x"), Problem.same_birth_order, "a e1"),
    (child("a", 4, "x", 3), Problem.wrong_generation(child("a", 4, "e", 3), printed("e")), "a"),
    (child("e", 3, "x"), Problem.own_ancestor, "e"),
    (Entry { ..printed("e1"), adopted_by: "x" }, Problem.adopted_by_birth_parent, "e1"),
    (Entry { ..child("a", 3, "x", 3), name: "E1" }, Problem.perhaps_one_person, "a e1"),
  )
  edition = joined_to(chens_merging("x", "e"), east: [entry])
  expect asks_only(edition, problem, about.words().map(id => Id(id))) and is_old_edition(edition)
}

test "a merge doesn't let one branch give a child to another's man" {
  edition = joined_to(chens_merging("x", "e1"), west: [child("x", 3, "w", 2), child("a", 4, "x")])
  expect asks_only(edition, :unconfirmed(["east"]), ["a"]) and is_old_edition(edition)
}

test "every child of a merged id is printed as the second id's, unless held or ruled on" (
  seed: u64,
) {
  drawn = trial.draw_merged(seed)
  for returns in drawn.rounds {
    edition = join(drawn.clan, returns)
    for said in returns.values().flat_map(listed => listed) {
      if edition.docket.held.has(said.id) or drawn.clan.rulings.has(said.id) { continue }
      for first, ruling in drawn.clan.rulings {
        :merge(second) = ruling.verdict else continue
        if said.parent == first { expect edition.tree.entry(said.id).parent == second }
        if said.adopted_by == first { expect edition.tree.entry(said.id).adopted_by == second }
      }
    }
  }
}

// ## Adoptions

test "a merge is questioned unless the second id has both parents of the adoption, in their roles" {
  adopted = Entry { ..child("x", 4, "e1"), adopted_by: "w1" }
  kept = Entry { ..adopted, id: "y", name: "Y", order: 2 }
  chens = chens_merging("x", "y")
  expect joined_to(chens, [adopted, kept], [kept]).tree.entry("y") == kept

  lacking = each(
    List<Entry>(),
    [Entry { ..kept, adopted_by: none }],
    [Entry { ..kept, parent: "e2" }],
    [Entry { ..kept, parent: "w1", adopted_by: "e1" }],
  )
  edition = joined_to(chens, lacking, south: [adopted])
  expect asks_only(edition, :lost_adoption("x"), ["y"]) and is_old_edition(edition)
  expect edition.owing_an_answer() == Set.of(["east", "south", "west"].map(id => BranchId(id)))
}

test "a merge waits for a dispute over the second id only if one side of it has the adoption" {
  adopted = Entry { ..child("x", 4, "e1"), adopted_by: "w1" }
  (chens, born) = (chens_merging("x", "y"), child("y", 4, "e1"))
  expect asks_only(
    joined_to(chens, [adopted, born], [Entry { ..born, adopted_by: "w1" }]),
    :disagreement,
    ["y"],
  )
  expect joined_to(chens, [adopted, born], [Entry { ..born, name: "Other" }]).docket.questions
      .map(question => question.problem)
    == [:disagreement, :lost_adoption("x")]
}

// ## As the status shows them

test "a merge brings the whole line below the first id into the book" with scenarios {
  answer = status_with([
    saved("east", [yongning]),
    saved("west", [
      yongning_in_west,
      shichang,
      Entry { ..child("west-3", 6, "west-2"), name: "陳家和" },
    ]),
    ruled([one_boy, on_yongning]),
  ])
  expect answer == shows(
    east: "1 entry",
    west: "3 entries",
    rulings: [merged_into_east, yongning_ruled],
    people: 13,
  )
}

test "listing the first id isn't a branch's word for the second, and his children wait with him"
    with scenarios {
  answer = status_with([
    saved("east", [yongning]),
    saved("west", [yongning_in_west, shichang]),
    ruled([one_boy]),
  ])
  question = """
    The entry for 陳永寧 [east-2] needs the word of west.
       - 陳永寧 [east-2], generation 4, child 2 of 陳文山 [P6], adopted by 陳文海 [P8]
         (from east)
       If it's right, return it too. If it's wrong, correct it or withdraw it.
       Asked of east, west.
       Held back with it, from west: 陳世昌 [west-2], generation 5, child 1 of 陳永寧 [east-2]
    """
  expect answer == shows(
    east: "1 entry",
    west: "2 entries, owes an answer",
    questions: [question],
    rulings: [merged_into_east],
    people: 10,
  )
}

test "returns that give a child to either id agree, and an adoption by the first id is the second's"
    with scenarios {
  answer = status_with([
    saved("east", [yongning, Entry { ..shichang, parent: "east-2" }]),
    saved("west", [
      yongning_in_west,
      shichang,
      Entry { ..child("west-4", 4, "P8", 2), name: "陳永康" },
      Entry { ..child("west-5", 5, "west-4"), name: "陳世隆", adopted_by: "west-1" },
    ]),
    ruled([one_boy, on_yongning]),
  ])
  expect answer == shows(
    east: "2 entries",
    west: "4 entries",
    rulings: [merged_into_east, yongning_ruled],
    people: 14,
  )
}

test "the two ids' children keep their birth order, and are questioned if it clashes"
    with scenarios {
  answer = status_with([
    saved("south", [
      Entry { ..child("south-1", 4, "P9"), name: "陳永福" },
      Entry { ..child("south-2", 4, "P9", 2), name: "陳阿福" },
      Entry { ..child("south-3", 5, "south-1"), name: "陳世榮" },
      Entry { ..child("south-4", 5, "south-2"), name: "陳世華" },
    ]),
    ruled([`{"merge": "south-2", "into": "south-1", "reason": "阿福 was his pet name."}`]),
  ])
  question = """
    陳世榮 [south-3] and 陳世華 [south-4] have the same place in the birth order.
       - 陳世榮 [south-3], generation 5, child 1 of 陳永福 [south-1]
         (from south)
       - 陳世華 [south-4], generation 5, child 1 of 陳永福 [south-1]
         (from south)
       Please number the children again, counting any who were adopted away.
       Asked of south.
    """
  merge = """
    [south-2] is merged into 陳永福 [south-1].
       Reason: 阿福 was his pet name.
       - 陳阿福 [south-2], generation 4, child 2 of 陳文林 [P9]
         (from south)
    """
  expect answer == shows(
    south: "4 entries, owes an answer",
    questions: [question],
    rulings: [merge],
    people: 11,
  )
}

test "an id may be merged into a man of the old edition" with scenarios {
  answer = status_with([
    saved("north", [
      Entry { ..child("north-1", 3, "P5"), name: "陳文石" },
      Entry { ..child("north-2", 4, "north-1"), name: "陳永貴" },
      Entry { ..child("north-3", 4, "north-1", 2), name: "陳永富" },
    ]),
    ruled([`{"merge": "north-1", "into": "P10", "reason": "He is in the old edition."}`]),
  ])
  merge = """
    [north-1] is merged into 陳文石 [P10].
       Reason: He is in the old edition.
       - 陳文石 [north-1], generation 3, child 1 of 陳德智 [P5]
         (from north)
    """
  expect answer == shows(north: "3 entries", rulings: [merge], people: 12)
}

test "an id may be merged into one that nobody lists, and then its children are questioned"
    with scenarios {
  answer = status_with([saved("west", [shichang]), ruled([one_boy])])
  question = """
    陳世昌 [west-2] is a child of [east-2], whom nobody lists.
       - 陳世昌 [west-2], generation 5, child 1 of [east-2]
         (from west)
       Please list the parent, or correct the id.
       Asked of west.
    """
  merge = """
    [west-1] is merged into [east-2].
       Reason: He is one boy.
    """
  expect answer
    == shows(west: "1 entry, owes an answer", questions: [question], rulings: [merge], people: 10)
}

test "a merge into an id that's merged is refused" with scenarios {
  answer = status_with([
    saved("east", [yongning]),
    saved("west", [yongning_in_west, shichang]),
    ruled([one_boy, `{"merge": "east-2", "into": "east-7", "reason": "He was renumbered."}`]),
  ])
  expect answer == CommandResult {
    exit_code: 2,
    stderr: "clanbook: can't use rulings.json: west-1 can't be merged into east-2, which is merged into east-7\n",
  }
}

test "a merge of an id into itself is refused" with scenarios {
  answer = status_with([
    saved("west", [yongning_in_west, shichang]),
    ruled([`{"merge": "west-1", "into": "west-1", "reason": "A slip of the pen."}`]),
  ])
  expect answer == CommandResult {
    exit_code: 2,
    stderr: "clanbook: can't use rulings.json: west-1 can't be merged into itself\n",
  }
}

test "a merge that would lose an adoption holds the second id, and his son waits" with scenarios {
  answer = status_with([
    saved("east", [yongning]),
    saved("west", [yongning_in_west, shichang]),
    ruled([into_west]),
  ])
  question = """
    Merging [east-2] into 陳永寧 [west-1] would lose an adoption.
       - 陳永寧 [east-2], generation 4, child 2 of 陳文山 [P6], adopted by 陳文海 [P8]
         (from east)
       - 陳永寧 [west-1], generation 4, child 1 of 陳文海 [P8]
         (from west)
       Please return the adoption under [west-1], or withdraw it.
       Asked of east, west.
       Held back with it, from west: 陳世昌 [west-2], generation 5, child 1 of 陳永寧 [west-1]
    """
  expect answer == shows(
    east: "1 entry, owes an answer",
    west: "2 entries, owes an answer",
    questions: [question],
    rulings: [merged_into_west],
    people: 10,
  )
}

test "a merge into a man of the old edition is questioned if it would lose an adoption"
    with scenarios {
  adopted = Entry { ..child("west-9", 3, "P2", 2), name: "陳文川", adopted_by: "P3" }
  answer = status_with([
    saved("east", [adopted]),
    saved("west", [adopted]),
    ruled([`{"merge": "west-9", "into": "P7", "reason": "He is one boy."}`]),
  ])
  question = """
    Merging [west-9] into 陳文川 [P7] would lose an adoption.
       - 陳文川 [west-9], generation 3, child 2 of 陳德仁 [P2], adopted by 陳德義 [P3]
         (from east, west)
       - 陳文川 [P7], generation 3, child 2 of 陳德仁 [P2]
         (from the old edition)
       Please return the adoption under [P7], or withdraw it.
       Asked of east, west.
    """
  merge = """
    [west-9] is merged into 陳文川 [P7].
       Reason: He is one boy.
       - 陳文川 [west-9], generation 3, child 2 of 陳德仁 [P2], adopted by 陳德義 [P3]
         (from east, west)
    """
  expect answer == shows(
    east: "1 entry, owes an answer",
    west: "1 entry, owes an answer",
    questions: [question],
    rulings: [merge],
    people: 10,
  )
}

test "a ruling on the second id settles what becomes of the adoption" with scenarios {
  on_west = `{"entry": {"id": "west-1", "name": "陳永寧", "generation": 4, "parent": "P8"}, "reason": "There was no adoption."}`
  answer = status_with([
    saved("east", [yongning]),
    saved("west", [yongning_in_west, shichang]),
    ruled([into_west, on_west]),
  ])
  ruling = """
    陳永寧 [west-1], generation 4, child 1 of 陳文海 [P8]
       Reason: There was no adoption.
    """
  expect answer
    == shows(east: "1 entry", west: "2 entries", rulings: [merged_into_west, ruling], people: 12)
}
