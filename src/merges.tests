import ./checks { asks_only, is_old_edition }
import ./docket { Problem }
import ./join { join }
import ./sample { child, chens_merging, joined_to, printed }
import ./trial

test "a merged id is left out and is nobody's namesake, and its line goes under the second id" {
  twin = Entry { ..printed("e1"), id: "x" }
  adopted = Entry { ..printed("e2"), generation: 4, adopted_by: "x" }
  edition = joined_to(chens_merging("x", "e1"), east: [
    twin,
    child("a", 4, "x", 2),
    child("b", 5, "a"),
    adopted,
  ])
  expect edition.docket.questions.is_empty() and not edition.tree.has("x")
  expect edition.tree.entry("a") == child("a", 4, "e1", 2) and edition.tree.has("b")
  expect edition.tree.entry("e2") == Entry { ..adopted, adopted_by: "e1" }
}

test "an entry that differs only by a merged parent agrees with a return, a ruling or the old edition" {
  chens = chens_merging("x", "e", [child("b", 3, "e", 4)])
  east = [child("e1", 3, "x"), child("a", 3, "x", 3), child("b", 3, "x", 4)]
  edition = joined_to(chens, east, west: [child("a", 3, "e", 3)])
  expect edition.docket.questions.is_empty() and edition.docket.overruled_by_branch().is_empty()
  expect edition.standing("e1") == :confirmed and edition.standing("a") == :new
}

test "a fault that a merge brings about is questioned like any other" {
  (entry, problem, about) = each(
    (child("a", 3, "x"), Problem.same_birth_order, "a e1"),
    (child("a", 4, "x", 3), Problem.wrong_generation(child("a", 4, "e", 3), printed("e")), "a"),
    (child("e", 3, "x"), Problem.own_ancestor, "e"),
    (Entry { ..printed("e1"), adopted_by: "x" }, Problem.adopted_by_birth_parent, "e1"),
    (Entry { ..child("a", 3, "x", 3), name: "E1" }, Problem.perhaps_one_person, "a e1"),
  )
  edition = joined_to(chens_merging("x", "e"), east: [entry])
  expect asks_only(edition, problem, about.words().map(id => Id(id))) and is_old_edition(edition)
}

test "a merge doesn't let one branch give a child to another's man" {
  edition = joined_to(chens_merging("x", "e1"), west: [child("x", 3, "w", 2), child("a", 4, "x")])
  expect asks_only(edition, :unconfirmed(["east"]), ["a"]) and is_old_edition(edition)
}

test "every child of a merged id is printed as the second id's, unless held or ruled on" (
  seed: u64,
) {
  drawn = trial.draw_merged(seed)
  for returns in drawn.rounds {
    edition = join(drawn.clan, returns)
    for said in returns.values().flat_map(listed => listed) {
      if edition.docket.held.has(said.id) or drawn.clan.rulings.has(said.id) { continue }
      for first, ruling in drawn.clan.rulings {
        second = ruling.merged_into else continue
        if said.parent == first { expect edition.tree.entry(said.id).parent == second }
        if said.adopted_by == first { expect edition.tree.entry(said.id).adopted_by == second }
      }
    }
  }
}

// ## Adoptions

test "a merge is questioned unless the second id has both parents of the adoption, in their roles" {
  adopted = Entry { ..child("x", 4, "e1"), adopted_by: "w1" }
  kept = Entry { ..adopted, id: "y", name: "Y", order: 2 }
  chens = chens_merging("x", "y")
  expect joined_to(chens, [adopted, kept], [kept]).tree.entry("y") == kept

  lacking = each(
    List<Entry>(),
    [Entry { ..kept, adopted_by: none }],
    [Entry { ..kept, parent: "e2" }],
    [Entry { ..kept, parent: "w1", adopted_by: "e1" }],
  )
  edition = joined_to(chens, lacking, south: [adopted])
  expect asks_only(edition, :lost_adoption("x"), ["y"]) and is_old_edition(edition)
  expect edition.owing_an_answer() == Set.of(["east", "south", "west"].map(id => BranchId(id)))
}

test "a merge waits for a dispute over the second id only if one side of it has the adoption" {
  adopted = Entry { ..child("x", 4, "e1"), adopted_by: "w1" }
  (chens, born) = (chens_merging("x", "y"), child("y", 4, "e1"))
  expect asks_only(
    joined_to(chens, [adopted, born], [Entry { ..born, adopted_by: "w1" }]),
    :disagreement,
    ["y"],
  )
  expect joined_to(chens, [adopted, born], [Entry { ..born, name: "Other" }]).docket.questions
      .map(question => question.problem)
    == [:disagreement, :lost_adoption("x")]
}
