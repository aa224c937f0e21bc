import random
import ./clan { Branch, ClanFile }
import ./docket { Problem, Question }
import ./endings { Fault }
import ./model
import ./sample {
  adopted_e2, child, chens_merging, chens_ruling, chens_with_adoption, joined, joined_to, printed,
}
import ./trial

fn Edition.asks_only(self, problem: Problem, about: [Id]) -> Bool {
  @docket.questions == [Question { problem, about }]
}

fn Edition.is_old_edition(self) -> Bool {
  @tree.entries.sorted_by(entry => entry.id) == sample.file().people.sorted_by(entry => entry.id)
}

test "returns join at their shared ancestors, and whoever they leave out stays" {
  edition = joined(
    east: [child("e4", 5, "e3"), child("e3", 4, "e1"), printed("e"), printed("root")],
    west: [printed("root"), printed("w"), Entry { ..printed("w1"), name: "Corrected" }],
  )
  expect edition.docket.questions.is_empty() and edition.tree.entries.size == 10
  expect edition.tree.entry("w1").name == "Corrected" and edition.tree.entry("s1") == printed("s1")
}

test "an adopted person is one person with both parents" {
  edition = joined(east: [adopted_e2()], west: [adopted_e2(), child("w2", 4, "e2")])
  expect edition.docket.questions.is_empty() and edition.tree.entries.size == 9
  expect edition.tree.entry("e2").parents() == ["e", "w"]
}

test "a disputed link keeps the old entry, even against a majority" {
  edition = joined(east: [printed("e2")], west: [adopted_e2()], south: [adopted_e2()])
  expect edition.asks_only(:disagreement, ["e2"]) and edition.is_old_edition()
}

test "a disputed newcomer stays out, and their descendants wait without more questions" {
  edition = joined(east: [child("x", 4, "e1"), child("a", 5, "x"), child("b", 6, "a")], west: [
    child("x", 4, "w1"),
  ])
  expect edition.asks_only(:disagreement, ["x"]) and edition.is_old_edition()
  expect edition.docket.held.keys().sorted() == ["a", "b", "x"]
}

test "a disputed name doesn't hold back the children, or hide their faults" {
  edition = joined(east: [printed("e1"), child("x", 4, "e1"), child("y", 9, "e1", 2)], west: [
    Entry { ..printed("e1"), name: "Other" },
  ])
  expect edition.tree.has("x")
  expect edition.subjects() == [["e1"], ["y"]]
}

// Whom each question is about.
fn Edition.subjects(self) -> List<List<Id>> { @docket.questions.map(question => question.about) }

test "a dispute over a father's birth order doesn't keep his son's adoption from being asked about" {
  adopted = Entry { ..child("x", 3, "e", 3), adopted_by: "w" }
  edition = joined(east: [printed("e")], west: [adopted], south: [child("e", 2, "root", 4)])
  expect edition.subjects() == [["e"], ["x"]]
  expect edition.docket.questions[1].problem == :unconfirmed(["east"])
}

test "a new man who's in dispute, or awaits a word, hides no fault in his family" {
  man = child("x", 4, "e1")
  (family, problem, about) = each<(List<Entry>, Problem, Text)>(
    ([child("y", 9, "x")], Problem.wrong_generation(child("y", 9, "x"), man), "y"),
    ([child("y", 5, "x"), child("z", 5, "x")], Problem.same_birth_order, "y z"),
    ([child("y", 4, "e1")], Problem.same_birth_order, "x y"),
    ([Entry { ..child("y", 5, "x"), adopted_by: "z" }], Problem.unknown_parent("z"), "y"),
  )
  edition = each(
    joined(east: [man] + family, west: [Entry { ..man, name: "Other" }]),
    joined(east: family, west: [man]),
  )
  expect edition.subjects() == [["x"], about.words().map(id => Id(id))]
  expect edition.docket.questions[1].problem == problem and edition.is_old_edition()
}

// East returns x, a new son of e1, with this family. West differs on his name.
fn with_disputed_x(family: [Entry], man: Entry = child("x", 4, "e1")) -> Edition {
  joined(east: [man] + family, west: [Entry { ..man, name: "Other" }])
}

test "a hidden question goes to the father's branch, and the line below waits on it" {
  edition = with_disputed_x([child("y", 9, "x"), child("a", 10, "y"), child("b", 5, "x", 2)])
  expect edition.asked() == [["east", "west"], ["east"]]
  expect ["x", "y", "a", "b"].map(id => edition.docket.held[id]) == [0, 1, 1, 0]
}

test "a fault in every account of a disputed man is asked about too" {
  expect with_disputed_x([], child("x", 9, "e1")).subjects() == [["x"], ["x"]]
  expect with_disputed_x([], child("x", 4, "s1")).docket.questions[1].problem
    == :unconfirmed(["south"])
  expect with_disputed_x([child("y", 5, "x")], child("x", 6, "y")).subjects() == [["x"], ["x", "y"]]
}

test "a disputed man is added to the question about others who have his place" {
  expect with_disputed_x([child("y", 4, "e1"), child("z", 4, "e1")]).subjects()
    == [["x"], ["x", "y", "z"]]
}

test "a son waits if one account of his father suits him, or if who must confirm him depends on it" {
  (man, son) = (child("x", 4, "e1"), child("y", 5, "x"))
  expect joined([man, son], [child("x", 3, "e", 3)]).asks_only(:disagreement, ["x"])
  expect joined([man], [child("x", 4, "w1")], south: [son]).asks_only(:disagreement, ["x"])
}

test "the son of a miscounted man waits if he's counted from either generation" {
  (generation, questions) = each((10, 1), (5, 1), (7, 2))
  expect joined([child("x", 9, "e1"), child("y", generation, "x")]).docket.questions.size
    == questions
}

test "he may be corrected to follow any account of his own father" {
  (one, other) =
    each((child("x", 4, "e1"), child("x", 3, "e", 3)), (child("x", 3, "e", 3), child("x", 4, "e1")))
  expect joined([one, other, child("y", 9, "x"), child("z", 6, "y")]).subjects() == [["x"], ["y"]]
}

test "a change that's waiting, and may yet be questioned, is asked about if it takes another's place" {
  moved = Entry { ..child("e2", 10, "e"), adopted_by: "x" }
  expect joined([child("x", 9, "e1"), moved]).subjects() == [["x"], ["e1", "e2"]]
}

test "a cycle doesn't hide that someone below it needs their branch's word" {
  line = [child("a", 4, "e1"), child("b", 5, "a"), child("c", 6, "b")]
  looped = Entry { ..printed("e"), generation: 7, adopted_by: "c" }
  edition = joined(east: line + [looped], west: [child("x", 6, "b", 2)])
  expect edition.subjects() == [["a", "b", "c", "e", "e1"], ["x"]]
  expect edition.docket.questions[1].problem == :unconfirmed(["east"])
}

test "a change that awaits a word is also asked about if it won't fit its father's waiting move" {
  lowered = Entry { ..printed("w"), generation: 5, adopted_by: "x" }
  family = [child("x", 4, "e1"), lowered, child("w1", 6, "w")]
  rival = Entry { ..family[0], name: "Other" }
  edition = joined(family + [rival], family + [child("s1", 3, "w", 2)], family)
  expect edition.docket.questions.map(question => question.problem)
    == [:disagreement, :unconfirmed(["south"]), :wrong_generation(child("s1", 3, "w", 2), lowered)]
}

test "a forgotten son is asked about, whichever brother or new adoptive father is in dispute" {
  (disputed, forgotten) = each(("e1", "e2"), ("e2", "e1"))
  adopter = child("x", 4, "w1")
  lowered = Entry { ..printed("e"), generation: 5, adopted_by: "x" }
  son = Entry { ..printed(disputed), generation: 6 }
  rival = Entry { ..each(son, adopter), name: "Other" }
  family = [adopter, lowered, son]
  edition = joined(family + [rival], family, family)
  expect edition.subjects() == [[rival.id], ["e", forgotten]] and edition.docket.held["e"] == 1
}

test "a dispute doesn't hide a wrong generation, a clash or a cycle that it has no bearing on" {
  reordered = [child("e1", 3, "e", 3)]
  expect joined([printed("e1"), child("x", 9, "e1")], reordered).subjects() == [["e1"], ["x"]]
  expect joined([printed("e1"), child("e", 4, "e1")], reordered).subjects() == [["e1"], ["e", "e1"]]

  adopted = [Entry { ..printed("e1"), adopted_by: "w" }]
  expect joined([printed("e1"), child("x", 3, "e")], adopted).subjects() == [["e1"], ["e1", "x"]]
}

test "two new children in one place are asked about, even if the place's old holder may leave it" {
  east = [child("e1", 3, "e", 3), child("x", 3, "e"), child("y", 3, "e")]
  expect joined(east, [printed("e1")]).subjects() == [["e1"], ["e1", "x", "y"]]
}

test "a disputed adoptee's new child waits for the dispute, unless a third branch is needed too" {
  born = child("x", 4, "e2")
  waiting = joined(east: [printed("e2")], west: [adopted_e2(), born])
  expect waiting.asks_only(:disagreement, ["e2"]) and waiting.docket.held.has("x")

  given_away = Entry { ..born, adopted_by: "s1" }
  expect joined([printed("e2")], [adopted_e2(), given_away]).subjects() == [["e2"], ["x"]]
}

test "a father's new generation waits for a dispute over his son, if one side of it fits" {
  lowered = Entry { ..printed("w1"), generation: 4, adopted_by: "s1" }
  chens =
    sample.valid(ClanFile { ..sample.file(), people: sample.file().people + [child("x", 4, "w1")] })
  for son in [child("x", 5, "w1"), child("x", 3, "w", 2)] {
    edition = joined_to(chens, [child("x", 4, "w1")], [lowered, son], [lowered])
    expect edition.asks_only(:disagreement, ["x"]) and edition.docket.held.has("w1")
  }
}

test "a branch that counts every generation wrongly gets one question" {
  edition = joined(east: [child("e", 3, "root"), child("e1", 4, "e"), child("x", 5, "e1")])
  expect edition.asks_only(:wrong_generation(child("e", 3, "root"), printed("root")), ["e"])
  expect edition.is_old_edition()
}

test "a forgotten generation goes in only if the descendants move down too" {
  moved = [child("x", 3, "w"), child("w1", 4, "x")]
  expect joined(west: moved).tree.entry("w1").generation == 4

  lowered = Entry { ..printed("e"), generation: 4, adopted_by: "w1" }
  partly = joined(east: [lowered, child("e1", 5, "e")], west: [lowered], south: [lowered])
  expect partly.asks_only(:wrong_generation(printed("e2"), lowered), ["e", "e2"])
  expect partly.is_old_edition()
}

test "an entry needs a birth parent whom someone lists" {
  expect joined(east: [child("a", 4, "nobody")]).asks_only(:unknown_parent("nobody"), ["a"])
  expect joined(east: [Entry { id: "a", name: "A", generation: 1 }])
    .asks_only(:no_birth_parent, ["a"])
  expect joined(east: [Entry { ..printed("e1"), adopted_by: "e" }])
    .asks_only(:adopted_by_birth_parent, ["e1"])
}

test "a cycle is questioned, even one that takes two returns and hides behind adoptions" {
  expect joined(east: [child("x", 4, "x")]).asks_only(:own_ancestor, ["x"])
  expect joined(east: [child("root", 1, "e1")]).asks_only(:own_ancestor, ["e", "e1", "root"])

  edition = joined(east: [Entry { ..child("x", 4, "y"), adopted_by: "e1" }], west: [
    Entry { ..child("y", 4, "x"), adopted_by: "w1" },
  ])
  expect edition.asks_only(:own_ancestor, ["x", "y"]) and edition.is_old_edition()
}

test "a cycle that only follows from a disputed entry waits for that question" {
  reversed = [Entry { ..printed("e1"), parent: none, generation: 1 }, child("root", 2, "e1")]
  edition = joined(east: reversed, west: [printed("e1")])
  expect edition.asks_only(:disagreement, ["e1"]) and edition.is_old_edition()
  expect edition.docket.held.keys().sorted() == ["e1", "root"]
}

test "a child who is moved and miscounted doesn't put the new parent in question" {
  moved = child("e2", 3, "e1")
  expect joined(east: [moved]).asks_only(:wrong_generation(moved, printed("e1")), ["e2"])
}

test "two children can't have one place in the birth order" {
  expect joined(east: [child("x", 3, "e", 2)]).asks_only(:same_birth_order, ["e2", "x"])

  both_new = joined(east: [child("x", 4, "e1"), child("y", 4, "e1"), child("z", 5, "y")])
  expect both_new.asks_only(:same_birth_order, ["x", "y"]) and both_new.is_old_edition()

  expect joined(east: [adopted_e2(), child("x", 3, "e", 2)], west: [adopted_e2()])
    .asks_only(:same_birth_order, ["e2", "x"])
}

test "brothers may change places, but only together" {
  swapped = [child("e1", 3, "e", 2), child("e2", 3, "e", 1)]
  expect joined(east: swapped).tree.entry("e2").order == 1

  disputed = joined(east: swapped, west: [printed("e1")])
  expect disputed.asks_only(:disagreement, ["e1"]) and disputed.is_old_edition()
}

test "a child whom two branches gave different ids isn't printed twice" {
  born = Entry { ..child("east-1", 4, "e1"), name: "陳安" }
  edition = joined(east: [born], west: [Entry { ..born, id: "west-1", order: 2, adopted_by: "w1" }])
  expect edition.asks_only(:perhaps_one_person, ["east-1", "west-1"]) and edition.is_old_edition()
}

test "one child's two ids are questioned even if the name is typed differently" {
  born = Entry { ..child("east-1", 4, "e1"), name: "Chen An" }
  other = Entry { ..born, id: "west-1", name: "CHEN AN", order: 2 }
  expect joined(east: [born], west: [other]).asks_only(:perhaps_one_person, ["east-1", "west-1"])
}

test "a boy isn't printed twice because the return that has his adoption also corrects his name" {
  renamed = Entry { ..adopted_e2(), name: "Other" }
  edition = joined(east: [renamed], west: [Entry { ..child("x", 3, "w", 2), name: "E2" }])
  expect edition.asks_only(:perhaps_one_person, ["e2", "x"]) and edition.is_old_edition()
}

test "siblings may share a name if the old edition lists them both" {
  var file = sample.file()
  file.people.push(Entry { ..printed("e1"), id: "e3", order: 3 })
  expect joined_to(sample.valid(file), east: [printed("e1")]).docket.questions.is_empty()
}

test "siblings may share a name if one return lists them both" {
  elder = Entry { ..child("x", 4, "e1"), name: "陳氏" }
  expect joined(east: [elder, Entry { ..elder, id: "y", order: 2 }]).docket.questions.is_empty()
}

test "an adoption waits for both branches, whichever replies first" {
  expect joined(east: [adopted_e2()]).asks_only(:unconfirmed(["west"]), ["e2"])

  edition = joined(west: [adopted_e2(), child("x", 4, "e2")])
  expect edition.asks_only(:unconfirmed(["east"]), ["e2"]) and edition.is_old_edition()
}

test "an old adoption is undone or moved only with the word of both its branches" {
  chens = chens_with_adoption()
  undone = printed("e2")
  expect joined_to(chens, east: [undone]).asks_only(:unconfirmed(["west"]), ["e2"])
  expect joined_to(chens, west: [undone]).asks_only(:unconfirmed(["east"]), ["e2"])
  expect joined_to(chens, east: [undone], west: [undone]).tree.entry("e2") == undone

  moved = Entry { ..undone, adopted_by: "s" }
  without_west = joined_to(chens, east: [moved], south: [moved])
  expect without_west.asks_only(:unconfirmed(["west"]), ["e2"])
  expect without_west.tree.entry("e2") == adopted_e2()
  expect joined_to(chens, [moved], [moved], [moved]).tree.entry("e2") == moved
}

test "a branch can't take, rename or add to another's people on its own word" {
  for entry in [
    child("e2", 3, "w", 2),
    Entry { ..printed("e2"), name: "Other" },
    child("x", 4, "e2"),
  ] {
    edition = joined(west: [entry])
    expect edition.asks_only(:unconfirmed(["east"]), [entry.id]) and edition.is_old_edition()
  }
}

test "a shared ancestor is changed only by every branch that descends from them" {
  renamed = Entry { ..printed("root"), name: "Other" }
  expect joined(east: [renamed], west: [renamed]).asks_only(:unconfirmed(["south"]), ["root"])
  expect joined([renamed], [renamed], [renamed]).standing("root") == :corrected
}

fn Edition.asked(self) -> List<List<Text>> { @docket.questions.map(each => @addressees(each)) }

test "a question goes to the branches concerned, and to no others" {
  expect joined(east: [child("e", 3, "root")], south: [printed("root")]).asked() == [["east"]]
  expect joined(east: [adopted_e2()]).asked() == [["east", "west"]]
  expect joined(east: [child("e", 2, "root", 2)], west: [child("e", 2, "root", 2)]).asked()
    == [["east", "south", "west"]]

  // South hasn't listed its own man, but it knows best which of the others is right.
  expect joined(east: [printed("s1")], west: [child("s1", 3, "s", 2)]).asked()
    == [["east", "south", "west"]]
}

test "a birth branch is asked about its child who was adopted away, even if it hasn't replied" {
  miscounted = Entry { ..adopted_e2(), generation: 9 }
  expect joined_to(chens_with_adoption(), west: [miscounted]).asked() == [["east", "west"]]
  expect joined(west: [Entry { ..miscounted, id: "x", name: "X", order: 3 }]).asked()
    == [["east", "west"]]
}

test "someone is carried over unless their own branch lists them" {
  edition =
    joined(east: [printed("root"), printed("w"), child("x", 4, "e1"), child("e2", 9, "e", 2)])
  expect ["root", "w", "e1", "x", "e2"].map(id => edition.standing(id))
    == [:confirmed, :carried_over, :carried_over, :new, :held(0)]
}

// ## Rulings

test "a ruled entry needs no branch's word, and what the returns say of it raises no question" {
  rulings = chens_ruling([adopted_e2(), child("x", 4, "e2")], struck: ["y"])
  said = each(List<Entry>(), [printed("e2"), child("x", 9, "x"), child("y", 4, "nobody")])
  edition = joined_to(rulings, east: said, south: [child("x", 4, "s1"), child("y", 4, "s1")])
  expect edition.docket.questions.is_empty() and edition.docket.held.is_empty()
  expect Set.of(edition.tree.entries) == Set.of(rulings.baseline.entries)
  expect edition.standing("e2") == :ruled and edition.standing("x") == :ruled
}

test "a ruled move takes a person's children into the new branch" {
  rulings = chens_ruling([adopted_e2()])
  expect joined_to(rulings, west: [child("x", 4, "e2")]).standing("x") == :new
  expect joined_to(rulings, east: [child("x", 4, "e2")]).asks_only(:unconfirmed(["west"]), ["x"])
}

test "a change that clashes with a ruled entry is held, and the ruled one isn't" {
  rulings = chens_ruling([child("x", 4, "e1")])
  lowered = child("e1", 4, "e2")
  (change, problem, about) = each(
    (child("y", 4, "e1"), Problem.same_birth_order, ["x", "y"]),
    (child("e1", 5, "x"), Problem.own_ancestor, ["e1", "x"]),
    (lowered, Problem.wrong_generation(child("x", 4, "e1"), lowered), ["e1", "x"]),
  )
  edition = joined_to(rulings, east: [change], south: [child("x", 4, "s1")])
  expect edition.asks_only(problem, about.map(id => Id(id)))
    and edition.docket.held.keys() == [change.id]
  expect Set.of(edition.tree.entries) == Set.of(rulings.baseline.entries)

  // Nothing that South says of x could settle it.
  expect edition.asked() == [["east"]]
}

test "a child of a struck id is questioned, even while the other parent is in dispute" {
  rulings = chens_ruling([], struck: ["y"])
  born =
    joined_to(rulings, east: [child("x", 5, "y"), child("z", 6, "x")], west: [child("y", 4, "w1")])
  expect born.asks_only(:struck_parent("y"), ["x"]) and born.is_old_edition()
  expect born.asked() == [["east"]]

  adopted = Entry { ..child("x", 5, "a"), adopted_by: "y" }
  edition = joined_to(rulings, east: [child("a", 4, "e1"), adopted], west: [child("a", 4, "e2")])
  expect edition.subjects() == [["a"], ["x"]]
  expect edition.docket.questions[1].problem == :struck_parent("y")
}

test "namesakes are settled by ruling on both or striking one, and not by ruling on one" {
  (x, y) = (child("x", 4, "e1"), Entry { ..child("y", 4, "w1"), name: "X" })
  adopted = Entry { ..x, adopted_by: "w1" }
  one = joined_to(chens_ruling([adopted]), [adopted], [y])
  expect one.asks_only(:perhaps_one_person, ["x", "y"]) and one.docket.held.keys() == ["y"]
  expect joined_to(chens_ruling([adopted, y]), [adopted], [y]).docket.questions.is_empty()
  expect joined_to(chens_ruling([], ["y"]), [adopted], [y]).subjects() == [["x"]]
}

test "an overruled entry still makes a namesake, and its branch is asked" {
  renamed = chens_ruling([Entry { ..printed("e2"), name: "Other" }])
  as_before = Entry { ..child("x", 3, "e", 3), name: "E2" }
  expect joined_to(renamed, east: [as_before]).asks_only(:perhaps_one_person, ["e2", "x"])

  edition =
    joined_to(renamed, east: [child("x", 3, "e", 3)], south: [Entry { ..printed("e2"), name: "X" }])
  expect edition.asks_only(:perhaps_one_person, ["e2", "x"])
    and edition.asked() == [["east", "south"]]
}

// ## Merges

test "a merged id is left out and is nobody's namesake, and its line goes under the second id" {
  twin = Entry { ..printed("e1"), id: "x" }
  adopted = Entry { ..printed("e2"), generation: 4, adopted_by: "x" }
  edition = joined_to(chens_merging("x", "e1"), east: [
    twin,
    child("a", 4, "x", 2),
    child("b", 5, "a"),
    adopted,
  ])
  expect edition.docket.questions.is_empty() and not edition.tree.has("x")
  expect edition.tree.entry("a") == child("a", 4, "e1", 2) and edition.tree.has("b")
  expect edition.tree.entry("e2") == Entry { ..adopted, adopted_by: "e1" }
}

test "an entry that differs only by a merged parent agrees with a return, a ruling or the old edition" {
  chens = chens_merging("x", "e", [child("b", 3, "e", 4)])
  east = [child("e1", 3, "x"), child("a", 3, "x", 3), child("b", 3, "x", 4)]
  edition = joined_to(chens, east, west: [child("a", 3, "e", 3)])
  expect edition.docket.questions.is_empty() and edition.docket.overruled_by_branch().is_empty()
  expect edition.standing("e1") == :confirmed and edition.standing("a") == :new
}

test "a fault that a merge brings about is questioned like any other" {
  (entry, problem, about) = each(
    (child("a", 3, "x"), Problem.same_birth_order, "a e1"),
    (child("a", 4, "x", 3), Problem.wrong_generation(child("a", 4, "e", 3), printed("e")), "a"),
    (child("e", 3, "x"), Problem.own_ancestor, "e"),
    (Entry { ..printed("e1"), adopted_by: "x" }, Problem.adopted_by_birth_parent, "e1"),
    (Entry { ..child("a", 3, "x", 3), name: "E1" }, Problem.perhaps_one_person, "a e1"),
  )
  edition = joined_to(chens_merging("x", "e"), east: [entry])
  expect edition.asks_only(problem, about.words().map(id => Id(id))) and edition.is_old_edition()
}

test "a merge doesn't let one branch give a child to another's man" {
  edition = joined_to(chens_merging("x", "e1"), west: [child("x", 3, "w", 2), child("a", 4, "x")])
  expect edition.asks_only(:unconfirmed(["east"]), ["a"]) and edition.is_old_edition()
}

test "a merge is questioned unless the second id has both parents of the adoption, in their roles" {
  adopted = Entry { ..child("x", 4, "e1"), adopted_by: "w1" }
  kept = Entry { ..adopted, id: "y", name: "Y", order: 2 }
  chens = chens_merging("x", "y")
  expect joined_to(chens, [adopted, kept], [kept]).tree.entry("y") == kept

  lacking = each(
    List<Entry>(),
    [Entry { ..kept, adopted_by: none }],
    [Entry { ..kept, parent: "e2" }],
    [Entry { ..kept, parent: "w1", adopted_by: "e1" }],
  )
  edition = joined_to(chens, lacking, south: [adopted])
  expect edition.asks_only(:lost_adoption("x"), ["y"]) and edition.is_old_edition()
  expect edition.owing_an_answer() == Set.of(["east", "south", "west"].map(id => BranchId(id)))
}

test "a merge waits for a dispute over the second id only if one side of it has the adoption" {
  adopted = Entry { ..child("x", 4, "e1"), adopted_by: "w1" }
  (chens, born) = (chens_merging("x", "y"), child("y", 4, "e1"))
  expect joined_to(chens, [adopted, born], [Entry { ..born, adopted_by: "w1" }])
    .asks_only(:disagreement, ["y"])
  expect joined_to(chens, [adopted, born], [Entry { ..born, name: "Other" }]).docket.questions
      .map(question => question.problem)
    == [:disagreement, :lost_adoption("x")]
}

// ## Generated returns

type Who = root | e | w | s | e1 | e2 | w1 | x | y | z
type Sender = east | west | south | east_and_west | all
type Small = Int where 1 <= it <= 3

// Most generated entries have the right generation, or few would get as far as the other checks.
data Listing { by: Sender, who: Who, parent: Who?, order: Small, adopter: Who?, quirk: Quirk? }
type Quirk = renamed | namesake | generation(Small) | as_printed

fn returns_of(listings: [Listing]) -> Returns {
  var returns = Returns()
  var generations = Map.of(sample.file().people, each => (each.id, each.generation))
  for listing in listings {
    id = listing.who.name
    under = listing.adopter else listing.parent else Who.root
    var entry = Entry {
      id,
      name: id.upper_ascii(),
      generation: (generations.get(under.name) else 3) + 1,
      parent: listing.parent.map(who => Text(who.name)),
      order: listing.order,
      adopted_by: listing.adopter.map(who => Text(who.name)),
    }

    match listing.quirk {
      some(:renamed) => entry.name = "Other {id}"
      some(:namesake) => entry.name = "E1"
      some(:generation(number)) => entry.generation = number
      some(:as_printed) => if sample.chens().old_edition.has(id) { entry = printed(id) }
      none => {}
    }

    generations[id] = entry.generation
    for branch in ["east", "west", "south"] {
      if listing.by == :all or listing.by.name.contains(branch) {
        returns.get_or_insert(branch, []).push(entry)
      }
    }
  }

  returns
}

fn expect_no_harm(chens: Clan, sent: Returns) {
  edition = join(chens, sent)
  returns = model.retyped(chens, sent)
  people = edition.tree.entries
  expect chens.old_edition.entries.all(before => edition.tree.has(before.id))
  expect people.all(a => people.count(b => a.parent == b.parent and a.order == b.order) == 1)
  expect Clan.of(ClanFile { title: chens.title, branches: chens.branches, people }) succeeds

  for id, ruling in chens.rulings {
    expect people.filter(entry => entry.id == id) == [ruling.entry].filter_map(entry => entry)
    expect not edition.docket.held.has(id)
  }

  for entry in people {
    if chens.old_edition.get(entry.id) == entry or chens.rulings.has(entry.id) { continue }
    expect edition.standing(entry.id) is :new | :corrected
    expect returns.any((_, listed) => listed.has(entry))
    for _, listed in returns {
      expect listed.all(other => other.id != entry.id or other == entry)
    }

    // No branch gains or loses a child, or has one of its people changed, without having said so.
    for branch in model.concerned(chens, edition.tree, entry) {
      expect returns.has(branch) and returns[branch].has(entry)
    }
  }

  // Nothing that a branch sent is dropped without a question or a ruling.
  for _, listed in model.not_ruled_on(chens, returns) {
    expect listed.all(entry => people.has(entry) or edition.docket.held.has(entry.id))
  }

  // Nor is an adoption, whatever id it came under.
  for said in returns.values().flat_map(listed => listed) {
    id = chens.rulings.get(said.id)?.merged_into else said.id
    if said.adopted_by is none or chens.rulings.has(id) or edition.docket.held.has(id) { continue }
    expect people.any(entry => entry.id == id and model.keeps_adoption(entry, said))
  }

  // There's one question for each merge that would lose one, and none for any other merge.
  expect edition.docket.questions.filter(question => question.problem is :lost_adoption(_))
    == model.losing_an_adoption(chens, returns)
      .map(((first, second)) => Question { problem: :lost_adoption(first), about: [second] })

  // Whoever may be one person under several ids is asked about once, and no new id is printed
  // unless it's ruled.
  doubted = edition.docket.questions
    .filter(question => question.problem is :perhaps_one_person)
    .map(question => question.about)
  expect doubted.sorted() == model.perhaps_one_person(chens, returns).keys().sorted()
  for ids in doubted {
    expect ids.all(
      id => edition.tree.has(id) == (chens.old_edition.has(id) or chens.rulings.has(id))
    )
  }

  // Every question goes to someone, and to just the branches that can settle it.
  for question in edition.docket.questions {
    able = chens.branches
      .map(branch => branch.id)
      .filter(branch => model.can_settle(chens, returns, edition.tree, branch, question))
    expect not able.is_empty() and edition.addressees(question) == able.sorted()
  }
}

fn expect_order_changes_nothing(chens: Clan, returns: Returns) {
  backward = Map.of(returns.keys().reversed(), branch => (branch, returns[branch].reversed()))
  (one, other) = (join(chens, returns), join(chens, backward))
  expect one.tree.entries == other.tree.entries and one.docket.held == other.docket.held
  expect one.asked() == other.asked()
}

test "whatever is returned, nobody is lost, moved or overruled in silence" (
  listings: List<Listing>,
) {
  for count in 0..=listings.size {
    expect_no_harm(sample.chens(), returns_of(listings[..count]))
  }
}

test "the order of returns, and of the people in them, changes nothing" (listings: List<Listing>) {
  expect_order_changes_nothing(sample.chens(), returns_of(listings))
}

test "those rules hold in any clan, with or without rulings" (seed: u64) {
  drawn = each(trial.draw(seed), trial.draw_ruled(seed), trial.draw_merged(seed))
  for returns in drawn.rounds {
    expect_no_harm(drawn.clan, returns)
    expect_order_changes_nothing(drawn.clan, returns)
  }
}

// With so few names and parents, they overlap in every way, and an id's accounts often differ.
test "those rules hold when most people are namesakes" (seed: u64) {
  var rng = random.new(seed), returns = Returns()
  chens = each(
    trial.pick(edit rng, [sample.chens(), chens_with_adoption()]),
    chens_ruling([Entry { ..adopted_e2(), name: "W1" }], struck: ["z"]),
    chens_ruling([Entry { ..child("x", 3, "s", 2), name: "E2" }, child("y", 3, "w", 2)]),
  )
  for order in 3..9 {
    entry = Entry {
      id: trial.pick(edit rng, ["e2", "w1", "x", "y", "z"]),
      name: trial.pick(edit rng, ["E2", "e2", "W1"]),
      generation: 3,
      parent: trial.pick(edit rng, ["e", "w", "s"]),
      order,
      adopted_by: if rng.chance(0.5) { trial.pick(edit rng, ["e", "w", "s"]) } else { none },
    }

    for branch in rng.sample(chens.branches, rng.between(1, 2)) {
      trial.put(edit returns.get_or_insert(branch.id, []), entry)
    }

    expect_no_harm(chens, returns)
    expect_order_changes_nothing(chens, returns)
  }
}

// Namesakes are left out, since overruled entries count for those.
test "other people are joined as if the ruled entries were the old edition's" (seed: u64) {
  drawn = trial.draw_ruled(seed)
  amended = model.as_if_printed(drawn.clan, drawn.clan.rulings) else panic("they were accepted")
  for returns in drawn.rounds {
    (ruled, plain) =
      (join(drawn.clan, returns), join(amended, model.not_ruled_on(drawn.clan, returns)))
    if (ruled.docket.questions + plain.docket.questions).any(
      each => each.problem is :perhaps_one_person
    ) {
      continue
    }

    expect Set.of(ruled.tree.entries) == Set.of(plain.tree.entries)
    expect Set.of(ruled.docket.held.keys())
      == Set.of(plain.docket.held.keys().filter(id => not drawn.clan.rulings.has(id)))
    for question in plain.docket.questions {
      expect ruled.has_asked(question)
        or question.about.all(
          id => ruled.docket.questions.any(
            each => each.problem is :struck_parent(_) and each.about == [id]
          )
        )
    }
  }
}

test "every child of a merged id is printed as the second id's, unless held or ruled on" (
  seed: u64,
) {
  drawn = trial.draw_merged(seed)
  for returns in drawn.rounds {
    edition = join(drawn.clan, returns)
    for said in returns.values().flat_map(listed => listed) {
      if edition.docket.held.has(said.id) or drawn.clan.rulings.has(said.id) { continue }
      for first, ruling in drawn.clan.rulings {
        second = ruling.merged_into else continue
        if said.parent == first { expect edition.tree.entry(said.id).parent == second }
        if said.adopted_by == first { expect edition.tree.entry(said.id).adopted_by == second }
      }
    }
  }
}

test "a true tree that every branch returns is printed whole" (births: List<sample.Birth>) {
  people = sample.grown(births)
  edition = joined(people, people, people)
  expect edition.docket.questions.is_empty() and Set.of(edition.tree.entries) == Set.of(people)
}

// The next edition's reader judges whether the change is sound, so the join has no say in that.
test "a sound change is printed just when every branch that it concerns has returned it" (
  seed: u64,
) {
  var rng = random.new(seed)
  chens = trial.draw_clan(edit rng)
  for _ in 0..5 {
    var people = copy chens.old_edition.entries
    entry = trial.draw_entry(edit rng, people)
    has_namesake = people.any(other => other.id != entry.id and other.name == entry.name)
    if people.has(entry) or has_namesake { continue }

    trial.put(edit people, entry)
    next = Clan.of(ClanFile { title: chens.title, branches: chens.branches, people }) catch _ {
      continue
    }

    concerned = model.concerned(chens, next.old_edition, entry)
    for senders in 1..1 << chens.branches.size {
      var returns = Returns()
      for at, branch in chens.branches {
        if (senders >> at) % 2 == 1 { returns[branch.id] = [entry] }
      }

      edition = join(chens, returns)
      silent = chens.branches
        .map(branch => branch.id)
        .filter(branch => concerned.has(branch) and not returns.has(branch))
        .sorted()
      if silent.is_empty() {
        expect Set.of(edition.tree.entries) == Set.of(people)
          and edition.docket.questions.is_empty()
      } else {
        expect Set.of(edition.tree.entries) == Set.of(chens.old_edition.entries)
        expect edition.asks_only(:unconfirmed(silent), [entry.id])
      }
    }
  }
}

fn Edition.has_asked(self, wanted: Question) -> Bool {
  @docket.questions.any(question => is_like(question, wanted))
}

// A wrong generation carries whichever account of the parent it was found with.
fn is_like(question: Question, wanted: Question) -> Bool {
  question.about == wanted.about and match wanted.problem {
    :wrong_generation(_, _) => question.problem is :wrong_generation(_, _)
    else => question.problem == wanted.problem
  }
}

// Whether one branch's change is printed when every branch returns what's new in `outcome`.
fn is_printed_once_agreed(chens: Clan, outcome: Clan, sender: BranchId, change: Entry) -> Bool {
  agreed = outcome.old_edition.entries.filter(entry => not chens.old_edition.entries.has(entry))
  var returns = Map.of(chens.branches, branch => (branch.id, agreed))
  trial.put(edit returns[sender], change)
  join(chens, returns).tree.entries.has(change)
}

test "a child waits for a dispute that would leave both his parents to the branch that returned him" {
  branches = ["s1", "e1"].map(head => Branch { id: head, name: head, head })
  chens = sample.valid(ClanFile { ..sample.file(), branches })
  moved = Entry { ..printed("e"), generation: 4, adopted_by: "s1" }
  son = Entry { ..child("x", 3, "e", 3), adopted_by: "s" }
  var returns = Returns()
  returns["s1"] = [son, moved]
  returns["e1"] = [printed("e")]
  expect join(chens, returns).asks_only(:disagreement, ["e"])

  outcome = trial.amended(chens, moved) else panic("the move is sound")
  expect is_printed_once_agreed(chens, outcome, "s1", son)
}

// Each outcome is joined with no dispute in it, so what's held back has no say in the verdict.
test "a question that would stand however a dispute ends is asked while it's open" (seed: u64) {
  var rng = random.new(seed)
  chens = trial.draw_clan(edit rng)
  for _ in 0..10 {
    change = trial.draw_entry(edit rng, chens.old_edition.entries)
    sender = chens.branches[rng.below(chens.branches.size)].id
    var returns = Returns()
    returns[sender] = [change]
    [question] = join(chens, returns).docket.questions else continue

    for _ in 0..20 {
      rival = trial.draw_entry(edit rng, chens.old_edition.entries)
      before = chens.old_edition.get(rival.id) else continue
      if rival == before or rival.id == change.id { continue }
      other_outcome = trial.amended(chens, rival) else continue
      if not join(other_outcome, returns).has_asked(question) { continue }

      // Who descends from a shared ancestor goes by the old edition, which a real outcome leaves
      // alone.
      if question.problem is :unconfirmed(_)
          and is_printed_once_agreed(chens, other_outcome, sender, change) {
        continue
      }

      var disputed = copy returns
      for side in [before, rival] {
        disputed.get_or_insert(chens.branches[rng.below(chens.branches.size)].id, []).push(side)
      }

      // A return that lists both namesakes has answered that question.
      lists_all = question.about.all(id => model.listing(disputed, id).has(sender))
      if question.problem is :perhaps_one_person and lists_all { continue }
      expect join(chens, disputed).has_asked(question)
    }
  }
}

// An entry is asked about for one fault of its own at a time, and isn't sent round to be confirmed
// while it has to change. Namesakes may be one person, with one place.
fn Edition.asks_about(self, fault: Fault) -> Bool {
  @docket.questions.any(question => {
    about = question.about
    (faulty, is_to_change): (List<Id>, Bool) = match question.problem {
      :disagreement | :same_birth_order | :unconfirmed(_) => ([], false)
      :perhaps_one_person | :lost_adoption(_) => ([], true)
      :wrong_generation(entry, _) => ([entry.id], false)
      else => (question.about, false)
    }

    match fault {
      :misfit(id, _) => faulty.has(id)
      :needs_word(id, branch) => faulty.has(id)
        or (about.has(id) and is_to_change)
        or (about.has(id)
          and question.problem is :unconfirmed(silent)
          and silent.any(each => each == branch))
      :same_place(one, other) => question.problem is :same_birth_order | :perhaps_one_person
        and about.has(one)
        and about.has(other)
      :cycle(ids) => question.problem is :own_ancestor and ids.any(id => about.has(id))
    }
  })
}

fn expect_nothing_hidden(chens: Clan, sent: Returns) {
  edition = join(chens, sent)
  held = Set.of(edition.docket.held.keys())
  returns = model.retyped(chens, sent)
  faults = endings.lasting_faults(chens, returns, edition.docket.questions, held) else return
  expect faults.filter(fault => not edition.asks_about(fault)) == []

  // A branch that's asked as the home of a parent is that in some ending.
  all = endings.all_endings(chens, returns, held) else return
  for question in edition.docket.questions {
    parents = edition.docket.entries_in(question).flat_map(entry => entry.parents())
    :future_homes(homes) = question.stand_ins else continue
    for home in homes {
      expect all.any(ending => parents.any(id => endings.branch_of(chens, ending, id) == home))
    }
  }
}

test "a fault that no account of a held entry would mend is asked about at once" (seed: u64) {
  var rng = random.new(seed)
  for _ in 0..4 {
    (chens, returns) = trial.draw_family(edit rng)
    returned = returns.values().flat_map(listed => listed)
    entry = trial.pick(edit rng, returned)
    other = trial.draw_entry(edit rng, returned + chens.old_edition.entries)
    rival = if rng.chance(0.6) {
      Entry { ..entry, name: "Rival" }
    } else {
      Entry { ..other, id: entry.id }
    }

    for sent in [returns, trial.disputing(returns, entry, rival)] {
      expect_nothing_hidden(chens, sent)
      expect_no_harm(chens, sent)
      expect_order_changes_nothing(chens, sent)
    }
  }
}

test "that holds with rulings and merges too" (seed: u64) {
  drawn = trial.draw_merged(seed)
  for returns in drawn.rounds[..6] { expect_nothing_hidden(drawn.clan, returns) }
}

// With two or more, which of them is found first can change the others.
test "a dispute over a new man's name leaves another question as it was" (seed: u64) {
  var rng = random.new(seed)
  for _ in 0..10 {
    (chens, returns) = trial.draw_family(edit rng)
    settled = join(chens, returns)
    if settled.docket.questions.size > 1 { continue }
    for man in settled.tree.entries.filter(entry => not chens.old_edition.has(entry.id)) {
      edition = join(chens, trial.disputing(returns, man, Entry { ..man, name: "Rival" }))
      for question in settled.docket.questions {
        // An old entry that stands meanwhile may be one more in the same place.
        same = edition.docket.questions.filter(each => {
          about = each.about.filter(id => question.about.has(id) or not chens.old_edition.has(id))
          is_like(
            if each.problem is :same_birth_order { Question { ..each, about } } else { each },
            question,
          )
        })

        [asked] = same else panic("it's asked once")

        // One that wasn't hidden goes by the tree as it stands, which `expect_no_harm` checks.
        if asked.stand_ins is :whoever_lists_them { continue }
        expect settled.addressees(question).all(branch => edition.addressees(asked).has(branch))
      }

      // Sound entries just wait, and a hidden question goes to no more branches than it would have.
      if edition.docket.held.keys().all(id => not chens.old_edition.has(id)) {
        expect edition.docket.questions.size == settled.docket.questions.size + 1
        if edition.docket.questions is [_, asked] and asked.stand_ins is :future_homes(_) {
          expect [edition.addressees(asked)] == settled.asked()
        }
      }
    }
  }
}
