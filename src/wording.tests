import ./sample { adopted_e2, child, joined, printed }

fn worded(edition: Edition) -> Text { question(edition, edition.docket.questions[0]) }

test "a dispute names what differs, and who says what" {
  edition = joined(east: [printed("e2")], west: [adopted_e2()])
  expect worded(edition) == """
    The returns differ on the adoption of E2 [e2].
       - E2 [e2], generation 3, child 2 of E [e]
         (from east, the old edition)
       - E2 [e2], generation 3, child 2 of E [e], adopted by W [w]
         (from west)
       Please confer, and return the same entry.
       Asked of east, west.

    """
}

fn delay_of(east: [Entry]) -> (Text, Text) {
  edition = joined(east, east + [child("x", 9, "w1")])
  [delayed] = edition.delays()["east"] else panic("east waits for one question")
  (delay(edition, delayed), delay_gist(edition, delayed))
}

test "a delay names the question, who has it and whom it holds back, and is told again if it grows" {
  adopted = Entry { ..printed("e2"), generation: 5, adopted_by: "x" }
  expect delay_of([adopted]).0 == """
    X [x] is in generation 9, but is listed under W1 [w1], who is in generation 3.
       It's been put to west, and holds back:
       - E2 [e2]

    """
  expect delay_of([adopted]).1 != delay_of([adopted, child("y", 6, "e2")]).1
}

fn headline(east: [Entry]) -> Text { worded(joined(east)).lines()[0] }

test headline {
  [child("x", 4, "w1")]                        => "The entry for X [x] needs the word of west."
  [child("x", 4, "y")]                         => "X [x] is a child of [y], whom nobody lists."
  [child("x", 5, "e1")]                        => "X [x] is in generation 5, but is listed under E1 [e1], who is in generation 3."
  [child("x", 4, "x")]                         => "These links would make someone their own ancestor: X [x]."
  [child("x", 3, "e")]                         => "E1 [e1] and X [x] have the same place in the birth order."
  [Entry { ..printed("e1"), id: "x" }]         => "E1 [e1] and E1 [x] have the same name and birth parent. Are they one person?"
  [Entry { ..printed("e1"), parent: none }]    => "E1 [e1] has no birth parent."
  [Entry { ..printed("e1"), adopted_by: "e" }] => "E1 [e1] is adopted by their own birth parent."
  [child("x", 4, "e1"), child("x", 3, "e")]    => "The returns differ on the generation and birth parent of X [x]."
}

test "ids that share a birth parent are asked about as such, and once, if they share an adopter too" {
  edition = joined(east: [adopted_e2()], west: [Entry { ..adopted_e2(), id: "x" }])
  expect edition.docket.questions.size == 1
  expect worded(edition).starts_with("E2 [e2] and E2 [x] have the same name and birth parent.")
  expect worded(edition).contains("If so, please use one id. If not, list them all in one return.")
}

test "of three with a parent in common, two who share a birth parent are asked about as well" {
  adopted = Entry { ..adopted_e2(), id: "x" }
  edition = joined([adopted_e2()], [adopted, Entry { ..child("y", 3, "w", 2), name: "e2" }])
  expect edition.docket.questions.map(asked => problem(edition, asked)) == [
    "E2 [e2] and E2 [x] have the same name and birth parent. Are they one person?",
    "E2 [e2] and E2 [x] and e2 [y] have the same name and a parent in common. Are they one person?",
  ]
}

fn difference(other: Entry) -> Text { worded(joined([printed("e2")], [other])).lines()[0] }

test difference {
  Entry { ..printed("e2"), name: "Other" } => "The returns differ on the name of E2 [e2]."
  Entry { ..printed("e2"), order: 3 }      => "The returns differ on the birth order of E2 [e2]."
}

fn gist_of(edition: Edition) -> Text { gist(edition, edition.docket.questions[0]) }

test "a question is asked again when an account changes, but not when one more branch takes a side" {
  (one, other) =
    (Entry { ..printed("root"), name: "One" }, Entry { ..printed("root"), name: "Other" })
  expect gist_of(joined([one])) == gist_of(joined([one], [one]))
  expect gist_of(joined([one])) != gist_of(joined([other]))
  expect gist_of(joined([one], [other])) == gist_of(joined([one], [other], [other]))
  expect gist_of(joined([one], [other])) != gist_of(joined([one], [printed("root")]))
}

test "a question shows a ruled person's ruled entry alone" {
  rulings = sample.chens_ruling([Entry { ..printed("e1"), name: "Other" }])
  expect worded(sample.joined_to(rulings, east: [printed("e1"), child("x", 3, "e")])) == """
    Other [e1] and X [x] have the same place in the birth order.
       - Other [e1], generation 3, child 1 of E [e]
         (from the editors)
       - X [x], generation 3, child 1 of E [e]
         (from east)
       Please number the children again, counting any who were adopted away.
       Asked of east.

    """
}

test "a struck parent has no name in a question" {
  rulings = sample.chens_ruling([], struck: ["y"])
  expect worded(sample.joined_to(rulings, east: [child("y", 4, "e1"), child("x", 5, "y")])) == """
    X [x] is a child of [y], whom the editors struck out.
       - X [x], generation 5, child 1 of [y]
         (from east)
       Please give the right parents.
       Asked of east.

    """
}

test "a merge into an id that nobody lists is asked about again when the adoption changes" {
  adopted = Entry { ..child("x", 4, "e1"), adopted_by: "w1" }
  edition = sample.joined_to(sample.chens_merging("x", "y"), east: [adopted])
  expect worded(edition) == """
    Merging [x] into [y] would lose an adoption.
       - X [x], generation 4, child 1 of E1 [e1], adopted by W1 [w1]
         (from east)
       Please return the adoption under [y], or withdraw it.
       Asked of east, west.

    """
  moved =
    sample.joined_to(sample.chens_merging("x", "y"), east: [Entry { ..adopted, parent: "e2" }])
  expect gist_of(moved) != gist_of(edition)
}
