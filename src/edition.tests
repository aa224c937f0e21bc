import ./checks { asked_of }
import ./sample { adopted_e2, child, chens_with_adoption, joined, joined_to, printed }

test "a question goes to the branches concerned, and to no others" {
  expect asked_of(joined(east: [child("e", 3, "root")], south: [printed("root")])) == [["east"]]
  expect asked_of(joined(east: [adopted_e2()])) == [["east", "west"]]
  expect asked_of(joined(east: [child("e", 2, "root", 2)], west: [child("e", 2, "root", 2)]))
    == [["east", "south", "west"]]

  // South hasn't listed its own man, but it knows best which of the others is right.
  expect asked_of(joined(east: [printed("s1")], west: [child("s1", 3, "s", 2)]))
    == [["east", "south", "west"]]
}

test "a birth branch is asked about its child who was adopted away, even if it hasn't replied" {
  miscounted = Entry { ..adopted_e2(), generation: 9 }
  expect asked_of(joined_to(chens_with_adoption(), west: [miscounted])) == [["east", "west"]]
  expect asked_of(joined(west: [Entry { ..miscounted, id: "x", name: "X", order: 3 }]))
    == [["east", "west"]]
}

test "someone is carried over unless their own branch lists them" {
  edition =
    joined(east: [printed("root"), printed("w"), child("x", 4, "e1"), child("e2", 9, "e", 2)])
  expect ["root", "w", "e1", "x", "e2"].map(id => edition.standing(id))
    == [:confirmed, :carried_over, :carried_over, :new, :held(0)]
}
