import ./clan { Branch, ClanFile }
import ./join
import ./readings { Returns }
import ./sample { child, joined, printed }

test "the book numbers everyone, keeps both sides of an adoption and marks what's carried over" {
  adopted = Entry { ..printed("e2"), adopted_by: "w" }
  edition = joined(east: [printed("root"), printed("e"), adopted, child("x", 4, "e1")], west: [
    printed("w"),
    adopted,
    child("w1", 9, "w"),
    child("y", 10, "w1"),
  ])
  expect render(sample.chens(), edition) == """
    # Chen Genealogy

    9 people. Those marked (carried over) are printed from the old edition, unconfirmed.

    ## Shared ancestors

    1. ROOT [root], generation 1
    ├─ E (no. 2), head of East House
    ├─ W (no. 5), head of West House
    └─ S (no. 8), head of South House

    ## East House

    2. E [e], generation 2, child 1 of ROOT (no. 1)
    ├─ 3. E1 [e1], generation 3, child 1 (carried over)
    │  └─ 4. X [x], generation 4, child 1 (new)
    └─ E2 (no. 7), child 2, adopted away by W (no. 5)

    ## West House

    5. W [w], generation 2, child 2 of ROOT (no. 1)
    ├─ 6. W1 [w1], generation 3, child 1 (carried over, see question 1)
    └─ 7. E2 [e2], generation 3, child 2 of E (no. 2), adopted by W (no. 5) (corrected)

    ## South House (carried over from the old edition)

    8. S [s], generation 2, child 3 of ROOT (no. 1) (carried over)
    └─ 9. S1 [s1], generation 3, child 1 (carried over)

    ## Questions left open

    1. W1 [w1] is in generation 9, but is listed under W [w], who is in generation 2.
       - W1 [w1], generation 9, child 1 of W [w]
         (from west)
       - W1 [w1], generation 3, child 1 of W [w]
         (from the old edition)
       Please correct the generation or the parent.
       Asked of west.
       Held back with it, from west: Y [y], generation 10, child 1 of W1 [w1]

    """
}

test "a long line goes on in a new chart after five generations" {
  line = [child("n4", 4, "s1")] + List.filled_by(7, at => child("n{at + 5}", at + 5, "n{at + 4}"))
  book = render(sample.chens(), joined(south: line))
  expect book.contains("""
             └─ 11. N6 [n6], generation 6, child 1 (new), continued below

    N6 (no. 11), continued
    └─ 12. N7 [n7], generation 7, child 1 (new)
    """)
  expect book.ends_with("N10 (no. 15), continued\n└─ 16. N11 [n11], generation 11, child 1 (new)\n")
}

test "everyone has one number, and the numbers have no gaps" (births: List<sample.Birth>) {
  people = sample.grown(births)
  book = render(sample.chens(), joined(people, people, people))
  for at, entry in people {
    expect book.count("[{entry.id}]") == 1
    expect book.count(" {at + 1}. ") + book.count("\n{at + 1}. ") == 1
  }

  adoptions = people.count(entry => entry.adopted_by is not none)
  expect book.count("adopted away by") == adoptions and book.count("adopted by") == adoptions
}

test "a proof leaves out what's disputed, and whoever is below it" {
  edition = joined(
    east: [printed("root"), printed("e2"), child("x", 4, "e1"), child("y", 4, "e2")],
    west: [Entry { ..printed("e2"), adopted_by: "w" }],
  )
  expect proofs(sample.chens(), edition)["east"] == """

    ## Shared ancestors

    ROOT [root], generation 1
    ├─ E [e], head of East House
    ├─ W [w], head of West House
    └─ S [s], head of South House

    ## East House

    E [e], generation 2, child 1 of ROOT [root] (carried over)
    ├─ E1 [e1], generation 3, child 1 (carried over)
    │  └─ X [x], generation 4, child 1 (new)
    └─ [e2] isn't settled, so this line is left out for now

    """
}

test "a disputed adoption is in neither side's proof" {
  chens = sample.chens_with_adoption()
  edition = sample.joined_to(chens, east: [printed("e2")], west: [sample.adopted_e2()])
  for branch in ["east", "west"] {
    text = proofs(chens, edition)[branch]
    expect text.ends_with("└─ [e2] isn't settled, so this line is left out for now\n")
    expect not text.contains("adopted")
  }
}

test "a disputed founder doesn't hold up a branch's proof, or appear in it by name" {
  edition = joined(east: [printed("root")], west: [Entry { ..printed("root"), name: "Other" }])
  text = proofs(sample.chens(), edition)["east"]
  expect text.contains("E1 [e1]") and not text.contains("ROOT") and not text.contains("Other")
}

test "a branch may head the whole clan, or lie inside another, and a line may have no branch" {
  main_line = Branch { id: "main", name: "Main House", head: "root" }
  inner = Branch { id: "inner", name: "Inner House", head: "e1" }
  var sent = Returns()
  sent["inner"] = [child("x", 4, "e1")]
  sent["east"] = [child("y", 4, "s1")]

  nested =
    Clan.of(ClanFile { ..sample.file(), branches: [main_line, sample.file().branches[0], inner] })
  book = render(nested, join.join(nested, sent))
  expect not book.contains("Shared ancestors")
    and book.contains("├─ E1 (no. 8), head of Inner House")
  expect book.contains("9. X [x]") and book.contains("Y [y] needs the word of main.")

  // Nobody speaks for s1 here, so east's word is enough.
  partial = Clan.of(ClanFile { ..sample.file(), branches: [sample.file().branches[0], inner] })
  expect render(partial, join.join(partial, sent)).contains("6. Y [y], generation 4, child 1 (new)")
}
