import ./clan { Branch, ClanFile }
import ./join
import ./model
import ./readings { Returns }
import ./sample { adopted_e2, child, joined, printed }
import ./trial

test "the book numbers everyone, keeps both sides of an adoption and marks what's carried over" {
  edition = joined(east: [printed("root"), printed("e"), adopted_e2(), child("x", 4, "e1")], west: [
    printed("w"),
    adopted_e2(),
    child("w1", 9, "w"),
    child("y", 10, "w1"),
  ])
  expect render(sample.chens(), edition) == """
    # Chen Genealogy

    9 people. Those marked (carried over) are printed from the old edition, unconfirmed.

    ## Shared ancestors

    1. ROOT [root], generation 1
    ├─ E (no. 2), head of East House
    ├─ W (no. 5), head of West House
    └─ S (no. 8), head of South House

    ## East House

    2. E [e], generation 2, child 1 of ROOT (no. 1)
    ├─ 3. E1 [e1], generation 3, child 1 (carried over)
    │  └─ 4. X [x], generation 4, child 1 (new)
    └─ E2 (no. 7), child 2, adopted away by W (no. 5)

    ## West House

    5. W [w], generation 2, child 2 of ROOT (no. 1)
    ├─ 6. W1 [w1], generation 3, child 1 (carried over, see question 1)
    └─ 7. E2 [e2], generation 3, child 2 of E (no. 2), adopted by W (no. 5) (corrected)

    ## South House (carried over from the old edition)

    8. S [s], generation 2, child 3 of ROOT (no. 1) (carried over)
    └─ 9. S1 [s1], generation 3, child 1 (carried over)

    ## Questions left open

    1. W1 [w1] is in generation 9, but is listed under W [w], who is in generation 2.
       - W1 [w1], generation 9, child 1 of W [w]
         (from west)
       - W1 [w1], generation 3, child 1 of W [w]
         (from the old edition)
       Please correct the generation or the parent.
       Asked of west.
       Held back with it, from west: Y [y], generation 10, child 1 of W1 [w1]

    """
}

test "a long line goes on in a new chart after five generations" {
  line = [child("n4", 4, "s1")] + List.filled_by(7, at => child("n{at + 5}", at + 5, "n{at + 4}"))
  book = render(sample.chens(), joined(south: line))
  expect book.contains("""
             └─ 11. N6 [n6], generation 6, child 1 (new), continued below

    N6 (no. 11), continued
    └─ 12. N7 [n7], generation 7, child 1 (new)
    """)
  expect book.ends_with("N10 (no. 15), continued\n└─ 16. N11 [n11], generation 11, child 1 (new)\n")
}

test "everyone has one number, and the numbers have no gaps" (births: List<sample.Birth>) {
  people = sample.grown(births)
  book = render(sample.chens(), joined(people, people, people))
  for at, entry in people {
    expect book.count("[{entry.id}]") == 1
    expect book.count(" {at + 1}. ") + book.count("\n{at + 1}. ") == 1
  }

  adoptions = people.count(entry => entry.adopted_by is not none)
  expect book.count("adopted away by") == adoptions and book.count("adopted by") == adoptions
}

test "a proof leaves out what's disputed, and whoever is below it" {
  edition = joined(
    east: [printed("root"), printed("e2"), child("x", 4, "e1"), child("y", 4, "e2")],
    west: [adopted_e2()],
  )
  expect proofs(sample.chens(), edition)["east"] == """

    ## Shared ancestors

    ROOT [root], generation 1
    ├─ E [e], head of East House
    ├─ W [w], head of West House
    └─ S [s], head of South House

    ## East House

    E [e], generation 2, child 1 of ROOT [root] (carried over)
    ├─ E1 [e1], generation 3, child 1 (carried over)
    │  └─ X [x], generation 4, child 1 (new)
    └─ [e2] isn't settled, so this line is left out for now

    """
}

test "a disputed adoption is in neither side's proof" {
  chens = sample.chens_with_adoption()
  edition = sample.joined_to(chens, east: [printed("e2")], west: [adopted_e2()])
  for branch in ["east", "west"] {
    text = proofs(chens, edition)[branch]
    expect text.ends_with("└─ [e2] isn't settled, so this line is left out for now\n")
    expect not text.contains("adopted")
  }
}

test "a disputed founder doesn't hold up a branch's proof, or appear in it by name" {
  edition = joined(east: [printed("root")], west: [Entry { ..printed("root"), name: "Other" }])
  text = proofs(sample.chens(), edition)["east"]
  expect text.contains("E1 [e1]") and not text.contains("ROOT") and not text.contains("Other")
}

test "a branch may head the whole clan, or lie inside another, and a line may have no branch" {
  main_line = Branch { id: "main", name: "Main House", head: "root" }
  inner = Branch { id: "inner", name: "Inner House", head: "e1" }
  var sent = Returns()
  sent["inner"] = [child("x", 4, "e1")]
  sent["east"] = [child("y", 4, "s1")]

  nested =
    Clan.of(ClanFile { ..sample.file(), branches: [main_line, sample.file().branches[0], inner] })
  book = render(nested, join.join(nested, sent))
  expect not book.contains("Shared ancestors")
    and book.contains("├─ E1 (no. 8), head of Inner House")
  expect book.contains("9. X [x]") and book.contains("Y [y] needs the word of main.")

  // Nobody speaks for s1 here, so east's word is enough.
  partial = Clan.of(ClanFile { ..sample.file(), branches: [sample.file().branches[0], inner] })
  expect render(partial, join.join(partial, sent)).contains("6. Y [y], generation 4, child 1 (new)")
}

test "the book marks what's ruled, and ends with the rulings and all that they overrule" {
  renamed = Entry { ..printed("root"), name: "Other" }
  var rulings = sample.rulings_of([renamed, printed("s1")], struck: ["x"])
  rulings["x"].reason = "He is e1.\n2. See the deed."
  chens = sample.ruling(sample.chens(), rulings)
  edition = sample.joined_to(
    chens,
    east: [renamed, child("x", 4, "e1")],
    west: [printed("root")],
    south: [Entry { ..renamed, name: "Third" }],
  )
  book = render(chens, edition)
  expect book.contains("## Shared ancestors\n\n1. Other [root], generation 1 (ruled)\n")
  expect book.ends_with("""
    ## South House

    7. S [s], generation 2, child 3 of Other (no. 1) (carried over)
    └─ 8. S1 [s1], generation 3, child 1 (ruled)

    ## Rulings

    1. Other [root], generation 1
       Reason: root was seen.
       - Third [root], generation 1
         (from south)
       - ROOT [root], generation 1
         (from west, the old edition)

    2. S1 [s1], generation 3, child 1 of S [s]
       Reason: s1 was seen.

    3. [x] is struck out.
       Reason: He is e1.
               2. See the deed.
       - X [x], generation 4, child 1 of E1 [e1]
         (from east)

    """)
  expect proofs(chens, edition)["west"].contains("\nOther [root], generation 1 (ruled)\n")
}

test "a ruling can put an ancestor above the founder" {
  people = sample.file().people.map(entry => Entry { ..entry, generation: entry.generation + 1 })
  above = [Entry { id: "top", name: "TOP", generation: 1 }, child("root", 2, "top")]
  chens =
    sample.ruling(sample.valid(ClanFile { ..sample.file(), people }), sample.rulings_of(above))
  expect render(chens, sample.joined_to(chens)).contains(
    "1. TOP [top], generation 1 (ruled)\n└─ 2. ROOT [root], generation 2, child 1 (ruled)\n"
  )
}

// ## Generated clans

// The one line of a book or a proof on which this person is listed in full, if there is one.
fn full_row(text: Str, id: Str) -> Text? {
  rows = text.lines().filter(line => line.contains("[{id}], generation"))
  expect rows.size <= 1
  try rows.first()
}

// Each ruling has its reason, and just the entries that differ from it, each with all its sources.
fn expect_all_accounts_kept(chens: Clan, returns: Returns, text: Str) {
  edition = join.join(chens, returns)
  items = text.split_text("\n\n").filter(item => not item.is_empty()).map(item => item.trim())
  expect items.size == chens.rulings.size
  for at, id in chens.rulings.keys() {
    ruling = chens.rulings[id]
    expect items[at].starts_with("{at + 1}. ") and items[at].contains("Reason: {ruling.reason}")

    accounts = chens.old_edition.entries + returns.values().flat_map(listed => listed)
    differing = Set.of(accounts.filter(entry => entry.id == id and entry != ruling.entry()))
    expect items[at].count("(from ") == differing.size
    for entry in differing {
      var sources = returns.keys()
        .filter(branch => returns[branch].has(entry))
        .map(branch => Text(branch))
        .sorted()
      if chens.old_edition.entries.has(entry) { sources.push("the old edition") }
      expect items[at].contains(
        "{wording.describe(edition, entry)}\n     (from {sources.join(", ")})"
      )
    }
  }
}

fn expect_true_marks(chens: Clan, sent: Returns) {
  edition = join.join(chens, sent)
  returns = model.retyped(chens, sent)
  (body, rulings) = render(chens, edition).cut_text("\n## Rulings\n")
  expect_all_accounts_kept(chens, returns, rulings else "")
  (charts, appendix) = body.cut_text("## Questions left open\n")
  for entry in edition.tree.entries {
    row = full_row(charts, entry.id) else panic("{entry.id} is left out of the book")
    expect row.contains(". {entry.name} [{entry.id}], generation {entry.generation}")
    expect row.contains("adopted by") == (entry.adopted_by is not none)

    expect row.contains("(ruled)") == chens.rulings.has(entry.id)
    if chens.rulings.has(entry.id) {
      expect ["(new", "(corrected", "(carried over"].all(mark => not row.contains(mark))
      continue
    }

    before = chens.old_edition.get(entry.id)
    expect row.contains("(new)") == (before is none)
    expect row.contains("(corrected)") == (before is not none and before != entry)

    speakers = model.speakers(chens, edition.tree, entry.id)
    is_vouched_for = returns.any((branch, listed) => {
      listed.has(entry) and (speakers.is_empty() or speakers.any(speaker => speaker == branch))
    })

    is_in_question = model.is_contradicted(returns, entry) or edition.docket.held.has(entry.id)
    expect row.contains("(carried over") == (is_in_question or not is_vouched_for)
    expect row.contains("see question") == is_in_question
    if row.contains("(carried over") { expect before == entry }

    // The question that a mark points to has what the returns say of this person.
    if row.cut_text("see question ").1 is some(rest) {
      number = rest.cut(')').0
      question = (appendix else "").split_text("\n\n")
        .first_where(text => text.trim().starts_with("{number}. "))
      expect question is some(text) and text.contains("[{entry.id}], generation")
    }
  }

  // Each adoption is also noted under the birth parent, even that of a branch's head.
  expect charts.count("adopted away by")
    == edition.tree.entries.count(entry => entry.adopted_by is not none)

  // A section is marked just when everyone in it is.
  for section in charts.split_text("\n## ").list()[1..] {
    rows = section.lines().filter(line => line.contains("], generation"))
    expect section.lines()[0].ends_with("(carried over from the old edition)")
      == rows.all(row => row.contains("(carried over"))
  }
}

test "in any clan, the book marks just what's new, corrected, ruled or carried over" (seed: u64) {
  drawn = each(trial.draw(seed), trial.draw_ruled(seed), trial.draw_merged(seed))
  for returns in drawn.rounds { expect_true_marks(drawn.clan, returns) }
}

test "a merge prints the book that a strike and retyped returns would, but for its own line" (
  seed: u64,
) {
  drawn = trial.draw_merged(seed)
  var strikes = copy drawn.clan.rulings
  for id in strikes.keys() {
    if strikes[id].verdict is :merge(_) { strikes[id].verdict = :strike }
  }

  struck = sample.ruling(drawn.clan, strikes)
  for sent in drawn.rounds {
    // A strike may drop an adoption, and a merge may not.
    if not model.losing_an_adoption(drawn.clan, model.retyped(drawn.clan, sent)).is_empty() {
      continue
    }

    lines = render(drawn.clan, join.join(drawn.clan, sent)).lines().map(line => {
      (before, rest) = line.cut_text(" is merged into ")
      if rest is none { Text(line) } else { "{before} is struck out." }
    })

    expect lines.join("\n") + "\n"
      == render(struck, join.join(struck, model.retyped(drawn.clan, sent)))
  }
}

fn expect_settled_proofs(chens: Clan, sent: Returns) {
  edition = join.join(chens, sent)
  returns = model.retyped(chens, sent)
  tree = edition.tree
  standing = model.not_ruled_on(chens, returns)
  unsettled = Set.of(
    tree.entries.filter(entry => model.is_contradicted(standing, entry)).map(entry => entry.id)
      + edition.docket.held.keys()
  )
  for branch, text in proofs(chens, edition) {
    // A row that's about someone unsettled says only that, and no other row gives their name.
    for line in text.lines() {
      id = (line.cut('[').1 else continue).cut(']').0
      expect tree.has(id) and line.ends_with("is left out for now") == unsettled.has(id)
    }

    for id in unsettled {
      if tree.get(id) is some(entry) { expect not text.contains("{entry.name} [{id}]") }
    }

    // It lists everyone in its sections who is settled, and isn't below someone there who is not.
    for entry in tree.entries {
      own = model.branch_of(chens, tree, entry.id)
      is_cut_off = model.line_of(tree, entry.id)
        .any(id => unsettled.has(id) and model.branch_of(chens, tree, id) == own)
      is_due = (own is none or own == branch) and not is_cut_off
      expect (full_row(text, entry.id) is not none) == is_due
      if full_row(text, entry.id) is some(row) {
        expect row.contains("(ruled)") == chens.rulings.has(entry.id)
      }
    }
  }
}

test "in any clan, a proof shows all that's settled and nothing else" (seed: u64) {
  drawn = each(trial.draw(seed), trial.draw_ruled(seed), trial.draw_merged(seed))
  for returns in drawn.rounds { expect_settled_proofs(drawn.clan, returns) }
}
