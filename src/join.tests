import random
import ./checks {
  asked_of, asks_only, expect_no_harm, expect_order_changes_nothing, has_asked, is_old_edition,
  subjects,
}
import ./clan { ClanFile }
import ./docket { Problem }
import ./model
import ./sample { adopted_e2, child, chens_ruling, chens_with_adoption, joined, joined_to, printed }
import ./trial

test "returns join at their shared ancestors, and whoever they leave out stays" {
  edition = joined(
    east: [child("e4", 5, "e3"), child("e3", 4, "e1"), printed("e"), printed("root")],
    west: [printed("root"), printed("w"), Entry { ..printed("w1"), name: "Corrected" }],
  )
  expect edition.docket.questions.is_empty() and edition.tree.entries.size == 10
  expect edition.tree.entry("w1").name == "Corrected" and edition.tree.entry("s1") == printed("s1")
}

test "an adopted person is one person with both parents" {
  edition = joined(east: [adopted_e2()], west: [adopted_e2(), child("w2", 4, "e2")])
  expect edition.docket.questions.is_empty() and edition.tree.entries.size == 9
  expect edition.tree.entry("e2").parents() == ["e", "w"]
}

// ## Disputes, and who waits on them

test "a disputed link keeps the old entry, even against a majority" {
  edition = joined(east: [printed("e2")], west: [adopted_e2()], south: [adopted_e2()])
  expect asks_only(edition, :disagreement, ["e2"]) and is_old_edition(edition)
}

test "a disputed newcomer stays out, and their descendants wait without more questions" {
  edition = joined(east: [child("x", 4, "e1"), child("a", 5, "x"), child("b", 6, "a")], west: [
    child("x", 4, "w1"),
  ])
  expect asks_only(edition, :disagreement, ["x"]) and is_old_edition(edition)
  expect edition.docket.held.keys().sorted() == ["a", "b", "x"]
}

test "a disputed adoptee's new child waits for the dispute, unless a third branch is needed too" {
  born = child("x", 4, "e2")
  waiting = joined(east: [printed("e2")], west: [adopted_e2(), born])
  expect asks_only(waiting, :disagreement, ["e2"]) and waiting.docket.held.has("x")

  given_away = Entry { ..born, adopted_by: "s1" }
  expect subjects(joined([printed("e2")], [adopted_e2(), given_away])) == [["e2"], ["x"]]
}

test "a father's new generation waits for a dispute over his son, if one side of it fits" {
  lowered = Entry { ..printed("w1"), generation: 4, adopted_by: "s1" }
  chens =
    sample.valid(ClanFile { ..sample.file(), people: sample.file().people + [child("x", 4, "w1")] })
  for son in [child("x", 5, "w1"), child("x", 3, "w", 2)] {
    edition = joined_to(chens, [child("x", 4, "w1")], [lowered, son], [lowered])
    expect asks_only(edition, :disagreement, ["x"]) and edition.docket.held.has("w1")
  }
}

// ## Fit, cycles and birth order

test "a branch that counts every generation wrongly gets one question" {
  edition = joined(east: [child("e", 3, "root"), child("e1", 4, "e"), child("x", 5, "e1")])
  expect asks_only(edition, :wrong_generation(child("e", 3, "root"), printed("root")), ["e"])
  expect is_old_edition(edition)
}

test "a forgotten generation goes in only if the descendants move down too" {
  moved = [child("x", 3, "w"), child("w1", 4, "x")]
  expect joined(west: moved).tree.entry("w1").generation == 4

  lowered = Entry { ..printed("e"), generation: 4, adopted_by: "w1" }
  partly = joined(east: [lowered, child("e1", 5, "e")], west: [lowered], south: [lowered])
  expect asks_only(partly, :wrong_generation(printed("e2"), lowered), ["e", "e2"])
  expect is_old_edition(partly)
}

test "a child who is moved and miscounted doesn't put the new parent in question" {
  moved = child("e2", 3, "e1")
  expect asks_only(joined(east: [moved]), :wrong_generation(moved, printed("e1")), ["e2"])
}

test "an entry needs a birth parent whom someone lists" {
  expect asks_only(joined(east: [child("a", 4, "nobody")]), :unknown_parent("nobody"), ["a"])
  expect asks_only(joined(east: [Entry { id: "a", name: "A", generation: 1 }]), :no_birth_parent, [
    "a",
  ])
  expect asks_only(
    joined(east: [Entry { ..printed("e1"), adopted_by: "e" }]),
    :adopted_by_birth_parent,
    ["e1"],
  )
}

test "a cycle is questioned, even one that takes two returns and hides behind adoptions" {
  expect asks_only(joined(east: [child("x", 4, "x")]), :own_ancestor, ["x"])
  expect asks_only(joined(east: [child("root", 1, "e1")]), :own_ancestor, ["e", "e1", "root"])

  edition = joined(east: [Entry { ..child("x", 4, "y"), adopted_by: "e1" }], west: [
    Entry { ..child("y", 4, "x"), adopted_by: "w1" },
  ])
  expect asks_only(edition, :own_ancestor, ["x", "y"]) and is_old_edition(edition)
}

test "a cycle that only follows from a disputed entry waits for that question" {
  reversed = [Entry { ..printed("e1"), parent: none, generation: 1 }, child("root", 2, "e1")]
  edition = joined(east: reversed, west: [printed("e1")])
  expect asks_only(edition, :disagreement, ["e1"]) and is_old_edition(edition)
  expect edition.docket.held.keys().sorted() == ["e1", "root"]
}

test "two children can't have one place in the birth order" {
  expect asks_only(joined(east: [child("x", 3, "e", 2)]), :same_birth_order, ["e2", "x"])

  both_new = joined(east: [child("x", 4, "e1"), child("y", 4, "e1"), child("z", 5, "y")])
  expect asks_only(both_new, :same_birth_order, ["x", "y"]) and is_old_edition(both_new)

  expect asks_only(
    joined(east: [adopted_e2(), child("x", 3, "e", 2)], west: [adopted_e2()]),
    :same_birth_order,
    ["e2", "x"],
  )
}

test "brothers may change places, but only together" {
  swapped = [child("e1", 3, "e", 2), child("e2", 3, "e", 1)]
  expect joined(east: swapped).tree.entry("e2").order == 1

  disputed = joined(east: swapped, west: [printed("e1")])
  expect asks_only(disputed, :disagreement, ["e1"]) and is_old_edition(disputed)
}

// ## Confirmation

test "an adoption waits for both branches, whichever replies first" {
  expect asks_only(joined(east: [adopted_e2()]), :unconfirmed(["west"]), ["e2"])

  edition = joined(west: [adopted_e2(), child("x", 4, "e2")])
  expect asks_only(edition, :unconfirmed(["east"]), ["e2"]) and is_old_edition(edition)
}

test "an old adoption is undone or moved only with the word of both its branches" {
  chens = chens_with_adoption()
  undone = printed("e2")
  expect asks_only(joined_to(chens, east: [undone]), :unconfirmed(["west"]), ["e2"])
  expect asks_only(joined_to(chens, west: [undone]), :unconfirmed(["east"]), ["e2"])
  expect joined_to(chens, east: [undone], west: [undone]).tree.entry("e2") == undone

  moved = Entry { ..undone, adopted_by: "s" }
  without_west = joined_to(chens, east: [moved], south: [moved])
  expect asks_only(without_west, :unconfirmed(["west"]), ["e2"])
  expect without_west.tree.entry("e2") == adopted_e2()
  expect joined_to(chens, [moved], [moved], [moved]).tree.entry("e2") == moved
}

test "a branch can't take, rename or add to another's people on its own word" {
  for entry in [
    child("e2", 3, "w", 2),
    Entry { ..printed("e2"), name: "Other" },
    child("x", 4, "e2"),
  ] {
    edition = joined(west: [entry])
    expect asks_only(edition, :unconfirmed(["east"]), [entry.id]) and is_old_edition(edition)
  }
}

test "a shared ancestor is changed only by every branch that descends from them" {
  renamed = Entry { ..printed("root"), name: "Other" }
  expect asks_only(joined(east: [renamed], west: [renamed]), :unconfirmed(["south"]), ["root"])
  expect joined([renamed], [renamed], [renamed]).standing("root") == :corrected
}

// ## Rulings

test "a ruled entry needs no branch's word, and what the returns say of it raises no question" {
  rulings = chens_ruling([adopted_e2(), child("x", 4, "e2")], struck: ["y"])
  said = each(List<Entry>(), [printed("e2"), child("x", 9, "x"), child("y", 4, "nobody")])
  edition = joined_to(rulings, east: said, south: [child("x", 4, "s1"), child("y", 4, "s1")])
  expect edition.docket.questions.is_empty() and edition.docket.held.is_empty()
  expect Set.of(edition.tree.entries) == Set.of(rulings.baseline.entries)
  expect edition.standing("e2") == :ruled and edition.standing("x") == :ruled
}

test "a ruled move takes a person's children into the new branch" {
  rulings = chens_ruling([adopted_e2()])
  expect joined_to(rulings, west: [child("x", 4, "e2")]).standing("x") == :new
  expect asks_only(joined_to(rulings, east: [child("x", 4, "e2")]), :unconfirmed(["west"]), ["x"])
}

test "a change that clashes with a ruled entry is held, and the ruled one isn't" {
  rulings = chens_ruling([child("x", 4, "e1")])
  lowered = child("e1", 4, "e2")
  (change, problem, about) = each(
    (child("y", 4, "e1"), Problem.same_birth_order, ["x", "y"]),
    (child("e1", 5, "x"), Problem.own_ancestor, ["e1", "x"]),
    (lowered, Problem.wrong_generation(child("x", 4, "e1"), lowered), ["e1", "x"]),
  )
  edition = joined_to(rulings, east: [change], south: [child("x", 4, "s1")])
  expect asks_only(edition, problem, about.map(id => Id(id)))
    and edition.docket.held.keys() == [change.id]
  expect Set.of(edition.tree.entries) == Set.of(rulings.baseline.entries)

  // Nothing that South says of x could settle it.
  expect asked_of(edition) == [["east"]]
}

test "a child of a struck id is questioned, even while the other parent is in dispute" {
  rulings = chens_ruling([], struck: ["y"])
  born =
    joined_to(rulings, east: [child("x", 5, "y"), child("z", 6, "x")], west: [child("y", 4, "w1")])
  expect asks_only(born, :struck_parent("y"), ["x"]) and is_old_edition(born)
  expect asked_of(born) == [["east"]]

  adopted = Entry { ..child("x", 5, "a"), adopted_by: "y" }
  edition = joined_to(rulings, east: [child("a", 4, "e1"), adopted], west: [child("a", 4, "e2")])
  expect subjects(edition) == [["a"], ["x"]]
  expect edition.docket.questions[1].problem == :struck_parent("y")
}

// ## Generated returns

type Who = root | e | w | s | e1 | e2 | w1 | x | y | z
type Sender = east | west | south | east_and_west | all
type Small = Int where 1 <= it <= 3

// Most generated entries have the right generation, or few would get as far as the other checks.
data Listing { by: Sender, who: Who, parent: Who?, order: Small, adopter: Who?, quirk: Quirk? }
type Quirk = renamed | namesake | generation(Small) | as_printed

fn returns_of(listings: [Listing]) -> Returns {
  var returns = Returns()
  var generations = Map.of(sample.file().people, each => (each.id, each.generation))
  for listing in listings {
    id = listing.who.name
    under = listing.adopter else listing.parent else Who.root
    var entry = Entry {
      id,
      name: id.upper_ascii(),
      generation: (generations.get(under.name) else 3) + 1,
      parent: listing.parent.map(who => Text(who.name)),
      order: listing.order,
      adopted_by: listing.adopter.map(who => Text(who.name)),
    }

    match listing.quirk {
      some(:renamed) => entry.name = "Other {id}"
      some(:namesake) => entry.name = "E1"
      some(:generation(number)) => entry.generation = number
      some(:as_printed) => if sample.chens().old_edition.has(id) { entry = printed(id) }
      none => {}
    }

    generations[id] = entry.generation
    for branch in ["east", "west", "south"] {
      if listing.by == :all or listing.by.name.contains(branch) {
        returns.get_or_insert(branch, []).push(entry)
      }
    }
  }

  returns
}

test "whatever is returned, nobody is lost, moved or overruled in silence" (
  listings: List<Listing>,
) {
  for count in 0..=listings.size {
    expect_no_harm(sample.chens(), returns_of(listings[..count]))
  }
}

test "the order of returns, and of the people in them, changes nothing" (listings: List<Listing>) {
  expect_order_changes_nothing(sample.chens(), returns_of(listings))
}

test "in any clan, with any rulings, the join does no harm and no order changes it" (seed: u64) {
  drawn = each(trial.draw(seed), trial.draw_ruled(seed), trial.draw_merged(seed))
  for returns in drawn.rounds {
    expect_no_harm(drawn.clan, returns)
    expect_order_changes_nothing(drawn.clan, returns)
  }
}

// Namesakes are left out, since overruled entries count for those.
test "other people are joined as if the ruled entries were the old edition's" (seed: u64) {
  drawn = trial.draw_ruled(seed)
  amended = model.as_if_printed(drawn.clan, drawn.clan.rulings) else panic("they were accepted")
  for returns in drawn.rounds {
    (ruled, plain) =
      (join(drawn.clan, returns), join(amended, model.not_ruled_on(drawn.clan, returns)))
    if (ruled.docket.questions + plain.docket.questions).any(
      each => each.problem is :perhaps_one_person
    ) {
      continue
    }

    expect Set.of(ruled.tree.entries) == Set.of(plain.tree.entries)
    expect Set.of(ruled.docket.held.keys())
      == Set.of(plain.docket.held.keys().filter(id => not drawn.clan.rulings.has(id)))
    for question in plain.docket.questions {
      expect has_asked(ruled, question)
        or question.about.all(
          id => ruled.docket.questions.any(
            each => each.problem is :struck_parent(_) and each.about == [id]
          )
        )
    }
  }
}

test "a true tree that every branch returns is printed whole" (births: List<sample.Birth>) {
  people = sample.grown(births)
  edition = joined(people, people, people)
  expect edition.docket.questions.is_empty() and Set.of(edition.tree.entries) == Set.of(people)
}

// The next edition's reader judges whether the change is sound, so the join has no say in that.
test "a sound change is printed just when every branch that it concerns has returned it" (
  seed: u64,
) {
  var rng = random.new(seed)
  chens = trial.draw_clan(edit rng)
  for _ in 0..5 {
    var people = copy chens.old_edition.entries
    entry = trial.draw_entry(edit rng, people)
    has_namesake = people.any(other => other.id != entry.id and other.name == entry.name)
    if people.has(entry) or has_namesake { continue }

    trial.put(edit people, entry)
    next = Clan.of(ClanFile { title: chens.title, branches: chens.branches, people }) catch _ {
      continue
    }

    concerned = model.concerned(chens, next.old_edition, entry)
    for senders in 1..1 << chens.branches.size {
      var returns = Returns()
      for at, branch in chens.branches {
        if (senders >> at) % 2 == 1 { returns[branch.id] = [entry] }
      }

      edition = join(chens, returns)
      silent = chens.branches
        .map(branch => branch.id)
        .filter(branch => concerned.has(branch) and not returns.has(branch))
        .sorted()
      if silent.is_empty() {
        expect Set.of(edition.tree.entries) == Set.of(people)
          and edition.docket.questions.is_empty()
      } else {
        expect Set.of(edition.tree.entries) == Set.of(chens.old_edition.entries)
        expect asks_only(edition, :unconfirmed(silent), [entry.id])
      }
    }
  }
}
