import random
import server/scenarios
import ./checks {
  asked_of, asks_only, expect_no_harm, expect_order_changes_nothing, has_asked, is_like,
  is_old_edition, subjects,
}
import ./clan { Branch, Clan, ClanFile }
import ./demo { wenshan_lowered, yongan, yongping }
import ./edition { Edition }
import ./endings { Fault }
import ./join { join }
import ./model
import ./readings { Returns }
import ./sample { adopted_e2, child, joined, joined_to, printed }
import ./status { saved, shows, status_with }
import ./trial

// East returns x, a new son of e1, with this family. West differs on his name.
fn with_disputed_x(family: [Entry], man: Entry = child("x", 4, "e1")) -> Edition {
  joined(east: [man] + family, west: [Entry { ..man, name: "Other" }])
}

test "a disputed name doesn't hold back the children, or hide their faults" {
  edition = joined(east: [printed("e1"), child("x", 4, "e1"), child("y", 9, "e1", 2)], west: [
    Entry { ..printed("e1"), name: "Other" },
  ])
  expect edition.tree.has("x")
  expect subjects(edition) == [["e1"], ["y"]]
}

test "a dispute over a father's birth order doesn't keep his son's adoption from being asked about" {
  adopted = Entry { ..child("x", 3, "e", 3), adopted_by: "w" }
  edition = joined(east: [printed("e")], west: [adopted], south: [child("e", 2, "root", 4)])
  expect subjects(edition) == [["e"], ["x"]]
  expect edition.docket.questions[1].problem == :unconfirmed(["east"])
}

test "a new man who's in dispute, or awaits a word, hides no fault in his family" {
  man = child("x", 4, "e1")
  (family, problem, about) = each<(List<Entry>, Problem, Text)>(
    ([child("y", 9, "x")], Problem.wrong_generation(child("y", 9, "x"), man), "y"),
    ([child("y", 5, "x"), child("z", 5, "x")], Problem.same_birth_order, "y z"),
    ([child("y", 4, "e1")], Problem.same_birth_order, "x y"),
    ([Entry { ..child("y", 5, "x"), adopted_by: "z" }], Problem.unknown_parent("z"), "y"),
  )
  edition = each(
    joined(east: [man] + family, west: [Entry { ..man, name: "Other" }]),
    joined(east: family, west: [man]),
  )
  expect subjects(edition) == [["x"], about.words().map(id => Id(id))]
  expect edition.docket.questions[1].problem == problem and is_old_edition(edition)
}

test "a hidden question goes to the father's branch, and the line below waits on it" {
  edition = with_disputed_x([child("y", 9, "x"), child("a", 10, "y"), child("b", 5, "x", 2)])
  expect asked_of(edition) == [["east", "west"], ["east"]]
  expect ["x", "y", "a", "b"].map(id => edition.docket.held[id]) == [0, 1, 1, 0]
}

test "a fault in every account of a disputed man is asked about too" {
  expect subjects(with_disputed_x([], child("x", 9, "e1"))) == [["x"], ["x"]]
  expect with_disputed_x([], child("x", 4, "s1")).docket.questions[1].problem
    == :unconfirmed(["south"])
  expect subjects(with_disputed_x([child("y", 5, "x")], child("x", 6, "y"))) == [["x"], ["x", "y"]]
}

test "a disputed man is added to the question about others who have his place" {
  expect subjects(with_disputed_x([child("y", 4, "e1"), child("z", 4, "e1")]))
    == [["x"], ["x", "y", "z"]]
}

test "a son waits if one account of his father suits him, or if who must confirm him depends on it" {
  (man, son) = (child("x", 4, "e1"), child("y", 5, "x"))
  expect asks_only(joined([man, son], [child("x", 3, "e", 3)]), :disagreement, ["x"])
  expect asks_only(joined([man], [child("x", 4, "w1")], south: [son]), :disagreement, ["x"])
}

test "the son of a miscounted man waits if he's counted from either generation" {
  (generation, questions) = each((10, 1), (5, 1), (7, 2))
  expect joined([child("x", 9, "e1"), child("y", generation, "x")]).docket.questions.size
    == questions
}

test "a miscounted man's son waits if he follows from any account of his grandfather" {
  (one, other) =
    each((child("x", 4, "e1"), child("x", 3, "e", 3)), (child("x", 3, "e", 3), child("x", 4, "e1")))
  expect subjects(joined([one, other, child("y", 9, "x"), child("z", 6, "y")])) == [["x"], ["y"]]
}

test "a change that's waiting, and may yet be questioned, is asked about if it takes another's place" {
  moved = Entry { ..child("e2", 10, "e"), adopted_by: "x" }
  expect subjects(joined([child("x", 9, "e1"), moved])) == [["x"], ["e1", "e2"]]
}

test "a cycle doesn't hide that someone below it needs their branch's word" {
  line = [child("a", 4, "e1"), child("b", 5, "a"), child("c", 6, "b")]
  looped = Entry { ..printed("e"), generation: 7, adopted_by: "c" }
  edition = joined(east: line + [looped], west: [child("x", 6, "b", 2)])
  expect subjects(edition) == [["a", "b", "c", "e", "e1"], ["x"]]
  expect edition.docket.questions[1].problem == :unconfirmed(["east"])
}

test "a change that awaits a word is also asked about if it won't fit its father's waiting move" {
  lowered = Entry { ..printed("w"), generation: 5, adopted_by: "x" }
  family = [child("x", 4, "e1"), lowered, child("w1", 6, "w")]
  rival = Entry { ..family[0], name: "Other" }
  edition = joined(family + [rival], family + [child("s1", 3, "w", 2)], family)
  expect edition.docket.questions.map(question => question.problem)
    == [:disagreement, :unconfirmed(["south"]), :wrong_generation(child("s1", 3, "w", 2), lowered)]
}

test "a forgotten son is asked about, whichever brother or new adoptive father is in dispute" {
  (disputed, forgotten) = each(("e1", "e2"), ("e2", "e1"))
  adopter = child("x", 4, "w1")
  lowered = Entry { ..printed("e"), generation: 5, adopted_by: "x" }
  son = Entry { ..printed(disputed), generation: 6 }
  rival = Entry { ..each(son, adopter), name: "Other" }
  family = [adopter, lowered, son]
  edition = joined(family + [rival], family, family)
  expect subjects(edition) == [[rival.id], ["e", forgotten]] and edition.docket.held["e"] == 1
}

test "a dispute doesn't hide a wrong generation, a clash or a cycle that it has no bearing on" {
  reordered = [child("e1", 3, "e", 3)]
  expect subjects(joined([printed("e1"), child("x", 9, "e1")], reordered)) == [["e1"], ["x"]]
  expect subjects(joined([printed("e1"), child("e", 4, "e1")], reordered)) == [["e1"], ["e", "e1"]]

  adopted = [Entry { ..printed("e1"), adopted_by: "w" }]
  expect subjects(joined([printed("e1"), child("x", 3, "e")], adopted)) == [["e1"], ["e1", "x"]]
}

test "two new children in one place are asked about, even if the place's old holder may leave it" {
  east = [child("e1", 3, "e", 3), child("x", 3, "e"), child("y", 3, "e")]
  expect subjects(joined(east, [printed("e1")])) == [["e1"], ["e1", "x", "y"]]
}

// ## Against each way that the questions could end

// Whether one branch's change is printed when every branch returns what's new in `outcome`.
fn is_printed_once_agreed(chens: Clan, outcome: Clan, sender: BranchId, change: Entry) -> Bool {
  agreed = outcome.old_edition.entries.filter(entry => not chens.old_edition.entries.has(entry))
  var returns = Map.of(chens.branches, branch => (branch.id, agreed))
  trial.put(edit returns[sender], change)
  join(chens, returns).tree.entries.has(change)
}

test "a child waits for a dispute that would leave both his parents to the branch that returned him" {
  branches = ["s1", "e1"].map(head => Branch { id: head, name: head, head })
  chens = sample.valid(ClanFile { ..sample.file(), branches })
  moved = Entry { ..printed("e"), generation: 4, adopted_by: "s1" }
  son = Entry { ..child("x", 3, "e", 3), adopted_by: "s" }
  var returns = Returns()
  returns["s1"] = [son, moved]
  returns["e1"] = [printed("e")]
  expect asks_only(join(chens, returns), :disagreement, ["e"])

  outcome = trial.amended(chens, moved) else panic("the move is sound")
  expect is_printed_once_agreed(chens, outcome, "s1", son)
}

// Each outcome is joined with no dispute in it, so what's held back has no say in the verdict.
test "a question that would stand however a dispute ends is asked while it's open" (seed: u64) {
  var rng = random.new(seed)
  chens = trial.draw_clan(edit rng)
  for _ in 0..10 {
    change = trial.draw_entry(edit rng, chens.old_edition.entries)
    sender = chens.branches[rng.below(chens.branches.size)].id
    var returns = Returns()
    returns[sender] = [change]
    [question] = join(chens, returns).docket.questions else continue

    for _ in 0..20 {
      rival = trial.draw_entry(edit rng, chens.old_edition.entries)
      before = chens.old_edition.get(rival.id) else continue
      if rival == before or rival.id == change.id { continue }
      other_outcome = trial.amended(chens, rival) else continue
      if not has_asked(join(other_outcome, returns), question) { continue }

      // Who descends from a shared ancestor goes by the old edition, which a real outcome leaves
      // alone.
      if question.problem is :unconfirmed(_)
          and is_printed_once_agreed(chens, other_outcome, sender, change) {
        continue
      }

      var disputed = copy returns
      for side in [before, rival] {
        disputed.get_or_insert(chens.branches[rng.below(chens.branches.size)].id, []).push(side)
      }

      // A return that lists both namesakes has answered that question.
      lists_all = question.about.all(id => model.listing(disputed, id).has(sender))
      if question.problem is :perhaps_one_person and lists_all { continue }
      expect has_asked(join(chens, disputed), question)
    }
  }
}

// An entry is asked about for one fault of its own at a time, and isn't sent round to be confirmed
// while it has to change. Namesakes may be one person, with one place.
fn Edition.asks_about(self, fault: Fault) -> Bool {
  @docket.questions.any(question => {
    about = question.about
    (faulty, is_to_change): (List<Id>, Bool) = match question.problem {
      :disagreement | :same_birth_order | :unconfirmed(_) => ([], false)
      :perhaps_one_person | :lost_adoption(_) => ([], true)
      :wrong_generation(entry, _) => ([entry.id], false)
      else => (question.about, false)
    }

    match fault {
      :misfit(id, _) => faulty.has(id)
      :needs_word(id, branch) => faulty.has(id)
        or (about.has(id) and is_to_change)
        or (about.has(id)
          and question.problem is :unconfirmed(silent)
          and silent.any(each => each == branch))
      :same_place(one, other) => question.problem is :same_birth_order | :perhaps_one_person
        and about.has(one)
        and about.has(other)
      :cycle(ids) => question.problem is :own_ancestor and ids.any(id => about.has(id))
    }
  })
}

fn expect_nothing_hidden(chens: Clan, sent: Returns) {
  edition = join(chens, sent)
  held = Set.of(edition.docket.held.keys())
  returns = model.retyped(chens, sent)
  faults = endings.lasting_faults(chens, returns, edition.docket.questions, held) else return
  expect faults.filter(fault => not edition.asks_about(fault)) == []

  // A branch that's asked as the home of a parent is that in some ending.
  all = endings.all_endings(chens, returns, held) else return
  for question in edition.docket.questions {
    parents = edition.docket.accounts_shown_in(question).flat_map(entry => entry.parents())
    :future_homes(homes) = question.stand_ins else continue
    for home in homes {
      expect all.any(ending => parents.any(id => endings.branch_of(chens, ending, id) == home))
    }
  }
}

test "a fault that no account of a held entry would mend is asked about at once" (seed: u64) {
  var rng = random.new(seed)
  for _ in 0..4 {
    (chens, returns) = trial.draw_family(edit rng)
    returned = returns.values().flat_map(listed => listed)
    entry = trial.pick(edit rng, returned)
    other = trial.draw_entry(edit rng, returned + chens.old_edition.entries)
    rival = if rng.chance(0.6) {
      Entry { ..entry, name: "Rival" }
    } else {
      Entry { ..other, id: entry.id }
    }

    for sent in [returns, trial.disputing(returns, entry, rival)] {
      expect_nothing_hidden(chens, sent)
      expect_no_harm(chens, sent)
      expect_order_changes_nothing(chens, sent)
    }
  }
}

test "no fault is hidden in a clan that has rulings and merges" (seed: u64) {
  drawn = trial.draw_merged(seed)
  for returns in drawn.rounds[..6] { expect_nothing_hidden(drawn.clan, returns) }
}

// With two or more, which of them is found first can change the others.
test "a dispute over a new man's name leaves another question as it was" (seed: u64) {
  var rng = random.new(seed)
  for _ in 0..10 {
    (chens, returns) = trial.draw_family(edit rng)
    settled = join(chens, returns)
    if settled.docket.questions.size > 1 { continue }
    for man in settled.tree.entries.filter(entry => not chens.old_edition.has(entry.id)) {
      edition = join(chens, trial.disputing(returns, man, Entry { ..man, name: "Rival" }))
      for question in settled.docket.questions {
        // An old entry that stands meanwhile may be one more in the same place.
        same = edition.docket.questions.filter(each => {
          about = each.about.filter(id => question.about.has(id) or not chens.old_edition.has(id))
          is_like(
            if each.problem is :same_birth_order { Question { ..each, about } } else { each },
            question,
          )
        })

        [asked] = same else panic("it's asked once")

        // One that wasn't hidden goes by the tree as it stands, which `expect_no_harm` checks.
        if asked.stand_ins is :whoever_lists_them { continue }
        expect settled.addressees(question).all(branch => edition.addressees(asked).has(branch))
      }

      // Sound entries just wait, and a hidden question goes to no more branches than it would have.
      if edition.docket.held.keys().all(id => not chens.old_edition.has(id)) {
        expect edition.docket.questions.size == settled.docket.questions.size + 1
        if edition.docket.questions is [_, asked] and asked.stand_ins is :future_homes(_) {
          expect [edition.addressees(asked)] == asked_of(settled)
        }
      }
    }
  }
}

// ## As the status shows them

const yongan_or_yongping = """
  The returns differ on the name of 陳永安 [east-1].
     - 陳永安 [east-1], generation 4, child 1 of 陳文山 [P6]
       (from east)
     - 陳永平 [east-1], generation 4, child 1 of 陳文山 [P6]
       (from west)
     Please confer, and return the same entry.
     Asked of east, west.
  """

test "a disputed man's miscounted son is asked about, and each question holds back its own"
    with scenarios {
  answer = status_with([
    saved("east", [
      yongan,
      Entry { ..child("east-2", 9, "east-1"), name: "陳世昌" },
      Entry { ..child("east-3", 10, "east-2"), name: "陳家和" },
      Entry { ..child("east-4", 5, "east-1", 2), name: "陳世隆" },
    ]),
    saved("west", [yongping]),
  ])
  dispute = """
    {yongan_or_yongping}
       Held back with it, from east: 陳世隆 [east-4], generation 5, child 2 of 陳永安 [east-1]
    """
  miscount = """
    陳世昌 [east-2] is in generation 9, but is listed under 陳永安 [east-1], who is in generation 4.
       - 陳世昌 [east-2], generation 9, child 1 of 陳永安 [east-1]
         (from east)
       Please correct the generation or the parent.
       Asked of east.
       Held back with it, from east: 陳家和 [east-3], generation 10, child 1 of 陳世昌 [east-2]
    """
  expect answer == shows(
    east: "4 entries, owes an answer",
    west: "1 entry, owes an answer",
    questions: [dispute, miscount],
    people: 10,
  )
}

test "a disputed man and two more first sons of his father make one question" with scenarios {
  answer = status_with([
    saved("east", [
      yongan,
      Entry { ..yongan, id: "east-2", name: "陳永福" },
      Entry { ..yongan, id: "east-3", name: "陳永祿" },
    ]),
    saved("west", [yongping]),
  ])
  clash = """
    陳永安 [east-1] and 陳永福 [east-2] and 陳永祿 [east-3] have the same place in the birth order.
       - 陳永安 [east-1], generation 4, child 1 of 陳文山 [P6]
         (from east)
       - 陳永平 [east-1], generation 4, child 1 of 陳文山 [P6]
         (from west)
       - 陳永福 [east-2], generation 4, child 1 of 陳文山 [P6]
         (from east)
       - 陳永祿 [east-3], generation 4, child 1 of 陳文山 [P6]
         (from east)
       Please number the children again, counting any who were adopted away.
       Asked of east, west.
    """
  expect answer == shows(
    east: "3 entries, owes an answer",
    west: "1 entry, owes an answer",
    questions: [yongan_or_yongping, clash],
    people: 10,
  )
}

test "a disputed man's old entry suits his forgotten sons, so they aren't asked about yet"
    with scenarios {
  answer = status_with(
    [
      saved("east", [Entry { ..wenshan_lowered, name: "陳文三" }]),
      saved("west", [wenshan_lowered]),
    ],
    demo.file_with_sons(),
  )
  dispute = """
    The returns differ on the name of 陳文山 [P6].
       - 陳文三 [P6], generation 4, child 1 of 陳德仁 [P2], adopted by 陳文海 [P8]
         (from east)
       - 陳文山 [P6], generation 4, child 1 of 陳德仁 [P2], adopted by 陳文海 [P8]
         (from west)
       - 陳文山 [P6], generation 3, child 1 of 陳德仁 [P2]
         (from the old edition)
       Please confer, and return the same entry.
       Asked of east, west.
    """
  owing = "1 entry, owes an answer"
  expect answer == shows(east: owing, west: owing, questions: [dispute], people: 12)
}

test "a dispute over a new man's name doesn't keep his son's adoption from being asked about"
    with scenarios {
  answer = status_with([
    saved("east", [
      yongan,
      Entry { ..child("east-2", 4, "east-1"), name: "陳世昌", adopted_by: "P9" },
      Entry { ..child("east-3", 5, "east-1", 2), name: "陳世隆" },
    ]),
    saved("west", [yongping]),
    saved("south", [
      Entry { ..child("P4", 2, "P1", 3), name: "陳德禮" },
      Entry { ..child("P9", 3, "P4"), name: "陳文林" },
    ]),
  ])
  dispute = """
    {yongan_or_yongping}
       Held back with it, from east: 陳世隆 [east-3], generation 5, child 2 of 陳永安 [east-1]
    """
  hidden = """
    The entry for 陳世昌 [east-2] needs the word of south.
       - 陳世昌 [east-2], generation 4, child 1 of 陳永安 [east-1], adopted by 陳文林 [P9]
         (from east)
       If it's right, return it too. If it's wrong, correct it or withdraw it.
       Asked of east, south.
    """
  expect answer == shows(
    east: "3 entries, owes an answer",
    west: "1 entry, owes an answer",
    south: "2 entries, owes an answer",
    questions: [dispute, hidden],
    people: 10,
  )
}

test "a dispute over a new man doesn't hide another first son of his father" with scenarios {
  answer = status_with([
    saved("east", [yongan, Entry { ..yongan, id: "east-2", name: "陳永福" }]),
    saved("west", [yongping]),
  ])
  hidden = """
    陳永安 [east-1] and 陳永福 [east-2] have the same place in the birth order.
       - 陳永安 [east-1], generation 4, child 1 of 陳文山 [P6]
         (from east)
       - 陳永平 [east-1], generation 4, child 1 of 陳文山 [P6]
         (from west)
       - 陳永福 [east-2], generation 4, child 1 of 陳文山 [P6]
         (from east)
       Please number the children again, counting any who were adopted away.
       Asked of east, west.
    """
  expect answer == shows(
    east: "2 entries, owes an answer",
    west: "1 entry, owes an answer",
    questions: [yongan_or_yongping, hidden],
    people: 10,
  )
}

test "a dispute over one old son's name doesn't hide his brother's generation" with scenarios {
  answer = status_with(
    [
      saved("east", [wenshan_lowered, Entry { ..child("P12", 5, "P6", 2), name: "陳永泰" }]),
      saved("west", [wenshan_lowered, Entry { ..child("P12", 5, "P6", 2), name: "陳永平" }]),
    ],
    demo.file_with_sons(),
  )
  dispute = """
    The returns differ on the name of 陳永泰 [P12].
       - 陳永泰 [P12], generation 5, child 2 of 陳文山 [P6]
         (from east)
       - 陳永平 [P12], generation 5, child 2 of 陳文山 [P6]
         (from west)
       - 陳永泰 [P12], generation 4, child 2 of 陳文山 [P6]
         (from the old edition)
       Please confer, and return the same entry.
       Asked of east, west.
    """
  hidden = """
    陳永康 [P11] is in generation 4, but is listed under 陳文山 [P6], who is in generation 4.
       - 陳文山 [P6], generation 4, child 1 of 陳德仁 [P2], adopted by 陳文海 [P8]
         (from east, west)
       - 陳文山 [P6], generation 3, child 1 of 陳德仁 [P2]
         (from the old edition)
       - 陳永康 [P11], generation 4, child 1 of 陳文山 [P6]
         (from the old edition)
       Please correct the generation or the parent.
       Asked of east, west.
    """
  expect answer == shows(
    east: "2 entries, owes an answer",
    west: "2 entries, owes an answer",
    questions: [dispute, hidden],
    people: 12,
  )
}
