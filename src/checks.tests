// What the tests of the join and its parts expect of an edition.
import ./clan { Clan, ClanFile }
import ./docket { Problem, Question }
import ./edition { Edition }
import ./join { join }
import ./model
import ./readings { Returns }
import ./sample
import ./tree { Id }

pub fn asks_only(edition: Edition, problem: Problem, about: [Id]) -> Bool {
  edition.docket.questions == [Question { problem, about }]
}

pub fn is_old_edition(edition: Edition) -> Bool {
  edition.tree.entries.sorted_by(entry => entry.id)
    == sample.file().people.sorted_by(entry => entry.id)
}

// Whom each question is about.
pub fn subjects(edition: Edition) -> List<List<Id>> {
  edition.docket.questions.map(question => question.about)
}

// The branches that each question goes to.
pub fn asked_of(edition: Edition) -> List<List<Text>> {
  edition.docket.questions.map(each => edition.addressees(each))
}

pub fn has_asked(edition: Edition, wanted: Question) -> Bool {
  edition.docket.questions.any(question => is_like(question, wanted))
}

// A wrong generation carries whichever account of the parent it was found with.
pub fn is_like(question: Question, wanted: Question) -> Bool {
  question.about == wanted.about and match wanted.problem {
    :wrong_generation(_, _) => question.problem is :wrong_generation(_, _)
    else => question.problem == wanted.problem
  }
}

// ## What has to hold of any returns

pub fn expect_no_harm(chens: Clan, sent: Returns) {
  edition = join(chens, sent)
  returns = model.retyped(chens, sent)
  people = edition.tree.entries
  expect chens.old_edition.entries.all(before => edition.tree.has(before.id))
  expect people.all(a => people.count(b => a.parent == b.parent and a.order == b.order) == 1)
  expect Clan.of(ClanFile { title: chens.title, branches: chens.branches, people }) succeeds

  for id, ruling in chens.rulings {
    expect people.filter(entry => entry.id == id)
      == if ruling.verdict is :print(ruled) { [ruled] } else { [] }
    expect not edition.docket.held.has(id)
  }

  for entry in people {
    if chens.old_edition.get(entry.id) == entry or chens.rulings.has(entry.id) { continue }
    expect edition.standing(entry.id) is :new | :corrected
    expect returns.any((_, listed) => listed.has(entry))
    for _, listed in returns {
      expect listed.all(other => other.id != entry.id or other == entry)
    }

    // No branch gains or loses a child, or has one of its people changed, without having said so.
    for branch in model.concerned(chens, edition.tree, entry) {
      expect returns.has(branch) and returns[branch].has(entry)
    }
  }

  // Nothing that a branch sent is dropped without a question or a ruling.
  for _, listed in model.not_ruled_on(chens, returns) {
    expect listed.all(entry => people.has(entry) or edition.docket.held.has(entry.id))
  }

  // Nor is an adoption, whatever id it came under.
  for said in returns.values().flat_map(listed => listed) {
    id = chens.rulings.get(said.id)?.merged_into() else said.id
    if said.adopted_by is none or chens.rulings.has(id) or edition.docket.held.has(id) { continue }
    expect people.any(entry => entry.id == id and model.keeps_adoption(entry, said))
  }

  // There's one question for each merge that would lose one, and none for any other merge.
  expect edition.docket.questions.filter(question => question.problem is :lost_adoption(_))
    == model.losing_an_adoption(chens, returns)
      .map(((first, second)) => Question { problem: :lost_adoption(first), about: [second] })

  // Whoever may be one person under several ids is asked about once, and no new id is printed
  // unless it's ruled.
  doubted = edition.docket.questions
    .filter(question => question.problem is :perhaps_one_person)
    .map(question => question.about)
  expect doubted.sorted() == model.perhaps_one_person(chens, returns).keys().sorted()
  for ids in doubted {
    expect ids.all(
      id => edition.tree.has(id) == (chens.old_edition.has(id) or chens.rulings.has(id))
    )
  }

  // Every question goes to someone, and to just the branches that can settle it.
  for question in edition.docket.questions {
    able = chens.branches
      .map(branch => branch.id)
      .filter(branch => model.can_settle(chens, returns, edition.tree, branch, question))
    expect not able.is_empty() and edition.addressees(question) == able.sorted()
  }
}

pub fn expect_order_changes_nothing(chens: Clan, returns: Returns) {
  backward = Map.of(returns.keys().reversed(), branch => (branch, returns[branch].reversed()))
  (one, other) = (join(chens, returns), join(chens, backward))
  expect one.tree.entries == other.tree.entries and one.docket.held == other.docket.held
  expect asked_of(one) == asked_of(other)
}
