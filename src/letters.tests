import ./correspondence { Topic }
import ./model
import ./readings { Returns }
import ./sample { child, printed }
import ./trial

// A flaw stands for a later return that couldn't be read.
fn inbox_of(chens: Clan, returns: Returns, flawed: BranchId?) -> Inbox {
  Map.of(chens.branches, branch => {
    flaw: Text? = if flawed == branch.id { "a stray comma" } else { none }
    (branch.id, Received { people: returns.get(branch.id).map(listed => copy listed), flaw })
  })
}

fn Mail.on(self, topic: Topic) -> Text? {
  @drafts.first_where(draft => draft.topic == topic).map(draft => draft.text)
}

fn expect_right_mail(chens: Clan, returns: Returns, flawed: BranchId?) {
  edition = join.join(chens, returns)
  proofs = book.proofs(chens, edition)
  all_mail = prepare(chens, inbox_of(chens, returns, flawed), Moment.epoch())
  expect all_mail.keys() == chens.branches.map(branch => branch.id)
  for branch, mail in all_mail {
    letter = mail.on(:questions) else panic("there's always a draft of the questions")
    asked = edition.docket.questions.filter(
      question => model.can_settle(chens, returns, edition.tree, branch, question)
    )
    expect letter.count("Asked of") == asked.size
    for question in asked { expect letter.contains(wording.question(edition, question)) }
    expect letter.contains("a stray comma") == (flawed == branch)

    owes_an_answer = asked.any(question => match question.problem {
      :unconfirmed(silent) => silent.has(branch)
      else => true
    })

    expect (mail.reminder is not none)
      == (owes_an_answer or flawed == branch or not returns.has(branch))
    if mail.reminder is some(reminder) { expect reminder.count("Asked of") == asked.size }

    expect (mail.on(:proof) is not none) == returns.has(branch)
    if mail.on(:proof) is some(text) { expect text.ends_with(proofs[branch]) }
  }
}

test "in any clan, each branch gets its own questions and proof, and is reminded if it owes a reply" (
  seed: u64,
) {
  drawn = trial.draw(seed)
  for at, returns in drawn.rounds {
    expect_right_mail(drawn.clan, returns, drawn.clan.branches.get(at % 6).map(branch => branch.id))
  }
}

fn expect_no_surprise(chens: Clan, returns: Returns) {
  edition = join.join(chens, returns)
  for branch, mail in prepare(chens, inbox_of(chens, returns, none), Moment.epoch()) {
    draft = mail.drafts.first_where(each => each.topic == :questions) else panic("there's a draft")
    var has_any_held = false
    for id, at in edition.docket.held {
      is_its_own = edition.tree.has(id) and model.branch_of(chens, edition.tree, id) == branch
      if not is_its_own and not model.listing(returns, id).has(branch) { continue }

      has_any_held = true
      expect draft.text.contains(wording.question(edition, edition.docket.questions[at]))
        or draft.text.contains("[{id}]")
    }

    // An empty digest would keep the letter from being sent.
    has_news = has_any_held or draft.text.contains("Asked of")
    expect draft.text.contains("no open questions about your people") == not has_news
    expect (draft.digest != "") == has_news
  }
}

test "in any clan, a branch hears of whatever holds back a person that it has or lists" (
  seed: u64,
) {
  drawn = trial.draw(seed)
  for returns in drawn.rounds { expect_no_surprise(drawn.clan, returns) }
}

test "branches that return their old entries raise no question, and confirm their people" (
  seed: u64,
) {
  chens = trial.draw(seed).clan
  var returns = Returns()
  for branch, mail in prepare(chens, inbox_of(chens, Returns(), none), Moment.epoch()) {
    returns[branch] = json.decode_strict<ReturnFile>(mail.on(:old_entries) else "").people
  }

  edition = join.join(chens, returns)
  expect edition.docket.questions.is_empty()
  for entry in chens.old_edition.entries {
    if model.speakers(chens, chens.old_edition, entry.id).is_empty() { continue }
    expect edition.standing(entry.id) == :confirmed
  }
}

test "a branch hears that its entries wait for another's answer, and isn't reminded of it" {
  var returns = Returns()
  returns["east"] = [Entry { ..printed("e2"), generation: 5, adopted_by: "x" }]
  returns["west"] = [child("x", 9, "w1")]
  mail = prepare(sample.chens(), inbox_of(sample.chens(), returns, none), Moment.epoch())["east"]
  draft = mail.drafts.first_where(each => each.topic == :questions) else panic("there's a draft")
  expect not draft.text.contains("no open questions about your people")
  expect draft.text.contains("E2 [e2]") and draft.text.contains("X [x] is in generation 9")
  expect draft.digest != "" and mail.reminder is none
}
