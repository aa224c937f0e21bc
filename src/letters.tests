import random
import ./clan { ClanFile }
import ./correspondence { Topic }
import ./model
import ./readings { Returns }
import ./rulings { Verdict }
import ./sample { child, printed }
import ./trial

// A flaw stands for a later return that couldn't be read.
fn inbox_of(chens: Clan, returns: Returns, flawed: BranchId?) -> Inbox {
  Map.of(chens.branches, branch => {
    flaw: Text? = if flawed == branch.id { "a stray comma" } else { none }
    (branch.id, Received { people: returns.get(branch.id).map(listed => copy listed), flaw })
  })
}

fn Mail.on(self, topic: Topic) -> Text? {
  @drafts.first_where(draft => draft.topic == topic).map(draft => draft.text)
}

fn expect_right_mail(chens: Clan, sent: Returns, flawed: BranchId?) {
  edition = join.join(chens, sent)
  returns = model.retyped(chens, sent)
  proofs = book.proofs(chens, edition)
  all_mail = prepare(chens, inbox_of(chens, sent, flawed), Moment.epoch())
  expect all_mail.keys() == chens.branches.map(branch => branch.id)
  for branch, mail in all_mail {
    letter = mail.on(:questions) else panic("there's always a draft of the questions")
    asked = edition.docket.questions.filter(
      question => model.can_settle(chens, returns, edition.tree, branch, question)
    )
    expect letter.count("Asked of") == asked.size
    for question in asked { expect letter.contains(wording.question(edition, question)) }
    expect letter.contains("a stray comma") == (flawed == branch)

    for id, ruling in chens.rulings {
      is_overruled = returns.get(branch) is some(listed)
        and listed.any(entry => entry.id == id and entry != ruling.entry())
      expect letter.contains("Reason: {ruling.reason}") == is_overruled
    }

    owes_an_answer = asked.any(question => match question.problem {
      :unconfirmed(silent) => silent.has(branch)
      else => true
    })

    expect edition.owing_an_answer().has(branch) == owes_an_answer
    expect (mail.reminder is not none)
      == (owes_an_answer or flawed == branch or not returns.has(branch))
    if mail.reminder is some(reminder) { expect reminder.count("Asked of") == asked.size }

    expect (mail.on(:proof) is not none) == returns.has(branch)
    if mail.on(:proof) is some(text) { expect text.ends_with(proofs[branch]) }
  }
}

test "in any clan, each branch gets its own questions and proof, and is reminded if it owes a reply" (
  seed: u64,
) {
  drawn = each(trial.draw(seed), trial.draw_ruled(seed), trial.draw_merged(seed))
  for at, returns in drawn.rounds {
    expect_right_mail(drawn.clan, returns, drawn.clan.branches.get(at % 6).map(branch => branch.id))
  }
}

fn expect_no_surprise(chens: Clan, returns: Returns) {
  edition = join.join(chens, returns)
  for branch, mail in prepare(chens, inbox_of(chens, returns, none), Moment.epoch()) {
    draft = mail.drafts.first_where(each => each.topic == :questions) else panic("there's a draft")
    var has_any_held = false
    for id, at in edition.docket.held {
      is_its_own = edition.tree.has(id) and model.branch_of(chens, edition.tree, id) == branch
      if not is_its_own and not model.listing(returns, id).has(branch) { continue }

      has_any_held = true
      expect draft.text.contains(wording.question(edition, edition.docket.questions[at]))
        or draft.text.contains("[{id}]")
    }

    // An empty digest would keep the letter from being sent.
    has_news = has_any_held or draft.text.contains("Asked of")
    expect draft.text.contains("no open questions about your people") == not has_news
    expect (draft.digest != "") == (has_news or draft.text.contains("Reason: "))
  }
}

test "in any clan, a branch hears of whatever holds back a person that it has or lists" (
  seed: u64,
) {
  drawn = each(trial.draw(seed), trial.draw_ruled(seed), trial.draw_merged(seed))
  for returns in drawn.rounds { expect_no_surprise(drawn.clan, returns) }
}

test "branches that return their old entries raise no question, and confirm their people" (
  seed: u64,
) {
  chens = trial.draw(seed).clan
  var returns = Returns()
  for branch, mail in prepare(chens, inbox_of(chens, Returns(), none), Moment.epoch()) {
    returns[branch] = json.decode_strict<ReturnFile>(mail.on(:old_entries) else "").people
  }

  edition = join.join(chens, returns)
  expect edition.docket.questions.is_empty()
  for entry in chens.old_edition.entries {
    if model.speakers(chens, chens.old_edition, entry.id).is_empty() { continue }
    expect edition.standing(entry.id) == :confirmed
  }
}

test "a branch hears that its entries wait for another's answer, and isn't reminded of it" {
  var returns = Returns()
  returns["east"] = [Entry { ..printed("e2"), generation: 5, adopted_by: "x" }]
  returns["west"] = returns["east"] + [child("x", 9, "w1")]
  mail = prepare(sample.chens(), inbox_of(sample.chens(), returns, none), Moment.epoch())["east"]
  draft = mail.drafts.first_where(each => each.topic == :questions) else panic("there's a draft")
  expect not draft.text.contains("no open questions about your people")
  expect draft.text.contains("E2 [e2]") and draft.text.contains("X [x] is in generation 9")
  expect draft.digest != "" and mail.reminder is none
}

// East returns e1 and a son of his, West gives e1 another name, and South has yet to reply.
fn mail_under(chens: Clan) -> Map<BranchId, Mail> {
  var returns = Returns()
  returns["east"] = [printed("e1"), child("x", 4, "e1")]
  returns["west"] = [Entry { ..printed("e1"), name: "Other" }]
  prepare(chens, inbox_of(chens, returns, none), Moment.epoch())
}

fn Mail.digest_of_questions(self) -> Text {
  (@drafts.first_where(draft => draft.topic == :questions) else panic("there's a draft")).digest
}

test "a branch is told of the rulings that overrule it, and owes no reply for them" {
  mail = mail_under(sample.chens_ruling([printed("e1")], struck: ["x"]))
  expect (mail["west"].on(:questions) else "").ends_with("""
    There are no open questions about your people.

    The editors have made the rulings below, which overrule what your return says of these people. You
    needn't reply to them.

    *  E1 [e1], generation 3, child 1 of E [e]
       Reason: e1 was seen.

    """)
  expect (mail["east"].on(:questions) else "").ends_with(
    "reply to them.\n\n*  [x] is struck out.\n   Reason: x never was.\n"
  )
  expect mail["east"].reminder is none and mail["west"].reminder is none
  expect mail["south"].digest_of_questions() == ""
}

test "a branch is told again if its ruling or the reason changes, and not for another's" {
  told = mail_under(sample.chens_ruling([printed("e1")]))["west"].digest_of_questions()
  var reworded = sample.rulings_of([printed("e1")])
  reworded["e1"].reason = "The tablet says so."
  (rulings, is_news) = each(
    (reworded, true),
    (sample.rulings_of([Entry { ..printed("e1"), name: "Third" }]), true),
    (sample.rulings_of([printed("s1"), printed("e1")], struck: ["x"]), false),
  )
  now = mail_under(sample.ruling(sample.chens(), rulings))["west"].digest_of_questions()
  expect told != "" and (now != told) == is_news
}

test "a branch that lists a merged id is told, and told again if the second id changes" {
  mail = mail_under(sample.chens_merging("x", "e2"))
  expect (mail["east"].on(:questions) else "").ends_with(
    "reply to them.\n\n*  [x] is merged into E2 [e2].\n   Reason: x is e2.\n"
  )
  expect not (mail["west"].on(:questions) else "").contains("merged")

  var rulings = copy sample.chens_merging("x", "e2").rulings
  rulings["x"].verdict = each(Verdict.merge("w1"), Verdict.strike)
  now = mail_under(sample.ruling(sample.chens(), rulings))["east"].digest_of_questions()
  expect now != mail["east"].digest_of_questions()
}

// An edition in progress has digests like these saved. If one changed, its letter would go again.
fn saved_digest(chens: Clan, branch: BranchId) -> Text {
  mail_under(chens)[branch].digest_of_questions()
}

test saved_digest {
  sample.chens(), "west"                                      => "503c539b88e5590e"
  sample.chens_ruling([printed("e1")]), "west"                => "d8941b1306a2a867"
  sample.chens_ruling([printed("e1")], struck: ["x"]), "east" => "46438ebe6e506a67"
  sample.chens_merging("x", "e2", [printed("e1")]), "east"    => "b46dd6f0d8f3583b"
}

test "the old entries that a branch is sent have no rulings in them" {
  ruled = sample.chens_ruling([Entry { ..printed("root"), name: "Other" }, sample.adopted_e2()])
  for branch, mail in mail_under(ruled) {
    expect mail.on(:old_entries) == mail_under(sample.chens())[branch].on(:old_entries)
  }
}

// East's request, if the old edition also has these ids. They're all in West.
fn request_given(ids: [Text]) -> Text {
  var people = sample.file().people
  for at, id in ids { people.push(child(id, 4, "w1", at + 1)) }
  chens = sample.valid(ClanFile { ..sample.file(), people })
  prepare(chens, inbox_of(chens, Returns(), none), Moment.epoch())["east"].on(:request) else ""
}

// The number in the id that it offers.
fn offered(ids: [Text]) -> Text {
  (request_given(ids).cut_text(`"east-`).1 else panic("a request offers an id")).cut('"').0
}

test offered {
  []                                         => "1"
  ["east-1", "east-7"]                       => "8"
  ["east-10", "east-9"]                      => "11"
  ["east-007"]                               => "8"
  ["west-3", "east-2-5", "east-", "east-x"]  => "1"
  ["east--4", "east-+4", "northeast-4"]      => "1"
  ["east-9223372036854775807"]               => "9223372036854775808"
  ["east-99999999999999999999999", "east-5"] => "100000000000000000000000"
}

test "a request says to count up, and a ruling doesn't bring a new one" {
  request = mail_under(sample.chens_ruling([child("east-1", 4, "e2")]))["east"].on(:request)
  expect request == request_given([]) and request_given([]).contains(`"east-1", and count up`)
}

test "a branch that counts up from the id in its request never comes to an old one" (seed: u64) {
  var rng = random.new(seed), ids = Set<Text>()
  for _ in 0..rng.below(12) {
    start = trial.pick(edit rng, ["east-", "east-", "east-0", "east-1-", "west-", "east"])
    ids.add("{start}{rng.below(30)}")
  }

  first = offered(ids.keys()).to_int() else panic("it's a number")
  expect every number in first..first + 30 { not ids.has("east-{number}") }
  expect first == 1 or ids.has("east-{first - 1}") or ids.has("east-0{first - 1}")
}

// Any request may reach a branch that has replied, or one that hasn't, so it has to suit both.
test "every request says that a return stands, and no reply brings a new one" (seed: u64) {
  drawn = each(trial.draw(seed), trial.draw_merged(seed))
  at_first = prepare(drawn.clan, inbox_of(drawn.clan, Returns(), none), Moment.epoch())
  for at, returns in drawn.rounds.last_items(2) {
    flawed = drawn.clan.branches.get(at).map(branch => branch.id)
    for branch, mail in prepare(drawn.clan, inbox_of(drawn.clan, returns, flawed), Moment.epoch()) {
      request = mail.drafts.filter(draft => draft.topic == :request)
      expect request == at_first[branch].drafts.filter(draft => draft.topic == :request)

      words = request[0].text.replace("\n", " ")
      expect words.contains("already sent a return, it still stands, and it's the one to change.")
      expect words.contains(
        "Only if you have sent none, start from the file of old entries in this folder."
      )
    }
  }
}
