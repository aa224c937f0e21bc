// What the editors write to the branches.
import big { Nat }
import json
import system
import ./book
import ./charts { Charts }
import ./clan { Branch, BranchId, Clan }
import ./correspondence { Draft, Mail }
import ./docket { Question }
import ./edition { Delay, Edition }
import ./inbox { Inbox, Received }
import ./intake { ReturnFile }
import ./join
import ./tree { Entry, Id }
import ./wording

// Joins the returns so far, and works out what there is to say to each branch.
pub fn prepare(clan: Clan, received: Inbox, cutoff: Moment) -> Map<BranchId, Mail> {
  // A branch is due a reminder for as long as it has no return, or its latest can't be read.
  claim every branch in clan.branches { result.has(branch.id) }
  claim every branch, mail in result {
    if received.get(branch) is some(latest) and (latest.people is none or latest.flaw is not none) {
      mail.reminder is not none
    }
  }

  edition = join.join(clan, inbox.returns(received))
  old_charts = Charts(clan, clan.old_edition)
  proofs = book.proofs(clan, edition)
  delays = edition.delays()
  overruled = edition.docket.overruled_by_branch()
  var asked = Map<BranchId, List<Question>>()
  for question in edition.docket.questions {
    for branch in edition.addressees(question) { asked.get_or_insert(branch, []).push(question) }
  }

  var all_mail = Map<BranchId, Mail>()
  for branch in clan.branches {
    heading = "{clan.title}: to {branch.name} ({branch.id})\nReturns close at {cutoff}.\n\n"
    entries = ReturnFile { people: old_entries(clan, old_charts, branch) }
    briefing = Briefing {
      received: received[branch.id],
      questions: asked.get(branch.id) else [],
      delays: delays.get(branch.id) else [],
      overruled: overruled.get(branch.id) else [],
    }

    var drafts: List<Draft> = [
      Draft(:request, heading + request(clan, branch)),
      Draft(:old_entries, json.pretty(json.encode(entries)) + "\n"),
      Draft(:questions, heading + briefing.text(edition), gist: briefing.gist(edition)),
    ]
    if briefing.received.people is not none {
      drafts.push(Draft(:proof, heading + about_proofs + proofs[branch.id]))
    }

    reminder: Text? = if briefing.needs_reply_from(branch.id) {
      "{heading}A reminder. {briefing.text(edition)}"
    } else {
      none
    }

    all_mail[branch.id] = Mail { drafts, reminder }
  }

  all_mail
}

// All that goes into one branch's list of questions. It has to answer only for its return and the
// questions. The delays and the rulings are just news.
data Briefing { received: read Received, questions: [Question], delays: [Delay], overruled: [Id] }

fn Briefing.needs_reply_from(self, branch: BranchId) -> Bool {
  @received.people is none
    or @received.flaw is not none
    or @questions.any(question => question.is_due_from(branch))
}

fn Briefing.text(self, edition: Edition) -> Text {
  var text = "This replaces any earlier list of questions.\n"
  if @received.flaw is some(flaw) {
    text.add("\nWe couldn't read your latest return.json, so it isn't used: {flaw}\n")
  }

  if @received.people is none { text.add("\n{no_return_yet}") }
  if @questions.is_empty() and @delays.is_empty() {
    text.add("\nThere are no open questions about your people.\n")
  }

  if not @questions.is_empty() { text.add("\n{about_questions}") }
  for at, question in @questions {
    text.add("\n{at + 1}. {wording.question(edition, question)}")
  }

  if not @delays.is_empty() { text.add("\n{about_delays}") }
  for delay in @delays { text.add("\n*  {wording.delay(edition, delay)}") }

  if not @overruled.is_empty() { text.add("\n{about_rulings}") }
  for id in @overruled { text.add("\n*  {wording.ruling(edition, id)}") }
  text
}

// It's empty if there's nothing to ask or tell.
fn Briefing.gist(self, edition: Edition) -> Text {
  (@received.flaw else "")
    + @questions.map(question => wording.gist(edition, question)).sorted().join("")
    + @delays.map(delay => wording.delay_gist(edition, delay)).sorted().join("")
    + @overruled.map(id => wording.ruling_gist(edition, id)).sorted().join("")
}

const about_questions = """
  To answer, replace your return.json. What's still open at the close is printed as
  in the old edition, or left out if it's new.

  """

const about_delays = """
  You needn't answer the questions below, which are for other branches. But if one is still open at
  the close, those that it holds back are printed as in the old edition, or left out if they're new.

  """

const about_rulings = """
  The editors have made the rulings below, which overrule what your return says of these people. You
  needn't reply to them.

  """

const about_proofs = """
  This is a proof of the parts that are settled so far, and replaces any earlier one. If anything in
  it is wrong, please replace your return.json. The numbers will be added at the close.

  """

const no_return_yet = """
  We're still waiting for your return.json. Without it, your section will be carried over from the
  old edition.

  """

// It's sent again whenever it changes, as with a new cutoff, so it's the same after a reply as
// before.
fn request(clan: Clan, branch: Branch) -> Text {
  """
    Please send us your branch's family tree for the new edition, as return.json in this folder.
    If you have already sent a return, it still stands, and it's the one to change. Only if you have
    sent none, start from the file of old entries in this folder. Correct the entries, and add whoever
    is missing. You may replace your return as often as you like, and that's how to answer a question.

    - Keep each id from the old edition. Give the first new person the id "{first_new_id(clan, branch)}", and count up
      from there.
    - "parent" is the birth parent's id, and "order" is the place among that parent's children.
    - For an adoption, add "adopted_by" with the adoptive parent's id, and count the generation from
      that parent. Both branches have to return the same entry, with the same id.
    - Anyone that you leave out is carried over from the old edition, and marked so.

    """
}

// The id after the highest of its form, such as east-7, anywhere in the old edition.
fn first_new_id(clan: Clan, branch: Branch) -> Text {
  // A request never suggests an old id.
  claim every entry in clan.old_edition.entries { entry.id != result }

  prefix = "{branch.id}-"
  var highest = Nat.zero()
  for at, entry in clan.old_edition.entries {
    invariant every done in clan.old_edition.entries[..at] {
      every number: Nat {
        if done.id == prefix + decimal(number.value()) { number.value() <= highest.value() }
      }
    }

    digits = entry.id.strip_prefix(prefix) else continue
    number = Nat.parse_decimal(digits, system.no_limit) else continue
    if number.compare(highest) > 0 { highest = number }
  }

  prefix + highest.add(Nat.from_u64(1)).decimal()
}

// The branch's section of the old edition, after the line of ancestors that joins it to the others.
fn old_entries(clan: Clan, old_charts: Charts, branch: Branch) -> List<Entry> {
  var ancestors = List<Entry>(), id = branch.head
  while clan.old_edition.entry(id).listed_under() is some(ancestor) {
    ancestors.push(clan.old_edition.entry(ancestor))
    id = ancestor
  }

  section = Set.of(old_charts.section(branch.head, Set()).map(row => row.id))
  ancestors.reversed() + section.map(member => clan.old_edition.entry(member))
}
