// Tells the editors how the edition stands.
import ./book
import ./clan { Clan }
import ./inbox { Inbox, Received }
import ./join

// A line for each branch, the totals, and then what the book would end with.
pub fn render(clan: Clan, received: Inbox) -> Text {
  edition = join.join(clan, inbox.returns(received))
  owing = edition.owing_an_answer()
  var text = ""
  for branch in clan.branches {
    text.add("{branch.id}: {describe(received[branch.id], owing.has(branch.id))}\n")
  }

  people = edition.tree.entries.size.with_noun("person", "people")
  questions = edition.docket.questions.size.with_noun("question", "questions")
  "{text}{people}, {questions} open\n{book.appendix(edition)}"
}

fn describe(latest: Received, owes_an_answer: Bool) -> Text {
  if latest.flaw is not none { return "the last return couldn't be read" }
  people = latest.people else return "no return yet"
  people.size.with_noun("entry", "entries") + if owes_an_answer { ", owes an answer" } else { "" }
}
