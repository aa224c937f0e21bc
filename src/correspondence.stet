// Decides which letter a branch gets next. A letter is numbered and saved before it's sent, and its
// file never changes, so sending it again after a failure can't make a second one. One that the
// share refuses is set aside to be tried again, so that it holds back no others.
import json { Json }
import xxh

pub table Topic | file_name: Str {
  request       | "request.txt"
  old_entries   | "old-entries.json"
  questions     | "questions.txt"
  proof         | "proof.txt"
  reminder      | "reminder.txt"
}

// A reminder repeats the questions, so a newer list of them puts it out of date too.
fn Topic.supersedes(self, earlier: Topic) -> Bool {
  self == earlier or (self == :questions and earlier == :reminder)
}

// What there is to say on a topic. It's sent whenever the digest of its gist changes.
pub data Draft { topic: Topic, text: Text, digest: Text }

// The gist is the whole text unless another is given. An empty one is how every topic starts, so
// it's only sent to take back an earlier letter.
pub fn Draft.new(topic: Topic, text: Str, gist: Str? = none) -> Draft {
  Draft { topic, text, digest: if gist == "" { "" } else { xxh.xxh64(gist else text, 0).hex(16) } }
}

// All that the editors have to say to a branch now. There's a reminder only if it owes them a
// reply.
pub data Mail { drafts: List<Draft>, reminder: Text? }

pub data Letter { number: Int, topic: Topic, text: Text }

pub fn Letter.file_name(self) -> Text { "{@number.zero_pad(3)}-{@topic.file_name}" }

pub type Correspondence {
  pub readonly letters_written: Int = 0,
  pub readonly unsent: Letter? = none,  // The latest letter, until the share has answered.
  pub readonly refused: List<Letter> = [],
  pub readonly asked_at: Moment? = none,  // When the wait for a reminder began.
  gists: Map<Topic, Text> = Map(),
}

pub Correspondence is Json { is_saved = true }

pub fn Correspondence.new() -> Correspondence { Correspondence {} }

// Puts the next letter that's due in `unsent`, and returns false if none is.
pub fn Correspondence.write_next(edit self, mail: Mail, now: Moment, patience: Duration) -> Bool {
  // A letter that has had no answer is never replaced, and no number is used twice.
  claim if old @unsent is not none { not result }
  claim if not result { identical(self, old self) }
  claim if result {
    @unsent is some(letter) and letter.number == @letters_written == old @letters_written + 1
  }

  // A refused letter is kept until a newer one on its topic is written, and no longer. A newer list
  // of questions ends a reminder too.
  claim every letter: Letter {
    @refused.has(letter)
      == ((old @refused).has(letter)
        and not (result and @unsent?.topic == letter.topic)
        and not (result and @unsent?.topic == :questions and letter.topic == :reminder))
  }

  // Whatever has been refused, a letter is on its way if there's anything new to say.
  claim if mail.drafts.any(draft => (old self).is_news(draft)) { @unsent is not none }

  // Anything but a draft is a reminder, which is only for a branch that's late with a reply, and
  // has none waiting.
  claim if result
      and @unsent is some(letter)
      and not mail.drafts.any(draft => draft.topic == letter.topic) {
    mail.reminder is not none
      and @asked_at is some(asked)
      and now - asked >= patience
      and every earlier in old @refused { earlier.topic != :reminder }
  }

  // A branch that's late isn't forgotten.
  claim if mail.reminder is not none and @asked_at is some(asked) and now - asked >= patience {
    @unsent is not none or any letter in @refused { letter.topic == :reminder }
  }

  if @unsent is not none { return false }
  if mail.drafts.first_where(draft => @is_news(draft)) is some(draft) {
    @gists[draft.topic] = draft.digest
    @write(draft.topic, draft.text)
  } else if mail.reminder is some(text) and @asked_at is some(asked) and now - asked >= patience {
    if not @has_undelivered_reminder() { @write(:reminder, text) }
  }

  @unsent is not none
}

fn Correspondence.is_news(self, draft: Draft) -> Bool {
  (@gists.get(draft.topic) else "") != draft.digest
}

fn Correspondence.write(edit self, topic: Topic, text: Str) {
  @refused.retain(earlier => not topic.supersedes(earlier.topic))
  @letters_written += 1
  @unsent = Letter { number: @letters_written, topic, text }
}

// The refused letters, but for any that `write_next` is about to replace or drop.
pub fn Correspondence.to_try_again(self, mail: Mail) -> List<Letter> {
  @refused.filter(
    letter => not mail.drafts.any(draft => draft.topic.supersedes(letter.topic) and @is_news(draft))
  )
}

pub fn Correspondence.mark_sent(edit self, letter: Letter, now: Moment) {
  claim every other: Letter {
    @is_undelivered(other) == ((old self).is_undelivered(other) and other != letter)
  }

  // Once any letter has arrived, no refusal can keep the wait from starting.
  claim @asked_at is not none

  @forget(other => other == letter)
  if letter.topic is :request | :questions | :reminder or @asked_at is none { @asked_at = now }
}

// Sets the unsent letter aside.
pub fn Correspondence.mark_refused(edit self) {
  // It makes way for the next letter, isn't forgotten, and doesn't start the wait for a reminder.
  claim @unsent is none and @asked_at == old @asked_at
  claim every letter: Letter { @is_undelivered(letter) == (old self).is_undelivered(letter) }

  @refused.push(@unsent.take() else panic("only a letter that was written is refused"))
}

// Drops an undelivered reminder if the branch owes no reply, and returns whether it did.
pub fn Correspondence.drop_needless_reminder(edit self, mail: Mail) -> Bool {
  claim every letter: Letter {
    @is_undelivered(letter)
      == ((old self).is_undelivered(letter)
        and (letter.topic != :reminder or mail.reminder is not none))
  }

  if mail.reminder is not none or not @has_undelivered_reminder() { return false }
  @forget(letter => letter.topic == :reminder)
  true
}

// The letters that were tried and haven't arrived, but for those replaced or dropped, in order.
pub fn Correspondence.undelivered(self) -> List<Letter> {
  claim every letter: Letter { result.has(letter) == @is_undelivered(letter) }

  if @unsent is some(letter) { @refused + [letter] } else { @refused }
}

pub fn Correspondence.has_undelivered_reminder(self) -> Bool {
  @unsent?.topic == :reminder or @refused.any(letter => letter.topic == :reminder)
}

fn Correspondence.forget(edit self, is_done_with: fn(Letter) -> Bool) {
  if @unsent is some(letter) and is_done_with(letter) { @unsent = none }
  @refused.retain(letter => not is_done_with(letter))
}

spec fn Correspondence.is_undelivered(self, letter: Letter) -> Bool {
  @unsent == letter or @refused.has(letter)
}
