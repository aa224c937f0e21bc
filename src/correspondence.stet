// Decides which letter a branch gets next. A letter is numbered and saved before it's sent, and its
// file never changes, so sending it again after a failure can't make a second one.
import json { Json }
import xxh

pub table Topic | file_name: Str {
  request       | "request.txt"
  old_entries   | "old-entries.json"
  questions     | "questions.txt"
  proof         | "proof.txt"
  reminder      | "reminder.txt"
}

// What there is to say on a topic. It's sent whenever the digest of its gist changes.
pub data Draft { topic: Topic, text: Text, digest: Text }

// The gist is the whole text unless another is given. An empty one is how every topic starts, so
// it's only sent to take back an earlier letter.
pub fn Draft.new(topic: Topic, text: Str, gist: Str? = none) -> Draft {
  Draft { topic, text, digest: if gist == "" { "" } else { xxh.xxh64(gist else text, 0).hex(16) } }
}

// All that the editors have to say to a branch now. There's a reminder only if it owes them a
// reply.
pub data Mail { drafts: List<Draft>, reminder: Text? }

pub data Letter { number: Int, topic: Topic, text: Text }

pub fn Letter.file_name(self) -> Text { "{@number.zero_pad(3)}-{@topic.file_name}" }

pub type Correspondence {
  pub readonly letters_written: Int = 0,
  pub readonly unsent: Letter? = none,
  pub readonly asked_at: Moment? = none,  // When the branch was last asked for something.
  gists: Map<Topic, Text> = Map(),
}

pub Correspondence is Json { is_saved = true }

pub fn Correspondence.new() -> Correspondence { Correspondence {} }

// Puts the next letter that's due in `unsent`, and returns false if none is.
pub fn Correspondence.write_next(edit self, mail: Mail, now: Moment, patience: Duration) -> Bool {
  // A letter that may have arrived is never replaced, and no number is used twice.
  claim if old @unsent is not none { not result }
  claim if not result { identical(self, old self) }
  claim if result {
    @unsent is some(letter) and letter.number == @letters_written == old @letters_written + 1
  }

  // Anything but a draft is a reminder, which is only for a branch that's late with a reply.
  claim if result
      and @unsent is some(letter)
      and not mail.drafts.any(draft => draft.topic == letter.topic) {
    mail.reminder is not none and @asked_at is some(asked) and now - asked >= patience
  }

  // A branch that's late isn't forgotten.
  claim if mail.reminder is not none and @asked_at is some(asked) and now - asked >= patience {
    @unsent is not none
  }

  if @unsent is not none { return false }
  if mail.drafts.first_where(draft => (@gists.get(draft.topic) else "") != draft.digest)
      is some(draft) {
    @gists[draft.topic] = draft.digest
    @write(draft.topic, draft.text)
  } else if mail.reminder is some(text) and @asked_at is some(asked) and now - asked >= patience {
    @write(:reminder, text)
  }

  @unsent is not none
}

fn Correspondence.write(edit self, topic: Topic, text: Str) {
  @letters_written += 1
  @unsent = Letter { number: @letters_written, topic, text }
}

pub fn Correspondence.mark_sent(edit self, now: Moment) {
  letter = @unsent.take() else panic("only a letter that was written is sent")
  if letter.topic is :request | :questions | :reminder { @asked_at = now }
}
