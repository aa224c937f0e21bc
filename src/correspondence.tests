import json

const start = Moment.epoch()

// Sends all that's due, and returns the topics.
fn Correspondence.send(edit self, mail: Mail, now: Moment) -> List<Topic> {
  var topics = List<Topic>()
  while @write_next(mail, now, 72h) {
    letter = @unsent else panic("a letter was written")
    topics.push(letter.topic)
    @mark_sent(letter, now)
  }

  topics
}

test "questions start the wait for a reminder again, and a proof doesn't" {
  topic = each(Topic.questions, Topic.proof)
  var letters = Correspondence()
  var mail = Mail { drafts: [Draft(:request, "Please reply.")], reminder: "Please do." }
  expect letters.send(mail, start) == [:request]

  mail.drafts.push(Draft(topic, "Something new."))
  expect letters.send(mail, start + 48h) == [topic]

  due = start + if topic == :questions { 48h + 72h } else { 72h }
  expect letters.send(mail, due - 1s).is_empty()
  expect letters.send(mail, due) == [:reminder]
  expect letters.send(mail, due + 71h).is_empty()
}

test "a refused request doesn't keep the reminders from a branch that other letters reach" {
  var letters = Correspondence()
  drafts: List<Draft> = [Draft(:request, "Please reply."), Draft(:old_entries, "[]")]
  mail = Mail { drafts, reminder: "Please do." }
  expect letters.write_next(mail, start, 72h)
  letters.mark_refused()
  expect letters.send(mail, start + 1h) == [:old_entries]
  expect letters.send(mail, start + 72h).is_empty()
  expect letters.send(mail, start + 73h) == [:reminder]
}

test "a reminder is dropped once the branch owes no reply, whether or not the share answered" {
  var letters = Correspondence()
  owing = Mail { drafts: [Draft(:request, "Please reply.")], reminder: "Please do." }
  _ = letters.send(owing, start)
  expect letters.write_next(owing, start + 72h, 72h)
  if each(true, false) { letters.mark_refused() }

  expect not letters.drop_needless_reminder(owing)
  expect letters.drop_needless_reminder(Mail { ..owing, reminder: none })
  expect letters.unsent is none and letters.refused.is_empty()
}

test "a refused reminder is dropped for a newer list of questions, and not for a proof" {
  topic = each(Topic.questions, Topic.proof)
  var letters = Correspondence()
  var mail = Mail { drafts: [Draft(:request, "Please reply.")], reminder: "Please do." }
  _ = letters.send(mail, start)
  expect letters.write_next(mail, start + 72h, 72h)
  letters.mark_refused()

  mail.drafts.push(Draft(topic, "Something new."))
  expect letters.to_try_again(mail).is_empty() == (topic == :questions)
  expect letters.send(mail, start + 73h) == [topic]
  expect letters.has_undelivered_reminder() == (topic == :proof)
}

test "letters that were saved with no list of refusals go on from the one that's unsent" {
  saved = `{"letters_written":3,"unsent":{"number":3,"topic":"proof","text":"A proof."},"gists":[]}`
  var letters = json.decode_saved<Correspondence>(saved)
  letters.mark_refused()
  mail = Mail { drafts: [Draft(:questions, "A question.")], reminder: none }
  expect letters.send(mail, start) == [:questions] and letters.letters_written == 4
  expect letters.to_try_again(mail) == [Letter { number: 3, topic: :proof, text: "A proof." }]
}
