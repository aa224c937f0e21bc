const start = Moment.epoch()

// Sends all that's due, and returns the topics.
fn Correspondence.send(edit self, mail: Mail, now: Moment) -> List<Topic> {
  var topics = List<Topic>()
  while @write_next(mail, now, 72h) {
    letter = @unsent else panic("a letter was written")
    topics.push(letter.topic)
    @mark_sent(now)
  }

  topics
}

test "questions start the wait for a reminder again, and a proof doesn't" {
  topic = each(Topic.questions, Topic.proof)
  var letters = Correspondence()
  var mail = Mail { drafts: [Draft(:request, "Please reply.")], reminder: "Please do." }
  expect letters.send(mail, start) == [:request]

  mail.drafts.push(Draft(topic, "Something new."))
  expect letters.send(mail, start + 48h) == [topic]

  due = start + if topic == :questions { 48h + 72h } else { 72h }
  expect letters.send(mail, due - 1s).is_empty()
  expect letters.send(mail, due) == [:reminder]
  expect letters.send(mail, due + 71h).is_empty()
}
