// Whole runs on a share that refuses letters. scene.tests has the setting.
import json
import random
import server/scenarios {
  CommandResult, HostProcess, Peers, read_file, run_command, start_command, wait,
}
import ./correspondence { Mail }
import ./demo { yongan, yongping }
import ./inbox { Received }
import ./intake { ReturnFile }
import ./letters
import ./sample { adopted_e2, child, printed }
import ./scene {
  FakeShare, a_day_more, all_topics, finish, had, latest, missed, no_answer, reply, ten_days,
  topic_of, topics, tried, with_demo_clan, with_share,
}
import ./tree { Entry }
import ./trial

with scenarios
with Peers = FakeShare()

// The share refuses East's proofs, and an hour in, West differs on the name of East's new son.
fn start_with_proofs_refused() -> HostProcess {
  Peers.refuse_letters("east", "proof", 413)
  reply("east", [yongan])
  run = start_command(ten_days)
  wait(1h)
  reply("west", [yongping])
  run
}

// North has no folder, and the run is killed and started again on the second day.
fn start_without_north() -> HostProcess {
  for topic in all_topics { Peers.refuse_letters("north", topic, 409) }
  first = start_command(ten_days)
  wait(30h)
  first.signal(:kill)
  start_command(ten_days)
}

// The lines at the end of a run that name a letter.
fn undelivered(run: HostProcess) -> List<Text> {
  run.stderr().lines().filter(line => line.contains("delivered")).map(line => Text(line))
}

// ## A refused letter holds back no others

test "a proof that's too large keeps no question or reminder from its branch" {
  with_demo_clan(() => {
    _ = start_with_proofs_refused().wait_for_exit(24h * 11)
    expect had("east") == [
      "001-request.txt",
      "002-old-entries.json",
      "004-questions.txt",
      "006-reminder.txt",
      "007-reminder.txt",
      "008-reminder.txt",
    ]
    expect missed("east") == ["003-proof.txt", "005-proof.txt"]
  })
}

test "a letter that was refused holds back no others when it later gets no answer" {
  with_share(() => {
    Peers.refuse_letters("east", "proof", 413)
    reply("east", [printed("e")])
    run = start_command(ten_days)
    wait(1h)
    Peers.refuse_letters("east", "proof", no_answer)
    reply("west", [printed("w"), Entry { ..child("x", 3, "e", 3), adopted_by: "w" }])
    wait(24h * 4)
    expect topics("east") == "request old-entries questions reminder"
    expect missed("east") == ["003-proof.txt"]
    expect run.stderr().count("the share didn't take 003-proof.txt") == 2
  })
}

test "a folder that's made late gets its letters in the next round, and is reminded 72 hours on" {
  with_demo_clan(() => {
    run = start_without_north()
    wait(71h, jumps: 1000)  // The clock has to move in small steps, or the rounds come late.
    expect tried("north") == ["001-request.txt", "002-old-entries.json"]

    Peers.accept_letters()
    wait(2h)
    expect had("north") == ["001-request.txt", "002-old-entries.json"]
    wait(70h, jumps: 1000)
    expect topics("north") == "request old-entries"
    wait(2h)
    expect topics("north") == "request old-entries reminder"

    _ = finish(run)
    expect Peers.arrivals == Peers.letters.size
  })
}

// ## What's reported at the close

test "a letter that's still refused at the cutoff is reported, and not the one that it replaced" {
  with_demo_clan(() => {
    run = start_with_proofs_refused()
    expect run.wait_for_exit(24h * 11) == 1 and read_file("work/edition.txt") is not none
    expect undelivered(run) == ["clanbook: east: 005-proof.txt couldn't be delivered"]

    Peers.accept_letters()
    again = run_command(ten_days)
    expect again == CommandResult {
      exit_code: 1,
      stdout: """
        wrote edition.txt: 10 people, 1 question left open
        south: no return came
        north: no return came

        """,
      stderr: "clanbook: east: 005-proof.txt couldn't be delivered\n",
    }

    expect run.stdout().ends_with(again.stdout) and not topics("east").contains("proof")

    _ = finish(start_command(a_day_more))
    expect topics("east").count("proof") == 1
  })
}

test "a branch that was never asked, since its folder is missing, is reported" {
  with_demo_clan(() => {
    run = start_without_north()
    expect run.wait_for_exit(24h * 11) == 1 and run.stdout().ends_with("north: no return came\n")
    expect undelivered(run) == [
      "clanbook: north: 001-request.txt couldn't be delivered",
      "clanbook: north: 002-old-entries.json couldn't be delivered",
    ]

    // The request names the cutoff, so a new one replaces it.
    Peers.accept_letters()
    _ = finish(start_command(a_day_more))
    expect had("north") == ["002-old-entries.json", "003-request.txt"]
  })
}

test "a letter that gets no answer is reported, and those behind it were never tried" {
  with_share(() => {
    Peers.refuse_letters("east", "request", no_answer)
    run = start_command(ten_days)
    expect run.wait_for_exit(24h * 11) == 1 and tried("east") == ["001-request.txt"]
    expect undelivered(run) == ["clanbook: east: 001-request.txt couldn't be delivered"]
  })
}

// ## Refused reminders

test "a refused reminder is dropped if the last look finds the reply, even another branch's" {
  with_share(() => {
    Peers.refuse_letters("east", "reminder", 503)
    reply("east", [printed("e2")])
    reply("west", [adopted_e2()])
    run = start_command(ten_days)
    wait(24h * 10 - 1m)
    expect missed("east").size == 1

    reply("west", [printed("e2")])
    _ = finish(run)
    expect undelivered(run).is_empty()
  })
}

test "a refused reminder doesn't arrive after the questions have changed" {
  with_share(() => {
    Peers.refuse_letters("east", "reminder", 503)
    run = start_command(ten_days)
    wait(24h * 4)
    expect missed("east") == ["003-reminder.txt"]

    Peers.accept_letters()
    reply("west", [adopted_e2()])
    reply("east", [printed("e2")])
    _ = finish(run)
    expect missed("east") == ["003-reminder.txt"]
    expect topics("east") == "request old-entries questions proof reminder"
    expect latest("east", "reminder").contains("The returns differ on the adoption of E2 [e2].")
  })
}

// ## Drawn refusals

type Event = east_replies | west_differs | west_agrees | restart | nothing

const five_stages = "clan.json work --cutoff 2027-03-02T10:52:00Z --poll 1h --remind 2h"

fn play(event: Event, edit run: HostProcess) {
  match event {
    :east_replies => reply("east", [child("x", 4, "e1")])
    :west_differs => reply("west", [child("x", 4, "e2")])
    :west_agrees => reply("west", [child("x", 4, "e1")])
    :restart => {
      run.signal(:kill)
      run = start_command(five_stages)
    }
    :nothing => {}
  }
}

// What there is to say to East, given the returns that are on the share.
fn mail_for_east() -> Mail {
  chens = sample.chens()
  received = Map.of(chens.branches, branch => {
    people = Peers.returns.get(branch.id).map(text => json.decode<ReturnFile>(text).people)
    (branch.id, Received { people })
  })

  letters.prepare(chens, received, Moment.from_seconds(1_803_984_720))["east"]
}

fn reminders(names: [Text]) -> List<Text> { names.filter(name => topic_of(name) == "reminder") }

fn has_newer_questions(name: Text) -> Bool {
  tried("east").any(later => later > name and topic_of(later) == "questions")
}

// Plays five hours and ten minutes in which the share refuses East's letters on these topics.
// `dropped` has the reminders that were still undelivered when East came to owe no reply, or when a
// newer list of questions was written.
fn expect_all_else_to_arrive(refused: [Text], edit dropped: Set<Text>) {
  wait(2h + 5m)
  mail = mail_for_east()
  for draft in mail.drafts {
    topic = topic_of("000-{draft.topic.file_name}")
    has_news = draft.digest != "" or tried("east").any(name => topic_of(name) == topic)
    if has_news and not refused.has(topic) { expect latest("east", topic) == draft.text }
  }

  if mail.reminder is none { dropped.extend(reminders(missed("east"))) }
  dropped.extend(reminders(missed("east")).filter(name => has_newer_questions(name)))
  (had_before, tried_before) = (had("east"), tried("east"))
  wait(3h + 5m)

  // A reminder is due two hours after a letter has arrived, and waits for the one before it.
  waiting = reminders(missed("east")).filter(name => not dropped.has(name))
  if mail.reminder is none or had_before.is_empty() {
    expect had("east") == had_before and tried("east") == tried_before and waiting.is_empty()
  } else if refused.has("reminder") {
    expect waiting.size == 1
  } else {
    expect waiting.is_empty() and reminders(had("east")).size > reminders(had_before).size
  }

  expect not had("east").any(name => dropped.has(name))
}

// Judges the run by what the share saw, and then has another run say the same and send nothing.
fn expect_true_report(run: HostProcess, dropped: Set<Text>) {
  exit_code = run.wait_for_exit(1h)
  is_owing = mail_for_east().reminder is not none
  lines = missed("east")
    .filter(
      name => not tried("east").any(later => later > name and topic_of(later) == topic_of(name))
    )
    .filter(name => topic_of(name) != "reminder" or (is_owing and not dropped.has(name)))
    .map(name => "clanbook: east: {name} couldn't be delivered")
  expect undelivered(run) == lines and exit_code == if lines.is_empty() { 0 } else { 1 }

  Peers.accept_letters()
  arrivals = Peers.arrivals
  again = start_command(five_stages)
  expect again.wait_for_exit(1h) == exit_code and undelivered(again) == lines
  expect Peers.arrivals == arrivals
}

test "whichever letters are refused, the others arrive, and each arrives in the end or is reported" (
  seed: u64,
) {
  var rng = random.new(seed)
  with_share(() => {
    var run = start_command(five_stages), dropped = Set<Text>()
    for _ in 0..5 {
      refused = all_topics.filter(_ => rng.chance(0.4))
      status = trial.pick(edit rng, [302, 403, 409, 413, 429, 500, 503, 507])
      Peers.accept_letters()
      for topic in refused { Peers.refuse_letters("east", topic, status) }

      play(trial.pick(edit rng, Event.all), edit run)
      expect_all_else_to_arrive(refused, edit dropped)
    }

    // A return that comes now is only seen at the last look.
    play(trial.pick(edit rng, Event.all), edit run)
    expect_true_report(run, dropped)

    // No letter arrives twice, under any number, or after the one that replaced it.
    expect Peers.arrivals == Peers.letters.size
    for topic in all_topics {
      keys = Peers.letters.keys().filter(key => key.0 == "east" and topic_of(key.1) == topic)
      expect keys.is_sorted() and (keys.size <= 1 or topic is not "request" | "old-entries")
    }
  })
}
