// Whole runs of the command: how one starts and ends, and what survives a failure. scene.tests has
// the setting.
import json
import server/scenarios {
  CommandResult, Peers, power_loss, read_file, run_command, set_peer, start_command, wait,
  write_file,
}
import ./demo
import ./intake
import ./sample { adopted_e2, child, printed }
import ./scene { FakeShare, a_day_more, finish, latest, reply, ten_days, topics, with_share }
import ./status { ask_status }
import ./tree { Entry }

with scenarios
with Peers = FakeShare()

// ## Starting

test "a run is refused if it can't start safely" {
  with_share(() => {
    first = start_command(ten_days)
    wait(1m)
    expect run_command(ten_days)
      == CommandResult { exit_code: 2, stderr: "clanbook: another run is using the folder\n" }
    first.signal(:kill)

    write_file("work/returns/east.json", "[")
    damaged = run_command(ten_days)
    expect damaged.exit_code == 3 and damaged.stderr.contains("returns/east.json is damaged")

    write_file("work/edition.json", json.encode(sample.file()))
    expect run_command(ten_days.replace("clan.json", "work/edition.json")).exit_code == 2
    expect run_command(ten_days.replace("6h", "0s")).exit_code == 2

    write_file("clan.json", `{"title": "Chen", "branches": [], "people": []}`)
    expect run_command(ten_days) == CommandResult {
      exit_code: 2,
      stderr: "clanbook: can't use the clan's file: the old edition has nobody in it\n",
    }
  })
}

test "a run that lacks the share, a cutoff or a wait exits with 2, and says which" {
  (options, at_fault) = each(
    ("--cutoff 2020-01-01T00:00:00Z", "SHARE_URL"),
    ("", "cutoff"),
    ("--cutoff Qingming", "cutoff"),
    ("--cutoff 2020-01-01T00:00:00Z --remind 0s", "remind"),
  )
  scenarios.run(main, autostart: false, files: [("clan.json", demo.file)], () => {
    refused = run_command("clan.json work {options}".trim())
    expect refused.exit_code == 2 and refused.stdout == "" and refused.stderr.contains(at_fault)
  })
}

// ## The cutoff

test "a return counts up to the cutoff, and not after it" {
  with_share(() => {
    reply("east", [child("x", 4, "e1")])
    run = start_command(ten_days)
    wait(24h * 10 - 1m)
    reply("west", [child("y", 4, "w1")])
    expect read_file("work/edition.txt") is none

    book = finish(run)
    expect book.contains("X [x]") and book.contains("Y [y]")
    expect run.stdout().ends_with("10 people, 0 questions left open\nsouth: no return came\n")

    reply("south", [child("z", 4, "s1")])
    expect finish(start_command(ten_days)) == book
  })
}

test "the book is the same whichever reply comes first" {
  with_share(() => {
    var books = Set<Text>()
    for round, first in ["east", "west"] {
      Peers.clear()
      run = start_command("clan.json {first} --cutoff 2027-03-0{round + 2}T09:00:00Z --poll 1h")
      for branch in [first, if first == "east" { "west" } else { "east" }] {
        reply(branch, [child("x", 4, if branch == "east" { "e1" } else { "w1" })])
        wait(3h)
      }

      expect run.wait_for_exit(24h) == 0
      books.add(read_file("{first}/edition.txt") else panic("the run wrote a book"))
    }

    expect books.size == 1 and books.all(book => book.contains("\n8 people."))
  })
}

test "a folder that can't be read at the cutoff is reported, and read by the next run" {
  with_share(() => {
    reply("east", [child("x", 4, "e1")])
    Peers.set_hung("east", true)
    run = start_command(ten_days)
    expect run.wait_for_exit(24h * 11) == 1
    expect run.stderr().count("can't reach the folder") == 1
    expect run.stderr().contains("east's folder couldn't be read at the cutoff")

    Peers.set_hung("east", false)
    expect finish(start_command(ten_days)).contains("X [x]")
  })
}

test "a folder that refuses the editors isn't taken for one with no return" {
  with_share(() => {
    Peers.refuse("east", each(401, 403, 500))
    run = start_command(ten_days)
    expect run.wait_for_exit(24h * 11) == 1
    expect run.stderr().contains("east's folder couldn't be read at the cutoff")
    expect topics("west") == "request old-entries reminder reminder reminder"
  })
}

test "a branch that has replied isn't told to start again when the cutoff moves" {
  with_share(() => {
    run = start_command(ten_days)
    wait(1h)
    reply("east", [child("x", 4, "e1")])
    _ = finish(run)
    expect topics("east") == "request old-entries proof"

    expect finish(start_command(a_day_more)).contains("X [x]")
    expect topics("east") == "request old-entries proof request proof"
    request = latest("east", "request")
    expect request.contains("it still stands") and not request.contains("comes with this letter")
  })
}

// ## The next edition

test "the new edition can be the old one next time" {
  with_share(() => {
    reply("east", [child("x", 4, "e1"), adopted_e2()])
    reply("west", [adopted_e2()])
    _ = finish(start_command(ten_days))
    next = intake.read_clan(read_file("work/edition.json") else "")
    expect next.old_edition.entry("e2") == adopted_e2()
    expect next.old_edition.entry("x") == child("x", 4, "e1") and next.branches.size == 3
  })
}

// The id that a branch's latest request offers for a new person.
fn offered_id(branch: Str) -> Text {
  rest = latest(branch, "request").cut_text("\"{branch}-").1 else panic("a request offers an id")
  "{branch}-{rest.cut('"').0}"
}

test "in the next edition, the id that a request offers replaces nobody" {
  var last_edition = ""
  with_share(() => {
    run = start_command(ten_days)
    wait(1h)
    expect offered_id("east") == "east-1"
    reply("east", [child("east-1", 4, "e1")])
    _ = finish(run)
    last_edition = read_file("work/edition.json") else ""
  })

  Peers.clear()
  with_share(() => {
    write_file("clan.json", last_edition)
    run = start_command(ten_days)
    wait(1h)
    reply("east", [Entry { ..child(offered_id("east"), 4, "e2"), name: "Newborn" }])
    book = finish(run)
    expect book.contains("EAST-1 [east-1]") and book.contains("Newborn [east-2]")
  })
}

// ## The status

test "the status exits with 2 if there's no such folder, and doesn't make one" {
  with_share(() => {
    if each(true, false) { write_file("work", "A file.") }
    for _ in 0..2 {
      answer = run_command(ask_status)
      expect answer.exit_code == 2 and answer.stdout == "" and answer.stderr.contains("work")
    }
  })
}

test "the status works during a run, and only the silent side of an adoption owes an answer" {
  with_share(() => {
    reply("east", [printed("e")])
    reply("west", [adopted_e2()])
    reply("south", [child("x", 4, "s1")])
    run = start_command(ten_days)
    wait(1h)
    Peers.upload("south", "[")
    wait(6h)
    answer = run_command(ask_status)
    (summary, some(questions)) = answer.stdout.cut_text("\n\n") else panic("a question is open")
    expect answer.exit_code == 0 and summary == """
      east: 1 entry, owes an answer
      west: 1 entry
      south: the last return couldn't be read
      9 people, 1 question open
      """
    expect finish(run).ends_with(questions)
  })
}

// ## Failures

test "an objection outlasts a damaged return and a restart" {
  with_share(() => {
    reply("east", [child("x", 4, "e1")])
    reply("south", [child("x", 4, "e2")])
    first = start_command(ten_days)
    wait(1h)
    first.signal(:kill)
    Peers.upload("south", `{"people": [{"id": "x", "adopted-by": "s"}]}`)

    second = start_command(ten_days)
    expect finish(second).contains("The returns differ on the birth parent of X [x].")
    expect second.stdout().contains("south: the last return couldn't be read")
  })
}

const one_hour = "clan.json work --cutoff 2027-03-01T10:00:00Z --poll 20m --remind 30m"

test "whatever fails, no letter is doubled, and the next run prints the right book" {
  with_share(() => {
    reply("east", [printed("e2"), child("x", 4, "e1")])
    reply("west", [adopted_e2()])
    _ = simulate(() => run_command(one_hour))

    // The editors put the cutoff back, and run it again.
    book = finish(start_command(one_hour.replace("T10", "T12")))
    expect book.contains("X [x]") and book.contains("The returns differ on the adoption of E2")
    for branch in ["east", "west"] { expect latest(branch, "questions").contains("E2 [e2]") }
    for branch in ["east", "west", "south"] { expect topics(branch).count("old-entries") == 1 }
  })
}

test "a flaky share and a power cut every day send no letter twice" {
  with_share(() => {
    reply("east", [child("x", 4, "e1")])
    set_peer("share", :flaky(40))
    for _ in 0..9 {
      _ = start_command(ten_days)
      wait(24h)
      power_loss()
    }

    set_peer("share", :ok)
    expect finish(start_command(ten_days)).contains("X [x]")
    expect topics("east") == "request old-entries proof"
    expect topics("south").starts_with("request old-entries reminder reminder")
  })
}
