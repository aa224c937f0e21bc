// Whole runs in which rulings.json changes. scene.tests has the setting.
import json
import server/scenarios {
  Peers, read_file, remove_file, run_command, start_command, wait, write_file,
}
import ./demo {
  founder_as_printed, founder_as_yuan, founder_ruled, on_founder, on_yongning, one_boy, shichang,
  yongning, yongning_in_west,
}
import ./inbox { Received }
import ./intake
import ./sample { rulings_file }
import ./scene { FakeShare, finish, latest, missed, reply, ten_days, topics, with_demo_clan }

with scenarios
with Peers = FakeShare()

fn differ_on_the_founder() {
  reply("east", [founder_as_yuan])
  reply("west", [founder_as_printed])
}

fn expect_founder_ruled(book: Str) {
  expect book.contains("## Shared ancestors\n\n1. 陳淵 [P1], generation 1 (ruled)\n")
  expect not book.contains("Questions left open")
  expect book.ends_with("\n## Rulings\n\n1. {founder_ruled}\n")
  next = intake.read_clan(read_file("work/edition.json") else "")
  expect next.old_edition.entry("P1") == founder_as_yuan
}

test "running again reprints the book with the current rulings, and sends nothing" {
  with_demo_clan(() => {
    differ_on_the_founder()
    run = start_command(ten_days)
    first_book = finish(run)
    expect run.stdout().contains("1 question left open")
    arrivals = Peers.arrivals

    write_file("work/rulings.json", rulings_file([on_founder]))
    ruled_book = finish(start_command(ten_days))
    expect_founder_ruled(ruled_book)

    cycle = `{"entry": {"id": "P2", "name": "陳德仁", "generation": 4, "parent": "P6", "order": 1}, "reason": "A slip."}`
    write_file("work/rulings.json", rulings_file([on_founder, cycle]))
    refused = run_command(ten_days)
    expect refused.exit_code == 2 and read_file("work/edition.txt") == ruled_book
    expect ["rulings.json", "P2", "their own ancestor"].all(part => refused.stderr.contains(part))

    remove_file("work/rulings.json")
    expect finish(start_command(ten_days)) == first_book and Peers.arrivals == arrivals
  })
}

test "a ruling settles a dispute during a run, and stays in force when its file is cut off" {
  with_demo_clan(() => {
    differ_on_the_founder()
    run = start_command(ten_days)
    wait(24h * 3 + 13h, jumps: 1000)
    for branch in ["east", "west"] {
      expect latest(branch, "reminder").contains("The returns differ on the name of 陳源 [P1].")
    }

    before = Map.of(["east", "west"], branch => (Text(branch), topics(branch)))
    file = rulings_file([on_founder])
    write_file("work/rulings.json", file)
    wait(6h)
    expect latest("east", "questions").ends_with("no open questions about your people.\n")
    expect latest("west", "questions")
      .ends_with("陳淵 [P1], generation 1\n   Reason: The tombstone reads 淵.\n")
    for branch in ["east", "west"] {
      expect latest(branch, "proof").contains("陳淵 [P1], generation 1 (ruled)")
    }

    wait(18h)
    write_file("work/rulings.json", file.bytes[..file.size / 2])
    wait(24h * 5, jumps: 1000)
    expect run.stderr().count("rulings.json") == 1

    expect run.wait_for_exit(24h * 2) == 1 and run.stderr().count("rulings.json") == 2
    expect run.stderr()
      .contains("clanbook: the book has the last good rulings: can't use rulings.json")
    expect_founder_ruled(read_file("work/edition.txt") else "")
    for branch, letters in before { expect topics(branch) == "{letters} questions proof" }
  })
}

test "removing a ruling, or the file, reopens what it settled" {
  with_demo_clan(() => {
    differ_on_the_founder()
    write_file("work/rulings.json", rulings_file([on_founder]))
    run = start_command(ten_days)
    wait(1h)
    expect topics("east") == "request old-entries proof"

    if each(true, false) {
      remove_file("work/rulings.json")
    } else {
      write_file("work/rulings.json", rulings_file([]))
    }

    book = finish(run)
    expect book.contains("Questions left open") and not book.contains("ruled")
    for branch in ["east", "west"] { expect latest(branch, "reminder").contains("returns differ") }
  })
}

test "the rulings are read at the cutoff, where they can mend a refusal and drop a reminder" {
  with_demo_clan(() => {
    differ_on_the_founder()
    Peers.refuse_letters("east", "reminder", 503)
    run = start_command(ten_days)
    wait(1h)
    write_file("work/rulings.json", "[")
    wait(24h * 10 - 61m)
    expect missed("east").size == 1

    write_file("work/rulings.json", rulings_file([on_founder]))
    expect_founder_ruled(finish(run))
    expect run.stderr().count("rulings.json") == 1
  })
}

test "the rulings are read each round, even while no folder can be" {
  with_demo_clan(() => {
    differ_on_the_founder()
    run = start_command(ten_days)
    wait(1h)
    for branch in ["east", "west", "south", "north"] { Peers.refuse(branch, 403) }
    write_file("work/rulings.json", rulings_file([on_founder]))
    wait(7h)
    write_file("work/rulings.json", "[")
    expect run.wait_for_exit(24h * 11) == 1
    expect_founder_ruled(read_file("work/edition.txt") else "")
  })
}

// ## Merges

fn return_one_boy_twice() {
  reply("east", [yongning])
  reply("west", [yongning_in_west, shichang])
}

test "a merge settles a question during a run, and only the branch that lists the first id is told" {
  with_demo_clan(() => {
    return_one_boy_twice()
    run = start_command(ten_days)
    wait(1h)
    expect latest("west", "questions").contains("Are they one person?")

    write_file("work/rulings.json", rulings_file([one_boy, on_yongning]))
    book = finish(run)
    expect book.contains("└─ 8. 陳世昌 [west-2], generation 5, child 1 (new)")
    expect latest("west", "proof").contains("陳世昌 [west-2]")
    expect latest("west", "questions")
      .ends_with("*  [west-1] is merged into 陳永寧 [east-2].\n   Reason: He is one boy.\n")
    expect latest("east", "questions").ends_with("no open questions about your people.\n")
    expect not topics("west").contains("reminder")

    next = intake.read_clan(read_file("work/edition.json") else "").old_edition
    expect next.entry("west-2").parent == "east-2" and not next.has("west-1")
  })
}

test "a return that's saved under a merge is kept as it came, so removing the merge undoes it" {
  var unmerged = ""
  with_demo_clan(() => {
    return_one_boy_twice()
    write_file("work/rulings.json", rulings_file([on_yongning]))
    unmerged = finish(start_command(ten_days))
  })

  Peers.clear()
  with_demo_clan(() => {
    return_one_boy_twice()
    write_file("work/rulings.json", rulings_file([one_boy, on_yongning]))
    expect finish(start_command(ten_days)) != unmerged
    kept = json.decode_saved<Received>(read_file("work/returns/west.json") else "")
    expect kept.people is some(people) and people == [yongning_in_west, shichang]

    write_file("work/rulings.json", rulings_file([on_yongning]))
    expect finish(start_command(ten_days)) == unmerged
  })
}
