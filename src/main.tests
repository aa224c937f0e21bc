// These tests run the real main against a fake file share, on a simulated network, disk and clock.
// Each begins on 2027-03-01 at 09:00 UTC, ten days before the cutoff.
import json
import server/scenarios {
  CommandResult, FakeResponse, HostProcess, PeerRequest, Peers, peer_address, power_loss, set_peer,
  read_file, remove_file, run_command, start_command, wait, write_file,
}
import random
import ./correspondence { Mail }
import ./demo {
  founder_as_printed, founder_as_yuan, founder_ruled, into_west, merged_into_east, merged_into_west,
  yongning_ruled, on_founder, on_yongning, one_boy, shichang, wenshan_lowered, yongan, yongning,
  yongning_in_west, yongping,
}
import ./inbox { Received }
import ./intake { ReturnFile }
import ./letters
import ./sample { adopted_e2, child, printed, rulings_file }
import ./status { ask_status, ruled, saved, shows, status_with }
import ./tree { Entry }
import ./trial

with scenarios

shared type FakeShare {
  returns: Map<Text, Text> = Map(),
  hung: Set<Text> = Set(),
  refusals: Map<Text, Int> = Map(),  // The status that a branch's folder gives for any request.
  // The status that a branch's folder gives for any letter on a topic.
  letter_refusals: Map<(Text, Text), Int> = Map(),
  tried: Map<(Text, Text), Text> = Map(),
  letters: Map<(Text, Text), Text> = Map(),  // Those that arrived.
  arrivals: Int = 0,
}

FakeShare is Peers {
  fn respond(edit self, request: PeerRequest) -> FakeResponse {
    if request.header("authorization") != "Bearer placeholder-token" {
      return FakeResponse { status: 401 }
    }

    match request.route {
      [_, "clan", branch, _] if @hung.has(branch) => FakeResponse { status: 504, delay_ms: 600_000 }
      [_, "clan", branch, _] if @refusals.has(branch) => FakeResponse { status: @refusals[branch] }
      ["GET", "clan", branch, "return.json"] if @returns.has(branch) => FakeResponse {
        body: @returns[branch],
      }
      ["PUT", "clan", branch, name] => {
        // A letter that's sent again is the same letter, and no number is used for two.
        for (to, earlier), text in @tried {
          if to == branch and earlier[..3] == name[..3] {
            expect earlier == name and text == request.body
          }
        }

        @tried[(branch, name)] = request.body
        if @letter_refusals.get((branch, topic_of(name))) is some(status) {
          return FakeResponse { status }
        }

        @letters[(branch, name)] = request.body
        @arrivals += 1
        FakeResponse { status: 201 }
      }
      else => FakeResponse { status: 404 }
    }
  }
}

with Peers = FakeShare {}

fn FakeShare.upload(edit self, branch: Str, text: Str) { @returns[branch] = text }

fn FakeShare.delete_return(edit self, branch: Str) { @returns.swap_remove(branch) }

fn FakeShare.refuse(edit self, branch: Str, status: Int) { @refusals[branch] = status }

const no_answer = 0  // As a status, it ends the call with no response.

fn FakeShare.refuse_letters(edit self, branch: Str, topic: Str, status: Int) {
  @letter_refusals[(branch, topic)] = status
}

fn FakeShare.accept_letters(edit self) { @letter_refusals.clear() }

fn FakeShare.clear(edit self) {
  @returns.clear()
  @tried.clear()
  @letters.clear()
}

fn FakeShare.set_hung(edit self, branch: Str, is_hung: Bool) {
  if is_hung { @hung.add(branch) } else { @hung.swap_remove(branch) }
}

fn reply(branch: Str, people: [Entry]) { Peers.upload(branch, json.encode(ReturnFile { people })) }

const all_topics: List<Text> = ["request", "old-entries", "questions", "proof", "reminder"]

fn topic_of(file_name: Str) -> Text { file_name[4..].cut('.').0 }

fn file_names(letters: Map<(Text, Text), Text>, branch: Str) -> List<Text> {
  letters.keys().filter(key => key.0 == branch).map(key => key.1).sorted()
}

// The letters that a branch has had, in order.
fn had(branch: Str) -> List<Text> { file_names(Peers.letters, branch) }

// The letters that were sent to a branch, whether or not they arrived.
fn tried(branch: Str) -> List<Text> { file_names(Peers.tried, branch) }

fn missed(branch: Str) -> List<Text> { tried(branch).filter(name => not had(branch).has(name)) }

fn topics(branch: Str) -> Text { had(branch).map(name => topic_of(name)).join(" ") }

fn latest(branch: Str, topic: Str) -> Text {
  keys = Peers.letters.keys().filter(key => key.0 == branch and key.1.contains(topic))
  Peers.letters[keys.max() else panic("{branch} has had no {topic}")]
}

fn with_share(scene: fn()) {
  variables: [Str] = ["SHARE_URL={peer_address("share")}/clan", "SHARE_TOKEN=placeholder-token"]
  clan_file = json.encode(sample.file())
  scenarios.run(
    main,
    autostart: false,
    settings: variables,
    files: [("clan.json", clan_file)],
    scene,
  )
}

fn with_demo_clan(scene: fn()) {
  with_share(() => {
    write_file("clan.json", demo.file)
    scene()
  })
}

const ten_days = "clan.json work --cutoff 2027-03-11T09:00:00Z --poll 6h"
const a_day_more = "clan.json work --cutoff 2027-03-12T09:00:00Z --poll 6h"

fn finish(run: HostProcess) -> Text {
  expect run.wait_for_exit(24h * 11) == 0
  read_file("work/edition.txt") else panic("a run that succeeds writes the book")
}

test "a return counts up to the cutoff, and not after it" {
  with_share(() => {
    reply("east", [child("x", 4, "e1")])
    run = start_command(ten_days)
    wait(24h * 10 - 1m)
    reply("west", [child("y", 4, "w1")])
    expect read_file("work/edition.txt") is none

    book = finish(run)
    expect book.contains("X [x]") and book.contains("Y [y]")
    expect run.stdout().ends_with("10 people, 0 questions left open\nsouth: no return came\n")

    reply("south", [child("z", 4, "s1")])
    expect finish(start_command(ten_days)) == book
  })
}

test "the new edition can be the old one next time" {
  with_share(() => {
    reply("east", [child("x", 4, "e1"), adopted_e2()])
    reply("west", [adopted_e2()])
    _ = finish(start_command(ten_days))
    next = intake.read_clan(read_file("work/edition.json") else "")
    expect next.old_edition.entry("e2") == adopted_e2()
    expect next.old_edition.entry("x") == child("x", 4, "e1") and next.branches.size == 3
  })
}

// The id that a branch's latest request offers for a new person.
fn offered_id(branch: Str) -> Text {
  rest = latest(branch, "request").cut_text("\"{branch}-").1 else panic("a request offers an id")
  "{branch}-{rest.cut('"').0}"
}

test "in the next edition, the id that a request offers replaces nobody" {
  var last_edition = ""
  with_share(() => {
    run = start_command(ten_days)
    wait(1h)
    expect offered_id("east") == "east-1"
    reply("east", [child("east-1", 4, "e1")])
    _ = finish(run)
    last_edition = read_file("work/edition.json") else ""
  })

  Peers.clear()
  with_share(() => {
    write_file("clan.json", last_edition)
    run = start_command(ten_days)
    wait(1h)
    reply("east", [Entry { ..child(offered_id("east"), 4, "e2"), name: "Newborn" }])
    book = finish(run)
    expect book.contains("EAST-1 [east-1]") and book.contains("Newborn [east-2]")
  })
}

test "a branch that has replied isn't told to start again when the cutoff moves" {
  with_share(() => {
    run = start_command(ten_days)
    wait(1h)
    reply("east", [child("x", 4, "e1")])
    _ = finish(run)
    expect topics("east") == "request old-entries proof"

    expect finish(start_command(a_day_more)).contains("X [x]")
    expect topics("east") == "request old-entries proof request proof"
    request = latest("east", "request")
    expect request.contains("it still stands") and not request.contains("comes with this letter")
  })
}

test "an objection outlasts a damaged return and a restart" {
  with_share(() => {
    reply("east", [child("x", 4, "e1")])
    reply("south", [child("x", 4, "e2")])
    first = start_command(ten_days)
    wait(1h)
    first.signal(:kill)
    Peers.upload("south", `{"people": [{"id": "x", "adopted-by": "s"}]}`)

    second = start_command(ten_days)
    expect finish(second).contains("The returns differ on the birth parent of X [x].")
    expect second.stdout().contains("south: the last return couldn't be read")
  })
}

test "a folder that can't be read at the cutoff is reported, and read by the next run" {
  with_share(() => {
    reply("east", [child("x", 4, "e1")])
    Peers.set_hung("east", true)
    run = start_command(ten_days)
    expect run.wait_for_exit(24h * 11) == 1
    expect run.stderr().count("can't reach the folder") == 1
    expect run.stderr().contains("east's folder couldn't be read at the cutoff")

    Peers.set_hung("east", false)
    expect finish(start_command(ten_days)).contains("X [x]")
  })
}

test "a folder that refuses the editors isn't taken for one with no return" {
  with_share(() => {
    Peers.refuse("east", each(401, 403, 500))
    run = start_command(ten_days)
    expect run.wait_for_exit(24h * 11) == 1
    expect run.stderr().contains("east's folder couldn't be read at the cutoff")
    expect topics("west") == "request old-entries reminder reminder reminder"
  })
}

test "a return with a misspelled field is refused whole, even once it's deleted" {
  with_share(() => {
    misspelled = Entry { ..child("x", 4, "e1"), adopted_by: "w1" }
    text = json.encode(ReturnFile { people: [child("y", 4, "e2"), misspelled] })
    Peers.upload("east", text.replace("adopted_by", "adopted-by"))
    run = start_command(ten_days)
    wait(1h)
    Peers.delete_return("east")
    expect finish(run).contains("\n8 people.")
    expect latest("east", "questions").contains("adopted-by")
    expect run.stdout().contains("east: the last return couldn't be read")
  })
}

test "a name that ends in a full-width space is sent back, and isn't printed as a correction" {
  with_share(() => {
    reply("east", [printed("e"), Entry { ..printed("e1"), name: "E1\u{3000}" }])
    expect not finish(start_command(ten_days)).contains("(corrected)")
    expect latest("east", "questions").contains("people[1]")
  })
}

test "a name with a zero-width space is sent back, and doesn't hide a namesake" {
  with_demo_clan(() => {
    reply("east", [yongning])
    reply("west", [Entry { ..yongning_in_west, name: "陳永寧\u{200B}" }])
    expect not finish(start_command(ten_days)).contains("[west-1]")
    expect latest("west", "questions").contains("people[0] has the invisible character U+200B")
  })
}

test "a run is refused if it can't start safely" {
  with_share(() => {
    first = start_command(ten_days)
    wait(1m)
    expect run_command(ten_days)
      == CommandResult { exit_code: 2, stderr: "clanbook: another run is using the folder\n" }
    first.signal(:kill)

    write_file("work/returns/east.json", "[")
    damaged = run_command(ten_days)
    expect damaged.exit_code == 3 and damaged.stderr.contains("returns/east.json is damaged")

    write_file("work/edition.json", json.encode(sample.file()))
    expect run_command(ten_days.replace("clan.json", "work/edition.json")).exit_code == 2
    expect run_command(ten_days.replace("6h", "0s")).exit_code == 2

    write_file("clan.json", `{"title": "Chen", "branches": [], "people": []}`)
    expect run_command(ten_days) == CommandResult {
      exit_code: 2,
      stderr: "clanbook: can't use the clan's file: the old edition has nobody in it\n",
    }
  })
}

test "a run that lacks the share, a cutoff or a wait exits with 2, and says which" {
  (options, at_fault) = each(
    ("--cutoff 2020-01-01T00:00:00Z", "SHARE_URL"),
    ("", "cutoff"),
    ("--cutoff Qingming", "cutoff"),
    ("--cutoff 2020-01-01T00:00:00Z --remind 0s", "remind"),
  )
  scenarios.run(main, autostart: false, files: [("clan.json", demo.file)], () => {
    refused = run_command("clan.json work {options}".trim())
    expect refused.exit_code == 2 and refused.stdout == "" and refused.stderr.contains(at_fault)
  })
}

test "each branch is asked once, and reminded until it replies, while another's folder hangs" {
  with_share(() => {
    Peers.set_hung("east", true)
    run = start_command(ten_days)
    wait(5s)
    expect topics("west") == "request old-entries" and topics("south") == "request old-entries"

    wait(24h * 4)
    Peers.upload("west", latest("west", "old-entries"))
    Peers.set_hung("east", false)
    expect finish(run).contains("## West House\n")
    expect topics("east") == "request old-entries reminder"
    expect topics("west") == "request old-entries reminder proof"
    expect topics("south") == "request old-entries reminder reminder reminder"
  })
}

test "a branch's old entries are its own section and its ancestors" {
  with_share(() => {
    _ = finish(start_command(ten_days))
    sent = json.decode<ReturnFile>(latest("east", "old-entries"))
    expect sent.people == ["root", "e", "e1", "e2"].map(id => printed(id))
  })
}

test "a dispute goes to the two branches, who are reminded until they agree" {
  with_share(() => {
    reply("east", [printed("e2")])
    reply("south", [printed("s")])
    run = start_command(ten_days)
    wait(1h)
    reply("west", [adopted_e2()])
    wait(24h * 4)
    for branch in ["east", "west"] {
      expect latest(branch, "questions").contains("The returns differ on the adoption of E2 [e2].")
      expect latest(branch, "reminder").contains("The returns differ on the adoption of E2 [e2].")
    }

    reply("east", [adopted_e2()])
    expect finish(run).contains("adopted by W")
    expect latest("west", "questions").contains("no open questions")
    expect topics("east") == "request old-entries proof questions proof reminder questions proof"
    expect topics("south") == "request old-entries proof"
  })
}

test "only the silent side of an adoption is reminded" {
  with_share(() => {
    reply("east", [printed("e")])
    reply("west", [adopted_e2()])
    expect not finish(start_command(ten_days)).contains("adopted by W (no.")
    expect latest("east", "reminder").contains("needs the word of east")
    expect latest("west", "questions").contains("needs the word of east")
    expect not topics("west").contains("reminder")
  })
}

test "a return that can't be read is sent back with the reason" {
  with_share(() => {
    Peers.upload("east", `{"people": [{"id": "x", "name": "X", "generation": 0}]}`)
    _ = finish(start_command(ten_days))
    expect latest("east", "questions").contains("people[0].generation")
  })
}

test "a branch that spoils a good return is reminded until it mends it" {
  with_share(() => {
    reply("east", [printed("e")])
    run = start_command(ten_days)
    wait(1h)
    Peers.upload("east", `{"people": [{"id": "x", "name": "X", "generation": 0}]}`)
    wait(24h * 4)
    expect topics("east") == "request old-entries proof questions reminder"
    expect latest("east", "reminder").contains("people[0].generation")

    reply("east", [printed("e")])
    _ = finish(run)
    expect topics("east") == "request old-entries proof questions reminder questions"
    expect not latest("east", "questions").contains("couldn't read")
  })
}

test "the book is the same whichever reply comes first" {
  with_share(() => {
    var books = Set<Text>()
    for round, first in ["east", "west"] {
      Peers.clear()
      run = start_command("clan.json {first} --cutoff 2027-03-0{round + 2}T09:00:00Z --poll 1h")
      for branch in [first, if first == "east" { "west" } else { "east" }] {
        reply(branch, [child("x", 4, if branch == "east" { "e1" } else { "w1" })])
        wait(3h)
      }

      expect run.wait_for_exit(24h) == 0
      books.add(read_file("{first}/edition.txt") else panic("the run wrote a book"))
    }

    expect books.size == 1 and books.all(book => book.contains("\n8 people."))
  })
}

test "proofs go round while other branches are silent" {
  with_share(() => {
    reply("east", [child("x", 4, "e1")])
    run = start_command(ten_days)
    wait(1m)
    expect latest("east", "proof").contains("X [x], generation 4, child 1 (new)")

    reply("west", [printed("root"), child("y", 4, "w1")])
    _ = finish(run)
    expect topics("east") == "request old-entries proof" and not topics("south").contains("proof")
  })
}

// ## One boy under two ids

test "a boy whom his adoptive branch returns as its own son is questioned, until it uses his id" {
  with_demo_clan(() => {
    reply("east", [yongning])
    reply("west", [yongning_in_west, shichang])
    run = start_command(ten_days)
    book = finish(run)
    expect run.stdout().contains("10 people, 1 question left open")

    question = """
      1. 陳永寧 [east-2] and 陳永寧 [west-1] have the same name and a parent in common. Are they one person?
         - 陳永寧 [east-2], generation 4, child 2 of 陳文山 [P6], adopted by 陳文海 [P8]
           (from east)
         - 陳永寧 [west-1], generation 4, child 1 of 陳文海 [P8]
           (from west)
         If so, please use one id, with the birth parent as "parent" and the adoptive parent as "adopted_by". If not, list them all in one return.
         Asked of east, west.

      """
    expect book.contains(question)
    for branch in ["east", "west"] { expect latest(branch, "questions").ends_with(question) }

    reply("west", [yongning, Entry { ..shichang, parent: "east-2" }])
    settled = finish(start_command(a_day_more))
    expect settled.contains("\n12 people.") and not settled.contains("Questions left open")
  })
}

test "so is a man of the old edition, until one return lists both ids" {
  with_demo_clan(() => {
    adopted = Entry { ..child("P7", 3, "P2", 2), name: "陳文川", adopted_by: "P3" }
    as_own_son = Entry { ..child("west-1", 3, "P3", 2), name: "陳文川" }
    reply("east", [adopted])
    reply("west", [as_own_son])
    run = start_command(ten_days)
    book = finish(run)
    expect run.stdout().contains("10 people, 1 question left open")
    expect book.contains("陳文川 [P7], generation 3, child 2 (carried over, see question 1)")
    expect book.contains(
      "1. 陳文川 [P7] and 陳文川 [west-1] have the same name and a parent in common."
    )

    reply("west", [as_own_son, adopted])
    settled = finish(start_command(a_day_more))
    expect settled.contains("\n11 people.") and not settled.contains("Questions left open")
  })
}

// ## Refused letters

// The share refuses East's proofs, and an hour in, West differs on the name of East's new son.
fn start_with_proofs_refused() -> HostProcess {
  Peers.refuse_letters("east", "proof", 413)
  reply("east", [yongan])
  run = start_command(ten_days)
  wait(1h)
  reply("west", [yongping])
  run
}

test "a proof that's too large keeps no question or reminder from its branch" {
  with_demo_clan(() => {
    _ = start_with_proofs_refused().wait_for_exit(24h * 11)
    expect had("east") == [
      "001-request.txt",
      "002-old-entries.json",
      "004-questions.txt",
      "006-reminder.txt",
      "007-reminder.txt",
      "008-reminder.txt",
    ]
    expect missed("east") == ["003-proof.txt", "005-proof.txt"]
  })
}

test "a letter that was refused holds back no others when it later gets no answer" {
  with_share(() => {
    Peers.refuse_letters("east", "proof", 413)
    reply("east", [printed("e")])
    run = start_command(ten_days)
    wait(1h)
    Peers.refuse_letters("east", "proof", no_answer)
    reply("west", [printed("w"), Entry { ..child("x", 3, "e", 3), adopted_by: "w" }])
    wait(24h * 4)
    expect topics("east") == "request old-entries questions reminder"
    expect missed("east") == ["003-proof.txt"]
    expect run.stderr().count("the share didn't take 003-proof.txt") == 2
  })
}

// North has no folder, and the run is killed and started again on the second day.
fn start_without_north() -> HostProcess {
  for topic in all_topics { Peers.refuse_letters("north", topic, 409) }
  first = start_command(ten_days)
  wait(30h)
  first.signal(:kill)
  start_command(ten_days)
}

test "a folder that's made late gets its letters in the next round, and is reminded 72 hours on" {
  with_demo_clan(() => {
    run = start_without_north()
    wait(71h, jumps: 1000)  // The clock has to move in small steps, or the rounds come late.
    expect tried("north") == ["001-request.txt", "002-old-entries.json"]

    Peers.accept_letters()
    wait(2h)
    expect had("north") == ["001-request.txt", "002-old-entries.json"]
    wait(70h, jumps: 1000)
    expect topics("north") == "request old-entries"
    wait(2h)
    expect topics("north") == "request old-entries reminder"

    _ = finish(run)
    expect Peers.arrivals == Peers.letters.size
  })
}

// The lines at the end of a run that name a letter.
fn undelivered(run: HostProcess) -> List<Text> {
  run.stderr().lines().filter(line => line.contains("delivered")).map(line => Text(line))
}

test "a letter that's still refused at the cutoff is reported, and not the one that it replaced" {
  with_demo_clan(() => {
    run = start_with_proofs_refused()
    expect run.wait_for_exit(24h * 11) == 1 and read_file("work/edition.txt") is not none
    expect undelivered(run) == ["clanbook: east: 005-proof.txt couldn't be delivered"]

    Peers.accept_letters()
    again = run_command(ten_days)
    expect again == CommandResult {
      exit_code: 1,
      stdout: """
        wrote edition.txt: 10 people, 1 question left open
        south: no return came
        north: no return came

        """,
      stderr: "clanbook: east: 005-proof.txt couldn't be delivered\n",
    }

    expect run.stdout().ends_with(again.stdout) and not topics("east").contains("proof")

    _ = finish(start_command(a_day_more))
    expect topics("east").count("proof") == 1
  })
}

test "a branch that was never asked, since its folder is missing, is reported" {
  with_demo_clan(() => {
    run = start_without_north()
    expect run.wait_for_exit(24h * 11) == 1 and run.stdout().ends_with("north: no return came\n")
    expect undelivered(run) == [
      "clanbook: north: 001-request.txt couldn't be delivered",
      "clanbook: north: 002-old-entries.json couldn't be delivered",
    ]

    // The request names the cutoff, so a new one replaces it.
    Peers.accept_letters()
    _ = finish(start_command(a_day_more))
    expect had("north") == ["002-old-entries.json", "003-request.txt"]
  })
}

test "a letter that gets no answer is reported, and those behind it were never tried" {
  with_share(() => {
    Peers.refuse_letters("east", "request", no_answer)
    run = start_command(ten_days)
    expect run.wait_for_exit(24h * 11) == 1 and tried("east") == ["001-request.txt"]
    expect undelivered(run) == ["clanbook: east: 001-request.txt couldn't be delivered"]
  })
}

test "a refused reminder is dropped if the last look finds the reply, even another branch's" {
  with_share(() => {
    Peers.refuse_letters("east", "reminder", 503)
    reply("east", [printed("e2")])
    reply("west", [adopted_e2()])
    run = start_command(ten_days)
    wait(24h * 10 - 1m)
    expect missed("east").size == 1

    reply("west", [printed("e2")])
    _ = finish(run)
    expect undelivered(run).is_empty()
  })
}

test "a refused reminder doesn't arrive after the questions have changed" {
  with_share(() => {
    Peers.refuse_letters("east", "reminder", 503)
    run = start_command(ten_days)
    wait(24h * 4)
    expect missed("east") == ["003-reminder.txt"]

    Peers.accept_letters()
    reply("west", [adopted_e2()])
    reply("east", [printed("e2")])
    _ = finish(run)
    expect missed("east") == ["003-reminder.txt"]
    expect topics("east") == "request old-entries questions proof reminder"
    expect latest("east", "reminder").contains("The returns differ on the adoption of E2 [e2].")
  })
}

type Event = east_replies | west_differs | west_agrees | restart | nothing

const five_stages = "clan.json work --cutoff 2027-03-02T10:52:00Z --poll 1h --remind 2h"

fn play(event: Event, edit run: HostProcess) {
  match event {
    :east_replies => reply("east", [child("x", 4, "e1")])
    :west_differs => reply("west", [child("x", 4, "e2")])
    :west_agrees => reply("west", [child("x", 4, "e1")])
    :restart => {
      run.signal(:kill)
      run = start_command(five_stages)
    }
    :nothing => {}
  }
}

// What there is to say to East, given the returns that are on the share.
fn mail_for_east() -> Mail {
  chens = sample.chens()
  received = Map.of(chens.branches, branch => {
    people = Peers.returns.get(branch.id).map(text => json.decode<ReturnFile>(text).people)
    (branch.id, Received { people })
  })

  letters.prepare(chens, received, Moment.from_seconds(1_803_984_720))["east"]
}

fn reminders(names: [Text]) -> List<Text> { names.filter(name => topic_of(name) == "reminder") }

fn has_newer_questions(name: Text) -> Bool {
  tried("east").any(later => later > name and topic_of(later) == "questions")
}

// Plays five hours and ten minutes in which the share refuses East's letters on these topics.
// `dropped` has the reminders that were still undelivered when East came to owe no reply, or when a
// newer list of questions was written.
fn expect_all_else_to_arrive(refused: [Text], edit dropped: Set<Text>) {
  wait(2h + 5m)
  mail = mail_for_east()
  for draft in mail.drafts {
    topic = topic_of("000-{draft.topic.file_name}")
    has_news = draft.digest != "" or tried("east").any(name => topic_of(name) == topic)
    if has_news and not refused.has(topic) { expect latest("east", topic) == draft.text }
  }

  if mail.reminder is none { dropped.extend(reminders(missed("east"))) }
  dropped.extend(reminders(missed("east")).filter(name => has_newer_questions(name)))
  (had_before, tried_before) = (had("east"), tried("east"))
  wait(3h + 5m)

  // A reminder is due two hours after a letter has arrived, and waits for the one before it.
  waiting = reminders(missed("east")).filter(name => not dropped.has(name))
  if mail.reminder is none or had_before.is_empty() {
    expect had("east") == had_before and tried("east") == tried_before and waiting.is_empty()
  } else if refused.has("reminder") {
    expect waiting.size == 1
  } else {
    expect waiting.is_empty() and reminders(had("east")).size > reminders(had_before).size
  }

  expect not had("east").any(name => dropped.has(name))
}

// Judges the run by what the share saw, and then has another run say the same and send nothing.
fn expect_true_report(run: HostProcess, dropped: Set<Text>) {
  exit_code = run.wait_for_exit(1h)
  is_owing = mail_for_east().reminder is not none
  lines = missed("east")
    .filter(
      name => not tried("east").any(later => later > name and topic_of(later) == topic_of(name))
    )
    .filter(name => topic_of(name) != "reminder" or (is_owing and not dropped.has(name)))
    .map(name => "clanbook: east: {name} couldn't be delivered")
  expect undelivered(run) == lines and exit_code == if lines.is_empty() { 0 } else { 1 }

  Peers.accept_letters()
  arrivals = Peers.arrivals
  again = start_command(five_stages)
  expect again.wait_for_exit(1h) == exit_code and undelivered(again) == lines
  expect Peers.arrivals == arrivals
}

test "whichever letters are refused, the others arrive, and each arrives in the end or is reported" (
  seed: u64,
) {
  var rng = random.new(seed)
  with_share(() => {
    var run = start_command(five_stages), dropped = Set<Text>()
    for _ in 0..5 {
      refused = all_topics.filter(_ => rng.chance(0.4))
      status = trial.pick(edit rng, [302, 403, 409, 413, 429, 500, 503, 507])
      Peers.accept_letters()
      for topic in refused { Peers.refuse_letters("east", topic, status) }

      play(trial.pick(edit rng, Event.all), edit run)
      expect_all_else_to_arrive(refused, edit dropped)
    }

    // A return that comes now is only seen at the last look.
    play(trial.pick(edit rng, Event.all), edit run)
    expect_true_report(run, dropped)

    // No letter arrives twice, under any number, or after the one that replaced it.
    expect Peers.arrivals == Peers.letters.size
    for topic in all_topics {
      keys = Peers.letters.keys().filter(key => key.0 == "east" and topic_of(key.1) == topic)
      expect keys.is_sorted() and (keys.size <= 1 or topic is not "request" | "old-entries")
    }
  })
}

// ## The status

test "the status exits with 2 if there's no such folder, and doesn't make one" {
  with_share(() => {
    if each(true, false) { write_file("work", "A file.") }
    for _ in 0..2 {
      answer = run_command(ask_status)
      expect answer.exit_code == 2 and answer.stdout == "" and answer.stderr.contains("work")
    }
  })
}

test "the status works during a run, and only the silent side of an adoption owes an answer" {
  with_share(() => {
    reply("east", [printed("e")])
    reply("west", [adopted_e2()])
    reply("south", [child("x", 4, "s1")])
    run = start_command(ten_days)
    wait(1h)
    Peers.upload("south", "[")
    wait(6h)
    answer = run_command(ask_status)
    (summary, some(questions)) = answer.stdout.cut_text("\n\n") else panic("a question is open")
    expect answer.exit_code == 0 and summary == """
      east: 1 entry, owes an answer
      west: 1 entry
      south: the last return couldn't be read
      9 people, 1 question open
      """
    expect finish(run).ends_with(questions)
  })
}

// ## Rulings

fn differ_on_the_founder() {
  reply("east", [founder_as_yuan])
  reply("west", [founder_as_printed])
}

fn expect_founder_ruled(book: Str) {
  expect book.contains("## Shared ancestors\n\n1. 陳淵 [P1], generation 1 (ruled)\n")
  expect not book.contains("Questions left open")
  expect book.ends_with("\n## Rulings\n\n1. {founder_ruled}\n")
  next = intake.read_clan(read_file("work/edition.json") else "")
  expect next.old_edition.entry("P1") == founder_as_yuan
}

test "running again reprints the book with the current rulings, and sends nothing" {
  with_demo_clan(() => {
    differ_on_the_founder()
    run = start_command(ten_days)
    first_book = finish(run)
    expect run.stdout().contains("1 question left open")
    arrivals = Peers.arrivals

    write_file("work/rulings.json", rulings_file([on_founder]))
    ruled_book = finish(start_command(ten_days))
    expect_founder_ruled(ruled_book)

    cycle = `{"entry": {"id": "P2", "name": "陳德仁", "generation": 4, "parent": "P6", "order": 1}, "reason": "A slip."}`
    write_file("work/rulings.json", rulings_file([on_founder, cycle]))
    refused = run_command(ten_days)
    expect refused.exit_code == 2 and read_file("work/edition.txt") == ruled_book
    expect ["rulings.json", "P2", "their own ancestor"].all(part => refused.stderr.contains(part))

    remove_file("work/rulings.json")
    expect finish(start_command(ten_days)) == first_book and Peers.arrivals == arrivals
  })
}

test "a ruling settles a dispute during a run, and stays in force when its file is cut off" {
  with_demo_clan(() => {
    differ_on_the_founder()
    run = start_command(ten_days)
    wait(24h * 3 + 13h, jumps: 1000)
    for branch in ["east", "west"] {
      expect latest(branch, "reminder").contains("The returns differ on the name of 陳源 [P1].")
    }

    before = Map.of(["east", "west"], branch => (Text(branch), topics(branch)))
    file = rulings_file([on_founder])
    write_file("work/rulings.json", file)
    wait(6h)
    expect latest("east", "questions").ends_with("no open questions about your people.\n")
    expect latest("west", "questions")
      .ends_with("陳淵 [P1], generation 1\n   Reason: The tombstone reads 淵.\n")
    for branch in ["east", "west"] {
      expect latest(branch, "proof").contains("陳淵 [P1], generation 1 (ruled)")
    }

    wait(18h)
    write_file("work/rulings.json", file.bytes[..file.size / 2])
    wait(24h * 5, jumps: 1000)
    expect run.stderr().count("rulings.json") == 1

    expect run.wait_for_exit(24h * 2) == 1 and run.stderr().count("rulings.json") == 2
    expect run.stderr()
      .contains("clanbook: the book has the last good rulings: can't use rulings.json")
    expect_founder_ruled(read_file("work/edition.txt") else "")
    for branch, letters in before { expect topics(branch) == "{letters} questions proof" }
  })
}

test "removing a ruling, or the file, reopens what it settled" {
  with_demo_clan(() => {
    differ_on_the_founder()
    write_file("work/rulings.json", rulings_file([on_founder]))
    run = start_command(ten_days)
    wait(1h)
    expect topics("east") == "request old-entries proof"

    if each(true, false) {
      remove_file("work/rulings.json")
    } else {
      write_file("work/rulings.json", rulings_file([]))
    }

    book = finish(run)
    expect book.contains("Questions left open") and not book.contains("ruled")
    for branch in ["east", "west"] { expect latest(branch, "reminder").contains("returns differ") }
  })
}

test "the rulings are read at the cutoff, where they can mend a refusal and drop a reminder" {
  with_demo_clan(() => {
    differ_on_the_founder()
    Peers.refuse_letters("east", "reminder", 503)
    run = start_command(ten_days)
    wait(1h)
    write_file("work/rulings.json", "[")
    wait(24h * 10 - 61m)
    expect missed("east").size == 1

    write_file("work/rulings.json", rulings_file([on_founder]))
    expect_founder_ruled(finish(run))
    expect run.stderr().count("rulings.json") == 1
  })
}

test "the rulings are read each round, even while no folder can be" {
  with_demo_clan(() => {
    differ_on_the_founder()
    run = start_command(ten_days)
    wait(1h)
    for branch in ["east", "west", "south", "north"] { Peers.refuse(branch, 403) }
    write_file("work/rulings.json", rulings_file([on_founder]))
    wait(7h)
    write_file("work/rulings.json", "[")
    expect run.wait_for_exit(24h * 11) == 1
    expect_founder_ruled(read_file("work/edition.txt") else "")
  })
}

// ## Merges

fn return_one_boy_twice() {
  reply("east", [yongning])
  reply("west", [yongning_in_west, shichang])
}

test "a merge settles a question during a run, and only the branch that lists the first id is told" {
  with_demo_clan(() => {
    return_one_boy_twice()
    run = start_command(ten_days)
    wait(1h)
    expect latest("west", "questions").contains("Are they one person?")

    write_file("work/rulings.json", rulings_file([one_boy, on_yongning]))
    book = finish(run)
    expect book.contains("└─ 8. 陳世昌 [west-2], generation 5, child 1 (new)")
    expect latest("west", "proof").contains("陳世昌 [west-2]")
    expect latest("west", "questions")
      .ends_with("*  [west-1] is merged into 陳永寧 [east-2].\n   Reason: He is one boy.\n")
    expect latest("east", "questions").ends_with("no open questions about your people.\n")
    expect not topics("west").contains("reminder")

    next = intake.read_clan(read_file("work/edition.json") else "").old_edition
    expect next.entry("west-2").parent == "east-2" and not next.has("west-1")
  })
}

test "a return that's saved under a merge is kept as it came, so removing the merge undoes it" {
  var unmerged = ""
  with_demo_clan(() => {
    return_one_boy_twice()
    write_file("work/rulings.json", rulings_file([on_yongning]))
    unmerged = finish(start_command(ten_days))
  })

  Peers.clear()
  with_demo_clan(() => {
    return_one_boy_twice()
    write_file("work/rulings.json", rulings_file([one_boy, on_yongning]))
    expect finish(start_command(ten_days)) != unmerged
    kept = json.decode_saved<Received>(read_file("work/returns/west.json") else "")
    expect kept.people is some(people) and people == [yongning_in_west, shichang]

    write_file("work/rulings.json", rulings_file([on_yongning]))
    expect finish(start_command(ten_days)) == unmerged
  })
}

// ## Questions that another could hide

test "so the son is printed if the dispute ends only at the close" {
  with_share(() => {
    (man, son) = (child("x", 4, "e1"), Entry { ..child("y", 4, "x"), adopted_by: "s1" })
    reply("east", [man, son])
    reply("west", [Entry { ..man, name: "Other" }])
    reply("south", [printed("s")])
    run = start_command(ten_days)
    wait(24h * 4)
    expect latest("south", "reminder").contains("The entry for Y [y] needs the word of south.")

    reply("south", [son])
    wait(24h * 6 - 1m)
    reply("west", [man])
    expect finish(run).contains("Y [y], generation 4, child 1 of X")
  })
}

// ## Failures

const one_hour = "clan.json work --cutoff 2027-03-01T10:00:00Z --poll 20m --remind 30m"

test "whatever fails, no letter is doubled, and the next run prints the right book" {
  with_share(() => {
    reply("east", [printed("e2"), child("x", 4, "e1")])
    reply("west", [adopted_e2()])
    _ = simulate(() => run_command(one_hour))

    // The editors put the cutoff back, and run it again.
    book = finish(start_command(one_hour.replace("T10", "T12")))
    expect book.contains("X [x]") and book.contains("The returns differ on the adoption of E2")
    for branch in ["east", "west"] { expect latest(branch, "questions").contains("E2 [e2]") }
    for branch in ["east", "west", "south"] { expect topics(branch).count("old-entries") == 1 }
  })
}

test "a flaky share and a power cut every day send no letter twice" {
  with_share(() => {
    reply("east", [child("x", 4, "e1")])
    set_peer("share", :flaky(40))
    for _ in 0..9 {
      _ = start_command(ten_days)
      wait(24h)
      power_loss()
    }

    set_peer("share", :ok)
    expect finish(start_command(ten_days)).contains("X [x]")
    expect topics("east") == "request old-entries proof"
    expect topics("south").starts_with("request old-entries reminder reminder")
  })
}
