// Whole runs, for what the branches are asked and told. scene.tests has the setting.
import json
import server/scenarios { Peers, start_command, wait }
import ./demo { shichang, yongning, yongning_in_west }
import ./intake { ReturnFile }
import ./sample { adopted_e2, child, printed }
import ./scene {
  FakeShare, a_day_more, finish, latest, reply, ten_days, topics, with_demo_clan, with_share,
}
import ./tree { Entry }

with scenarios
with Peers = FakeShare()

// ## Requests, proofs and reminders

test "each branch is asked once, and reminded until it replies, while another's folder hangs" {
  with_share(() => {
    Peers.set_hung("east", true)
    run = start_command(ten_days)
    wait(5s)
    expect topics("west") == "request old-entries" and topics("south") == "request old-entries"

    wait(24h * 4)
    Peers.upload("west", latest("west", "old-entries"))
    Peers.set_hung("east", false)
    expect finish(run).contains("## West House\n")
    expect topics("east") == "request old-entries reminder"
    expect topics("west") == "request old-entries reminder proof"
    expect topics("south") == "request old-entries reminder reminder reminder"
  })
}

test "a branch's old entries are its own section and its ancestors" {
  with_share(() => {
    _ = finish(start_command(ten_days))
    sent = json.decode<ReturnFile>(latest("east", "old-entries"))
    expect sent.people == ["root", "e", "e1", "e2"].map(id => printed(id))
  })
}

test "proofs go round while other branches are silent" {
  with_share(() => {
    reply("east", [child("x", 4, "e1")])
    run = start_command(ten_days)
    wait(1m)
    expect latest("east", "proof").contains("X [x], generation 4, child 1 (new)")

    reply("west", [printed("root"), child("y", 4, "w1")])
    _ = finish(run)
    expect topics("east") == "request old-entries proof" and not topics("south").contains("proof")
  })
}

// ## Questions

test "a dispute goes to the two branches, who are reminded until they agree" {
  with_share(() => {
    reply("east", [printed("e2")])
    reply("south", [printed("s")])
    run = start_command(ten_days)
    wait(1h)
    reply("west", [adopted_e2()])
    wait(24h * 4)
    for branch in ["east", "west"] {
      expect latest(branch, "questions").contains("The returns differ on the adoption of E2 [e2].")
      expect latest(branch, "reminder").contains("The returns differ on the adoption of E2 [e2].")
    }

    reply("east", [adopted_e2()])
    expect finish(run).contains("adopted by W")
    expect latest("west", "questions").contains("no open questions")
    expect topics("east") == "request old-entries proof questions proof reminder questions proof"
    expect topics("south") == "request old-entries proof"
  })
}

test "only the silent side of an adoption is reminded" {
  with_share(() => {
    reply("east", [printed("e")])
    reply("west", [adopted_e2()])
    expect not finish(start_command(ten_days)).contains("adopted by W (no.")
    expect latest("east", "reminder").contains("needs the word of east")
    expect latest("west", "questions").contains("needs the word of east")
    expect not topics("west").contains("reminder")
  })
}

test "a disputed man's son is confirmed meanwhile, and printed if the dispute ends at the close" {
  with_share(() => {
    (man, son) = (child("x", 4, "e1"), Entry { ..child("y", 4, "x"), adopted_by: "s1" })
    reply("east", [man, son])
    reply("west", [Entry { ..man, name: "Other" }])
    reply("south", [printed("s")])
    run = start_command(ten_days)
    wait(24h * 4)
    expect latest("south", "reminder").contains("The entry for Y [y] needs the word of south.")

    reply("south", [son])
    wait(24h * 6 - 1m)
    reply("west", [man])
    expect finish(run).contains("Y [y], generation 4, child 1 of X")
  })
}

test "a boy whom his adoptive branch returns as its own son is questioned, until it uses his id" {
  with_demo_clan(() => {
    reply("east", [yongning])
    reply("west", [yongning_in_west, shichang])
    run = start_command(ten_days)
    book = finish(run)
    expect run.stdout().contains("10 people, 1 question left open")

    question = """
      1. 陳永寧 [east-2] and 陳永寧 [west-1] have the same name and a parent in common. Are they one person?
         - 陳永寧 [east-2], generation 4, child 2 of 陳文山 [P6], adopted by 陳文海 [P8]
           (from east)
         - 陳永寧 [west-1], generation 4, child 1 of 陳文海 [P8]
           (from west)
         If so, please use one id, with the birth parent as "parent" and the adoptive parent as "adopted_by". If not, list them all in one return.
         Asked of east, west.

      """
    expect book.contains(question)
    for branch in ["east", "west"] { expect latest(branch, "questions").ends_with(question) }

    reply("west", [yongning, Entry { ..shichang, parent: "east-2" }])
    settled = finish(start_command(a_day_more))
    expect settled.contains("\n12 people.") and not settled.contains("Questions left open")
  })
}

test "a man of the old edition who comes under a second id is questioned, until one return lists both" {
  with_demo_clan(() => {
    adopted = Entry { ..child("P7", 3, "P2", 2), name: "陳文川", adopted_by: "P3" }
    as_own_son = Entry { ..child("west-1", 3, "P3", 2), name: "陳文川" }
    reply("east", [adopted])
    reply("west", [as_own_son])
    run = start_command(ten_days)
    book = finish(run)
    expect run.stdout().contains("10 people, 1 question left open")
    expect book.contains("陳文川 [P7], generation 3, child 2 (carried over, see question 1)")
    expect book.contains(
      "1. 陳文川 [P7] and 陳文川 [west-1] have the same name and a parent in common."
    )

    reply("west", [as_own_son, adopted])
    settled = finish(start_command(a_day_more))
    expect settled.contains("\n11 people.") and not settled.contains("Questions left open")
  })
}

// ## Returns that can't be read

test "a return that can't be read is sent back with the reason" {
  with_share(() => {
    Peers.upload("east", `{"people": [{"id": "x", "name": "X", "generation": 0}]}`)
    _ = finish(start_command(ten_days))
    expect latest("east", "questions").contains("people[0].generation")
  })
}

test "a return with a misspelled field is refused whole, even once it's deleted" {
  with_share(() => {
    misspelled = Entry { ..child("x", 4, "e1"), adopted_by: "w1" }
    text = json.encode(ReturnFile { people: [child("y", 4, "e2"), misspelled] })
    Peers.upload("east", text.replace("adopted_by", "adopted-by"))
    run = start_command(ten_days)
    wait(1h)
    Peers.delete_return("east")
    expect finish(run).contains("\n8 people.")
    expect latest("east", "questions").contains("adopted-by")
    expect run.stdout().contains("east: the last return couldn't be read")
  })
}

test "a name that ends in a full-width space is sent back, and isn't printed as a correction" {
  with_share(() => {
    reply("east", [printed("e"), Entry { ..printed("e1"), name: "E1\u{3000}" }])
    expect not finish(start_command(ten_days)).contains("(corrected)")
    expect latest("east", "questions").contains("people[1]")
  })
}

test "a name with a zero-width space is sent back, and doesn't hide a namesake" {
  with_demo_clan(() => {
    reply("east", [yongning])
    reply("west", [Entry { ..yongning_in_west, name: "陳永寧\u{200B}" }])
    expect not finish(start_command(ten_days)).contains("[west-1]")
    expect latest("west", "questions").contains("people[0] has the invisible character U+200B")
  })
}

test "a branch that spoils a good return is reminded until it mends it" {
  with_share(() => {
    reply("east", [printed("e")])
    run = start_command(ten_days)
    wait(1h)
    Peers.upload("east", `{"people": [{"id": "x", "name": "X", "generation": 0}]}`)
    wait(24h * 4)
    expect topics("east") == "request old-entries proof questions reminder"
    expect latest("east", "reminder").contains("people[0].generation")

    reply("east", [printed("e")])
    _ = finish(run)
    expect topics("east") == "request old-entries proof questions reminder questions"
    expect not latest("east", "questions").contains("couldn't read")
  })
}
