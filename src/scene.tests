// Runs the real main against a fake file share, on a simulated network, disk and clock. Each scene
// begins on 2027-03-01 at 09:00 UTC, ten days before the cutoff.
import json
import server/scenarios {
  FakeResponse, HostProcess, PeerRequest, Peers, peer_address, read_file, write_file,
}
import ./demo
import ./intake { ReturnFile }
import ./main
import ./sample
import ./tree { Entry }

pub shared type FakeShare {
  pub returns: Map<Text, Text> = Map(),
  hung: Set<Text> = Set(),
  refusals: Map<Text, Int> = Map(),  // The status that a branch's folder gives for any request.
  // The status that a branch's folder gives for any letter on a topic.
  letter_refusals: Map<(Text, Text), Int> = Map(),
  tried: Map<(Text, Text), Text> = Map(),
  pub letters: Map<(Text, Text), Text> = Map(),  // Those that arrived.
  pub arrivals: Int = 0,
}

pub fn FakeShare.new() -> FakeShare { FakeShare {} }

pub FakeShare is Peers {
  fn respond(edit self, request: PeerRequest) -> FakeResponse {
    if request.header("authorization") != "Bearer placeholder-token" {
      return FakeResponse { status: 401 }
    }

    match request.route {
      [_, "clan", branch, _] if @hung.has(branch) => FakeResponse { status: 504, delay_ms: 600_000 }
      [_, "clan", branch, _] if @refusals.has(branch) => FakeResponse { status: @refusals[branch] }
      ["GET", "clan", branch, "return.json"] if @returns.has(branch) => FakeResponse {
        body: @returns[branch],
      }
      ["PUT", "clan", branch, name] => {
        // A letter that's sent again is the same letter, and no number is used for two.
        for (to, earlier), text in @tried {
          if to == branch and earlier[..3] == name[..3] {
            expect earlier == name and text == request.body
          }
        }

        @tried[(branch, name)] = request.body
        if @letter_refusals.get((branch, topic_of(name))) is some(status) {
          return FakeResponse { status }
        }

        @letters[(branch, name)] = request.body
        @arrivals += 1
        FakeResponse { status: 201 }
      }
      else => FakeResponse { status: 404 }
    }
  }
}

with Peers = FakeShare()

// ## What the share does

pub fn FakeShare.upload(edit self, branch: Str, text: Str) { @returns[branch] = text }

pub fn FakeShare.delete_return(edit self, branch: Str) { @returns.swap_remove(branch) }

pub fn FakeShare.refuse(edit self, branch: Str, status: Int) { @refusals[branch] = status }

pub const no_answer = 0  // As a status, it ends the call with no response.

pub fn FakeShare.refuse_letters(edit self, branch: Str, topic: Str, status: Int) {
  @letter_refusals[(branch, topic)] = status
}

pub fn FakeShare.accept_letters(edit self) { @letter_refusals.clear() }

pub fn FakeShare.clear(edit self) {
  @returns.clear()
  @tried.clear()
  @letters.clear()
}

pub fn FakeShare.set_hung(edit self, branch: Str, is_hung: Bool) {
  if is_hung { @hung.add(branch) } else { @hung.swap_remove(branch) }
}

pub fn reply(branch: Str, people: [Entry]) {
  Peers.upload(branch, json.encode(ReturnFile { people }))
}

// ## What it has been sent

pub const all_topics: List<Text> = ["request", "old-entries", "questions", "proof", "reminder"]

pub fn topic_of(file_name: Str) -> Text { file_name[4..].cut('.').0 }

fn file_names(letters: Map<(Text, Text), Text>, branch: Str) -> List<Text> {
  letters.keys().filter(key => key.0 == branch).map(key => key.1).sorted()
}

// The letters that a branch has had, in order.
pub fn had(branch: Str) -> List<Text> { file_names(Peers.letters, branch) }

// The letters that were sent to a branch, whether or not they arrived.
pub fn tried(branch: Str) -> List<Text> { file_names(Peers.tried, branch) }

pub fn missed(branch: Str) -> List<Text> { tried(branch).filter(name => not had(branch).has(name)) }

pub fn topics(branch: Str) -> Text { had(branch).map(name => topic_of(name)).join(" ") }

pub fn latest(branch: Str, topic: Str) -> Text {
  keys = Peers.letters.keys().filter(key => key.0 == branch and key.1.contains(topic))
  Peers.letters[keys.max() else panic("{branch} has had no {topic}")]
}

// ## Running the command

pub fn with_share(scene: fn()) {
  variables: [Str] = ["SHARE_URL={peer_address("share")}/clan", "SHARE_TOKEN=placeholder-token"]
  clan_file = json.encode(sample.file())
  scenarios.run(
    main.main,
    autostart: false,
    settings: variables,
    files: [("clan.json", clan_file)],
    scene,
  )
}

pub fn with_demo_clan(scene: fn()) {
  with_share(() => {
    write_file("clan.json", demo.file)
    scene()
  })
}

pub const ten_days = "clan.json work --cutoff 2027-03-11T09:00:00Z --poll 6h"

pub const a_day_more = "clan.json work --cutoff 2027-03-12T09:00:00Z --poll 6h"

pub fn finish(run: HostProcess) -> Text {
  expect run.wait_for_exit(24h * 11) == 0
  read_file("work/edition.txt") else panic("a run that succeeds writes the book")
}
