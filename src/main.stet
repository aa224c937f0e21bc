// clanbook CLAN FOLDER --cutoff TIME
// clanbook CLAN FOLDER --status
//
// SHARE_URL is the web file share that has the branches' folders, and SHARE_TOKEN its token, if it
// needs one.
import cli
import client
import error
import io
import json
import settings
import system
import ./archive { Archive }
import ./book
import ./campaign { Campaign, Outcome, Schedule }
import ./clan { Clan, ClanFile }
import ./inbox { Inbox }
import ./intake
import ./join
import ./rulebook { Rulebook }
import ./share { Share }
import ./status

// Collects the branches' returns for a new edition of a clan's genealogy, from the file share at
// SHARE_URL. CLAN has the old edition, and FOLDER gets the new one. The editors' rulings go in
// FOLDER/rulings.json.
data Options {
  clan_file: cli.File,
  folder: cli.File,
  status: Bool,            // print how the edition stands, and change nothing
  cutoff: Moment?,         // when returns close, such as 2027-04-05T00:00:00+08:00 (a run needs it)
  poll: Interval = 5m,     // how often to look in each branch's folder
  remind: Interval = 72h,  // how long to wait for a reply before each reminder
}

type Interval = Duration where it > 0s, "has to be more than no time"

Options is cli.Cli { clan_file as "CLAN", folder as "FOLDER" }

fn report(exit_code: u8, message: Str) -> u8 {
  io.report(exit_code, "clanbook: {system.unquoted_line(message)}")
}

fn connect() -> Share {
  share.at(settings.url("SHARE_URL") else fail error.bad_request("SHARE_URL isn't set"))
}

fn read_clan(options: Options) -> Clan {
  intake.read_clan(io.read(options.clan_file.path())) catch e {
    fail clan.Invalid { message: "can't use the clan's file: {e}" }
  }
}

fn publish(the_clan: Clan, received: Inbox, folder: Archive) {
  edition = join.join(the_clan, inbox.returns(received))
  next = ClanFile {
    title: the_clan.title,
    branches: the_clan.branches,
    people: edition.tree.entries,
  }

  folder.save_edition(book.render(the_clan, edition), json.pretty(json.encode(next)) + "\n")

  people = edition.tree.entries.size.with_noun("person", "people")
  questions = edition.docket.questions.size.with_noun("question", "questions")
  Console.print("wrote edition.txt: {people}, {questions} left open")
}

// Names each branch, or the rulings, that the edition may not do justice to, and returns the exit
// code.
fn report_gaps(outcome: Outcome, rules: Rulebook, cutoff: Moment) -> u8 {
  claim if result == 0 { outcome.undelivered.is_empty() and rules.refusal is none }

  var exit_code: u8 = 0
  for branch, latest in outcome.received {
    if latest.closed_at != cutoff {
      exit_code = report(1, "{branch}'s folder couldn't be read at the cutoff, so run this again")
    } else if latest.flaw is not none {
      Console.print("{branch}: the last return couldn't be read, and wasn't used")
    } else if latest.people is none {
      Console.print("{branch}: no return came")
    }
  }

  for (branch, letter) in outcome.undelivered {
    exit_code = report(1, "{branch}: {letter.file_name()} couldn't be delivered")
  }

  if rules.refusal is some(why) {
    exit_code = report(1, "the book has the last good rulings: {why}")
  }

  exit_code
}

fn print_status(options: Options) -> u8 {
  // Asking for the status changes nothing, on the disk or on the share.
  claim never uses files except [files.read]
  claim never uses network

  the_clan = read_clan(options) catch e { return report(2, "{e}") }
  folder = archive.view(options.folder.path()) catch e { return report(2, "{e}") }
  rules = Rulebook(the_clan, folder.look_at_rulings())
  if rules.refusal is some(why) { return report(2, why) }

  received = Map.of(
    rules.clan.branches,
    branch => (branch.id, folder.received(branch.id)),
  ) catch e {
    return report(3, "{e}")
  }

  Console.print(status.render(rules.clan, received).trim_suffix("\n"))
  0
}

fn collect(options: Options, cutoff: Moment) -> u8 {
  the_share = connect() catch e { return report(2, "{e}") }
  the_clan = read_clan(options) catch e { return report(2, "{e}") }
  folder = archive.open(options.folder.path()) catch e {
    return report(2, if e.reason is :busy { "another run is using the folder" } else { "{e}" })
  }

  // The new edition would replace the old one, and a second run would then start from it.
  is_inside = io.is_within(options.clan_file.path(), options.folder.path()) catch e {
    return report(2, "{e}")
  }

  if is_inside {
    return report(2, "the clan's file has to be outside the folder")
  }

  var rules = Rulebook(the_clan, folder.view.look_at_rulings())
  if rules.refusal is some(why) { return report(2, why) }

  schedule = Schedule { cutoff, poll: options.poll, patience: options.remind }
  with Http = client.new_pool(quiet: true) {
    {
      outcome = Campaign { share: the_share, archive: folder, schedule }.run(edit rules)
      publish(rules.clan, outcome.received, folder)
      report_gaps(outcome, rules, cutoff)
    } catch e {
      report(3, "{e}")
    }
  }
}

fn main() -> u8 {
  options = cli.read<Options>("clanbook") catch e { return cli.report(e) }
  if options.status { return print_status(options) }
  cutoff = options.cutoff else return cli.report(cli.invalid("clanbook", "--cutoff is needed"))
  collect(options, cutoff)
}
