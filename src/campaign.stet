// Attends to all the branches at once, until the cutoff. Each has a task of its own, so a folder
// that's slow to answer holds up nobody else. One more task reads the rulings, joins the returns as
// they come, and prepares everyone's mail.
import clock
import cores
import system
import tasks
import ./archive { Archive }
import ./clan { BranchId }
import ./correspondence { Correspondence, Letter, Mail }
import ./desk { Desk, Trays }
import ./inbox { Inbox, Received }
import ./letters
import ./rulebook { Rulebook }
import ./share { Share }

pub data Schedule { cutoff: Moment, poll: Duration, patience: Duration }

pub data Campaign { share: read Share, archive: read Archive, schedule: Schedule }

// What each branch had sent by the cutoff, and the letters that were tried and never arrived.
pub data Outcome { received: Inbox, undelivered: List<(BranchId, Letter)> }

// It leaves `rules` as they stand at the cutoff.
pub fn Campaign.run(self, edit rules: Rulebook) -> Outcome {
  branches = rules.clan.branches.map(branch => branch.id)
  saved = Map.of(branches, branch => (branch, @archive.view.received(branch)))
  var couriers = with Desk = Trays(saved) {
    tasks.cancel_when_with(
      edit rules,
      () => tasks.map(branches, branch => @attend(branch, saved[branch])),
      lent => @prepare_mail(edit lent),
    )
  }

  _ = rules.update(@archive.view.look_at_rulings())

  // The last looks may have found the reply that a reminder was for, or a ruling that settles it.
  received = Map.of(couriers, courier => (courier.branch, courier.received))
  if couriers.any(courier => courier.letters.has_undelivered_reminder()) {
    mail = letters.prepare(rules.clan, received, @schedule.cutoff)
    for edit courier in couriers { @drop_needless_reminder(edit courier, mail[courier.branch]) }
  }

  undelivered = couriers.flat_map(
    courier => courier.letters.undelivered().map(letter => (courier.branch, letter))
  )
  Outcome { received, undelivered }
}

// The join runs on another thread, or a large one would make the calls in progress time out.
fn Campaign.prepare_mail(self, edit rules: Rulebook) {
  cutoff = @schedule.cutoff
  while desk.wait_for_news() {
    version = Desk.version()
    if @read_rulings(edit rules) or Desk.has_new_returns() {
      received = Desk.snapshot()
      Desk.publish(cores.compute(() => letters.prepare(rules.clan, received, cutoff)) else return)
    }

    Desk.mark_fresh(version)
  }
}

// Returns true if the rulings in force may have changed. Only one task calls it, so an earlier look
// at the file can't overtake a later one.
fn Campaign.read_rulings(self, edit rules: Rulebook) -> Bool {
  earlier_refusal = rules.refusal
  is_changed = rules.update(@archive.view.look_at_rulings())
  if rules.refusal is some(why) and why != earlier_refusal and not tasks.is_canceled() {
    Log.line("the last good rulings stay in force: {system.unquoted_line(why)}")
  }

  is_changed
}

// The state of one branch's task.
type Courier {
  branch: BranchId,
  received: Received,
  letters: Correspondence,
  trouble: Text? = none,
  logged_letters: Set<(Int, Text)> = Set(),  // The number of each that failed, and why.
}

fn Campaign.attend(self, branch: BranchId, saved: Received) -> Courier {
  var courier = Courier { branch, received: saved, letters: @archive.view.correspondence(branch) }
  while Clock.now() < @schedule.cutoff {
    Desk.begin_round()
    courier.trouble = {
      // A branch whose folder can't be read gets no letters, since it may well have replied.
      @collect(edit courier)
      if desk.fresh_mail(branch, @schedule.cutoff - Clock.now()) is some(mail) {
        @send_letters(edit courier, mail)
      }

      none
    } catch share.Unreachable(e) {
      courier.report(e.why)
    }

    next_round = min(Clock.now() + @schedule.poll, @schedule.cutoff)
    if clock.sleep_until(next_round) is not :woke { fail NoAnswer {} }
  }

  @close(edit courier) catch share.Unreachable(e) { _ = courier.report(e.why) }
  courier
}

// Logs a failure, unless it's the same as in the last round, and returns it.
fn Courier.report(self, why: Text) -> Text? {
  if @trouble != why and not tasks.is_canceled() {
    Log.line("{@branch}: can't reach the folder: {why}")
  }

  why
}

// Logs why a letter didn't arrive, unless it has failed that way before.
fn Courier.report_letter(edit self, letter: Letter, why: Text) {
  if @logged_letters.add((letter.number, why)) and not tasks.is_canceled() {
    Log.line("{@branch}: the share didn't take {letter.file_name()}: {why}")
  }
}

fn Campaign.collect(self, edit courier: Courier) {
  received = courier.received.after(@share.fetch_return(courier.branch))
  if received == courier.received { return }

  @archive.save_received(courier.branch, received)
  Desk.hand_in(courier.branch, received)
  if received.flaw is not none {
    Console.print("{courier.branch}: can't read the return")
  } else if received.people is some(people) {
    Console.print("{courier.branch}: received {people.size.with_noun("entry", "entries")}")
  }

  courier.received = received
}

fn Campaign.send_letters(self, edit courier: Courier, mail: Mail) {
  @drop_needless_reminder(edit courier, mail)
  for letter in courier.letters.to_try_again(mail) {
    if Clock.now() >= @schedule.cutoff { return }

    // Once it's been refused it holds back no others, even if it gets no answer this time.
    _ = @send(edit courier, letter) catch share.Unreachable(e) {
      courier.report_letter(letter, e.why)
    }
  }

  while Clock.now() < @schedule.cutoff {
    if courier.letters.write_next(mail, Clock.now(), @schedule.patience) {
      @archive.save_correspondence(courier.branch, courier.letters)
    }

    letter = courier.letters.unsent else return
    if not @send(edit courier, letter) {
      courier.letters.mark_refused()
      @archive.save_correspondence(courier.branch, courier.letters)
    }
  }
}

// Returns false if the share refuses the letter, and fails if it doesn't answer.
fn Campaign.send(self, edit courier: Courier, letter: Letter) -> Bool {
  @share.deliver(courier.branch, letter) catch share.Refused(e) {
    courier.report_letter(letter, "status {e.status}")
    return false
  }

  Console.print("{courier.branch}: sent {letter.file_name()}")
  courier.letters.mark_sent(letter, Clock.now())
  @archive.save_correspondence(courier.branch, courier.letters)
  true
}

fn Campaign.drop_needless_reminder(self, edit courier: Courier, mail: Mail) {
  if courier.letters.drop_needless_reminder(mail) {
    @archive.save_correspondence(courier.branch, courier.letters)
  }
}

// Takes the last look, so that a return that came since the last round still counts. It's recorded,
// so that a later run prints the same book and lets no late return in.
fn Campaign.close(self, edit courier: Courier) {
  if courier.received.closed_at == @schedule.cutoff { return }
  @collect(edit courier)
  courier.received.closed_at = @schedule.cutoff
  @archive.save_received(courier.branch, courier.received)
}
