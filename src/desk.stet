// Where the branches' tasks hand in what they've received, and pick up their mail.
import tasks
import ./clan { BranchId }
import ./correspondence { Mail }
import ./inbox { Inbox, Received }

const changed = tasks.Notify.new()

pub shared port Desk = Trays {
  hand_in,
  begin_round,
  version,
  mail_version,
  has_new_returns,
  snapshot,
  publish,
  mark_fresh,
  mail_for,
}

// `latest_version` counts the returns handed in and the rounds begun, and the mail takes in all
// that was there at `prepared_version`.
pub type Trays {
  inbox: Inbox,
  is_inbox_new: Bool = true,  // Whether it has changed since the last snapshot.
  latest_version: Int = 1,
  mail: Map<BranchId, Mail> = Map(),
  prepared_version: Int = 0,
}

pub fn Trays.new(inbox: Inbox) -> Trays { Trays { inbox } }

pub fn Trays.hand_in(edit self, branch: BranchId, received: Received) {
  @inbox[branch] = received
  @is_inbox_new = true
  @latest_version += 1
  changed.wake_all()
}

// The rulings may have changed since the last round, so the mail is stale until they've been read.
pub fn Trays.begin_round(edit self) {
  @latest_version += 1
  changed.wake_all()
}

pub fn Trays.version(self) -> Int { @latest_version }

pub fn Trays.mail_version(self) -> Int { @prepared_version }

pub fn Trays.has_new_returns(self) -> Bool { @is_inbox_new }

pub fn Trays.snapshot(edit self) -> Inbox {
  @is_inbox_new = false
  @inbox
}

pub fn Trays.publish(edit self, take mail: Map<BranchId, Mail>) { @mail = mail }

pub fn Trays.mark_fresh(edit self, version: Int) {
  @prepared_version = version
  changed.wake_all()
}

pub fn Trays.mail_for(self, branch: BranchId) -> Mail { @mail[branch] }

// Waits for mail that takes in every return so far and this round's rulings, so that no branch is
// asked what has just been settled. Returns none if that takes too long.
pub fn fresh_mail(branch: BranchId, timeout: Duration) -> Mail? {
  wanted = Desk.version()
  if changed.wait_until(timeout, () => Desk.mail_version() >= wanted) {
    Desk.mail_for(branch)
  } else {
    none
  }
}

// Waits until the mail is out of date. Returns false if the task is canceled first.
pub fn wait_for_news() -> Bool {
  changed.wait_until(forever, () => Desk.mail_version() < Desk.version())
}
