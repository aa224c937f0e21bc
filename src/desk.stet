// Where the branches' tasks hand in what they've received, and pick up their mail.
import tasks
import ./clan { BranchId }
import ./correspondence { Mail }
import ./inbox { Inbox, Received }

const changed = tasks.Notify.new()

pub shared port Desk = Trays { hand_in, version, mail_version, snapshot, publish, mail_for }

// `inbox_version` counts changes, and the mail was prepared from the inbox at `prepared_version`.
pub type Trays {
  inbox: Inbox,
  inbox_version: Int = 1,
  mail: Map<BranchId, Mail> = Map(),
  prepared_version: Int = 0,
}

pub fn Trays.new(inbox: Inbox) -> Trays { Trays { inbox } }

pub fn Trays.hand_in(edit self, branch: BranchId, received: Received) {
  @inbox[branch] = received
  @inbox_version += 1
  changed.wake_all()
}

pub fn Trays.version(self) -> Int { @inbox_version }

pub fn Trays.mail_version(self) -> Int { @prepared_version }

pub fn Trays.snapshot(self) -> (Int, Inbox) { (@inbox_version, @inbox) }

pub fn Trays.publish(edit self, version: Int, take mail: Map<BranchId, Mail>) {
  @mail = mail
  @prepared_version = version
  changed.wake_all()
}

pub fn Trays.mail_for(self, branch: BranchId) -> Mail { @mail[branch] }

// Waits for mail that takes in every return so far, so that no branch is asked what it has just
// answered. Returns none if that takes too long.
pub fn fresh_mail(branch: BranchId, timeout: Duration) -> Mail? {
  wanted = Desk.version()
  if changed.wait_until(timeout, () => Desk.mail_version() >= wanted) {
    Desk.mail_for(branch)
  } else {
    none
  }
}

// Waits until the mail is out of date. Returns false if the task is canceled first.
pub fn wait_for_news() -> Bool {
  changed.wait_until(forever, () => Desk.mail_version() < Desk.version())
}
