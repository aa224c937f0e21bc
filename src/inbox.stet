// What has been received from the branches.
import json { Json }
import ./clan { BranchId }
import ./readings { Returns }
import ./share { Found }
import ./tree { Entry }

pub data Received {
  people: List<Entry>? = none,  // The latest return that could be read.
  flaw: Text? = none,           // Why a later one couldn't be.
  closed_at: Moment? = none,    // The cutoff for which the folder has had its last look.
}

pub Received is Json { is_saved = true }

pub fn Received.after(self, found: Found) -> Received {
  // A return that's damaged or deleted doesn't withdraw what the branch said, and so can't hand a
  // dispute to the other side.
  claim result.people == if found is :people(people) { people } else { @people }

  match found {
    :nothing => self
    :people(people) => Received { ..self, people, flaw: none }
    :unreadable(why) => Received { ..self, flaw: why }
  }
}

pub type Inbox = Map<BranchId, Received>

pub fn returns(inbox: Inbox) -> Returns {
  // The join gets each branch's last good return, under that branch's name, and nothing else.
  claim every branch: BranchId { result.get(branch) == inbox.get(branch)?.people }

  Map.of_pairs(inbox.filter_map((branch, received) => (branch, try received.people)))
}
