// The editors' own folder, which holds all that a run needs to go on where another stopped.
import io
import json
import ./clan { BranchId }
import ./inbox { Received }

pub type Archive { folder: Path, _lock: io.Lock }

// Fails with :busy if another run has the folder.
pub fn open(folder: Path) -> Archive {
  io.make_folders("{folder}/returns")
  Archive { folder, _lock: io.lock("{folder}/", 0s) }
}

pub data Damaged { file: Text, why: Text }

Damaged is Shown {
  fn text(self) -> Text { "{@file} is damaged: {@why}" }
}

pub fn Archive.received(self, branch: BranchId) -> Received {
  saved = io.read("{@folder}/returns/{branch}.json") catch io.Error { reason: :missing, .. } {
    return Received {}
  }

  json.decode_saved<Received>(saved) catch e {
    fail Damaged { file: "returns/{branch}.json", why: "{e}" }
  }
}

pub fn Archive.save_received(self, branch: BranchId, received: Received) {
  io.save("{@folder}/returns/{branch}.json", json.encode(received))
}

pub fn Archive.save_edition(self, book: Str, clan_file: Str) {
  io.save("{@folder}/edition.json", clan_file)
  io.save("{@folder}/edition.txt", book)
}
