// The editors' own folder, which holds all that a run needs to go on where another stopped.
import io
import json { Json }
import ./clan { BranchId }
import ./correspondence { Correspondence }
import ./inbox { Received }

pub type Archive { folder: Path, _lock: io.Lock }

// Fails with :busy if another run has the folder.
pub fn open(folder: Path) -> Archive {
  io.make_folders("{folder}/returns")
  io.make_folders("{folder}/letters")
  Archive { folder, _lock: io.lock("{folder}/", 0s) }
}

pub data Damaged { file: Text, why: Text }

Damaged is Shown {
  fn text(self) -> Text { "{@file} is damaged: {@why}" }
}

fn Archive.load<T: Json + Owned>(self, kind: Str, branch: BranchId) -> T? {
  saved = io.read("{@folder}/{kind}/{branch}.json") catch io.Error { reason: :missing, .. } {
    return none
  }

  json.decode_saved<T>(saved) catch e { fail Damaged { file: "{kind}/{branch}.json", why: "{e}" } }
}

pub fn Archive.received(self, branch: BranchId) -> Received {
  @load<Received>("returns", branch) else Received {}
}

pub fn Archive.correspondence(self, branch: BranchId) -> Correspondence {
  @load<Correspondence>("letters", branch) else Correspondence()
}

pub fn Archive.save_correspondence(self, branch: BranchId, letters: Correspondence) {
  io.save("{@folder}/letters/{branch}.json", json.encode(letters))
}

pub fn Archive.save_received(self, branch: BranchId, received: Received) {
  io.save("{@folder}/returns/{branch}.json", json.encode(received))
}

pub fn Archive.save_edition(self, book: Str, clan_file: Str) {
  io.save("{@folder}/edition.json", clan_file)
  io.save("{@folder}/edition.txt", book)
}
