// The editors' own folder, which holds all that a run needs to go on where another stopped.
import io
import json { Json }
import ./clan { BranchId }
import ./correspondence { Correspondence }
import ./inbox { Received }
import ./rulebook { Look }

pub type Archive { pub readonly view: View, _lock: io.Lock }

// The folder for reading only. It needs no lock, since each file is saved whole.
pub type View { folder: Path }

// Fails with :busy if another run has the folder.
pub fn open(folder: Path) -> Archive {
  io.make_folders("{folder}/returns")
  io.make_folders("{folder}/letters")
  Archive { view: View { folder }, _lock: io.lock("{folder}/", 0s) }
}

pub fn view(folder: Path) -> View {
  found = io.stat(folder) else fail io.error(folder, :missing)
  if found.kind is not :folder { fail io.error(folder, :not_folder) }
  View { folder }
}

pub data Damaged { file: Text, why: Text }

Damaged is Shown {
  fn text(self) -> Text { "{@file} is damaged: {@why}" }
}

fn View.load<T: Json + Owned>(self, kind: Str, branch: BranchId) -> T? {
  saved = io.read("{@folder}/{kind}/{branch}.json") catch io.Error { reason: :missing, .. } {
    return none
  }

  json.decode_saved<T>(saved) catch e { fail Damaged { file: "{kind}/{branch}.json", why: "{e}" } }
}

pub fn View.received(self, branch: BranchId) -> Received {
  @load<Received>("returns", branch) else Received {}
}

pub fn View.correspondence(self, branch: BranchId) -> Correspondence {
  @load<Correspondence>("letters", branch) else Correspondence()
}

pub fn View.look_at_rulings(self) -> Look {
  :contents(io.read("{@folder}/rulings.json") catch e {
    return if e.reason is :missing { :nothing } else { :unreadable("{e}") }
  })
}

pub fn Archive.save_correspondence(self, branch: BranchId, letters: Correspondence) {
  io.save("{@view.folder}/letters/{branch}.json", json.encode(letters))
}

pub fn Archive.save_received(self, branch: BranchId, received: Received) {
  io.save("{@view.folder}/returns/{branch}.json", json.encode(received))
}

pub fn Archive.save_edition(self, book: Str, clan_file: Str) {
  io.save("{@view.folder}/edition.json", clan_file)
  io.save("{@view.folder}/edition.txt", book)
}
