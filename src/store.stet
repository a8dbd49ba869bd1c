// Keeps the worker's state in a folder, so that a restart can undo what was interrupted.
import io
import ./state_file
import ./worker { State }

pub type Store { file: Path, lock: io.Lock }

pub data InUse {}

pub InUse is Shown {
  fn text(self) -> LogLine { "another worker is using the state folder" }
}

// Two workers wouldn't know of each other's changes, so the folder is locked while a Store lives.
pub fn Store.open(folder: Path) -> Store {
  io.make_folders(folder)
  lock = io.lock("{folder}/lock", 0s) catch io.Error { reason: :busy, .. } { fail InUse {} }
  Store { file: "{folder}/state.json", lock }
}

pub fn Store.load(self) -> State {
  saved = io.read(@file) catch io.Error { reason: :missing, .. } { return State {} }
  state_file.decode(saved)
}

// The file is private, since a switch's settings may include its passwords.
pub fn Store.save(self, state: State) { io.save_private(@file, state_file.encode(state)) }
