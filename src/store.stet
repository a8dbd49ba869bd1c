// Keeps the worker's state in a folder, so that a restart can undo what was interrupted.
import io
import ./state_file
import ./worker { State }

pub type Store { file: Path, lock: io.Lock }

pub data InUse {}

pub InUse is Shown {
  fn text(self) -> LogLine { "another worker is using the state folder" }
}

// Two workers wouldn't know of each other's changes, so the folder is locked while a Store lives.
pub fn Store.open(folder: Path) -> Store {
  io.make_folders(folder)
  file: Path = "{folder}/state.json"
  lock_file: Path = "{folder}/lock"

  // A new folder gets its state before its lock file, so one that has only the lock has lost it.
  if not io.exists(lock_file) {
    io.save_new(file, state_file.encode(State {})) catch io.Error { reason: :exists, .. } {}
  }

  lock = io.lock(lock_file, 0s) catch io.Error { reason: :busy, .. } { fail InUse {} }
  Store { file, lock }
}

pub fn Store.load(self) -> State { state_file.decode(io.read(@file)) }

// The file is private, since a switch's settings may include its passwords.
pub fn Store.save(self, state: State) {
  claim if succeeds { io.save_private returned _ }

  io.save_private(@file, state_file.encode(state))
}
