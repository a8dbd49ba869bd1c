// Keeps the worker's state in a folder, so that a restart can undo what was interrupted.
import io
import ./state_file
import ./worker { State }

pub type Store { file: Path, folder_lock: io.Lock, file_lock: io.Lock }

pub data InUse {}

pub InUse is Shown {
  fn text(self) -> LogLine { "another worker is using the state folder" }
}

pub data Damaged { file: Path, fault: LogLine }

pub Damaged is Shown {
  fn text(self) -> LogLine {
    var line: LogLine = "the saved state is damaged: {@file} {@fault}. To start afresh, "
    line.add("check the switches for unconfirmed changes, remove the folder, ")
    line.add("and send the failed links again before any request")
    line
  }
}

// Two workers wouldn't know of each other's changes, so the folder is locked while a Store lives.
// The folder's own lock can't be removed as stale, and the file's also works across machines.
pub fn Store.open(folder: Path) -> Store {
  io.make_folders(folder)
  folder_lock = lock("{folder}/")
  file: Path = "{folder}/state.json"
  lock_file: Path = "{folder}/lock"

  // A new folder gets its state before its lock file, so one that has only the lock has lost it.
  if not io.exists(lock_file) {
    io.save_new(file, state_file.encode(State {})) catch io.Error { reason: :exists, .. } {}
  }

  Store { file, folder_lock, file_lock: lock(lock_file) }
}

fn lock(path: Path) -> io.Lock {
  io.lock(path, 0s) catch io.Error { reason: :busy, .. } { fail InUse {} }
}

pub fn Store.load(self) -> State {
  saved = io.read(@file) catch io.Error { reason: :missing, .. } { fail @damaged("is missing") }
  state_file.decode(saved) catch damage { fail @damaged(damage.description) }
}

pub fn Store.damaged(self, fault: LogLine) -> Damaged { Damaged { file: @file, fault } }

// The file is private, since a switch's settings may include its passwords.
pub fn Store.save(self, state: State) {
  claim if succeeds { io.save_private returned _ }
  claim before io.save_private(_, contents) { contents == state_file.encode(state).bytes }

  io.save_private(@file, state_file.encode(state))
}
