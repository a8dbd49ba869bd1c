// Keeps the worker's state in a folder, so that a restart can undo what was interrupted.
import io
import ./state_file
import ./worker { State }

pub type Store { path: Path, folder: io.Folder, folder_lock: io.Lock, lock_file: io.File }

const state_name = "state.json"
const draft_name = "state.json.new"
const lock_name = "lock"

// The files are private, since a switch's settings may include its passwords.
const private_mode = 0o600

pub data InUse {}

pub InUse is Shown {
  fn text(self) -> LogLine { "another worker is using the state folder" }
}

pub data Replaced {}

pub Replaced is Shown {
  fn text(self) -> LogLine { "the state folder has been removed or replaced" }
}

pub data Damaged { file: Path, fault: LogLine }

pub Damaged is Shown {
  fn text(self) -> LogLine {
    var line: LogLine = "the saved state is damaged: {@file} {@fault}. To start afresh, "
    line.add("check the switches for unconfirmed changes, remove the folder, ")
    line.add("and send the failed links again before any request")
    line
  }
}

// Two workers wouldn't know of each other's changes, so the folder is locked while a Store lives.
// The folder's own lock can't be removed as stale, and the file's also works across machines.
pub fn Store.open(path: Path) -> Store {
  folder = io.Folder.open_or_create(path)
  folder_lock = folder.lock(0s) catch io.Error { reason: :busy, .. } { fail InUse {} }

  // A new folder gets its state before its lock file, so one that has only the lock has lost it.
  if not folder.exists(lock_name) {
    folder.save_new(
      state_name,
      state_file.encode(State {}),
      mode: private_mode,
    ) catch io.Error { reason: :exists, .. } {}
  }

  lock_file = folder.open_to_write(lock_name, mode: private_mode)
  lock_file.lock(0s) catch io.Error { reason: :busy, .. } { fail InUse {} }
  Store { path, folder, folder_lock, lock_file }
}

pub fn Store.load(self) -> State {
  saved = @folder.read(state_name) catch io.Error { reason: :missing, .. } {
    fail @damaged("is missing")
  }

  state_file.decode(saved) catch damage { fail @damaged(damage.description) }
}

pub fn Store.damaged(self, fault: LogLine) -> Damaged {
  Damaged { file: "{@path}/{state_name}", fault }
}

// Fails unless the path still leads to the open folder, where the next run will look for the state.
pub fn Store.check_in_place(self) {
  opened = @folder.stat() else fail Replaced {}
  found = io.stat(@path) else fail Replaced {}
  if not found.is_same_file(opened) { fail Replaced {} }
}

pub fn Store.save(self, state: State) {
  claim before io.Folder.save(_, name, contents, _, _) {
    name == draft_name and contents == state_file.encode(state).bytes
  }

  // The draft is private. It would keep the mode of one that was left over, so there's none.
  claim before io.Folder.save(_, _, _, mode, _) {
    mode == 0o600
      and (io.Folder.remove(_, draft_name) returned _
        or (last io.Folder.stat(_, draft_name) returned found and found?.kind != :file))
  }

  claim before io.Folder.remove(_, name, _) { name == draft_name }
  claim before io.Folder.rename(_, from, to, durable, _) {
    io.Folder.save returned _ and from == draft_name and to == state_name and durable
  }

  claim if succeeds { io.Folder.rename returned _ }

  // A save only counts if the folder is found in place afterward.
  claim if succeeds {
    after io.Folder.rename returned _ { Store.check_in_place returned _ }
  }

  @check_in_place()

  // A save straight to the file would keep its permissions, even if they had been widened.
  {
    if @folder.stat(draft_name)?.kind == :file { @folder.remove(draft_name, durable: false) }
    @folder.save(draft_name, state_file.encode(state), mode: private_mode, durable: false)
    @folder.rename(draft_name, state_name)
  } catch e {
    @check_in_place()
    fail e
  }

  @check_in_place()
}
