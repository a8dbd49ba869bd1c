import file_details
import system { FakeDisk }

with Fs, Disk, FileInfo, FileControl = FakeDisk.new()

test "one save makes the state private, whatever mode it or a leftover draft had" {
  store = Store.open("state")
  widened: Path = each("state/state.json", "state/state.json.new")
  io.save(widened, "left over")
  file_details.chmod(widened, each(0o644, 0o666, 0o444))

  store.save(State { next_number: 7 })
  expect file_details.metadata("state/state.json", false)?.mode == 0o600
  expect store.load() == State { next_number: 7 }
  expect io.list_names("state") == ["lock", "state.json"]
}

test "a folder or a link in the draft's place is left alone, and the save fails" {
  store = Store.open("state")
  if each(true, false) {
    io.make_folders("state/state.json.new")
  } else {
    file_details.make_symlink("lock", "state/state.json.new")
  }

  expect store.save(State { next_number: 7 }) fails io.Error { reason: :is_folder | :link, .. }
  expect store.load() == State {} and io.list_names("state").has("state.json.new")
}
