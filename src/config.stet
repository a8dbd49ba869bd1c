// A switch's settings, and edits to them.

pub type Settings = Map<Text, Text>

// The new value of each setting that's to change. None removes the setting.
pub type Edits = Map<Text, Text?>

// The value that a setting has once the edits are made.
pub spec fn value_after(settings: Settings, edits: Edits, key: Text) -> Text? {
  if edits.has(key) { edits[key] } else { settings.get(key) }
}

pub fn edited(settings: Settings, edits: Edits) -> Settings {
  claim every key: Text { result.get(key) == value_after(settings, edits, key) }

  var after = copy settings
  for key, wanted in edits {
    if wanted is some(value) { after[key] = value } else { after.swap_remove(key) }
  }

  after
}

// Returns the edits that turn `current` into `target`.
pub fn difference(current: Settings, target: Settings) -> Edits {
  claim every key: Text { value_after(current, result, key) == target.get(key) }

  // A setting that's right already is left alone.
  claim every key, _ in result { current.get(key) != target.get(key) }

  var edits: Edits = Map()
  for key, _ in current {
    invariant every done: Text {
      edits.has(done) == (current.has(done) and not _rest.has(done) and not target.has(done))
    }

    invariant every _, wanted in edits { wanted is none }

    if not target.has(key) { edits[key] = none }
  }

  for key, value in target {
    invariant every done: Text {
      if _rest.has(done) {
        not edits.has(done)
      } else {
        value_after(current, edits, done) == target.get(done)
      }
    }

    if current.get(key) != value { edits[key] = value }
  }

  edits
}

// Whatever a batch left on a switch, even if it was half applied or had side effects, the undo
// leads back to exactly the previous settings.
pub proof fn undo_is_exact(previous: Settings, left: Settings) {
  claim edited(left, difference(left, previous)) == previous
}
