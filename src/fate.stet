// How a ticket's work on its switch has ended.
import ./change { Change, Progress }
import ./config { Settings }

// `previous` is the settings that were read before the batch was applied.
pub type Fate =
  | confirmed(previous: Settings)
  | undone(reason: Text)
  | failed(reason: Text)
  | rollback_unconfirmed(previous: Settings, reason: Text)
  | abandoned(previous: Settings?)
  | withdrawn

// The fate of a batch whose change makes this progress, or none if it's too soon to say.
pub fn Fate.of(was: Change, progress: Progress) -> Fate? {
  claim if result is some(:confirmed(previous)) { identical(some(previous), was.previous()) }
  claim if result is some(:rollback_unconfirmed(previous, _)) {
    progress is :continues(:down(down)) and identical(some(previous), down.previous)
  }

  match progress {
    :ended(:confirmed) => :confirmed(was.previous() else panic("a confirmed batch was read first"))
    :ended(:undone(cause)) => :undone(cause)
    :ended(:untouched(cause)) => :failed(cause)
    :continues(:down(down)) => if down.previous is some(previous) {
      :rollback_unconfirmed(previous, "{down.cause}; then, in the rollback, {down.problem}")
    } else {
      :failed(down.cause)
    }
    :continues(_) => none
  }
}

pub fn Fate.reason(self) -> Text? {
  match self {
    :confirmed(_) | :withdrawn => none
    :undone(reason) | :failed(reason) | :rollback_unconfirmed(_, reason) => reason
    :abandoned(_) => "the switch was repaired by hand, so check its settings"
  }
}
