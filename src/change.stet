// The course of one change to one switch: apply it provisionally, test it, and confirm or undo it.
// A Change says which driver call is due, and what follows from each answer.
import json { Json }
import ./config { Edits, Settings, difference, edited, value_after }

pub type Call = read | apply(Edits) | test | confirm

pub type Answer = settings(Settings) | done | failed(Text)

// A read that succeeds is answered with `settings`, and any other call that succeeds with `done`.
pub fn Answer.fits(self, call: Call) -> Bool {
  self is :failed(_) or (self is :settings(_)) == (call is :read)
}

// A change takes at most five calls, and so does undoing it.
pub const max_calls = 10

pub type Phase = applying(Edits) | verifying | testing | confirming

// Brings a switch to the target settings, a phase at a time. A change and its undo each have one.
pub data Rollout { target: Settings, phase: Phase }

// Saved states have the field under its earlier name.
pub Rollout is Json { phase as "step" }

// A switch whose recovery failed. `previous` is none if nothing had been applied to it.
pub data Down { previous: Settings?, cause: Text, problem: Text, since: Moment }

// In each case, `cause` is why the change was given up.
pub type Change =
  | reading(Edits)
  | trying(previous: Settings, Rollout)
  | inspecting(previous: Settings, cause: Text)  // finding out what the failed change left behind
  | undoing(Rollout, cause: Text)
  | probing(cause: Text)  // finding out whether a switch that couldn't be read still works
  | down(Down)

pub type Outcome = confirmed | undone(cause: Text) | untouched(cause: Text)
pub type Progress = continues(Change) | ended(Outcome)

// The settings that an undo has to restore, or none if nothing has been applied.
pub fn Change.previous(self) -> Settings? {
  match self {
    :reading(_) | :probing(_) => none
    :trying(previous, _) | :inspecting(previous, _) => previous
    :undoing(rollout, _) => rollout.target
    :down(down) => down.previous
  }
}

// The call whose answer this change is waiting for. A switch that's down has none.
pub fn Change.call(self) -> Call? {
  claim if self is :reading(_) | :inspecting(_, _) { result is some(:read) }

  match self {
    :reading(_) | :inspecting(_, _) => :read
    :trying(_, rollout) | :undoing(rollout, _) => rollout.phase.call()
    :probing(_) => :test
    :down(_) => none
  }
}

// True if the call that's due is the one that sends the batch's edits.
pub fn Change.is_applying_batch(self) -> Bool {
  // The worker's claims let it drop such a change, so it mustn't be one that has been applied.
  claim result == (@call() is some(:apply(_)) and not @is_recovering())

  self is :trying(_, rollout) and rollout.phase is :applying(_)
}

// True once the change has been given up, until the switch is known to be well again.
pub spec fn Change.is_recovering(self) -> Bool { not (self is :reading(_) | :trying(_, _)) }

fn Phase.call(self) -> Call {
  match self {
    :applying(edits) => :apply(edits)
    :verifying => :read
    :testing => :test
    :confirming => :confirm
  }
}

// The most calls that a change can still take, including those of a rollback.
spec fn Change.calls_left(self) -> Int {
  match self {
    :reading(_) => 10
    :trying(_, rollout) => rollout.phase.calls_left() + 5
    :inspecting(_, _) => 5
    :undoing(rollout, _) => rollout.phase.calls_left()
    :probing(_) => 1
    :down(_) => 0
  }
}

spec fn Phase.calls_left(self) -> Int {
  match self {
    :applying(_) => 4
    :verifying => 3
    :testing => 2
    :confirming => 1
  }
}

pub fn Change.after(self, answer: Answer, now: Moment) -> Progress {
  // The previous settings are those that were read first, and they're kept until the end.
  claim if result is :continues(next) {
    if self is :reading(_) and answer is :settings(found) {
      identical(next.previous(), some(found))
    } else {
      identical(next.previous(), @previous())
    }
  }

  // The only edits ever sent are the batch's own, and those that restore the previous settings.
  claim if result is :continues(next) and next.call() is some(:apply(sent)) {
    match self {
      :reading(edits) => identical(sent, edits)
      :inspecting(previous, _) => answer is :settings(left)
        and every key: Text { value_after(left, sent, key) == previous.get(key) }
      :trying(_, _) | :undoing(_, _) | :probing(_) | :down(_) => false
    }
  }

  // What a batch intends is the previous settings with its edits made.
  claim if result is :continues(:trying(previous, rollout)) {
    match self {
      :reading(edits) => every key: Text {
        rollout.target.get(key) == value_after(previous, edits, key)
      }
      :trying(_, earlier) => identical(rollout.target, earlier.target)
      :inspecting(_, _) | :undoing(_, _) | :probing(_) | :down(_) => false
    }
  }

  // Settings are tested only once they have read back exactly as intended.
  claim if result is :continues(:trying(_, rollout) | :undoing(rollout, _)) {
    if rollout.phase is :testing or rollout.phase.call() is :test {
      answer is :settings(found) and found == rollout.target
    }
  }

  // Nothing is confirmed except straight after it has passed its own test.
  claim if result is :continues(next) and next.call() is some(:confirm) {
    @call() is some(:test) and answer is :done and next.is_recovering() == @is_recovering()
  }

  // Once anything has been applied, only a confirmation ends the change.
  claim if result is :ended(outcome) {
    answer is :done and match outcome {
      :confirmed => self is :trying(_, _) and @call() is some(:confirm)
      :undone(_) => self is :undoing(_, _) and @call() is some(:confirm)
      :untouched(_) => @previous() is none and @call() is some(:test)
    }
  }

  // Whatever the answers are, the change has ended or its switch is down within `max_calls`.
  claim 1 <= @calls_left() <= max_calls
  claim if result is :continues(next) { next.calls_left() < @calls_left() }

  match self {
    :reading(edits) => :continues(match answer {
      :settings(previous) => {
        :trying(previous, Rollout { target: edited(previous, edits), phase: :applying(edits) })
      }
      :failed(cause) => :probing(cause)
      :done => panic("a read is answered with settings")
    })
    :trying(previous, rollout) => match rollout.after(answer) {
      :next(phase) => :continues(:trying(previous, Rollout { ..rollout, phase }))
      :complete => :ended(:confirmed)
      :failed(cause) => :continues(:inspecting(previous, cause))
    }
    :inspecting(previous, cause) => :continues(match answer {
      :settings(left) => {
        :undoing(Rollout { target: previous, phase: :applying(difference(left, previous)) }, cause)
      }
      :failed(problem) => @gone_down(cause, problem, now)
      :done => panic("a read is answered with settings")
    })
    :undoing(rollout, cause) => match rollout.after(answer) {
      :next(phase) => :continues(:undoing(Rollout { ..rollout, phase }, cause))
      :complete => :ended(:undone(cause))
      :failed(problem) => :continues(@gone_down(cause, problem, now))
    }
    :probing(cause) => match answer {
      :done => :ended(:untouched(cause))
      :failed(problem) => :continues(@gone_down(cause, problem, now))
      :settings(_) => panic("only a read is answered with settings")
    }
    :down(_) => panic("a switch that's down has no call to answer")
  }
}

fn Change.gone_down(self, cause: Str, problem: Str, now: Moment) -> Change {
  :down(Down { previous: @previous(), cause, problem, since: now })
}

type PhaseResult = next(Phase) | complete | failed(Text)

fn Rollout.after(self, answer: Answer) -> PhaseResult {
  match (@phase, answer) {
    (_, :failed(problem)) => :failed(problem)
    (:applying(_), :done) => :next(:verifying)
    (:verifying, :settings(found)) if found == @target => :next(:testing)
    (:verifying, :settings(found)) => {
      :failed("settings read back wrong: {difference(found, @target).keys().join(", ")}")
    }
    (:testing, :done) => :next(:confirming)
    (:confirming, :done) => :complete
    else => panic("a read, and only a read, is answered with settings")
  }
}

// Starts the switch's recovery from the beginning, wherever the change had got to.
pub fn Change.recovery(self) -> Change {
  claim identical(result.previous(), @previous())

  // Nothing that was read back or tested earlier counts. A rollback begins with a read, and only a
  // switch that was never edited goes straight to its test.
  claim if @previous() is none { result is :probing(_) } else { result is :inspecting(_, _) }

  cause: Str = match self {
    :reading(_) | :trying(_, _) => "the worker was interrupted"
    :inspecting(_, why) | :undoing(_, why) | :probing(why) => why
    :down(down) => down.cause
  }

  if @previous() is some(previous) { :inspecting(previous, cause) } else { :probing(cause) }
}
