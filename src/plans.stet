// The course of one plan: its steps are applied in order, and backed out last first if one fails.
// A Plan says which step or backout is due, and what follows from its fate.
import json { Json }
import ./config { Edits, Settings, edited }
import ./fate { Fate }

// A backout is written as a step too.
pub data Step { switch: Text, settings: Edits }

pub Step is Json

// The step that undoes this one, if its switch had the `previous` settings.
pub fn Step.backout(self, previous: Settings) -> Step {
  claim result.backs_out(self, previous)

  var settings: Edits = Map()
  for key, _ in @settings { settings[key] = previous.get(key) }
  Step { switch: @switch, settings }
}

// It names just the settings that the step did, each with its previous value.
pub spec fn Step.backs_out(self, step: Step, previous: Settings) -> Bool {
  @switch == step.switch
    and (every key: Text { @settings.has(key) == step.settings.has(key) })
    and every key, value in @settings { value == previous.get(key) }
}

// A step and then its backout leave the switch exactly as it was.
pub proof fn backout_is_exact(step: Step, previous: Settings) {
  claim edited(edited(previous, step.settings), step.backout(previous).settings) == previous
}

// A failure is written as "SWITCH: REASON".
pub type Stage = queued | applying | backing_out(failure: Text)

pub type Plan {
  pub readonly steps: List<Step>,
  pub readonly backouts: List<Step> = [],  // one for each step that's in place, in the same order
  pub readonly stage: Stage = :queued,
}
  // Some step or backout is always due.
  claim match @stage {
    :queued => 0 == @backouts.size < @steps.size
    :applying => @backouts.size < @steps.size
    :backing_out(_) => 0 < @backouts.size < @steps.size
  }
  claim every at, backout in @backouts { at < @steps.size and backout.switch == @steps[at].switch }

pub Plan is Json

// Returns none unless there's at least one step, and no switch is named twice.
pub fn Plan.of(steps: [Step]) -> Plan? {
  claim if result is some(plan) { identical(plan.steps, steps) and plan.stage is :queued }

  if steps.is_empty() or Set.of(steps.map(step => step.switch)).size < steps.size { return none }
  Plan { steps }
}

pub fn Step.alone(self) -> Plan { Plan { steps: [self] } }

pub fn Plan.started(self) -> Plan {
  claim identical(result.steps, @steps) and identical(result.backouts, @backouts)
  claim if @stage is :queued { result.stage is :applying } else { result.stage == @stage }

  if @stage is :queued { Plan { ..self, stage: :applying } } else { self }
}

// The first step that isn't in place, or after a failure, the backout of the last one that is.
pub fn Plan.due(self) -> read Step {
  claim if @stage is :backing_out(_) {
    identical(some(result), @backouts.last())
  } else {
    identical(some(result), @steps.get(@backouts.size))
  }

  if @stage is :backing_out(_) { @backouts[@backouts.size - 1] } else { @steps[@backouts.size] }
}

// `backouts` has one for each step that may be in place, in the steps' order.
pub type Sequel =
  | continues(Plan)
  | confirmed(backouts: List<Step>)
  | undone(reason: Text)
  | incomplete(reason: Text, backouts: List<Step>)
  | withdrawn

// What follows once the step or backout that's due has met this fate.
pub fn Plan.after(self, ending: Fate) -> Sequel {
  // A plan goes forward only past a confirmed step, and back only past one that's known to be gone.
  claim match result {
    :continues(next) => identical(next.steps, @steps) and match next.stage {
      :queued => false
      :applying => @has_added(ending, next.backouts)
      :backing_out(_) => @has_removed(ending, next.backouts)
    }
    :confirmed(backouts) => @has_added(ending, backouts) and backouts.size == @steps.size
    :undone(_) => @has_removed(ending, [])
    :withdrawn => ending is :withdrawn and @backouts.is_empty()
    :incomplete(_, backouts) => @has_stopped(ending, backouts)
  }

  step = @due()
  match (@stage, ending) {
    (_, :withdrawn) if @backouts.is_empty() => :withdrawn
    (_, :withdrawn) => :incomplete("withdrawn", @backouts)
    (:backing_out(failure), :confirmed(_)) => @back_out(@backouts.size - 1, failure)
    (:backing_out(_), _) | (_, :abandoned(none)) => :incomplete(@failure(ending), @backouts)
    (_, :confirmed(previous)) => @go_on(step.backout(previous))
    (_, :undone(_) | :failed(_)) => @back_out(@backouts.size, @failure(ending))
    (_, :rollback_unconfirmed(previous, _) | :abandoned(some(previous))) => {
      :incomplete(@failure(ending), @backouts + [step.backout(previous)])
    }
  }
}

// The step that was due is confirmed, and these are the backouts of all that are now in place.
spec fn Plan.has_added(self, ending: Fate, backouts: [Step]) -> Bool {
  @stage is not :backing_out(_)
    and ending is :confirmed(previous)
    and @lists_due(previous, backouts)
}

spec fn Plan.lists_due(self, previous: Settings, backouts: [Step]) -> Bool {
  backouts.last() is some(last)
    and last.backs_out(@due(), previous)
    and identical(backouts, @backouts + [last])
}

// A backout is confirmed, or a step has failed and left its switch as it was.
spec fn Plan.has_removed(self, ending: Fate, backouts: [Step]) -> Bool {
  if @stage is :backing_out(_) {
    ending is :confirmed(_) and identical(backouts + [@due()], @backouts)
  } else {
    ending is :undone(_) | :failed(_) and identical(backouts, @backouts)
  }
}

// The plan can go neither way, and these are the backouts of all the steps that may be in place.
spec fn Plan.has_stopped(self, ending: Fate, backouts: [Step]) -> Bool {
  is_backout = @stage is :backing_out(_)
  match ending {
    :confirmed(_) => false
    :rollback_unconfirmed(previous, _) | :abandoned(some(previous)) if not is_backout =>
      @lists_due(previous, backouts)
    :rollback_unconfirmed(_, _) | :abandoned(_) => identical(backouts, @backouts)
    :undone(_) | :failed(_) => is_backout and identical(backouts, @backouts)
    :withdrawn => not backouts.is_empty() and identical(backouts, @backouts)
  }
}

fn Plan.go_on(self, backout: Step) -> Sequel {
  proved require backout.switch == @steps[@backouts.size].switch

  backouts = @backouts + [backout]
  if backouts.size == @steps.size { return :confirmed(backouts) }
  :continues(Plan { steps: @steps, backouts, stage: :applying })
}

fn Plan.back_out(self, in_place: Size, failure: Str) -> Sequel {
  if in_place == 0 { return :undone(failure) }
  :continues(Plan { steps: @steps, backouts: @backouts[..in_place], stage: :backing_out(failure) })
}

fn Plan.failure(self, ending: Fate) -> Text {
  "{@due().switch}: {ending.reason() else panic("a step that has failed has a reason")}"
}
