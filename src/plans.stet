// The course of one plan: its steps are applied in order, and backed out last first if one fails.
// A Plan says which step or backout is due, and what follows from its fate.
import json { Json }
import ./config { Edits, Settings, edited }
import ./fate { Fate }

// A backout is written as a step too.
pub data Step { switch: Text, settings: Edits }

pub Step is Json

// The step that undoes this one, if its switch had the `previous` settings.
pub fn Step.backout(self, previous: Settings) -> Step {
  claim result.backs_out(self, previous)

  var settings: Edits = Map()
  for key, _ in @settings { settings[key] = previous.get(key) }
  Step { switch: @switch, settings }
}

// It names just the settings that the step did, each with its previous value.
pub spec fn Step.backs_out(self, step: Step, previous: Settings) -> Bool {
  @switch == step.switch
    and (every key: Text { @settings.has(key) == step.settings.has(key) })
    and every key, value in @settings { value == previous.get(key) }
}

// A step and then its backout leave the switch exactly as it was.
pub proof fn backout_is_exact(step: Step, previous: Settings) {
  claim edited(edited(previous, step.settings), step.backout(previous).settings) == previous
}

// A failure is written as "SWITCH: REASON".
pub type Stage = queued | applying | backing_out(failure: Text)

pub type Plan {
  pub readonly steps: List<Step>,
  pub readonly backouts: List<Step> = [],  // one for each step that's in place, in the same order
  pub readonly stage: Stage = :queued,
}
  // Some step or backout is always due.
  claim match @stage {
    :queued => 0 == @backouts.size < @steps.size
    :applying => @backouts.size < @steps.size
    :backing_out(_) => 0 < @backouts.size < @steps.size
  }
  claim every at, backout in @backouts { at < @steps.size and backout.switch == @steps[at].switch }

pub Plan is Json

// Returns none unless there's at least one step, and no switch is named twice.
pub fn Plan.of(steps: [Step]) -> Plan? {
  claim if result is some(plan) { identical(plan.steps, steps) and plan.stage is :queued }

  if steps.is_empty() or Set.of(steps.map(step => step.switch)).size < steps.size { return none }
  Plan { steps }
}

pub fn Step.alone(self) -> Plan { Plan { steps: [self] } }

pub fn Plan.started(self) -> Plan {
  if @stage is :queued { Plan { ..self, stage: :applying } } else { self }
}

// The first step that isn't in place, or after a failure, the backout of the last one that is.
pub fn Plan.due(self) -> read Step {
  if @stage is :backing_out(_) { @backouts[@backouts.size - 1] } else { @steps[@backouts.size] }
}

// `backouts` has one for each step that may be in place, in the steps' order.
pub type Sequel =
  | continues(Plan)
  | confirmed(backouts: List<Step>)
  | undone(reason: Text)
  | incomplete(reason: Text, backouts: List<Step>)
  | withdrawn

// What follows once the step or backout that's due has met this fate.
pub fn Plan.after(self, ending: Fate) -> Sequel {
  step = @due()
  match (@stage, ending) {
    (_, :withdrawn) if @backouts.is_empty() => :withdrawn
    (_, :withdrawn) => :incomplete("withdrawn", @backouts)
    (:backing_out(failure), :confirmed(_)) => @back_out(@backouts.size - 1, failure)
    (:backing_out(_), _) | (_, :abandoned(none)) => :incomplete(@failure(ending), @backouts)
    (_, :confirmed(previous)) => @go_on(step.backout(previous))
    (_, :undone(_) | :failed(_)) => @back_out(@backouts.size, @failure(ending))
    (_, :rollback_unconfirmed(previous, _) | :abandoned(some(previous))) => {
      :incomplete(@failure(ending), @backouts + [step.backout(previous)])
    }
  }
}

fn Plan.go_on(self, backout: Step) -> Sequel {
  proved require backout.switch == @steps[@backouts.size].switch

  backouts = @backouts + [backout]
  if backouts.size == @steps.size { return :confirmed(backouts) }
  :continues(Plan { steps: @steps, backouts, stage: :applying })
}

fn Plan.back_out(self, in_place: Size, failure: Str) -> Sequel {
  if in_place == 0 { return :undone(failure) }
  :continues(Plan { steps: @steps, backouts: @backouts[..in_place], stage: :backing_out(failure) })
}

fn Plan.failure(self, ending: Fate) -> Text {
  "{@due().switch}: {ending.reason() else panic("a step that has failed has a reason")}"
}
