// What a plan's requester should be told, worked out from the ticket's words and the fake switches.
import ./config { Settings }
import ./plans { Step }
import ./protocol { Event, Notice }
import ./samples { FakeSwitch }

pub data PlanModel {
  id: Text,
  steps: List<Step>,
  has_started: Bool = false,
  running: Text? = none,                // the switch of the step or backout that's running
  in_place: Size = 0,                   // how many steps may be
  before: Map<Text, Settings> = Map(),  // what each switch had when its step was applied
  failure: Text? = none,
}

pub fn PlanModel.holds(self, switch: Str) -> Bool {
  @has_started and @steps.any(step => step.switch == switch)
}

// Checks a notice about a step, and returns any result that has to follow it directly.
pub fn PlanModel.follow(edit self, notice: Notice, switches: Map<Text, FakeSwitch>) -> Notice? {
  is_backing_out = @failure is not none
  step = @steps[if is_backing_out { @in_place - 1 } else { @in_place }]
  was_running = @running.take()
  if notice.event is :waiting | :flagged and not @has_started { return none }
  expect notice.switch == step.switch
  if notice.event is :waiting { return none }

  if notice.event is :started | :backing_out {
    expect is_backing_out == (notice.event is :backing_out)
    @has_started = true
    @running = step.switch
    return none
  }

  expect was_running == step.switch
  fake = switches[step.switch]
  match notice.event {
    :step_confirmed if not is_backing_out => {
      expect step.settings.all((key, value) => fake.saved.get(key) == value)
      @in_place += 1
      if @in_place == @steps.size { return @result(:confirmed) }
    }
    :backed_out if is_backing_out => {
      expect fake.saved == @before[step.switch]
      @in_place -= 1
    }
    :step_failed => {
      reason = notice.reason else panic("a failure has a reason")
      @failure = "{step.switch}: {reason}"
      if is_backing_out { return @result(:incomplete) }
      if leaves_doubt(reason) {
        if @before.has(step.switch) { @in_place += 1 }
        return @result(:incomplete)
      }
    }
    else => panic("that notice is out of turn")
  }

  if @in_place > 0 { return none }
  for name, had in @before {
    expect switches[name] == FakeSwitch { running: had, saved: had }
  }

  @result(:undone)
}

// True if a step that failed for this reason may have left its settings behind.
pub fn leaves_doubt(reason: Str) -> Bool {
  reason.contains("in the rollback") or reason.contains("repaired by hand")
}

pub fn PlanModel.withdraw(edit self) -> Notice {
  if @in_place == 0 { return @result(:withdrawn) }
  @failure = "withdrawn"
  @result(:incomplete)
}

fn PlanModel.result(self, event: Event) -> Notice {
  notice = Notice { event, id: @id, requester: "bo", reason: @failure }
  if event is :undone | :withdrawn { return notice }

  var backout = @steps[..@in_place].reversed()
  for edit step in backout {
    for key in step.settings.keys() { step.settings[key] = @before[step.switch].get(key) }
  }

  Notice { ..notice, backout }
}
