// Runs the worker through long random days. The rules are checked from outside, using only its
// orders, its notices and the fake switches.
import random
import ./change { Call }
import ./config { Settings }
import ./network { Wiring }
import ./plan_model { PlanModel, leaves_doubt }
import ./plans { Step }
import ./protocol { Event, LinkNews, Notice, Repair, Revocation, Withdrawal }
import ./requests { Proposal, Request }
import ./safety { Window }
import ./samples {
  FakeSwitch, Luck, after, hospital, hospital_wiring, model_cut_off, request, steps,
}
import ./schedule { Pace }
import ./state_file
import ./try_model { TryModel }
import ./worker { Order, Policy, Worker }

type Day {
  worker: Worker,
  wiring: Wiring,
  switches: Map<Text, FakeSwitch>,
  now: Moment = after(0s),
  failed_links: Set<Text> = Set(),
  windows: List<Window> = [],
  open_calls: Map<Text, Call> = Map(),
  just_passed: Set<Text> = Set(),          // switches whose last call was a test that passed
  unsettled: Map<Text, Settings> = Map(),  // switches that have been edited, and what they had
  down: Set<Text> = Set(),
  left_alone: Set<Text> = Set(),  // switches that have had no batch since a repair
  unfinished: Map<Text, Request> = Map(),
  plans: Map<Text, PlanModel> = Map(),  // those that are unfinished
  owed: Notice? = none,                 // the result of a plan, which has to be the next notice
  last_told: Map<Text, Event> = Map(),
  alone: TryModel = TryModel {},
}

const policy = Policy { pace: Pace { max_running: 3, gather: 2s }, retry: 20s, longest_call: 1s }

fn Day.new() -> Day {
  wiring = hospital_wiring()
  var switches = Map<Text, FakeSwitch>()
  for name in wiring.switches { switches[name] = FakeSwitch {} }
  Day { worker: Worker.new(hospital(), policy), wiring, switches }
}

fn Day.ask(edit self, asked: Request) {
  @unfinished[asked.id] = asked
  @worker.receive(:request(asked), @now)
}

fn Day.propose(edit self, id: Str, asked: [Step]) {
  @plans[id] = PlanModel { id, steps: asked }
  @worker.receive(:plan(Proposal { id, requester: "bo", steps: asked }), @now)
}

fn Day.set_link(edit self, link: Str, is_up: Bool) {
  if is_up { @failed_links.swap_remove(link) } else { @failed_links.add(link) }
  news = LinkNews { link }
  @worker.receive(if is_up { :link_up(news) } else { :link_down(news) }, @now)
}

fn Day.approve(edit self, area: Str, length: Duration) {
  window = Window { area, from: @now + 5s, until: @now + 5s + length }
  if length <= 10s {
    expect @worker.receive(:window(window), @now) fails :short_window
    return
  }

  @windows.push(window)
  @worker.receive(:window(window), @now)
}

fn Day.revoke(edit self, area: Str) {
  @windows.retain(window => window.area != area)
  @worker.receive(:revoke_windows(Revocation { area }), @now)
}

// The switch gets settings of the administrator's own, and its batch, if any, is abandoned.
fn Day.repair(edit self, switch: Str) {
  by_hand: Settings = Map.of_pairs([("vlan", "50"), ("repaired", "{@now}")])
  @switches[switch] = FakeSwitch { running: by_hand, saved: by_hand }
  @unsettled.swap_remove(switch)
  @left_alone.add(switch)

  batch = @unfinished.filter((id, asked) => asked.switch == switch and @last_told[id] is :started)
  earlier = @worker.state.outbox.size
  @worker.receive(:repaired(Repair { switch }), @now)
  told = @worker.state.outbox[earlier..].map(notice => "{notice.id else ""} {notice.event.name}")
  oldest_first = batch.keys().sorted_by(id => (id.size, id[..]))
  stopped = @plans.filter((_, plan) => plan.running == switch).keys()
  expect told
    == oldest_first.map(id => "{id} abandoned")
      + stopped.flat_map(id => ["{id} step_failed", "{id} incomplete"])
      + [" switch_up"]
}

fn Day.repair_one(edit self) {
  switch = @down.keys().first_where(name => not @open_calls.has(name)) else return
  @repair(switch)
}

// The worker dies, and another goes on from its file. Each open call may have reached its switch.
// Some of the switches are repaired before the new worker acts.
fn Day.crash(edit self, edit rng: random.Rng) {
  // A batch's first read changes nothing, so that batch just goes back in the queue.
  interrupted =
    Set.of(@open_calls.filter((switch, call) => call is not :read or @unsettled.has(switch)).keys())

  for switch, call in replace(edit @open_calls, Map()) {
    _ = @switches[switch].answer(call, pick(edit rng, Luck.all))
  }

  @just_passed.clear()
  @worker = Worker.new(hospital(), policy, state_file.decode(state_file.encode(@worker.state)))

  for switch in copy @wiring.switches {
    if interrupted.has(switch) or @down.has(switch) {
      if rng.below(2) == 0 { continue }
      @repair(switch)
    }

    expect @worker.receive(:repaired(Repair { switch }), @now) fails :not_down
  }

  unrepaired = interrupted.difference(@left_alone)
  @tick()
  expect unrepaired.all(switch => @open_calls.has(switch))
}

fn Day.answer(edit self, switch: Str, luck: Luck) {
  call = @open_calls.swap_remove(switch) else return
  expect @worker.receive(:repaired(Repair { switch }), @now) fails :switch_busy
  answer = @switches[switch].answer(call, luck)
  if call is :test and answer is :done {
    @just_passed.add(switch)
  } else {
    @just_passed.swap_remove(switch)
  }

  @worker.answered(switch, answer, @now)

  // Nor can a repair slip in between two calls.
  if @worker.state.jobs.get(switch) is some(job) and job.change is not :down(_) {
    expect @worker.receive(:repaired(Repair { switch }), @now) fails :switch_busy
  }
}

fn Day.withdraw_one_flagged(edit self) {
  flagged = @last_told.filter((_, event) => event is :flagged).keys()
  if flagged.first() is some(id) { @withdraw(id) }
}

fn Day.withdraw(edit self, id: Str) {
  if @plans.get(id) is some(plan) and plan.running is not none {
    expect @worker.receive(:withdraw(Withdrawal { id }), @now) fails :has_started
    return
  }

  @worker.receive(:withdraw(Withdrawal { id }), @now)
  if @plans.has(id) { @owed = @plans[id].withdraw() }
}

fn Day.tick(edit self) {
  @now += 1s
  orders = @worker.advance(@now)
  @alone.begin_tick()
  for notice in copy @worker.state.outbox { @check_notice(notice) }
  @worker.printed(@worker.state.outbox.size)
  for order in orders { expect @open_calls.put(order.switch, order.call) is none }
  for order in orders { @check_order(order) }
  expect @unfinished.all((id, _) => @last_told.has(id))
  expect @plans.all((id, _) => @last_told.has(id)) and @owed is none
  expect @unfinished.all((id, _) => (@alone.applied.get(id) else 0) <= 2)
  @check_tries_follow_on()
}

// Only the rule about critical areas, or a switch that's down, may leave a gap before a try.
fn Day.check_tries_follow_on(self) {
  for switch in @alone.ended {
    if not @alone.has_tries(switch) or @alone.started.has(switch) or @down.has(switch) { continue }
    others = @alone.started.filter(name => not (@alone.ended.has(name) and @alone.has_tries(name)))
    expect not @is_safe(@dead().difference(others).union(Set.of([switch])))
  }
}

fn Day.check_order(edit self, order: Order) {
  expect not @left_alone.has(order.switch)
  if order.call is :confirm { expect @just_passed.has(order.switch) }
  if order.call is :apply(_) and not @unsettled.has(order.switch) {
    expect not @down.has(order.switch)
    @unsettled[order.switch] = @switches[order.switch].running
    expect @is_safe(@dead())
    @alone.note_apply(order.switch)
  }

  for _, edit plan in @plans {
    if order.call is :apply(_) and plan.holds(order.switch) {
      expect plan.running == order.switch
      if plan.failure is none { plan.before[order.switch] = @unsettled[order.switch] }
    }
  }
}

fn Day.dead(self) -> Set<Text> {
  Set.of(@unsettled.keys() + @open_calls.keys() + @down.keys())
}

fn Day.is_safe(self, dead: Set<Text>) -> Bool {
  model_cut_off(@wiring, dead, @failed_links).all(area => {
    @windows.any(open => open.area == area and open.from <= @now <= open.until - 10s)
  })
}

fn Day.check_notice(edit self, notice: Notice) {
  if @owed.take() is some(expected) {
    expect notice == expected
    @plans.swap_remove(notice.id else "")
    @last_told[notice.id else ""] = notice.event
    return
  }

  name = notice.switch else panic("every other notice here is about a switch")
  switch = @switches[name]
  match notice.event {
    :started | :backing_out => {
      expect @plans.all((id, plan) => id == notice.id or not plan.holds(name))
      @left_alone.swap_remove(name)
    }
    :step_confirmed | :backed_out => {
      expect @unsettled.swap_remove(name) is not none and switch.saved == switch.running
    }
    :step_failed if leaves_doubt(notice.reason else "") => {}
    :confirmed => {
      @unsettled.swap_remove(name)
      expect switch.saved == switch.running
      for key, value in @unfinished[notice.id else ""].settings {
        expect switch.saved.get(key) == value
      }
    }
    :undone | :trying_alone | :step_failed | :switch_up => {
      expect notice.event is :switch_up or not @left_alone.has(name)
      @down.swap_remove(name)
      if @unsettled.swap_remove(name) is some(previous) {
        expect switch == FakeSwitch { running: previous, saved: previous }
      }
    }
    :failed => expect not @unsettled.has(name)
    :switch_down => @down.add(name)
    else => {}
  }

  id = notice.id else return
  @alone.follow(notice, id, name)
  @last_told[id] = notice.event
  if @plans.get(id) is some(plan) {
    if notice.event is :started and not plan.has_started { @check_first_start(plan) }
    @owed = @plans[id].follow(notice, @switches)
    return
  }

  expect @unfinished.has(id)  // Nothing follows a result.
  if notice.event is not (:waiting | :flagged | :started | :trying_alone) {
    @unfinished.swap_remove(id)
  }
}

fn Day.check_first_start(self, plan: PlanModel) {
  waiting = @unfinished.values()
    .filter(asked => @last_told.get(asked.id) != :started and not @alone.is_try(asked.id))
  rivals = waiting.map(asked => Step { switch: asked.switch, settings: asked.settings })
    + @plans.values().flat_map(other => other.steps)
  for step in plan.steps {
    expect not (@dead().has(step.switch) or @plans.any((_, other) => other.holds(step.switch)))
    expect @is_safe(@dead().union(Set.of([step.switch]))) and not @alone.has_tries(step.switch)
    for rival in rivals.filter(other => other.switch == step.switch) {
      for key, value in step.settings {
        expect not rival.settings.has(key) or rival.settings[key] == value
      }
    }
  }
}

fn pick<T: Copy + Owned>(edit rng: random.Rng, choices: [T]) -> T {
  choices[rng.below(choices.size)]
}

const wishes: List<Text> = [
  `{"vlan":"20"}`,
  `{"vlan":"30","qos":"on"}`,
  `{"mtu":null,"poe":"on"}`,
  `{"lldp":"on"}`,
]

fn draw_steps(edit rng: random.Rng, take switches: List<Text>, choices: [Text]) -> List<Step> {
  rng.shuffle(edit switches)
  switches[..1 + rng.below(4)].flat_map(switch => steps(switch, pick(edit rng, choices)))
}

test "the rules hold all day, and in the end every request and plan has its result" (seed: u32) {
  has_upsets = each(false, true)
  has_plans = each(false, true)
  var day = Day.new(), rng = random.new(seed)
  wiring = hospital_wiring()
  for step in 0..400 {
    match rng.below(20) {
      0 if has_plans => day.propose("p{step}", draw_steps(edit rng, day.switches.keys(), wishes))
      1 | 2 if has_plans => if not day.plans.is_empty() and rng.below(3) == 0 {
        day.withdraw(pick(edit rng, day.plans.keys()))
      } else {
        day.withdraw_one_flagged()
      }
      0..=3 => day.ask(request("r{step}", pick(edit rng, wiring.switches), pick(edit rng, wishes)))
      4 | 5 => day.set_link(pick(edit rng, wiring.links.keys()), rng.below(5) > 0)
      6 => day.approve(pick(edit rng, wiring.critical_areas.keys()), 1s * (1 + rng.below(40)))
      7 => day.withdraw_one_flagged()
      else => if not day.open_calls.is_empty() {
        luck = if rng.below(4) == 0 { pick(edit rng, Luck.all) } else { Luck.works }
        day.answer(pick(edit rng, day.open_calls.keys()), luck)
      }
    }

    day.tick()
    if has_upsets and rng.below(10) == 0 {
      match rng.below(3) {
        0 => day.crash(edit rng)
        1 => day.revoke(pick(edit rng, wiring.critical_areas.keys()))
        else => day.repair_one()
      }

      day.tick()
    }
  }

  day.wind_down()
}

// Once nothing more fails or arrives, all the work ends.
fn Day.wind_down(edit self) {
  for link in @wiring.links.keys() { @set_link(link, true) }
  @approve("lab", 24h)
  while not (@unfinished.is_empty() and @plans.is_empty() and @down.is_empty()) {
    expect @now < after(1h)
    @withdraw_one_flagged()
    for switch in copy @wiring.switches { @answer(switch, :works) }
    @tick()
  }

  expect @unsettled.is_empty()
}

test "overlapping changes in the wards can't keep a core switch waiting" {
  var day = Day.new()
  for step in 0..40 {
    day.ask(request("icu {step}", "icu-2"))
    if step >= 2 { day.ask(request("theatre {step}", "theatre-2")) }
    if step == 10 { day.ask(request("core", "core-1")) }
    for switch in day.open_calls.keys() { day.answer(switch, :works) }
    day.tick()
  }

  expect day.last_told["core"] == :confirmed
}

test "no flow of newer requests and plans keeps a plan or a request waiting" (seed: u32) {
  var day = Day.new(), rng = random.new(seed)
  switches = day.switches.keys().filter(name => name != "lab-1")
  plans_in_four = each(0, 2, 4)
  var step = 0
  while step <= 20 or day.plans.has("old plan") or day.unfinished.has("old request") {
    expect step < 600
    if step == 20 {
      day.propose("old plan", steps(switches.join(" ")))
      day.ask(request("old request", "core-1"))
    }

    // The flow is kept up for as long as it takes, but the queue is kept short.
    if day.plans.size + day.unfinished.size < 12 {
      if rng.below(4) < plans_in_four {
        day.propose("p{step}", draw_steps(edit rng, copy switches, wishes[..1]))
      } else {
        day.ask(request("r{step}", pick(edit rng, switches)))
      }
    }

    for switch in day.open_calls.keys() {
      if rng.below(4) > 0 { day.answer(switch, :works) }
    }

    day.tick()
    step += 1
  }

  expect day.last_told["old plan"] == :confirmed and day.last_told["old request"] == :confirmed
}

test "overlapping work on or beside its switches can't keep a plan waiting" {
  (side, are_plans) = (each(1, 2), each(false, true))
  var day = Day.new()
  for step in 0..100 {
    for ward in ["icu", "theatre"].first_items(step / 2) {
      (id, switch) = ("{ward} {step}", "{ward}-{side}")
      if are_plans { day.propose(id, steps(switch)) } else { day.ask(request(id, switch)) }
    }

    if step == 6 { day.propose("both", steps("icu-1 theatre-1")) }
    for switch in day.open_calls.keys() { day.answer(switch, :works) }
    day.tick()
  }

  expect day.last_told["both"] == :confirmed
}

// In the busy day, few plans get far enough to be backed out.
test "the rules hold on a day of plans, with crashes and repairs in their backouts" (seed: u32) {
  var day = Day.new(), rng = random.new(seed)
  day.approve("lab", 24h)
  for step in 0..400 {
    if day.plans.size < 3 {
      day.propose("p{step}", draw_steps(edit rng, day.switches.keys(), wishes[1..]))
    }

    for switch in day.open_calls.keys() {
      day.answer(switch, if rng.below(8) == 0 { pick(edit rng, Luck.all) } else { :works })
    }

    day.tick()
    match rng.below(30) {
      0 => day.crash(edit rng)
      1..=5 => day.repair_one()
      else => {}
    }

    day.tick()
  }
}

// In the busy day, few batches have more than one request.
test "the rules hold on a day of large batches, with upsets in their tries" (seed: u32) {
  var day = Day.new(), rng = random.new(seed)
  switches = day.switches.keys().filter(name => name != "lab-1")
  for step in 0..400 {
    if day.unfinished.size < 12 {
      switch = pick(edit rng, switches)
      for n in 0..1 + rng.below(4) {
        day.ask(request("r{step + 1000}{n}", switch, "\{\"port{n}\":\"{step}\"}"))
      }
    }

    for switch in day.open_calls.keys() {
      day.answer(switch, if rng.below(8) == 0 { pick(edit rng, Luck.all) } else { :works })
    }

    day.tick()
    match rng.below(30) {
      0 => day.crash(edit rng)
      1 | 2 => day.repair_one()
      3 => day.set_link(pick(edit rng, day.wiring.links.keys()), false)
      4..=7 => for link in day.failed_links.keys() { day.set_link(link, true) }
      8 => day.propose("p{step}", draw_steps(edit rng, copy switches, [`{"port1":"up"}`]))
      9 => if day.unfinished.keys().first_where(id => day.last_told[id] is :waiting) is some(id) {
        day.withdraw(id)
      }
      else => day.withdraw_one_flagged()
    }

    day.tick()
  }

  day.wind_down()
}
