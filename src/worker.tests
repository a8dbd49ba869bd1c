import random
import ./protocol { Repair, Withdrawal }
import ./samples { FakeSwitch, Luck, after, hospital, request, steps }

const quick = Policy { pace: Pace { max_running: 8, gather: 0s }, retry: 5m, longest_call: 1m }

// A worker with fake switches. A call stays open until the test answers it.
type Bench {
  worker: Worker,
  now: Moment = after(0s),
  switches: Map<Text, FakeSwitch> = Map(),
  open_calls: Map<Text, Call> = Map(),
}

fn Bench.new() -> Bench { Bench { worker: Worker.new(hospital(), quick) } }

fn Bench.advance(edit self, elapsed: Duration = 0s) {
  @now += elapsed
  for order in @worker.advance(@now) { expect @open_calls.put(order.switch, order.call) is none }
}

fn Bench.send(edit self, message: Message) {
  @worker.receive(message, @now)
  @advance()
}

fn Bench.ask(edit self, id: Str, switch: Str, edits: Str = `{"vlan":"20"}`) {
  @send(:request(request(id, switch, edits)))
}

fn Bench.propose(edit self, id: Str, switches: Str, edits: Str = `{"vlan":"20"}`) {
  @send(:plan(Proposal { id, requester: "bo", steps: steps(switches, edits) }))
}

// Answers one of a switch's calls for each of `lucks`.
fn Bench.answer(edit self, switch: Str, lucks: [Luck]) {
  for luck in lucks {
    call = @open_calls.swap_remove(switch) else panic("the switch has a call to answer")
    edit fake = @switches.get_or_insert(switch, FakeSwitch {})
    @worker.answered(switch, fake.answer(call, luck), @now)
    @advance()
  }
}

// Answers a switch's calls until there are no more. Those after the last of `lucks` work.
fn Bench.finish(edit self, switch: Str, lucks: [Luck] = []) {
  @answer(switch, lucks)
  while @open_calls.has(switch) { @answer(switch, [:works]) }
}

// The notices since the last time that this was called, in short.
fn Bench.news(edit self) -> Text {
  news =
    @worker.state.outbox.map(notice => "{notice.id else notice.switch else ""} {notice.event.name}")
  @worker.printed(news.size)
  news.join(", ")
}

// The switch and the reason of the latest notice for this id.
fn Bench.why(self, id: Str) -> Text {
  notice = @worker.state.outbox.last_where(each => each.id == id) else panic("it has had a notice")
  "{notice.switch else ""}: {notice.reason else notice.event.name}"
}

test "two switches change at once, and a third waits for the one that it backs up" {
  var bench = Bench.new()
  bench.ask("a", "icu-1")
  bench.ask("b", "icu-2")
  bench.ask("c", "theatre-1")
  expect bench.news() == "a started, b waiting, c started"

  bench.finish("theatre-1")
  expect bench.news() == "c confirmed"
  bench.finish("icu-1")
  expect bench.news() == "a confirmed, b started"
}

test "requests that arrive during a change make the next batch, apart from contradictory ones" {
  var bench = Bench.new()
  bench.ask("a", "icu-1")
  bench.ask("b", "icu-1", `{"vlan":"30"}`)
  bench.ask("c", "icu-1", `{"qos":"on"}`)
  bench.ask("d", "icu-1", `{"qos":"off"}`)
  bench.ask("e", "icu-1", `{"mtu":null}`)
  expect bench.news() == "a started, b waiting, c waiting, c flagged, d flagged, e waiting"

  bench.finish("icu-1")
  expect bench.news() == "a confirmed, b started, e started, b confirmed, e confirmed"
  expect bench.switches["icu-1"].saved == Map.of_pairs([("vlan", "30")])
}

// The nine calls of a change that fails its test and is undone.
const fails_test: List<Luck> = [:works, :works, :works, :refused] + List.filled(5, Luck.works)

test "a batch that fails its test is undone whole, and then each request is tried alone" {
  var bench = Bench.new()
  bench.worker.receive(:request(request("a", "icu-1")), bench.now)
  bench.ask("b", "icu-1", `{"mtu":null,"qos":"on"}`)
  bench.answer("icu-1", fails_test)
  expect bench.news()
    == "a started, b started, a trying_alone, b trying_alone, a started, b waiting"
  expect bench.switches["icu-1"] == FakeSwitch {}

  bench.answer("icu-1", fails_test)
  bench.finish("icu-1")
  expect bench.news() == "a undone, b started, b confirmed"
  expect bench.switches["icu-1"].saved == Map.of_pairs([("vlan", "10"), ("qos", "on")])
}

// The rollback of icu-1 has failed.
fn bench_with_switch_down() -> Bench {
  var bench = Bench.new()
  bench.ask("a", "icu-1")
  bench.finish("icu-1", [:works, :reply_lost, :refused])
  expect bench.news() == "a started, a rollback_unconfirmed, icu-1 switch_down"
  bench
}

test "an unconfirmed rollback keeps its switch counted as down" {
  var bench = bench_with_switch_down()
  bench.ask("b", "icu-1")
  bench.ask("c", "icu-2")
  bench.ask("d", "theatre-2")
  expect bench.news() == "b waiting, c waiting, d started"
}

test "while there's input to read, applied changes and retries go on, and no batch does" {
  var bench = bench_with_switch_down()
  bench.ask("b", "office-1")
  bench.ask("c", "theatre-1")
  bench.answer("office-1", [:works])
  bench.worker.answered("office-1", :done, bench.now)
  bench.worker.answered("theatre-1", :settings(Map()), bench.now)
  bench.worker.receive(:request(request("d", "lab-1")), bench.now)
  later = bench.now + 5m
  expect bench.worker.carry_on(later)
    == [Order { switch: "office-1", call: :read }, Order { switch: "icu-1", call: :read }]
  expect bench.news() == "b started, c started"

  expect bench.worker.advance(later) is [Order { switch: "theatre-1", call: :apply(_) }]
  expect bench.news() == "d waiting"
}

test "a request needs a real switch, and an id that isn't in use" {
  var bench = Bench.new()
  expect bench.ask("a", "icu-9") fails :unknown_switch
  bench.ask("a", "icu-1")
  bench.ask("b", "icu-2")
  expect bench.ask(each("a", "b"), "office-1") fails :id_in_use

  bench.finish("icu-1")
  expect bench.ask("a", "office-1") succeeds
}

test "a change waits for a failed link until it's back" {
  var bench = Bench.new()
  bench.send(:link_down(LinkNews { link: "icu-south" }))
  bench.ask("a", "icu-1")
  expect bench.news() == "a waiting"
  bench.send(:link_up(LinkNews { link: "icu-south" }))
  expect bench.news() == "a started"
}

test "a link that fails just before a batch is applied calls it off" {
  var bench = Bench.new()
  bench.ask("a", "icu-1")
  bench.ask("b", "icu-1", `{"qos":"on"}`)
  expect bench.open_calls.swap_remove("icu-1") == :read
  bench.worker.answered("icu-1", :settings(Map()), bench.now)
  bench.send(:link_down(LinkNews { link: "icu-south" }))

  expect bench.news() == "a started, b waiting, a waiting, b waiting"
  expect bench.open_calls.is_empty()
}

test "a link that fails after a batch is applied lets it finish" {
  var bench = Bench.new()
  bench.ask("a", "icu-1")
  expect bench.open_calls.swap_remove("icu-1") == :read
  bench.worker.answered("icu-1", :settings(samples.factory_settings), bench.now)
  bench.advance()
  bench.send(:link_down(LinkNews { link: "icu-south" }))
  bench.finish("icu-1")
  expect bench.news() == "a started, a confirmed"
}

test "an area's only switch waits for its window" {
  var bench = Bench.new()
  bench.send(:window(Window { area: "lab", from: after(1h), until: after(70m + 1ms) }))
  bench.ask("a", "lab-1")
  expect bench.news() == "a waiting"
  bench.advance(1h)
  expect bench.news() == "a started"
}

test "a window is no use if it has no room for a rollback" {
  var bench = Bench.new()
  bench.send(:window(Window { area: "lab", from: after(0s), until: after(1h) }))
  (left, expected) = each((10m - 1ms, "a waiting"), (10m, "a started"))
  bench.advance(1h - left)
  bench.ask("a", "lab-1")
  expect bench.news() == expected
}

test "a window needs more time than a change does, from its start or from now" {
  var bench = Bench.new()
  (from, until) = each((after(-1h), after(10m)), (after(1h), after(70m)))
  expect bench.send(:window(Window { area: "lab", from, until })) fails :short_window
  expect bench.send(:window(Window { area: "lab", from, until: until + 1us })) succeeds
}

test "a saved window stays, even if it's too short to be accepted now" {
  windows: List<Window> = [Window { area: "lab", from: after(1h), until: after(61m) }]
  var bench = Bench { worker: Worker.new(hospital(), quick, State { windows }) }
  bench.advance()
  expect bench.worker.state.windows == windows
}

test "a window that's accepted does let a change start" (opens: i8, lasts: u8) {
  var bench = Bench.new()
  bench.ask("a", "lab-1")
  from = after(10s * opens)
  bench.send(:window(Window { area: "lab", from, until: from + 10s * (1 + Int(lasts)) })) catch _ {
    expect bench.worker.state.windows.is_empty()
    return
  }

  bench.advance(max(from - bench.now, 0s))
  expect bench.news() == "a waiting, a started"
}

test "revoking a window calls off a batch that hasn't been applied" {
  var bench = Bench.new()
  bench.send(:window(Window { area: "lab", from: after(0s), until: after(1h) }))
  bench.ask("a", "lab-1")
  bench.send(:revoke_windows(Revocation { area: "lab" }))
  bench.finish("lab-1")
  expect bench.news() == "a started, a waiting"
  expect bench.switches["lab-1"] == FakeSwitch {}
}

test "a misspelled link or area is refused" {
  var bench = Bench.new()
  expect bench.send(:link_down(LinkNews { link: "icu" })) fails :unknown_link
  expect bench.send(:link_up(LinkNews { link: "icu" })) fails :unknown_link
  expect bench.send(:revoke_windows(Revocation { area: "x" })) fails :unknown_area
  expect bench.send(:window(Window {
    area: "x",
    from: after(0s),
    until: after(1h),
  })) fails :unknown_area
}

test "withdrawing one side of a contradiction frees the other" {
  var bench = Bench.new()
  bench.worker.receive(:request(request("a", "icu-1")), bench.now)
  bench.ask("b", "icu-1", `{"vlan":"30"}`)
  bench.send(:withdraw(Withdrawal { id: "a" }))
  expect bench.news() == "a flagged, b flagged, a withdrawn, b started"

  expect bench.send(:withdraw(Withdrawal { id: "a" })) fails :unknown_id
  expect bench.send(:withdraw(Withdrawal { id: "b" })) fails :has_started
}

test "a rollback is retried until it's confirmed, and only then frees its switch" {
  var bench = bench_with_switch_down()
  bench.ask("b", "icu-2")
  expect bench.worker.next_wake(bench.now) == after(5m)
  bench.advance(5m - 1ms)
  expect bench.open_calls.is_empty()

  bench.advance(1ms)
  bench.finish("icu-1", [:works, :works, :works, :works, :reply_lost])
  expect bench.news() == "b waiting, icu-1 switch_down"

  bench.advance(5m)
  bench.finish("icu-1")
  expect bench.news() == "icu-1 switch_up, b started"
  expect bench.switches["icu-1"] == FakeSwitch {}
}

test "while a rollback is retried, its switch is still down and holds up no other" {
  var bench = bench_with_switch_down()
  bench.ask("b", "icu-1")
  bench.ask("c", "core-2")
  expect bench.news() == "b waiting, c waiting"

  bench.advance(5m)
  bench.ask("d", "theatre-1")
  expect bench.worker.told[1].reason == :switch_down
  expect bench.news().ends_with("d started")
}

test "an administrator can vouch for a switch that's down" {
  var bench = bench_with_switch_down()
  bench.ask("b", "icu-2")
  bench.send(:repaired(Repair { switch: "icu-1" }))
  expect bench.news() == "b waiting, icu-1 switch_up, b started"
  expect bench.send(:repaired(Repair { switch: "icu-1" })) fails :not_down
}

test "nobody can vouch for a switch in the middle of its rollback" {
  var bench = bench_with_switch_down()
  bench.advance(5m)
  expect bench.send(:repaired(Repair { switch: "icu-1" })) fails :switch_busy
}

test "once the input has ended, a rollback gets only one more retry" {
  var bench = bench_with_switch_down()
  bench.advance(1m)
  bench.worker.end_input(bench.now)
  bench.advance(5m)
  expect not bench.worker.is_done()

  bench.finish("icu-1", [:refused])
  bench.advance(5m)
  expect bench.worker.is_done()
}

test "a worker that's stopping retries no rollback" {
  var bench = bench_with_switch_down()
  bench.worker.stop()
  bench.advance(5m)
  expect bench.worker.is_done()
}

test "a saved state is refused if a switch is down and its requesters have no result" {
  var saved = copy bench_with_switch_down().worker.state
  expect Worker.new(hospital(), quick, saved) succeeds
  saved.jobs["icu-1"].tickets.push(Ticket {
    number: 0,
    arrived: after(0s),
    request: request("a", "icu-1"),
  })

  expect Worker.new(hospital(), quick, saved) fails :results_owed("icu-1")
}

test "only so many rollbacks are retried at once, and each gets its turn" (seed: u32) {
  limit = each(1, 2, 3)
  policy = Policy { ..quick, pace: Pace { max_running: limit, gather: 0s }, retry: each(1s, 5m) }
  var bench = Bench { worker: Worker.new(hospital(), policy) }, rng = random.new(seed)
  var switches: List<Text> = ["core-1", "icu-1", "theatre-1", "office-1"]
  rng.shuffle(edit switches)
  for switch in switches {
    bench.ask(switch, switch)
    bench.finish(switch, [:works, :reply_lost, :refused])
  }

  // Each retry takes a while and then fails.
  var retried = Set<Text>()
  for _ in 0..20 {
    bench.advance(5m)
    expect bench.open_calls.size == limit
    bench.now += 1s * rng.below(3)
    for switch in bench.open_calls.keys() {
      retried.add(switch)
      bench.open_calls.swap_remove(switch)
      bench.worker.answered(switch, :failed("timed out"), bench.now)
    }
  }

  expect retried == Set.of(switches)
}

test "a plan is told of its first contradicted step, or else of the first that couldn't start" {
  var bench = Bench.new()
  bench.ask("a", "office-1")
  bench.ask("b", "icu-1")
  bench.propose("p", "core-1 icu-1 office-1 theatre-1")
  expect bench.why("p") == "icu-1: the switch is under another change"
  bench.finish("icu-1")
  expect bench.why("p") == "office-1: the switch is under another change"

  bench.propose("q", "theatre-1 office-1", `{"vlan":"30"}`)
  expect bench.why("p").starts_with("office-1: q from bo wants a different vlan")
  expect bench.why("q").starts_with("theatre-1: p from bo wants a different vlan")
  bench.finish("office-1")
  bench.send(:withdraw(Withdrawal { id: "q" }))
  expect bench.why("p") == "core-1: started"
}

test "a plan that has started contradicts nothing, and its held switches aren't dead" {
  var bench = Bench.new()
  bench.propose("p", "office-1 icu-1")
  bench.ask("a", "icu-1", `{"vlan":"30"}`)
  bench.ask("b", "icu-2")
  expect bench.news() == "p started, a waiting, b started"
  expect bench.send(:withdraw(Withdrawal { id: "p" })) fails :has_started

  bench.finish("office-1")
  bench.ask("c", "icu-1", `{"vlan":"40"}`)
  bench.finish("icu-2")
  expect bench.news() == "p step_confirmed, p waiting, a flagged, c flagged, b confirmed, p started"
}

test "a plan whose first step is called off keeps its switches until it's withdrawn" {
  var bench = Bench.new()
  bench.propose("p", "icu-1 office-1")
  bench.send(:link_down(LinkNews { link: "icu-south" }))
  bench.finish("icu-1")
  bench.ask("a", "office-1", `{"vlan":"30"}`)
  bench.send(:withdraw(Withdrawal { id: "p" }))
  expect bench.news() == "p started, p waiting, a waiting, p withdrawn, a started"
}

test "newer work gives way to a plan only if it would delay one of its steps" {
  var bench = Bench.new()
  bench.ask("a", each("icu-1", "icu-2"))
  bench.propose("p", "icu-1 theatre-1")
  rival = each("theatre-1", "theatre-2")
  if each(true, false) { bench.ask("b", rival) } else { bench.propose("b", "office-1 {rival}") }
  expect bench.why("b") == "{rival}: an older change to theatre-1 has to go first"

  bench.ask("c", "office-1")
  expect bench.why("c") == "office-1: started"
}

test "a plan that waits for another is passed by requests, but not by plans for its switches" {
  var bench = Bench.new()
  bench.propose("p", "icu-1 icu-2")
  bench.propose("q", "icu-2 office-1")
  bench.propose("r", "office-1")
  bench.propose("s", "theatre-1")
  bench.ask("a", "office-1")
  expect bench.why("r") == "office-1: an older change to office-1 has to go first"
  expect bench.news() == "p started, q waiting, r waiting, s started, a started"
}

test "a plan that waits for one that needs a repair holds up nobody" {
  var bench = Bench.new()
  bench.propose("p", "theatre-1 icu-1")
  bench.send(:link_down(LinkNews { link: "icu-south" }))
  bench.finish("theatre-1")
  bench.propose("q", "theatre-1 office-1")
  bench.propose("r", "office-1")
  expect bench.news() == "p started, p step_confirmed, p waiting, q waiting, r started"
}

test "a plan that names a switch that's down holds up nobody" {
  var bench = bench_with_switch_down()
  bench.ask("a", "theatre-1")
  bench.propose("p", "theatre-1 office-1 icu-1")
  bench.ask("b", "office-1")
  expect bench.news() == "a started, p waiting, b started"
}

// Starts a batch of requests with these ids. Each sets the setting of that name.
fn Bench.ask_together(edit self, ids: Str, switch: Str) {
  for id in ids.words() {
    @worker.receive(:request(request(id, switch, "\{\"{id}\":\"on\"}")), @now)
  }

  @advance()
}

// The five calls of a change that's confirmed, and the three of one whose rollback fails.
const passes: List<Luck> = List.filled(5, Luck.works)
const goes_down: List<Luck> = [:works, :reply_lost, :refused]

test "tries run back to back, even if older ones that have had to wait could go on" {
  (other, max_running) = each(("icu-2", 8), ("office-1", 1))
  policy = Policy { ..quick, pace: Pace { max_running, gather: 0s } }
  var bench = Bench { worker: Worker.new(hospital(), policy) }
  bench.send(:window(Window { area: "icu", from: after(0s), until: after(1h) }))
  bench.ask_together("a b", "icu-1")
  bench.answer("icu-1", fails_test + goes_down)
  bench.ask_together("c d", other)
  bench.answer(other, fails_test[..2])
  bench.send(:revoke_windows(Revocation { area: "icu" }))
  bench.send(:repaired(Repair { switch: "icu-1" }))
  expect bench.news().ends_with("icu-1 switch_up, b waiting")

  bench.finish(other, fails_test[2..])
  expect bench.news()
    == "c trying_alone, d trying_alone, c started, d waiting, "
      + "c confirmed, d started, d confirmed, b started"
}

test "tries keep their batch's slot after a restart with fewer" {
  var bench = Bench.new()
  bench.ask("a", "office-1")
  bench.ask_together("b c", "icu-1")
  for switch in ["office-1", "icu-1"] { bench.answer(switch, [:works]) }
  _ = bench.news()

  policy = Policy { ..quick, pace: Pace { max_running: 1, gather: 0s } }
  bench = Bench { worker: Worker.new(hospital(), policy, bench.worker.state) }
  bench.advance()
  bench.finish("icu-1")
  expect bench.news().ends_with("b started, c waiting, b confirmed, c started, c confirmed")
}

// The batch of a, b and c on icu-1 has been undone, and the try of a has started.
fn bench_with_tries() -> Bench {
  var bench = Bench.new()
  bench.ask_together("a b c", "icu-1")
  bench.answer("icu-1", fails_test)
  expect bench.news().ends_with("c trying_alone, a started, b waiting, c waiting")
  bench
}

test "a request can be withdrawn until its own try starts, and keeps its id until then" {
  var bench = bench_with_tries()
  expect bench.send(:withdraw(Withdrawal { id: "a" })) fails :has_started
  expect bench.ask("b", "office-1") fails :id_in_use
  bench.send(:withdraw(Withdrawal { id: "b" }))
  bench.finish("icu-1")
  expect bench.news() == "b withdrawn, a confirmed, c started, c confirmed"
  expect not bench.switches["icu-1"].saved.has("b")
}

test "no request or plan contradicts a try or joins it, but they still contradict each other" {
  var bench = bench_with_tries()
  bench.ask("d", "icu-1", `{"b":"off"}`)
  bench.propose("p", "office-1 icu-1", `{"c":"off"}`)
  bench.ask("e", "icu-1", `{"c":null}`)
  expect bench.news() == "d waiting, p waiting, p flagged, e flagged"
  bench.finish("icu-1")
  expect bench.news()
    == "a confirmed, b started, b confirmed, c started, c confirmed, d started, d confirmed"
}

test "a try that has become unsafe waits, and then goes before the rest of its switch's work" {
  var bench = bench_with_tries()
  bench.ask("d", "icu-1")
  bench.propose("p", "office-1 icu-1")

  // Either the try of a is called off, or that of b can't start.
  is_applied = each(false, true)
  if is_applied { bench.answer("icu-1", [:works]) }
  bench.send(:link_down(LinkNews { link: "icu-south" }))
  bench.finish("icu-1")
  for id in ["b", "c", "d", "p"] {
    expect bench.why(id) == "icu-1: no working path would be left to icu"
  }

  _ = bench.news()
  bench.send(:link_up(LinkNews { link: "icu-south" }))
  expect bench.news()
    .starts_with(if is_applied { "b started, c waiting" } else { "a started, b waiting" })
  bench.finish("icu-1")
  expect bench.news()
    .ends_with("b confirmed, c started, c confirmed, d started, d confirmed, p started")
}

test "each try needs room in the window" {
  var bench = Bench.new()
  bench.send(:window(Window { area: "lab", from: after(0s), until: after(11m) }))
  bench.ask_together("a b", "lab-1")
  bench.answer("lab-1", fails_test + passes[..1])
  bench.advance(2m)
  bench.finish("lab-1")
  expect bench.why("a") == "lab-1: confirmed"
  expect bench.why("b") == "lab-1: no working path would be left to lab"
}

test "a try that can't read its switch fails alone" {
  var bench = bench_with_tries()
  bench.finish("icu-1", [:refused])
  expect bench.news() == "a failed, b started, b confirmed, c started, c confirmed"
}

test "if a try's rollback is unconfirmed, the rest wait until the switch is up" {
  var bench = bench_with_tries()
  bench.finish("icu-1", goes_down)
  for id in ["b", "c"] {
    expect bench.why(id) == "icu-1: the switch is counted as down"
  }

  expect bench.news() == "a rollback_unconfirmed, icu-1 switch_down, b waiting, c waiting"

  bench.advance(5m)
  bench.finish("icu-1")
  expect bench.news()
    == "icu-1 switch_up, b started, c waiting, b confirmed, c started, c confirmed"
  expect bench.switches["icu-1"].saved.keys() == ["vlan", "mtu", "b", "c"]
}

type Place = Int where 0 <= it <= 200

test "however a line is damaged, its refusal names no other line" (at: Place, junk: Text) {
  line = each(
    `{"type":"link_down","link":"office"}`,
    `{"type":"plan","id":"p","requester":"ed","steps":[{"switch":"icu-1","settings":{"a":"1"}}]}`,
  )

  cut = at % line.size
  extra = each(junk.replace("\n", "\r"), ",{json.encode(junk)}:1")
  var bench = Bench.new()
  bench.worker.read_line(3, concat([line[..cut], extra, line[cut..]]), bench.now)
  for notice in bench.worker.state.outbox {
    reason = notice.reason else ""
    expect notice.line == 3
      and not "123456789".bytes.any(digit => { reason.contains("line {Char(digit)}") })
  }
}

test "a member that's named line is quoted in its refusal" {
  var bench = Bench.new()
  bench.worker.read_line(3, `{"type":"link_down","line":1,"link":"office"}`, bench.now)
  expect bench.worker.state.outbox[0].reason == "line isn't allowed here. Did you mean link?"
}
