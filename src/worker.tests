import ./samples { FakeSwitch, Luck, after, hospital, request }

const quick = Policy { pace: Pace { max_running: 8, gather: 0s }, longest_call: 1m }

// A worker with fake switches. A call stays open until the test answers it.
type Bench {
  worker: Worker,
  now: Moment = after(0s),
  switches: Map<Text, FakeSwitch> = Map(),
  open_calls: Map<Text, Call> = Map(),
}

fn Bench.new() -> Bench { Bench { worker: Worker.new(hospital(), quick) } }

fn Bench.advance(edit self, elapsed: Duration = 0s) {
  @now += elapsed
  for order in @worker.advance(@now) { expect @open_calls.put(order.switch, order.call) is none }
}

fn Bench.send(edit self, message: Message) {
  @worker.receive(message, @now)
  @advance()
}

fn Bench.ask(edit self, id: Str, switch: Str, edits: Str = `{"vlan":"20"}`) {
  @send(:request(request(id, switch, edits)))
}

// Answers a switch's calls until there are no more. Those after the last of `lucks` work.
fn Bench.finish(edit self, switch: Str, lucks: [Luck] = []) {
  var answered = 0
  while @open_calls.swap_remove(switch) is some(call) {
    edit fake = @switches.get_or_insert(switch, FakeSwitch {})
    @worker.answered(switch, fake.answer(call, lucks.get(answered) else :works), @now)
    @advance()
    answered += 1
  }
}

// The notices since the last time that this was called, in short.
fn Bench.news(edit self) -> Text {
  news =
    @worker.state.outbox.map(notice => "{notice.id else notice.switch else ""} {notice.event.name}")
  @worker.printed(news.size)
  news.join(", ")
}

test "two switches change at once, and a third waits for the one that it backs up" {
  var bench = Bench.new()
  bench.ask("a", "icu-1")
  bench.ask("b", "icu-2")
  bench.ask("c", "theatre-1")
  expect bench.news() == "a started, b waiting, c started"

  bench.finish("theatre-1")
  expect bench.news() == "c confirmed"
  bench.finish("icu-1")
  expect bench.news() == "a confirmed, b started"
}

test "requests that arrive during a change make the next batch, apart from contradictory ones" {
  var bench = Bench.new()
  bench.ask("a", "icu-1")
  bench.ask("b", "icu-1", `{"vlan":"30"}`)
  bench.ask("c", "icu-1", `{"qos":"on"}`)
  bench.ask("d", "icu-1", `{"qos":"off"}`)
  bench.ask("e", "icu-1", `{"mtu":null}`)
  expect bench.news() == "a started, b waiting, c waiting, c flagged, d flagged, e waiting"

  bench.finish("icu-1")
  expect bench.news() == "a confirmed, b started, e started, b confirmed, e confirmed"
  expect bench.switches["icu-1"].saved == Map.of_pairs([("vlan", "30")])
}

test "a batch that fails its test is undone whole" {
  var bench = Bench.new()
  bench.worker.receive(:request(request("a", "icu-1")), bench.now)
  bench.ask("b", "icu-1", `{"mtu":null,"qos":"on"}`)
  bench.finish("icu-1", [:works, :works, :works, :refused])
  expect bench.news() == "a started, b started, a undone, b undone"
  expect bench.switches["icu-1"] == FakeSwitch {}
}

// The rollback of icu-1 has failed.
fn bench_with_switch_down() -> Bench {
  var bench = Bench.new()
  bench.ask("a", "icu-1")
  bench.finish("icu-1", [:works, :reply_lost, :refused])
  expect bench.news() == "a started, a rollback_unconfirmed, icu-1 switch_down"
  bench
}

test "an unconfirmed rollback keeps its switch counted as down" {
  var bench = bench_with_switch_down()
  bench.ask("b", "icu-1")
  bench.ask("c", "icu-2")
  bench.ask("d", "theatre-2")
  expect bench.news() == "b waiting, c waiting, d started"
}

test "a request needs a real switch, and an id that isn't in use" {
  var bench = Bench.new()
  expect bench.ask("a", "icu-9") fails :unknown_switch
  bench.ask("a", "icu-1")
  bench.ask("b", "icu-2")
  expect bench.ask(each("a", "b"), "office-1") fails :id_in_use

  bench.finish("icu-1")
  expect bench.ask("a", "office-1") succeeds
}
