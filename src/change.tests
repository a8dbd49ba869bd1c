import json
import ./samples { FakeSwitch, Luck, after, factory_settings }

data Run { calls: List<Call>, switch: FakeSwitch, end: Progress }

fn edits(text: Str) -> Edits { json.decode<Edits>(text) }

const wanted = `{"vlan":"20","mtu":null,"qos":"on"}`

// Takes a change as far as it goes. Each call has the next luck, and those after the last work.
fn run(lucks: [Luck]) -> Run {
  var run = Run { calls: [], switch: FakeSwitch {}, end: :continues(:reading(edits(wanted))) }
  while run.end is :continues(change) and change.call() is some(call) {
    answer = run.switch.answer(call, lucks.get(run.calls.size) else :works)
    run.calls.push(call)
    run.end = change.after(answer, after(0s))
  }

  run
}

test "a change is applied, read back, tested and confirmed" {
  Run { calls, end, .. } = run([])
  expect calls == [:read, :apply(edits(wanted)), :read, :test, :confirm]
  expect end == :ended(:confirmed)
}

test "a change that fails its test is undone" {
  Run { calls, end, .. } = run([:works, :works, :works, :refused])
  undo = edits(`{"vlan":"10","mtu":"1500","qos":null}`)
  expect calls[4..] == [:read, :apply(undo), :read, :test, :confirm]
  expect end == :ended(:undone("refused"))
}

test "a side effect is noticed, and undone too" {
  expect run([:works, :side_effect]).end == :ended(:undone("settings read back wrong: surprise"))
}

test "an undo that fails at any call leaves the switch down" {
  lucks = [Luck.works, :reply_lost] + List.filled(each(0..5), Luck.works) + [:refused]
  down = Down {
    previous: factory_settings,
    cause: "no reply",
    problem: "refused",
    since: after(0s),
  }

  expect run(lucks).end == :continues(:down(down))
}

test "a switch that can't be read is left alone, and is down unless it passes a test" {
  expect run([:refused]).calls == [:read, :test]
  expect run([:refused]).end == :ended(:untouched("refused"))
  expect run([:refused, :refused]).end is :continues(:down(Down { previous: none, .. }))
}

test "whatever two calls go wrong, the outcome is true of the switch" {
  changed = json.decode<Settings>(`{"vlan":"20","qos":"on"}`)
  var lucks = List.filled(max_calls, Luck.works)
  lucks[each(0..5)] = each(Luck.all)
  lucks[each(0..max_calls)] = each(Luck.all)

  Run { calls, switch, end } = run(lucks)
  expect calls.size <= max_calls
  match end {
    :ended(:confirmed) => expect switch == FakeSwitch { running: changed, saved: changed }
    :ended(:undone(_) | :untouched(_)) => expect switch == FakeSwitch {}
    :continues(change) => expect change is :down(_)
  }
}
