import random
import ./change { Down }
import ./safety { Window }
import ./samples { after, hospital, hospital_wiring, model_cut_off, names, request }

// Schedules one request to each of the `asked` switches. The running jobs are older than those, and
// the `newer` ones younger. A switch that's asked for as `icu-1@0` has a try, from a batch of
// that seniority. Returns each request's reason to wait, or none if it starts.
fn reasons(
  asked: Str,
  running: Str = "",
  newer: Str = "",
  down: Str = "",
  retrying: Str = "",
  failed: Str = "",
  max_running: Size = 8,
  elapsed: Duration = 2s,
  windows: [Window] = [],
  vacated: Str = "",
) -> List<Reason?> {
  var jobs = Map<Text, Job>(), waiting = List<Ticket>()
  earlier = Ticket { number: -1, arrived: after(0s), request: request("earlier", "") }
  busy = Job { seniority: -1, tickets: [earlier], change: :reading(Map()) }
  lost = Down { previous: Map(), cause: "", problem: "", since: after(0s) }
  for switch in running.words() { jobs[switch] = busy }
  for switch in newer.words() { jobs[switch] = Job { ..busy, seniority: 99 } }
  for switch in down.words() {
    jobs[switch] = Job { ..busy, tickets: [], change: :down(lost) }
  }

  for switch in retrying.words() { jobs[switch].change = jobs[switch].change.recovery() }
  for number, word in asked.words().list() {
    (switch, place) = word.cut('@')
    undone_batch = place?.to_int()
    waiting.push(Ticket {
      number,
      arrived: after(0s),
      request: request("r{number}", switch),
      undone_batch,
    })
  }

  (wired, failed_links, now) = (hospital(), names(failed), after(elapsed))
  outlook = Outlook { network: wired, failed_links, windows, now, ends_by: now + 10m }
  round = next_round(waiting, jobs, outlook, Pace { max_running, gather: 2s }, names(vacated))
  expect round.starts.values().sum(batch => batch.tickets.size) + round.waits.size == waiting.size
  waiting.map(ticket => copy round.waits.get(ticket.number)?.reason)
}

test "switches start together unless they back each other up, and the older request wins" {
  expect reasons("icu-2 theatre-1 icu-1 icu-2") == [none, none, :would_cut_off(["icu"]), none]
}

test "a switch that's under change or down is assumed dead" {
  expect reasons("icu-1 icu-2", running: "icu-1") == [:switch_busy, :would_cut_off(["icu"])]
  expect reasons("icu-1 icu-2", down: "icu-1") == [:switch_down, :would_cut_off(["icu"])]
}

test "a failed link stops the change that it would have backed up" {
  expect reasons("icu-1 icu-2", failed: "icu-south") == [:would_cut_off(["icu"]), none]
}

test "nothing starts while a critical area is cut off" {
  expect reasons("office-1", failed: "icu-north icu-south") == [:already_cut_off(["icu"])]
}

test "a batch waits to gather requests, unless the clock was set back" {
  expect reasons("icu-1", elapsed: 1999ms) == [:gathering]
  expect reasons("icu-1", elapsed: -1h) == [none]
}

test "running changes use up slots, and switches that are down don't" {
  expect reasons("icu-1 theatre-1", running: "office-1", max_running: 2) == [none, :no_free_slot]
  expect reasons("icu-1 theatre-1", down: "office-1", max_running: 2) == [none, none]
}

test "a batch that's passed over keeps its real reason when the slots fill up" {
  expect reasons("lab-1", running: "icu-1", max_running: 1) == [:no_free_slot]
  expect reasons("lab-1", newer: "icu-1", max_running: 1) == [:would_cut_off(["lab"])]
}

test "a newer batch gives way only if it would delay an older one" {
  expect reasons("core-1 theatre-2 office-1", running: "icu-2")
    == [:would_cut_off(["icu"]), :giving_way("core-1"), none]
}

test "a batch that has been overtaken stops all the newer ones" {
  expect reasons("core-1 theatre-2", newer: "icu-2")
    == [:would_cut_off(["icu"]), :giving_way("core-1")]
}

test "a batch that waits for a repair or a window holds up nobody" {
  expect reasons("core-1 theatre-2", down: "icu-2") == [:would_cut_off(["icu"]), none]
  expect reasons("lab-1 theatre-2") == [:would_cut_off(["lab"]), none]
}

test "retries make no difference to what starts, or to any reason for waiting" (seed: u32) {
  var rng = random.new(seed), switches = hospital_wiring().switches.map(name => "{name}")
  rng.shuffle(edit switches)
  down = switches[..1 + rng.below(2)].join(" ")
  running = switches[2..2 + rng.below(3)].join(" ")
  rng.shuffle(edit switches)
  asked = switches.join(" ")
  max_running = each(1, 2, 8)

  expect reasons(asked, running, down: down, retrying: down, max_running: max_running)
    == reasons(asked, running, down: down, max_running: max_running)
}

test "a batch is blamed for a lost path only if no area has lost one already" (seed: u32) {
  wiring = hospital_wiring()
  var rng = random.new(seed), switches = wiring.switches.map(name => "{name}")
  rng.shuffle(edit switches)
  down = switches[..rng.below(3)].join(" ")
  running = switches[2..2 + rng.below(3)].join(" ")
  retrying = each("", down[..])
  failed = wiring.links.keys().filter(_ => rng.below(4) == 0).join(" ")

  // A change would take from 2s to 10m 2s. Only the first kind of window covers that.
  spans = [(2s, 10m + 2s), (3s, 1h), (0s, 10m + 1s)]
  var windows = List<Window>(), approved = Set<Text>()
  for area, _ in wiring.critical_areas {
    kind = rng.below(5)
    (from, until) = spans.get(kind) else continue
    windows.push(Window { area, from: after(from), until: after(until) })
    if kind == 0 { approved.add(area) }
  }

  already = model_cut_off(wiring, names(down), names(failed)).filter(area => not approved.has(area))
  for asked in switches {
    lost = model_cut_off(wiring, names("{down} {running} {asked}"), names(failed))
      .filter(area => not approved.has(area))
    expected: Text? = if names(down).has(asked) {
      "the switch is counted as down"
    } else if names(running).has(asked) {
      "the switch is under another change"
    } else if names(running).size == 2 {
      "the limit on changes at once has been reached"
    } else if not already.is_empty() {
      "nothing can start while there's no working path or window for {already.join(", ")}"
    } else if not lost.is_empty() {
      "no working path would be left to {lost.join(", ")}"
    } else {
      none
    }

    given = reasons(asked, running, "", down, retrying, failed, max_running: 2, windows: windows)
    expect given[0].map(reason => reason.explanation()) == expected
  }
}

test "a switch's oldest try starts alone, without gathering, and ahead of older work" {
  expect reasons("icu-1 icu-2 icu-1@2 icu-1@2 icu-1")
    == [:switch_busy, :would_cut_off(["icu"]), none, :switch_busy, :switch_busy]
  expect reasons("office-1 icu-1@1", max_running: 1) == [:no_free_slot, none]
  expect reasons("icu-1@0 office-1", elapsed: 0s) == [none, :gathering]
}

test "a try that follows straight on goes first, and otherwise that of the older batch" {
  expect reasons("icu-1@0 icu-2@-1") == [:would_cut_off(["icu"]), none]
  expect reasons("icu-1@0 icu-2@-1", vacated: "icu-1") == [none, :would_cut_off(["icu"])]
}

test "a try that follows straight on has to be safe, but gives way to nothing" {
  expect reasons("core-1@0 theatre-2@1", running: "icu-2", vacated: "core-1 theatre-2")
    == [:would_cut_off(["icu"]), none]
}

test "a try that can't start gives its reason to all the work behind it, and holds up no other" {
  asked = "icu-1 icu-1@1 icu-1@1 office-1"
  (given, why): (List<Reason?>, Reason) = each(
    (reasons(asked, failed: "icu-south", max_running: 1), :would_cut_off(["icu"])),
    (reasons(asked, down: "icu-1", max_running: 1), :switch_down),
  )

  expect given == [why, why, why, none]
}

test "even older work gives way to a try that waits only for running changes to end" {
  expect reasons("theatre-2 office-1 core-1@2", running: "icu-2")
    == [:giving_way("core-1"), none, :would_cut_off(["icu"])]
}

test "other work is told the same when a try starts as while its batch ran" {
  max_running = each(1, 8)
  others = each("lab-1", "core-1 theatre-2")
  expect reasons("{others} icu-2@99", max_running: max_running)
    == reasons(others, newer: "icu-2", max_running: max_running) + [none]
}
