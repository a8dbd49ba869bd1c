// The tries that follow an undone batch.
import json
import server/scenarios { HostProcess, main_host, run_command, start_command, wait }
import ../config { Edits }
import ../main { Hardware, Rack, expect_run, in_hospital, no_gathering, story, usual }
import ../protocol { Notice }
import ./lines { ask, at_limit, bad_vlan, icu_at_risk, jumbo, no_ping, propose, qos, say, told }
import ./saved_states { crash_in_batch_of_two }

with scenarios, Hardware = Rack {}

const busy = "the switch is under another change"
const last_try = "c started, c confirmed, x started, x confirmed"

// Starts a batch of a, b and c on icu-1, of which a is bad. The older x waits for it. The batch
// takes 9 s, and the tries 9 s, 5 s and 5 s.
fn start_bad_batch() -> HostProcess {
  process = start_command(no_gathering)
  process.type_text(
    ask("a ann icu-1", bad_vlan)
      + ask("x ann icu-2")
      + ask("b ann icu-1", jumbo)
      + ask("c ann icu-1", qos)
  )
  process.close_input()
  process
}

test "one bad request doesn't undo the others in its batch" {
  in_hospital(() => {
    input = [ask("r1 ann icu-1", jumbo), ask("r2 bo icu-1", bad_vlan), ask("r3 cy icu-1", qos)]
    expect_run(input, 0, [
      told("started r1 ann icu-1"),
      told("started r2 bo icu-1"),
      told("started r3 cy icu-1"),
      told("trying_alone r1 ann icu-1", no_ping),
      told("trying_alone r2 bo icu-1", no_ping),
      told("trying_alone r3 cy icu-1", no_ping),
      told("started r1 ann icu-1"),
      told("waiting r2 bo icu-1", busy),
      told("waiting r3 cy icu-1", busy),
      told("confirmed r1 ann icu-1"),
      told("started r2 bo icu-1"),
      told("undone r2 bo icu-1", no_ping),
      told("started r3 cy icu-1"),
      told("confirmed r3 cy icu-1"),
    ])

    expect_run([propose("p1 ed", [`icu-1 {"mtu":"1400","qos":"off","vlan":"20"}`])], 0, [
      told("started p1 ed icu-1"),
      told("step_confirmed p1 ed icu-1"),
      told("confirmed p1 ed", backout: [`icu-1 {"mtu":"9000","qos":"on","vlan":"10"}`]),
    ])
  })
}

test "an older request for the partner, and an older plan, wait for the last try" {
  in_hospital(() => {
    input = [
      ask("r1 ann icu-1", bad_vlan),
      ask("r2 bo icu-2", jumbo),
      propose("p1 ed", ["icu-1 {qos}"]),
      ask("r3 cy icu-1", jumbo),
    ]

    expect_run(input, 0, [
      told("started r1 ann icu-1"),
      told("started r3 cy icu-1"),
      told("waiting r2 bo icu-2", icu_at_risk),
      told("waiting p1 ed icu-1", busy),
      told("trying_alone r1 ann icu-1", no_ping),
      told("trying_alone r3 cy icu-1", no_ping),
      told("started r1 ann icu-1"),
      told("waiting r3 cy icu-1", busy),
      told("undone r1 ann icu-1", no_ping),
      told("started r3 cy icu-1"),
      told("confirmed r3 cy icu-1"),
      told("started r2 bo icu-2"),
      told("waiting p1 ed icu-1", icu_at_risk),
      told("confirmed r2 bo icu-2"),
      told("started p1 ed icu-1"),
      told("step_confirmed p1 ed icu-1"),
      told("confirmed p1 ed", backout: [`icu-1 {"qos":null}`]),
    ])
  })
}

test "the tries keep their batch's slot, and a lone request isn't tried again" {
  in_hospital(() => {
    input = ["r1 ann icu-1", "r2 bo office-1", "r3 cy icu-1"].map(head => ask(head, bad_vlan))
    output = [
      told("started r1 ann icu-1"),
      told("started r3 cy icu-1"),
      told("waiting r2 bo office-1", at_limit),
      told("trying_alone r1 ann icu-1", no_ping),
      told("trying_alone r3 cy icu-1", no_ping),
      told("started r1 ann icu-1"),
      told("waiting r3 cy icu-1", busy),
      told("undone r1 ann icu-1", no_ping),
      told("started r3 cy icu-1"),
      told("undone r3 cy icu-1", no_ping),
      told("started r2 bo office-1"),
      told("undone r2 bo office-1", no_ping),
    ]

    expect_run(input, 0, output, " --jobs 1")
  })
}

test "a batch that has failed, or whose rollback is unconfirmed, has no tries" {
  in_hospital(() => {
    Hardware.jam("icu-1", :read)
    Hardware.jam("office-1", :test)
    input = [
      ask("r1 ann icu-1", jumbo),
      ask("r2 bo icu-1", qos),
      ask("r3 cy office-1", jumbo),
      ask("r4 di office-1", qos),
    ]

    why = "test failed: no answer; then, in the rollback, test failed: no answer"
    output = [
      told("started r1 ann icu-1"),
      told("started r2 bo icu-1"),
      told("waiting r3 cy office-1", at_limit),
      told("waiting r4 di office-1", at_limit),
      told("failed r1 ann icu-1", "read failed: no answer"),
      told("failed r2 bo icu-1", "read failed: no answer"),
      told("started r3 cy office-1"),
      told("started r4 di office-1"),
      told("rollback_unconfirmed r3 cy office-1", why),
      told("rollback_unconfirmed r4 di office-1", why),
      told("switch_down office-1", "test failed: no answer"),
    ]

    expect_run(input, 1, output, " --jobs 1")
  })
}

test "a batch that an earlier release left interrupted has tries, which contradict nothing" {
  in_hospital(() => {
    crash_in_batch_of_two()
    expect Hardware.answer("icu-1", :apply(json.decode<Edits>(`{"mtu":"9000","vlan":"20"}`)))
      == :done
    expect_run([ask("r3 cy icu-1", `{"mtu":"1400"}`)], 0, [
      told("waiting r3 cy icu-1", busy),
      told("trying_alone r1 ann icu-1", "the worker was interrupted"),
      told("trying_alone r2 bo icu-1", "the worker was interrupted"),
      told("started r1 ann icu-1"),
      told("waiting r2 bo icu-1", busy),
      told("confirmed r1 ann icu-1"),
      told("started r2 bo icu-1"),
      told("confirmed r2 bo icu-1"),
      told("started r3 cy icu-1"),
      told("confirmed r3 cy icu-1"),
    ])
  })
}

test "after a signal, the remaining tries are made in the next run, ahead of older work" {
  in_hospital(() => {
    process = start_bad_batch()
    (delay, last, earlier_tries) = each(
      (4s, "c trying_alone", "a started, a undone, "),
      (9500ms, "a started", "a started, a undone, "),
      (12s, "a undone", ""),
    )

    wait(delay)
    process.signal(:term)
    expect process.wait_for_exit(1m) == 1 and story(process.stdout()).ends_with(last)
    expect process.stdout().contains(told("waiting c ann icu-1", "the worker is stopping"))

    expect story(run_command(usual).stdout) == "{earlier_tries}b started, b confirmed, {last_try}"
  })
}

test "a crash or a repair ends only the try that was applied, and the rest are still made" {
  in_hospital(() => {
    _process = start_bad_batch()
    (delay, input, expected) = each(
      (18500ms, "", "b started, b confirmed"),
      (21s, "", "b undone"),
      (21s, say("repaired icu-1"), "b abandoned, icu-1 switch_up, line noted"),
    )

    wait(delay)
    main_host().power_loss()
    expect story(run_command(usual, input: input).stdout) == "{expected}, {last_try}"
  })
}

test "whatever fails, a request is applied at most twice, and its one result is true" {
  in_hospital(() => {
    input = ask("a ann icu-1", jumbo) + ask("b ann icu-1", bad_vlan) + ask("c ann icu-1", qos)
    first = simulate(() => run_command(usual, input: input))
    second = run_command("{usual} --retry 1ms")
    expect second.exit_code == 0

    // After a crash, the same notice may be printed twice.
    lines = Set.of(first.stdout.lines() + second.stdout.lines())
    notices = lines.map(line => json.decode<Notice>(line))
    switch = Hardware.switch("icu-1")
    expect switch.running == switch.saved
    for (id, key, value) in [("a", "mtu", "9000"), ("b", "vlan", "666"), ("c", "qos", "on")] {
      events = notices.filter(notice => notice.id == id).map(notice => notice.event)
      results = events.filter(event => event is not (:waiting | :started | :trying_alone))
      expect results.size == if events.is_empty() { 0 } else { 1 }
      expect (switch.saved.get(key) == value) == results.has(:confirmed)
      expect Hardware.applied().count(edits => edits.get(key) == some(some(value))) <= 2
    }
  })
}
