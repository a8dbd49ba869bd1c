// Plans, their holds and their backouts.
import json
import server/scenarios { run_command, start_command, wait }
import ../config { Edits }
import ../main { Hardware, Rack, expect_run, in_hospital, story, usual }
import ../protocol { Notice }
import ../samples { FakeSwitch }
import ./lines { ask, icu_at_risk, jumbo, no_ping, propose, say, told }

with scenarios, Hardware = Rack {}

const icu_qos = `icu-1 {"qos":"on","vlan":"20"}`
const held_by_p1 = "the switch is held by plan p1"

fn stuck_on_icu(plan: Str) -> List<Text> {
  [
    told("started {plan} icu-1"),
    told("step_confirmed {plan} icu-1"),
    told("started {plan} icu-2"),
    told("step_failed {plan} icu-2", "read failed: no answer"),
    told("switch_down icu-2", "test failed: no answer"),
    told("waiting {plan} icu-1", icu_at_risk),
  ]
}

test "a plan's steps run in order, and its result lists their backouts" {
  in_hospital(() => {
    backout = [`icu-2 {"mtu":"1500"}`, `icu-1 {"qos":null,"vlan":"10"}`, `core-1 {"vlan":"10"}`]
    expect_run([propose("p1 ann", ["core-1", icu_qos, `icu-2 {"mtu":null}`])], 0, [
      told("started p1 ann core-1"),
      told("step_confirmed p1 ann core-1"),
      told("started p1 ann icu-1"),
      told("step_confirmed p1 ann icu-1"),
      told("started p1 ann icu-2"),
      told("step_confirmed p1 ann icu-2"),
      told("confirmed p1 ann", backout: backout),
    ])

    expect run_command(usual, input: propose("p1 ann", backout)).exit_code == 0
    for name in ["core-1", "icu-1", "icu-2"] { expect Hardware.switch(name) == FakeSwitch {} }
  })
}

test "a plan is refused whole, waits for all its steps, and contradicts as a request does" {
  in_hospital(() => {
    input = [
      propose("p0 ann", []),
      propose("p0 ann", ["icu-1", icu_qos]),
      propose("p0 ann", ["icu-1", "ward-9"]),
      propose("p1 ann", ["icu-1", "lab-1", "office-1"]),
      ask("p1 cy icu-2"),
      ask("r1 cy office-1", jumbo),
      propose("p2 bo", [`lab-1 {"qos":"on"}`, `theatre-2 {"vlan":"30"}`]),
      ask("r2 cy theatre-2", `{"vlan":"40"}`),
      propose("p3 bo", [`core-2 {"qos":"on"}`]),
      say("withdraw p3"),
    ]

    bad_steps = "a plan needs at least one step, and can name a switch only once"
    dispute = "wants a different vlan, so one has to be withdrawn"
    expect_run(input, 1, [
      told("refused 1 p0 ann", bad_steps),
      told("refused 2 p0 ann", bad_steps),
      told("refused 3 p0 ann", "there's no such switch"),
      told("refused 5 p1 cy", "an unfinished request has that id"),
      told("withdrawn p3 bo"),
      told("noted 10"),
      told("started r1 cy office-1"),
      told("waiting p1 ann lab-1", "no working path would be left to lab"),
      told("flagged p2 bo theatre-2", "r2 from cy {dispute}"),
      told("flagged r2 cy theatre-2", "p2 from bo {dispute}"),
      told("confirmed r1 cy office-1"),
    ])
  })
}

test "a plan doesn't wait to gather, and an older request that does is told that it's held" {
  in_hospital(() => {
    process = start_command(usual)
    process.type_text(ask("a ann icu-1") + propose("p1 bo", ["core-1", "icu-1"]))
    wait(1500ms)
    expect process.stdout()
      == told("started p1 bo core-1") + told("waiting a ann icu-1", held_by_p1)
  })
}

test "a plan holds all its switches until it has been backed out" {
  in_hospital(() => {
    input = [
      propose("p1 ann", ["core-1", icu_qos, `icu-2 {"vlan":"666"}`]),
      propose("p2 bo", ["core-1", icu_qos]),
      ask("r1 cy icu-2", jumbo),
    ]

    backout = [`icu-1 {"qos":null,"vlan":"10"}`, `core-1 {"vlan":"10"}`]
    expect_run(input, 0, [
      told("started p1 ann core-1"),
      told("waiting p2 bo core-1", held_by_p1),
      told("waiting r1 cy icu-2", held_by_p1),
      told("step_confirmed p1 ann core-1"),
      told("started p1 ann icu-1"),
      told("step_confirmed p1 ann icu-1"),
      told("started p1 ann icu-2"),
      told("step_failed p1 ann icu-2", no_ping),
      told("backing_out p1 ann icu-1"),
      told("backed_out p1 ann icu-1"),
      told("backing_out p1 ann core-1"),
      told("backed_out p1 ann core-1"),
      told("undone p1 ann", "icu-2: test failed: no ping"),
      told("started p2 bo core-1"),
      told("waiting r1 cy icu-2", icu_at_risk),
      told("step_confirmed p2 bo core-1"),
      told("started p2 bo icu-1"),
      told("step_confirmed p2 bo icu-1"),
      told("confirmed p2 bo", backout: backout),
      told("started r1 cy icu-2"),
      told("confirmed r1 cy icu-2"),
    ])
  })
}

test "a step whose rollback is unconfirmed leaves the plan incomplete" {
  in_hospital(() => {
    Hardware.jam("office-1", :test)
    why = "test failed: no answer; then, in the rollback, test failed: no answer"
    backout = [`office-1 {"qos":null,"vlan":"10"}`, `core-1 {"vlan":"10"}`]
    plan = propose("p1 ann", ["core-1", `office-1 {"qos":"on","vlan":"20"}`, "icu-1"])
    expect_run([plan], 1, [
      told("started p1 ann core-1"),
      told("step_confirmed p1 ann core-1"),
      told("started p1 ann office-1"),
      told("step_failed p1 ann office-1", why),
      told("incomplete p1 ann", "office-1: {why}", backout),
      told("switch_down office-1", "test failed: no answer"),
    ])
  })
}

test "a backout that fails its test is undone, and the earlier steps stay" {
  in_hospital(() => {
    expect Hardware.answer("core-1", :apply(json.decode<Edits>(`{"vlan":"666"}`))) == :done
    backout = [`core-1 {"vlan":"666"}`, `office-1 {"vlan":"10"}`]
    expect_run([propose("p1 ann", ["office-1", "core-1", `icu-1 {"vlan":"666"}`])], 0, [
      told("started p1 ann office-1"),
      told("step_confirmed p1 ann office-1"),
      told("started p1 ann core-1"),
      told("step_confirmed p1 ann core-1"),
      told("started p1 ann icu-1"),
      told("step_failed p1 ann icu-1", no_ping),
      told("backing_out p1 ann core-1"),
      told("step_failed p1 ann core-1", no_ping),
      told("incomplete p1 ann", "core-1: test failed: no ping", backout),
    ])

    for name in ["core-1", "office-1"] { expect Hardware.switch(name).saved["vlan"] == "20" }
  })
}

test "a backout waits until it's safe, from one run to the next, and can be withdrawn meanwhile" {
  in_hospital(() => {
    Hardware.jam("icu-2", :read)
    Hardware.jam("icu-2", :test)
    expect_run([propose("p1 ann", ["icu-1", "icu-2"])], 1, stuck_on_icu("p1 ann"))

    second = propose("p2 bo", [`icu-1 {"vlan":"30"}`, `icu-2 {"vlan":"30"}`])
    freed: List<Text> = [
      told("switch_up icu-2", "repaired by hand"),
      told("noted 1"),
      told("backing_out p1 ann icu-1"),
      told("waiting p2 bo icu-1", held_by_p1),
      told("backed_out p1 ann icu-1"),
      told("undone p1 ann", "icu-2: read failed: no answer"),
    ]

    expect_run([say("repaired icu-2"), second], 1, freed + stuck_on_icu("p2 bo"))
    expect_run([say("withdraw p2")], 1, [
      told("incomplete p2 bo", "withdrawn", [`icu-1 {"vlan":"10"}`]),
      told("noted 1"),
    ])
  })
}

test "after a signal, a plan goes on in the next run" {
  in_hospital(() => {
    process = start_command(usual)
    process.type_text(propose("p ann", ["core-1", "icu-1"]))
    wait(4s)
    process.signal(:term)
    expect process.wait_for_exit(1m) == 1
    expect story(process.stdout()) == "p started, p step_confirmed"
    expect process.stdout().contains(told("waiting p ann icu-1", "the worker is stopping"))

    expect story(run_command(usual).stdout) == "p started, p step_confirmed, p confirmed"
  })
}

test "whatever fails, an acknowledged plan gets one result, which is true of its switches" {
  in_hospital(() => {
    input = propose("p ann", ["icu-1", each("icu-2", `icu-2 {"vlan":"666"}`)])
    first = simulate(() => run_command(usual, input: input))
    second = run_command("{usual} --retry 1ms")
    expect second.exit_code == 0

    // After a crash, the same notice may be printed twice.
    lines = Set.of(first.stdout.lines() + second.stdout.lines())
    results = lines.map(line => json.decode<Notice>(line)).filter(notice => notice.switch is none)
    expect results.size == if lines.is_empty() { 0 } else { 1 }

    listed = results.flat_map(notice => notice.backout else []).map(step => step.switch)
    for name in ["icu-1", "icu-2"] {
      switch = Hardware.switch(name)
      expect switch.running == switch.saved
      if not listed.has(name) { expect switch == FakeSwitch {} }
      if results.any(notice => notice.event is :confirmed) { expect switch.saved["vlan"] == "20" }
    }
  })
}
