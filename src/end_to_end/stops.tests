// Signals, power cuts and lost output, and what the next run then does.
import json
import server/scenarios { main_host, run_command, start_command, wait, write_file }
import ../config { Edits }
import ../main { Hardware, Rack, expect_run, in_hospital, story, usual }
import ../samples { FakeSwitch }
import ./lines { ask, propose, say, told }
import ./saved_states { icu_is_down }

with scenarios, Hardware = Rack {}

test "at a signal, a running change ends and the rest wait for the next run" {
  in_hospital(() => {
    process = start_command(usual)
    process.type_text(ask("a ann icu-1") + ask("b ann icu-2"))
    wait(5s)
    process.signal(each(:term, :int, :hup))
    expect process.wait_for_exit(1m) == 1
    expect story(process.stdout()) == "a started, a confirmed"
    expect process.stdout().contains("the worker is stopping")

    expect story(run_command(usual).stdout) == "b started, b confirmed"
  })
}

test "a link failure that a stopping worker has read isn't lost" {
  in_hospital(() => {
    process = start_command(usual)
    process.type_text(say("link_down icu-south").trim_end())
    wait(2s)
    process.signal(:term)
    expect process.wait_for_exit(1m) == 0 and story(process.stdout()) == "line noted"

    expect run_command(usual, input: ask("a ann icu-1")).exit_code == 1
  })
}

test "a flow of messages doesn't keep a worker from stopping" {
  in_hospital(() => {
    process = start_command(usual)
    wait(2s)
    for sent in 0..100 {
      if sent == 10 { process.signal(:term) }
      if process.exit_code() is not none { break }
      process.type_text(say("link_down office"))
      wait(5ms)
    }

    expect process.exit_code() == 0
  })
}

test "when nobody reads the output, the running change ends and no other starts" {
  in_hospital(() => {
    process = start_command(usual)
    process.type_text(ask("a ann icu-1"))
    wait(4s)
    process.close_output()
    process.type_text(ask("b ann office-1"))
    expect process.wait_for_exit(1m) == 3
    expect Hardware.switch("icu-1").saved["vlan"] == "20"
    expect Hardware.switch("office-1") == FakeSwitch {}
  })
}

test "waiting requests, failed links and switches that are down outlast a restart" {
  in_hospital(() => {
    input = ask("a ann icu-1", `{"vlan":"999"}`) + say("link_down lab-south")
    expect run_command(usual, input: input).exit_code == 1

    blocked = run_command(usual, input: ask("b ann icu-2") + ask("c ann theatre-1"))
    expect blocked.exit_code == 1 and story(blocked.stdout) == ""

    freed = run_command(usual, input: say("link_up lab-south"))
    expect story(freed.stdout) == "line noted, c started, c confirmed"
    expect freed.stdout.contains("no working path would be left to icu")
  })
}

test "a change that a power cut interrupts is undone before its partner starts" {
  in_hospital(() => {
    start_command(usual).type_text(ask("a ann icu-1") + ask("b ann icu-2"))
    wait(5s)
    expect Hardware.switch("icu-1").running["vlan"] == "20"
    main_host().power_loss()

    expect story(run_command(usual).stdout) == "a undone, b started, b confirmed"
    expect Hardware.switch("icu-1") == FakeSwitch {}
  })
}

test "a new run retries a rollback that's overdue, and then starts the work that waited for it" {
  in_hospital(() => {
    write_file("state/state.json", icu_is_down)
    expect Hardware.answer("icu-1", :apply(json.decode<Edits>(`{"qos":"on","vlan":"666"}`)))
      == :done
    expect_run([propose("p1 ed", [`icu-1 {"qos":"off","vlan":"30"}`])], 0, [
      told("waiting p1 ed icu-1", "the switch is counted as down"),
      told("switch_up icu-1"),
      told("started p1 ed icu-1"),
      told("step_confirmed p1 ed icu-1"),
      told("confirmed p1 ed", backout: [`icu-1 {"qos":null,"vlan":"10"}`]),
    ])
  })
}
