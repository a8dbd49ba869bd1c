// A driver that hangs, prints nonsense or can't be started.
import exec
import json
import system
import server/scenarios { run_command }
import ../config { Edits }
import ../main { Hardware, Rack, expect_run, in_hospital, story, usual }
import ./lines { ask, at_limit, jumbo, told }

with scenarios, Hardware = Rack {}

test "a switch that hangs is counted as down, and holds up only its partner" {
  in_hospital(() => {
    input = ask("a ann icu-1", `{"vlan":"999"}`) + ask("b ann icu-2") + ask("c ann office-1")
    ran = run_command(usual, input: input)
    expect story(ran.stdout)
      == "a started, c started, c confirmed, a rollback_unconfirmed, icu-1 switch_down"
    expect ran.exit_code == 1 and ran.stdout.contains("no working path would be left to icu")
  })
}

test "a read that prints nonsense isn't taken for a switch with no settings" {
  in_hospital(() => {
    ran = run_command(usual, input: ask("a ann icu-1", `{"vlan":"777"}`))
    expect story(ran.stdout) == "a started, a rollback_unconfirmed, icu-1 switch_down"
    expect ran.stdout.contains("the driver didn't print a JSON object of strings")
  })
}

test "a side effect undoes a batch, and a read that times out fails one" {
  in_hospital(() => {
    expect Hardware.answer("office-1", :apply(json.decode<Edits>(`{"vlan":"888"}`))) == :done
    input = [ask("r1 ann icu-1", `{"vlan":"555"}`), ask("r2 bo office-1", jumbo)]
    output = [
      told("started r1 ann icu-1"),
      told("waiting r2 bo office-1", at_limit),
      told("undone r1 ann icu-1", "settings read back wrong: surprise"),
      told("started r2 bo office-1"),
      told("failed r2 bo office-1", "read failed: timed out"),
    ]

    expect_run(input, 0, output, " --jobs 1 --timeout 2s")
  })
}

test "a missing driver stops the worker, and fails no request" {
  in_hospital(() => {
    Exec.register("typo", exec.Script { runnable: false })
    ran = run_command(usual.replace("--driver driver", "--driver typo"), input: ask("a ann icu-1"))
    expect ran.exit_code == 3
      and ran.stderr == "changeq: the driver is missing, or isn't a program\n"
    expect ran.stdout
      == told("started a ann icu-1") + told("waiting a ann icu-1", "the worker is stopping")
    expect story(run_command(usual).stdout) == "a started, a confirmed"
  })
}

test "whatever keeps the driver from starting, no request or switch is blamed" {
  in_hospital(() => {
    Exec.spawn.answer_next(:failed(each(system.FsError.all)))
    ran = run_command(usual, input: ask("a ann icu-1"))
    expect ran.exit_code == 3 and story(ran.stdout) == "a started"
    expect story(run_command(usual).stdout) == "a started, a confirmed"
  })
}
