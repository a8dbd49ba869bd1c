// A driver that hangs, prints nonsense or can't be started.
import exec
import system
import server/scenarios { run_command }
import ../main { Hardware, Rack, in_hospital, story, usual }
import ./lines { ask }

with scenarios, Hardware = Rack {}

test "a switch that hangs is counted as down, and holds up only its partner" {
  in_hospital(() => {
    input = ask("a ann icu-1", `{"vlan":"999"}`) + ask("b ann icu-2") + ask("c ann office-1")
    ran = run_command(usual, input: input)
    expect story(ran.stdout)
      == "a started, c started, c confirmed, a rollback_unconfirmed, icu-1 switch_down"
    expect ran.exit_code == 1 and ran.stdout.contains("no working path would be left to icu")
  })
}

test "a read that prints nonsense isn't taken for a switch with no settings" {
  in_hospital(() => {
    ran = run_command(usual, input: ask("a ann icu-1", `{"vlan":"777"}`))
    expect story(ran.stdout) == "a started, a rollback_unconfirmed, icu-1 switch_down"
    expect ran.stdout.contains("the driver didn't print a JSON object of strings")
  })
}

test "a missing driver stops the worker, and fails no request" {
  in_hospital(() => {
    Exec.register("typo", exec.Script { runnable: false })
    ran = run_command(usual.replace("--driver driver", "--driver typo"), input: ask("a ann icu-1"))
    expect ran.exit_code == 3
      and ran.stderr == "changeq: the driver is missing, or isn't a program\n"
    expect story(run_command(usual).stdout) == "a started, a confirmed"
  })
}

test "whatever keeps the driver from starting, no request or switch is blamed" {
  in_hospital(() => {
    Exec.spawn.answer_next(:failed(each(system.FsError.all)))
    ran = run_command(usual, input: ask("a ann icu-1"))
    expect ran.exit_code == 3 and story(ran.stdout) == "a started"
    expect story(run_command(usual).stdout) == "a started, a confirmed"
  })
}
