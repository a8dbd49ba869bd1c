// Switches that are put right by hand.
import json
import server/scenarios { main_host, run_command, start_command, wait }
import ../config { Edits }
import ../main { Hardware, Rack, expect_run_with_false, in_hospital, story, usual }
import ./lines { ask, backlog, say, told }
import ./saved_states { crash_in_batch_of_two, crash_with, ticket_r1 }

with scenarios, Hardware = Rack {}

const check_it = "the switch was repaired by hand, so check its settings"

test "a repair isn't overwritten because its message came behind a backlog" {
  in_hospital(() => {
    expect run_command(usual, input: ask("a ann icu-1", `{"vlan":"777"}`)).exit_code == 1
    expect Hardware.answer("icu-1", :apply(json.decode<Edits>(`{"vlan":"50"}`))) == :done
    expect Hardware.answer("icu-1", :confirm) == :done
    wait(5m)

    ran = run_command(usual, input: backlog(100) + say("repaired icu-1").trim_end())
    expect story(ran.stdout) == "icu-1 switch_up, line noted"
    expect Hardware.switch("icu-1").running["vlan"] == "50"
  })
}

test "a repair isn't overwritten by the recovery of a change that a crash interrupted" {
  in_hospital(() => {
    start_command(usual).type_text(ask("a ann icu-1"))
    wait(5s)
    expect Hardware.switch("icu-1").running["vlan"] == "20"
    main_host().kill()
    expect Hardware.answer("icu-1", :apply(json.decode<Edits>(`{"vlan":"50"}`))) == :done
    expect Hardware.answer("icu-1", :confirm) == :done

    process = start_command(usual)
    process.type_text(backlog(each(0, 100)) + say("repaired icu-1"))
    if each(true, false) { process.close_input() }
    wait(10m)
    expect Hardware.switch("icu-1").running["vlan"] == "50"
    expect story(process.stdout()) == "a abandoned, icu-1 switch_up, line noted"

    main_host().power_loss()
    expect story(run_command(usual).stdout) == ""
    expect Hardware.switch("icu-1").running["vlan"] == "50"
  })
}

test "a repair abandons each request of an interrupted change, once" {
  in_hospital(() => {
    crash_in_batch_of_two()
    expect_run_with_false([say("repaired icu-1")], 0, [
      told("abandoned r1 ann icu-1", check_it),
      told("abandoned r2 bo icu-1", check_it),
      told("switch_up icu-1", "repaired by hand"),
      told("noted 1"),
    ])

    expect_run_with_false([say("repaired icu-1")], 0, [
      told("refused 1", "that switch isn't counted as down"),
    ])
  })
}

test "a repair ends an interrupted rollback, and another switch is still recovered" {
  in_hospital(() => {
    crash_with(
      4195341432,
      `"icu-1":{"seniority":0,"tickets":[`
        + ticket_r1
        + `],"change":{"undoing":[{"target":{"mtu":"1500","vlan":"10"},"step":"verifying"},`
        + `"test failed: no ping"]}},`
        + `"theatre-1":{"seniority":1,"tickets":[{"number":1,"arrived":"2027-01-08T06:00:00.000Z",`
        + `"request":{"id":"r3","requester":"cy","switch":"theatre-1","settings":{"vlan":"30"}}}],`
        + `"change":{"trying":[{"mtu":"1500","vlan":"10"},`
        + `{"target":{"mtu":"1500","vlan":"30"},"step":"testing"}]}}`,
    )

    expect_run_with_false([say("repaired icu-1")], 1, [
      told("abandoned r1 ann icu-1", check_it),
      told("switch_up icu-1", "repaired by hand"),
      told("noted 1"),
      told(
        "rollback_unconfirmed r3 cy theatre-1",
        "the worker was interrupted; then, in the rollback, read failed: exit code 1",
      ),
      told("switch_down theatre-1", "read failed: exit code 1"),
    ])
  })
}

test "an interrupted retry can be repaired, and a batch that goes back in the queue can't" {
  in_hospital(() => {
    crash_with(
      2109550303,
      `"icu-1":{"seniority":0,"tickets":[],`
        + `"change":{"inspecting":[{"mtu":"1500","vlan":"10"},"test failed: no ping"]}},`
        + `"office-1":{"seniority":1,"tickets":[{"number":1,"arrived":"2027-01-08T06:00:00.000Z",`
        + `"request":{"id":"r4","requester":"di","switch":"office-1","settings":{"vlan":"40"}}}],`
        + `"change":{"reading":{"vlan":"40"}}}`,
    )

    input = [say("repaired icu-1"), say("repaired office-1"), say("withdraw r4")]

    expect_run_with_false(input, 0, [
      told("switch_up icu-1", "repaired by hand"),
      told("noted 1"),
      told("refused 2", "that switch isn't counted as down"),
      told("withdrawn r4 di office-1"),
      told("noted 3"),
    ])
  })
}
