// Requests, from their arrival to their result.
import json
import server/scenarios { run_command, start_command, wait }
import ../main { Hardware, Rack, expect_run, in_hospital, story, usual }
import ../protocol { Notice }
import ../samples { FakeSwitch }
import ./lines { ask, bad_vlan, icu_at_risk, jumbo, no_ping, told }

with scenarios, Hardware = Rack {}

test "a request's notices, in full" {
  in_hospital(() => {
    expect run_command(usual, input: ask("a ann icu-1", bad_vlan)).stdout
      .ends_with(told("started a ann icu-1") + told("undone a ann icu-1", no_ping))
    expect Hardware.switch("icu-1") == FakeSwitch {}
  })
}

test "requests are gathered as they arrive, and safe switches change at the same time" {
  in_hospital(() => {
    process = start_command(usual)
    process.type_text(ask("a ann icu-1") + ask("b ann icu-2"))
    wait(500ms)
    process.type_text(ask("c ann theatre-1") + ask("d ann icu-1", `{"mtu":null}`))
    wait(8s)
    expect story(process.stdout())
      == "a started, d started, c started, a confirmed, d confirmed, b started, c confirmed"

    process.close_input()
    expect process.wait_for_exit(1m) == 0
    expect Hardware.switch("icu-1").saved == Map.of_pairs([("vlan", "20")])
  })
}

test "a newer request gives way to one for a core switch, and each is told why it waits" {
  in_hospital(() => {
    input = ["r1 ann icu-2", "r2 bo core-1", "r3 cy theatre-2"].map(head => ask(head, jumbo))
    expect_run(input, 0, [
      told("started r1 ann icu-2"),
      told("waiting r2 bo core-1", icu_at_risk),
      told("waiting r3 cy theatre-2", "an older change to core-1 has to go first"),
      told("confirmed r1 ann icu-2"),
      told("started r2 bo core-1"),
      told("waiting r3 cy theatre-2", "no working path would be left to theatres, lab"),
      told("confirmed r2 bo core-1"),
      told("started r3 cy theatre-2"),
      told("confirmed r3 cy theatre-2"),
    ])
  })
}

test "whatever fails, each acknowledged request gets one result, which is true of its switch" {
  in_hospital(() => {
    input = ask("a ann icu-1", bad_vlan) + ask("b ann icu-2") + ask("c ann office-1")
    first = simulate(() => run_command(usual, input: input))
    second = run_command("{usual} --retry 1ms")
    expect second.exit_code == 0

    notices = (first.stdout.lines() + second.stdout.lines()).map(line => json.decode<Notice>(line))
    for name in ["icu-1", "icu-2", "office-1"] {
      events = Set.of(
        notices
          .filter(notice => notice.id is not none and notice.switch == name)
          .map(notice => notice.event)
      )
      results = events.filter(event => event is not (:waiting | :started))
      expect results.size == if events.is_empty() { 0 } else { 1 }

      switch = Hardware.switch(name)
      expect switch.running == switch.saved
      expect switch.saved["vlan"] == if results.has(:confirmed) { "20" } else { "10" }
    }
  })
}
