// Failed links and windows, and the changes that they stop or allow.
import json
import server/scenarios { move_clock, run_command, start_command, wait, write_file }
import ../main { Hardware, Rack, expect_run, expect_run_with_false, in_hospital, story, usual }
import ../samples { FakeSwitch, hospital_file }
import ./lines { approve, ask, icu_at_risk, jumbo, say, told, window }
import ./saved_states { with_checksum }

with scenarios, Hardware = Rack {}

test "a link that fails while a switch is being read keeps its batch from being applied" {
  in_hospital(() => {
    process = start_command(usual)
    process.type_text(ask("a ann icu-1"))
    wait(2700ms)
    process.type_text(say("link_down icu-south").trim_end())
    process.close_input()
    expect process.wait_for_exit(1m) == 1
    expect story(process.stdout()) == "a started, line noted"
    expect Hardware.switch("icu-1") == FakeSwitch {}
  })
}

test "while the lab is cut off, each requester is told that, and then any reason of their own" {
  in_hospital(() => {
    cause = "nothing can start while there's no working path or window for lab"
    outage = [
      say("link_down lab-north"),
      say("link_down lab-south"),
      say("link_down icu-south"),
      ask("r4 di office-1", `{"vlan":"40"}`),
      ask("r1 ann icu-1"),
    ]

    expect_run_with_false(outage, 1, [
      told("noted 1"),
      told("noted 2"),
      told("noted 3"),
      told("waiting r4 di office-1", cause),
      told("waiting r1 ann icu-1", cause),
    ])

    approval = [say("withdraw r4"), window("lab 2020-01-01T00:00:00Z 2099-01-01T00:00:00Z")]
    expect_run_with_false(approval, 1, [
      told("withdrawn r4 di office-1"),
      told("noted 1"),
      told("noted 2"),
      told("waiting r1 ann icu-1", icu_at_risk),
    ])
  })
}

test "a failed link isn't forgotten when the network file renames it" {
  in_hospital(() => {
    expect run_command(usual, input: ask("a ann icu-1") + say("link_down icu-south")).exit_code == 1
    write_file("net.json", hospital_file.replace("icu-south", "icu-east"))
    blocked = run_command(usual, input: ask("b ann office-1"))
    expect story(blocked.stdout) == "" and blocked.stdout.contains("icu-south")

    ran = run_command(usual, input: say("link_down icu-east") + say("link_up icu-south"))
    expect story(ran.stdout) == "line noted, line noted, b started, b confirmed"
    expect Hardware.switch("icu-1") == FakeSwitch {}
  })
}

test "a window needs room for ten calls that each run to the time limit" {
  in_hospital(() => {
    (options, needed) = each(("", 320s), (" --timeout 1m", 620s))
    (spare, expected) = each((-1s, "line refused"), (3s, "line noted, a started, a confirmed"))
    ran = run_command(usual + options, input: approve("lab", needed + spare) + ask("a ann lab-1"))
    expect story(ran.stdout) == expected
  })
}

test "a window is refused if it's over or too short, unless it has some other fault" {
  in_hospital(() => {
    move_clock(json.decode<Moment>(`"2027-01-08T06:00:00Z"`) - Clock.now())
    input = [
      window("lab 2026-02-01T02:00:00Z 2026-02-01T04:00:00Z"),
      window("lab 2099-02-01T02:00:00Z 2099-02-01T02:05:20Z"),
      window("lab 2099-02-01T02:00:00Z 2099-02-01T02:05:21Z"),
      window("cafe 2026-02-01T02:00:00Z 2026-02-01T04:00:00Z"),
    ]

    expect_run_with_false(input, 0, [
      told("refused 1", "that window leaves too little time for a change"),
      told("refused 2", "that window leaves too little time for a change"),
      told("noted 3"),
      told("refused 4", "there's no such critical area"),
    ])
  })
}

test "a window lets an area's only switch change, until it's revoked" {
  in_hospital(() => {
    approval = window("lab 2020-01-01T00:00:00Z 2099-01-01T00:00:00Z")
    expect_run([approval, ask("r1 ann lab-1", jumbo)], 0, [
      told("noted 1"),
      told("started r1 ann lab-1"),
      told("confirmed r1 ann lab-1"),
    ])

    input = [
      say("revoke_windows lab"),
      ask("r2 bo lab-1"),
      say("withdraw r1"),
      say("link_down lab"),
    ]
    expect_run(input, 1, [
      told("noted 1"),
      told("refused 3 r1", "no unfinished request has that id"),
      told("refused 4", "there's no such link"),
      told("waiting r2 bo lab-1", "no working path would be left to lab"),
    ])
  })
}

test "a failed link that the network file doesn't list stops every change, and says what to send" {
  in_hospital(() => {
    write_file("state/state.json", with_checksum(`{"failed_links":["icu-east"]}`))
    advice = "the failed link icu-east is no longer in the network file, so send link_down for its "
      + "new name, if it has one, and then link_up for icu-east"
    expect_run([ask("r1 ann office-1", jumbo)], 1, [told("waiting r1 ann office-1", advice)])

    expect_run(
      [say("link_down icu-south"), say("link_up icu-east"), ask("r2 bo icu-1", jumbo)],
      1,
      [
        told("noted 1"),
        told("noted 2"),
        told("started r1 ann office-1"),
        told("waiting r2 bo icu-1", icu_at_risk),
        told("confirmed r1 ann office-1"),
      ],
    )
  })
}
