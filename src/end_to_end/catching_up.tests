// Input that's waiting counts before the worker starts or applies a batch.
import exec
import server/scenarios { run_command, set_disk_fault, start_command, wait }
import ../main { Hardware, Rack, in_hospital, no_gathering, story, usual }
import ./lines { approve, ask, backlog, bad_vlan, propose, say }

with scenarios, Hardware = Rack {}

type Tenths = Int where 0 <= it <= 40

// Lines that have no effect. A read of the input takes only a few of them.
fn padding(kilobytes: Int) -> Text { "{" ".repeat(9999)}\n".repeat(kilobytes / 10) }

test "a new run starts no saved work before it has read the input that's there" {
  in_hospital(() => {
    Exec.register("typo", exec.Script { runnable: false })
    input = approve("icu", 1h) + say("link_down icu-south") + ask("a ann icu-1")
    broken = usual.replace("--driver driver", "--driver typo")
    expect run_command(broken, input: input).exit_code == 3
    wait(1m)

    (objection, expected) = each(
      (say("withdraw a"), "a withdrawn, line noted"),
      (say("revoke_windows icu"), "line noted"),
      (ask("b bo icu-1", `{"vlan":null}`), "a flagged, b flagged"),
    )

    (ending, is_closed) = each(("\n", false), ("\n", true), ("", true))
    process = start_command(usual)
    process.type_text(backlog(each(0, 70, 200)) + objection.trim_end() + ending)
    if is_closed { process.close_input() }
    wait(10s)
    expect story(process.stdout()) == expected
  })
}

test "any message that's waiting counts before a batch starts" (kilobytes: u8) {
  in_hospital(() => {
    (objection, expected) = each(
      (say("link_down icu-south"), "line noted"),
      (say("withdraw a"), "a withdrawn, line noted"),
      (ask("b ann icu-1", `{"vlan":null}`), "a flagged, b flagged"),
    )

    process = start_command(no_gathering)
    wait(2s)
    process.type_text(ask("a ann icu-1") + padding(70 + Int(kilobytes)) + objection)
    wait(10s)
    expect story(process.stdout()) == expected
  })
}

// The slow disk stands for a long queue, which leaves time between a decision and its call.
test "whenever bad news arrives, and behind whatever, no batch that it forbids is then applied" (
  delay: Tenths,
  kilobytes: u8,
) {
  in_hospital(() => {
    (switch, news) =
      each(("icu-1", say("link_down icu-south")), ("lab-1", say("revoke_windows lab")))

    process = start_command(no_gathering)
    process.type_text(approve("lab", 1h))
    wait(2s)
    set_disk_fault(:slow(200ms))
    process.type_text(each(ask("a ann {switch}"), propose("p ann", [switch])))
    chatter = each("", say("link_up office"))
    for _ in 0..delay {
      wait(100ms)
      process.type_text(chatter)
    }

    wait(50ms)
    is_too_late = Hardware.has_run("apply {switch}")
    process.type_text(padding(kilobytes) + news)
    wait(20s)
    expect Hardware.has_run("apply {switch}") == is_too_late
    expect Hardware.switch(switch).saved["vlan"] == if is_too_late { "20" } else { "10" }
  })
}

test "a change that has been applied, and its rollback, don't wait for input" {
  in_hospital(() => {
    (edits, calls_left, result) = each((`{"vlan":"20"}`, 4, "confirmed"), (bad_vlan, 8, "undone"))
    process = start_command(no_gathering)
    wait(2s)
    process.type_text(ask("a ann icu-1", edits))
    wait(1100ms)
    expect Hardware.has_run("apply icu-1")

    for _ in 0..calls_left * 20 + 2 {
      process.type_text(padding(10))
      wait(50ms)
    }

    expect story(process.stdout()) == "a started, a {result}"
  })
}
