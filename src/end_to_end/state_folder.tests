// A state folder that's full, in use, damaged or replaced.
import io
import json
import sim
import server/scenarios {
  CommandResult, main_host, read_file, read_file_bytes, run_command, set_disk_fault, start_command,
  wait, write_file,
}
import ../main { Hardware, Rack, expect_run, in_hospital, no_gathering, story, usual }
import ../samples { FakeSwitch, hospital_file }
import ./lines { ask, icu_at_risk, propose, say, told }
import ./saved_states { ticket_r1, with_checksum }

with scenarios, Hardware = Rack {}

const last_operation = 200

const advice = "check the switches for unconfirmed changes, remove the folder, "
  + "and send the failed links again before any request"

// Puts another worker's folder in the place of this one's, and returns its state.
fn replace_folder(is_moved: Bool) -> Text {
  main_host().run_function(() => {
    if is_moved { io.rename("state", "moved") } else { io.remove_tree("state") }
  })

  theirs = with_checksum(`{"failed_links":["icu-south"]}`)
  write_file("state/state.json", theirs)
  theirs
}

test "a batch isn't applied unless the previous settings have been saved" {
  in_hospital(() => {
    process = start_command(usual)
    process.type_text(ask("a ann icu-1"))
    wait(2700ms)
    expect story(process.stdout()) == "a started"
    set_disk_fault(:full)
    expect process.wait_for_exit(1m) == 3
    expect Hardware.switch("icu-1") == FakeSwitch {}

    set_disk_fault(:ok)
    expect story(run_command(usual).stdout) == "a started, a confirmed"
  })
}

test "a second worker is refused, and so is a state that's damaged or for another network" {
  in_hospital(() => {
    process = start_command(usual)
    process.type_text(ask("a ann lab-1"))
    wait(5s)
    expect run_command(usual) == CommandResult {
      exit_code: 2,
      stderr: "changeq: another worker is using the state folder\n",
    }

    main_host().kill()
    write_file("net.json", hospital_file.replace("lab-1", "lab-2"))
    expect run_command(usual).stderr.contains("unfinished work on")
    write_file("state/state.json", `{"waiting":[`)
    expect run_command(usual).exit_code == 2
  })
}

test "removing a running worker's lock file doesn't let a second one in" {
  in_hospital(() => {
    start_command(usual).type_text(ask("a ann icu-1"))
    wait(2700ms)
    main_host().edit_disk(disk => { expect disk.files.swap_remove("state/lock") is not none })

    expect run_command(usual, input: ask("b ann icu-2")) == CommandResult {
      exit_code: 2,
      stderr: "changeq: another worker is using the state folder\n",
    }
  })
}

test "a saved state that has lost a part is refused, and left as it is" {
  in_hospital(() => {
    expect run_command(usual, input: say("link_down icu-south")).exit_code == 0
    saved = read_file("state/state.json") else panic("the state was saved")
    damaged = each(`{}`, saved.replace(`"icu-south"`, ""))
    write_file("state/state.json", damaged)

    ran = run_command(usual, input: ask("a ann icu-1"))
    expect ran.exit_code == 2 and ran.stderr.starts_with("changeq: the saved state is damaged")
    expect Hardware.switch("icu-1") == FakeSwitch {} and read_file("state/state.json") == damaged
  })
}

test "a state without a checksum is refused, since it may have lost a failed link" {
  in_hospital(() => {
    unchecked =
      `{"waiting":[],"next_number":0,"jobs":{},"failed_links":[],"windows":[],"outbox":[]}`
    write_file("state/state.json", unchecked)

    ran = run_command(usual, input: each("", ask("a ann icu-1")))
    expect ran.exit_code == 2 and ran.stdout == ""
    expect Hardware.switch("icu-1") == FakeSwitch {} and read_file("state/state.json") == unchecked
  })
}

test "the refusal of a damaged or missing state names its file, and says what to do" {
  in_hospital(() => {
    write_file("state/lock", "")
    (contents, fault): (Str?, Str) =
      each((`{}`, "has no checksum that can be read"), (none, "is missing"))
    if contents is some(text) { write_file("state/state.json", text) }

    expect run_command(usual) == CommandResult {
      exit_code: 2,
      stderr: "changeq: the saved state is damaged: state/state.json {fault}. To start afresh, {advice}\n",
    }

    expect read_file("state/state.json") == contents
  })
}

test "however a state is damaged, it's left alone and refused in plain words" (
  at: u8,
  junk: List<u8>,
  name: Text,
) {
  whole = with_checksum(`{"failed_links":["icu-south"],"windows":[]}`)
  cut = at % whole.size
  owes_a_result = `{"jobs":{"icu-1":{"seniority":0,"tickets":[`
    + ticket_r1
    + `],"change":{"down":{"cause":"","problem":"","since":"2027-01-08T06:00:00.000Z"}}}}}`
  damaged: List<u8> = each(
    junk,
    concat([whole[..cut]]),
    concat([whole[..cut], "#", junk, whole[cut + 1..]]),
    concat([with_checksum("\{\"waiting\":{json.encode(name)}}")]),
    concat([with_checksum(owes_a_result)]),
  )

  in_hospital(() => {
    write_file("state/state.json", damaged)
    ran = run_command(usual, input: ask("a ann icu-2"))
    expect ran.exit_code == 2 and ran.stdout == "" and ran.stderr.lines().size == 1
    expect ran.stderr.contains(" state/state.json ") and ran.stderr.ends_with(" {advice}\n")
    expect not (ran.stderr.has('\\') or ran.stderr.has('"'))
    expect read_file_bytes("state/state.json") == damaged
  })
}

test "a folder that has lost one of its files doesn't forget a failed link" {
  in_hospital(() => {
    expect run_command(usual, input: say("link_down icu-south")).exit_code == 0
    (lost, exit_code) = each(("state/state.json", 2), ("state/lock", 1))
    main_host().edit_disk(disk => { expect disk.files.swap_remove(lost) is not none })

    expect run_command(usual, input: ask("a ann icu-1")).exit_code == exit_code
    expect Hardware.switch("icu-1") == FakeSwitch {}
  })
}

test "whenever its folder is replaced, a worker leaves the new one alone, and only finishes up" {
  in_hospital(() => {
    process = start_command(no_gathering)
    wait(2s)
    (operation, is_moved) = (each(1..=last_operation), each(false, true))
    (exit_code, replacement) = sim.pause_at_file_operation(
      operation,
      1s,
      () => {
        process.type_text(ask("a ann icu-1"))
        wait(10s)
        process.close_input()
        process.wait_for_exit(1m)
      },
      _ => (replace_folder(is_moved), process.stdout(), Hardware.has_run("apply icu-1")),
    )

    (theirs, printed, was_applied) = replacement else return
    expect operation < last_operation  // So no operation was left out.
    expect main_host().run_function(() => io.list_names("state")) == ["state.json"]
    expect read_file("state/state.json") == theirs
    expect exit_code == 3 and process.stderr().contains("replaced") and process.stdout() == printed
    switch = Hardware.switch("icu-1")
    expect switch.running == switch.saved and (switch != FakeSwitch {}) == was_applied
  })
}

test "the next run goes by the new folder, and finds what the old worker had applied" {
  in_hospital(() => {
    (delay, is_moved, vlan) = each((500ms, false, "10"), (3500ms, true, "20"))
    process = start_command(no_gathering)
    process.type_text(ask("r1 ann office-1"))
    process.close_input()
    wait(delay)
    _ = replace_folder(is_moved)
    expect process.wait_for_exit(1m) == 3 and story(process.stdout()) == "r1 started"
    expect process.stderr()
      == "changeq: can't save the state: the state folder has been removed or replaced\n"

    input = [propose("p1 ed", [`office-1 {"vlan":"30"}`]), ask("r2 bo icu-1", `{"vlan":"30"}`)]
    expect_run(input, 1, [
      told("started p1 ed office-1"),
      told("waiting r2 bo icu-1", icu_at_risk),
      told("step_confirmed p1 ed office-1"),
      told("confirmed p1 ed", backout: ["office-1 \{\"vlan\":\"{vlan}\"}"]),
    ])
  })
}

test "a replaced folder is reported even after other trouble" {
  in_hospital(() => {
    process = start_command(no_gathering)
    process.type_text(ask("a ann icu-1"))
    wait(3s)
    process.close_output()
    process.type_text(ask("b ann office-1"))
    wait(1s)
    _ = replace_folder(false)
    expect process.wait_for_exit(1m) == 3
    expect process.stderr().lines() is [first, second]
      and first.contains("can't print")
      and second.contains("replaced")
  })
}
