// These tests run the real main on a simulated machine, with a fake driver program.
import crc
import exec
import io
import json
import sim
import system
import tasks
import server/scenarios {
  CommandResult, HostProcess, main_host, move_clock, run_command, set_disk_fault, start_command,
  wait, write_file, read_file, read_file_bytes,
}
import ./change { Answer, Call }
import ./config { Edits }
import ./end_to_end/lines { approve, ask, bad_vlan, jumbo, propose, qos, say, told, window }
import ./protocol { Notice }
import ./samples { FakeSwitch, hospital_file }

shared port Hardware = Rack { answer, switch, jam, applied, note_run, has_run }

type Rack {
  switches: Map<Text, FakeSwitch> = Map(),
  jammed: List<(Text, Call)> = [],
  sent: List<Edits> = [],
  runs: Set<Text> = Set(),
}

fn Rack.applied(self) -> List<Edits> { @sent }

// Notes that the driver has been started with these arguments, even if it has yet to answer.
fn Rack.note_run(edit self, arguments: Str) { @runs.add(arguments) }

fn Rack.has_run(self, arguments: Str) -> Bool { @runs.has(arguments) }

fn Rack.switch(self, name: Str) -> FakeSwitch { @switches.get(name) else FakeSwitch {} }

// Makes this call fail from now on.
fn Rack.jam(edit self, name: Str, call: Call) { @jammed.push((name, call)) }

// A switch on VLAN 666 fails its test.
fn Rack.answer(edit self, name: Str, call: Call) -> Answer {
  if @jammed.has((name, call)) { return :failed("no answer") }
  if call is :test and @switch(name).running.get("vlan") == "666" { return :failed("no ping") }
  if call is :apply(edits) { @sent.push(edits) }
  answer = @switches.get_or_insert(name, FakeSwitch {}).answer(call)

  // The ICU never has provisional settings on both of its switches.
  expect ["icu-1", "icu-2"].any(icu => @switch(icu).running == @switch(icu).saved)
  answer
}

// Each call takes a second, but a switch on VLAN 999 hangs. One on VLAN 777 reads back as nonsense.
fn fake_driver() -> u8 {
  [verb, name] = Env.args() else panic("a driver gets two arguments")
  Hardware.note_run("{verb} {name}")
  call: Call = match "{verb}" {
    "read" => :read
    "apply" => :apply(json.decode<Edits>(io.read_stdin()) catch _ { return 1 })
    "test" => :test
    "confirm" => :confirm
    else => panic("an unknown verb")
  }

  hangs = Hardware.switch(name).running.get("vlan") == "999"
  if tasks.sleep(if hangs { 24h } else { 1s }) is not :woke { return 1 }
  match Hardware.answer(name, call) {
    :settings(found) if found.get("vlan") == "777" => Console.print("login:")
    :settings(found) => Console.print(json.encode(found))
    :done => {}
    :failed(problem) => {
      io.print_error(problem)
      return 1
    }
  }

  0
}

with scenarios, Hardware = Rack {}

const usual = "--network net.json --driver driver --state state"

fn in_hospital(scene: fn()) {
  scenarios.run(
    main,
    autostart: false,
    files: [("net.json", hospital_file)],
    other_programs: _ => fake_driver(),
    scene,
  )
}

// The notices in short, without those that give a reason for waiting.
fn story(output: Str) -> Text {
  notices = output.lines().map(line => json.decode<Notice>(line))
  notices
    .filter(notice => notice.event is not :waiting)
    .map(notice => "{notice.id else notice.switch else "line"} {notice.event.name}")
    .join(", ")
}

test "a request's notices, in full" {
  in_hospital(() => {
    expect run_command(usual, input: ask("a ann icu-1", bad_vlan)).stdout
      .ends_with(told("started a ann icu-1") + told("undone a ann icu-1", no_ping))
    expect Hardware.switch("icu-1") == FakeSwitch {}
  })
}

test "requests are gathered as they arrive, and safe switches change at the same time" {
  in_hospital(() => {
    process = start_command(usual)
    process.type_text(ask("a ann icu-1") + ask("b ann icu-2"))
    wait(500ms)
    process.type_text(ask("c ann theatre-1") + ask("d ann icu-1", `{"mtu":null}`))
    wait(8s)
    expect story(process.stdout())
      == "a started, d started, c started, a confirmed, d confirmed, b started, c confirmed"

    process.close_input()
    expect process.wait_for_exit(1m) == 0
    expect Hardware.switch("icu-1").saved == Map.of_pairs([("vlan", "20")])
  })
}

test "a switch that hangs is counted as down, and holds up only its partner" {
  in_hospital(() => {
    input = ask("a ann icu-1", `{"vlan":"999"}`) + ask("b ann icu-2") + ask("c ann office-1")
    ran = run_command(usual, input: input)
    expect story(ran.stdout)
      == "a started, c started, c confirmed, a rollback_unconfirmed, icu-1 switch_down"
    expect ran.exit_code == 1 and ran.stdout.contains("no working path would be left to icu")
  })
}

test "each kind of message is understood, and a bad line is refused by itself" {
  lines = [
    `{"type":"link_down","link":"icu-south"}`,
    `{"type":"link_up","link":"office"}`,
    `{"type":"revoke_windows","area":"lab"}`,
    `{"type":"window","area":"lab","from":"2027-01-01T00:00:00Z","until":"9999-01-01T00:00:00Z"}`,
    "",
    `nonsense`,
    `{"type":"request","id":"x","requester":"bo","switch":"icu-1","settings":{}}`,
    `{"type":"repaired","switch":"icu-1"}`,
    `{"type":"request","id":"a","requester":"bo","switch":"icu-1","settings":{"mtu":null}}`,
    `{"type":"request","id":"b","requester":"bo","switch":"lab-1","settings":{"mtu":"9000"}}`,
    `{"type":"withdraw","id":"a"}`,
  ]

  in_hospital(() => {
    ran = run_command(usual, input: lines.join("\n"))
    expect story(ran.stdout)
      == "line noted, ".repeat(4)
        + "line refused, x refused, line refused, a withdrawn, line noted, b started, b confirmed"
    expect ran.stdout.contains(told("refused 7 x bo", "a request needs at least one setting"))
  })
}

test "when nobody reads the output, the running change ends and no other starts" {
  in_hospital(() => {
    process = start_command(usual)
    process.type_text(ask("a ann icu-1"))
    wait(4s)
    process.close_output()
    process.type_text(ask("b ann office-1"))
    expect process.wait_for_exit(1m) == 3
    expect Hardware.switch("icu-1").saved["vlan"] == "20"
    expect Hardware.switch("office-1") == FakeSwitch {}
  })
}

test "a bad option or network file exits with 2" {
  in_hospital(() => {
    expect run_command("{usual} --jobs 0").exit_code == 2
    write_file("net.json", `{"switches":[],"cores":["x"],"links":{},"critical_areas":{}}`)
    expect run_command(usual)
      == CommandResult { exit_code: 2, stderr: "changeq: \"x\" isn't in the list of switches\n" }
  })
}

test "a network file is refused if a repeated or misspelled name would hide an area or a link" {
  in_hospital(() => {
    (right, wrong) = each(
      (`"theatres"`, `"icu"`),
      (`"backbone"`, `"office"`),
      (`"critical_areas"`, `"critical_area"`),
    )
    write_file("net.json", hospital_file.replace(right, wrong))
    expect run_command(usual).exit_code == 2
  })
}

test "waiting requests, failed links and switches that are down outlast a restart" {
  in_hospital(() => {
    input = ask("a ann icu-1", `{"vlan":"999"}`) + say("link_down lab-south")
    expect run_command(usual, input: input).exit_code == 1

    held = run_command(usual, input: ask("b ann icu-2") + ask("c ann theatre-1"))
    expect held.exit_code == 1 and story(held.stdout) == ""

    freed = run_command(usual, input: say("link_up lab-south"))
    expect story(freed.stdout) == "line noted, c started, c confirmed"
    expect freed.stdout.contains("no working path would be left to icu")
  })
}

test "a failed link isn't forgotten when the network file renames it" {
  in_hospital(() => {
    expect run_command(usual, input: ask("a ann icu-1") + say("link_down icu-south")).exit_code == 1
    write_file("net.json", hospital_file.replace("icu-south", "icu-east"))
    held = run_command(usual, input: ask("b ann office-1"))
    expect story(held.stdout) == "" and held.stdout.contains("icu-south")

    ran = run_command(usual, input: say("link_down icu-east") + say("link_up icu-south"))
    expect story(ran.stdout) == "line noted, line noted, b started, b confirmed"
    expect Hardware.switch("icu-1") == FakeSwitch {}
  })
}

test "a change that a power cut interrupts is undone before its partner starts" {
  in_hospital(() => {
    start_command(usual).type_text(ask("a ann icu-1") + ask("b ann icu-2"))
    wait(5s)
    expect Hardware.switch("icu-1").running["vlan"] == "20"
    main_host().power_loss()

    expect story(run_command(usual).stdout) == "a undone, b started, b confirmed"
    expect Hardware.switch("icu-1") == FakeSwitch {}
  })
}

test "a batch isn't applied unless the previous settings have been saved" {
  in_hospital(() => {
    process = start_command(usual)
    process.type_text(ask("a ann icu-1"))
    wait(2700ms)
    expect story(process.stdout()) == "a started"
    set_disk_fault(:full)
    expect process.wait_for_exit(1m) == 3
    expect Hardware.switch("icu-1") == FakeSwitch {}

    set_disk_fault(:ok)
    expect story(run_command(usual).stdout) == "a started, a confirmed"
  })
}

test "a second worker is refused, and so is a state that's damaged or for another network" {
  in_hospital(() => {
    process = start_command(usual)
    process.type_text(ask("a ann lab-1"))
    wait(5s)
    expect run_command(usual) == CommandResult {
      exit_code: 2,
      stderr: "changeq: another worker is using the state folder\n",
    }

    main_host().kill()
    write_file("net.json", hospital_file.replace("lab-1", "lab-2"))
    expect run_command(usual).stderr.contains("unfinished work on")
    write_file("state/state.json", `{"waiting":[`)
    expect run_command(usual).exit_code == 2
  })
}

test "removing a running worker's lock file doesn't let a second one in" {
  in_hospital(() => {
    start_command(usual).type_text(ask("a ann icu-1"))
    wait(2700ms)
    main_host().edit_disk(disk => { expect disk.files.swap_remove("state/lock") is not none })

    expect run_command(usual, input: ask("b ann icu-2")) == CommandResult {
      exit_code: 2,
      stderr: "changeq: another worker is using the state folder\n",
    }
  })
}

// Puts another worker's folder in the place of this one's, and returns its state.
fn replace_folder(is_moved: Bool) -> Text {
  main_host().run_function(() => {
    if is_moved { io.rename("state", "moved") } else { io.remove_tree("state") }
  })

  theirs = with_checksum(`{"failed_links":["icu-south"]}`)
  write_file("state/state.json", theirs)
  theirs
}

const last_operation = 200

test "whenever its folder is replaced, a worker leaves the new one alone, and only finishes up" {
  in_hospital(() => {
    process = start_command(no_gathering)
    wait(2s)
    (operation, is_moved) = (each(1..=last_operation), each(false, true))
    (exit_code, replacement) = sim.pause_at_file_operation(
      operation,
      1s,
      () => {
        process.type_text(ask("a ann icu-1"))
        wait(10s)
        process.close_input()
        process.wait_for_exit(1m)
      },
      _ => (replace_folder(is_moved), process.stdout(), Hardware.has_run("apply icu-1")),
    )

    (theirs, printed, was_applied) = replacement else return
    expect operation < last_operation  // So no operation was left out.
    expect main_host().run_function(() => io.list_names("state")) == ["state.json"]
    expect read_file("state/state.json") == theirs
    expect exit_code == 3 and process.stderr().contains("replaced") and process.stdout() == printed
    switch = Hardware.switch("icu-1")
    expect switch.running == switch.saved and (switch != FakeSwitch {}) == was_applied
  })
}

test "the next run goes by the new folder, and finds what the old worker had applied" {
  in_hospital(() => {
    (delay, is_moved, vlan) = each((500ms, false, "10"), (3500ms, true, "20"))
    process = start_command(no_gathering)
    process.type_text(ask("r1 ann office-1"))
    process.close_input()
    wait(delay)
    _ = replace_folder(is_moved)
    expect process.wait_for_exit(1m) == 3 and story(process.stdout()) == "r1 started"
    expect process.stderr()
      == "changeq: can't save the state: the state folder has been removed or replaced\n"

    input = [propose("p1 ed", [`office-1 {"vlan":"30"}`]), ask("r2 bo icu-1", `{"vlan":"30"}`)]
    expect_run(input, 1, [
      told("started p1 ed office-1"),
      told("waiting r2 bo icu-1", icu_at_risk),
      told("step_confirmed p1 ed office-1"),
      told("confirmed p1 ed", backout: ["office-1 \{\"vlan\":\"{vlan}\"}"]),
    ])
  })
}

test "a replaced folder is reported even after other trouble" {
  in_hospital(() => {
    process = start_command(no_gathering)
    process.type_text(ask("a ann icu-1"))
    wait(3s)
    process.close_output()
    process.type_text(ask("b ann office-1"))
    wait(1s)
    _ = replace_folder(false)
    expect process.wait_for_exit(1m) == 3
    expect process.stderr().lines() is [first, second]
      and first.contains("can't print")
      and second.contains("replaced")
  })
}

test "a saved state that has lost a part is refused, and left as it is" {
  in_hospital(() => {
    expect run_command(usual, input: say("link_down icu-south")).exit_code == 0
    saved = read_file("state/state.json") else panic("the state was saved")
    damaged = each(`{}`, saved.replace(`"icu-south"`, ""))
    write_file("state/state.json", damaged)

    ran = run_command(usual, input: ask("a ann icu-1"))
    expect ran.exit_code == 2 and ran.stderr.starts_with("changeq: the saved state is damaged")
    expect Hardware.switch("icu-1") == FakeSwitch {} and read_file("state/state.json") == damaged
  })
}

test "a state without a checksum is refused, since it may have lost a failed link" {
  in_hospital(() => {
    unchecked =
      `{"waiting":[],"next_number":0,"jobs":{},"failed_links":[],"windows":[],"outbox":[]}`
    write_file("state/state.json", unchecked)

    ran = run_command(usual, input: each("", ask("a ann icu-1")))
    expect ran.exit_code == 2 and ran.stdout == ""
    expect Hardware.switch("icu-1") == FakeSwitch {} and read_file("state/state.json") == unchecked
  })
}

const advice = "check the switches for unconfirmed changes, remove the folder, "
  + "and send the failed links again before any request"

test "the refusal of a damaged or missing state names its file, and says what to do" {
  in_hospital(() => {
    write_file("state/lock", "")
    (contents, fault): (Str?, Str) =
      each((`{}`, "has no checksum that can be read"), (none, "is missing"))
    if contents is some(text) { write_file("state/state.json", text) }

    expect run_command(usual) == CommandResult {
      exit_code: 2,
      stderr: "changeq: the saved state is damaged: state/state.json {fault}. To start afresh, {advice}\n",
    }

    expect read_file("state/state.json") == contents
  })
}

fn with_checksum(state: Str) -> Text { "\{\"crc32\":{crc.crc32(0, state)},\"state\":{state}}" }

test "however a state is damaged, it's left alone and refused in plain words" (
  at: u8,
  junk: List<u8>,
  name: Text,
) {
  whole = with_checksum(`{"failed_links":["icu-south"],"windows":[]}`)
  cut = at % whole.size
  owes_a_result = `{"jobs":{"icu-1":{"seniority":0,"tickets":[`
    + ticket_r1
    + `],"change":{"down":{"cause":"","problem":"","since":"2027-01-08T06:00:00.000Z"}}}}}`
  damaged: List<u8> = each(
    junk,
    concat([whole[..cut]]),
    concat([whole[..cut], "#", junk, whole[cut + 1..]]),
    concat([with_checksum("\{\"waiting\":{json.encode(name)}}")]),
    concat([with_checksum(owes_a_result)]),
  )

  in_hospital(() => {
    write_file("state/state.json", damaged)
    ran = run_command(usual, input: ask("a ann icu-2"))
    expect ran.exit_code == 2 and ran.stdout == "" and ran.stderr.lines().size == 1
    expect ran.stderr.contains(" state/state.json ") and ran.stderr.ends_with(" {advice}\n")
    expect not (ran.stderr.has('\\') or ran.stderr.has('"'))
    expect read_file_bytes("state/state.json") == damaged
  })
}

test "a folder that has lost one of its files doesn't forget a failed link" {
  in_hospital(() => {
    expect run_command(usual, input: say("link_down icu-south")).exit_code == 0
    (lost, exit_code) = each(("state/state.json", 2), ("state/lock", 1))
    main_host().edit_disk(disk => { expect disk.files.swap_remove(lost) is not none })

    expect run_command(usual, input: ask("a ann icu-1")).exit_code == exit_code
    expect Hardware.switch("icu-1") == FakeSwitch {}
  })
}

test "whatever fails, each acknowledged request gets one result, which is true of its switch" {
  in_hospital(() => {
    input = ask("a ann icu-1", bad_vlan) + ask("b ann icu-2") + ask("c ann office-1")
    first = simulate(() => run_command(usual, input: input))
    second = run_command("{usual} --retry 1ms")
    expect second.exit_code == 0

    notices = (first.stdout.lines() + second.stdout.lines()).map(line => json.decode<Notice>(line))
    for name in ["icu-1", "icu-2", "office-1"] {
      events = Set.of(
        notices
          .filter(notice => notice.id is not none and notice.switch == name)
          .map(notice => notice.event)
      )
      results = events.filter(event => event is not (:waiting | :started))
      expect results.size == if events.is_empty() { 0 } else { 1 }

      switch = Hardware.switch(name)
      expect switch.running == switch.saved
      expect switch.saved["vlan"] == if results.has(:confirmed) { "20" } else { "10" }
    }
  })
}

test "at a signal, a running change ends and the rest wait for the next run" {
  in_hospital(() => {
    process = start_command(usual)
    process.type_text(ask("a ann icu-1") + ask("b ann icu-2"))
    wait(5s)
    process.signal(each(:term, :int, :hup))
    expect process.wait_for_exit(1m) == 1
    expect story(process.stdout()) == "a started, a confirmed"
    expect process.stdout().contains("the worker is stopping")

    expect story(run_command(usual).stdout) == "b started, b confirmed"
  })
}

test "a missing driver stops the worker, and fails no request" {
  in_hospital(() => {
    Exec.register("typo", exec.Script { runnable: false })
    ran = run_command(usual.replace("--driver driver", "--driver typo"), input: ask("a ann icu-1"))
    expect ran.exit_code == 3
      and ran.stderr == "changeq: the driver is missing, or isn't a program\n"
    expect story(run_command(usual).stdout) == "a started, a confirmed"
  })
}

test "whatever keeps the driver from starting, no request or switch is blamed" {
  in_hospital(() => {
    Exec.spawn.answer_next(:failed(each(system.FsError.all)))
    ran = run_command(usual, input: ask("a ann icu-1"))
    expect ran.exit_code == 3 and story(ran.stdout) == "a started"
    expect story(run_command(usual).stdout) == "a started, a confirmed"
  })
}

test "a read that prints nonsense isn't taken for a switch with no settings" {
  in_hospital(() => {
    ran = run_command(usual, input: ask("a ann icu-1", `{"vlan":"777"}`))
    expect story(ran.stdout) == "a started, a rollback_unconfirmed, icu-1 switch_down"
    expect ran.stdout.contains("the driver didn't print a JSON object of strings")
  })
}

test "a window needs room for ten calls that each run to the time limit" {
  in_hospital(() => {
    (options, needed) = each(("", 320s), (" --timeout 1m", 620s))
    (spare, expected) = each((-1s, "line refused"), (3s, "line noted, a started, a confirmed"))
    ran = run_command(usual + options, input: approve("lab", needed + spare) + ask("a ann lab-1"))
    expect story(ran.stdout) == expected
  })
}

test "a link that fails while a switch is being read keeps its batch from being applied" {
  in_hospital(() => {
    process = start_command(usual)
    process.type_text(ask("a ann icu-1"))
    wait(2700ms)
    process.type_text(say("link_down icu-south").trim_end())
    process.close_input()
    expect process.wait_for_exit(1m) == 1
    expect story(process.stdout()) == "a started, line noted"
    expect Hardware.switch("icu-1") == FakeSwitch {}
  })
}

test "a link failure that a stopping worker has read isn't lost" {
  in_hospital(() => {
    process = start_command(usual)
    process.type_text(say("link_down icu-south").trim_end())
    wait(2s)
    process.signal(:term)
    expect process.wait_for_exit(1m) == 0 and story(process.stdout()) == "line noted"

    expect run_command(usual, input: ask("a ann icu-1")).exit_code == 1
  })
}

test "a flow of messages doesn't keep a worker from stopping" {
  in_hospital(() => {
    process = start_command(usual)
    wait(2s)
    for sent in 0..100 {
      if sent == 10 { process.signal(:term) }
      if process.exit_code() is not none { break }
      process.type_text(say("link_down office"))
      wait(5ms)
    }

    expect process.exit_code() == 0
  })
}

// Requests that only wait, since lab-1 has no window.
fn backlog(kilobytes: Int) -> Text {
  settings = "\{\"banner\":\"{"x".repeat(10_000)}\"}"
  List.filled_by(kilobytes / 10, n => ask("old{n} ann lab-1", settings)).join("")
}

test "a repair isn't overwritten because its message came behind a backlog" {
  in_hospital(() => {
    expect run_command(usual, input: ask("a ann icu-1", `{"vlan":"777"}`)).exit_code == 1
    expect Hardware.answer("icu-1", :apply(json.decode<Edits>(`{"vlan":"50"}`))) == :done
    expect Hardware.answer("icu-1", :confirm) == :done
    wait(5m)

    ran = run_command(usual, input: backlog(100) + say("repaired icu-1").trim_end())
    expect story(ran.stdout) == "icu-1 switch_up, line noted"
    expect Hardware.switch("icu-1").running["vlan"] == "50"
  })
}

test "a repair isn't overwritten by the recovery of a change that a crash interrupted" {
  in_hospital(() => {
    start_command(usual).type_text(ask("a ann icu-1"))
    wait(5s)
    expect Hardware.switch("icu-1").running["vlan"] == "20"
    main_host().kill()
    expect Hardware.answer("icu-1", :apply(json.decode<Edits>(`{"vlan":"50"}`))) == :done
    expect Hardware.answer("icu-1", :confirm) == :done

    process = start_command(usual)
    process.type_text(backlog(each(0, 100)) + say("repaired icu-1"))
    if each(true, false) { process.close_input() }
    wait(10m)
    expect Hardware.switch("icu-1").running["vlan"] == "50"
    expect story(process.stdout()) == "a abandoned, icu-1 switch_up, line noted"

    main_host().power_loss()
    expect story(run_command(usual).stdout) == ""
    expect Hardware.switch("icu-1").running["vlan"] == "50"
  })
}

test "a new run starts no saved work before it has read the input that's there" {
  in_hospital(() => {
    Exec.register("typo", exec.Script { runnable: false })
    input = approve("icu", 1h) + say("link_down icu-south") + ask("a ann icu-1")
    broken = usual.replace("--driver driver", "--driver typo")
    expect run_command(broken, input: input).exit_code == 3
    wait(1m)

    (objection, expected) = each(
      (say("withdraw a"), "a withdrawn, line noted"),
      (say("revoke_windows icu"), "line noted"),
      (ask("b bo icu-1", `{"vlan":null}`), "a flagged, b flagged"),
    )

    (ending, is_closed) = each(("\n", false), ("\n", true), ("", true))
    process = start_command(usual)
    process.type_text(backlog(each(0, 70, 200)) + objection.trim_end() + ending)
    if is_closed { process.close_input() }
    wait(10s)
    expect story(process.stdout()) == expected
  })
}

// Lines that have no effect. A read of the input takes only a few of them.
fn padding(kilobytes: Int) -> Text { "{" ".repeat(9999)}\n".repeat(kilobytes / 10) }

type Tenths = Int where 0 <= it <= 40

// The slow disk stands for a long queue, which leaves time between a decision and its call.
test "whenever bad news arrives, and behind whatever, no batch that it forbids is then applied" (
  delay: Tenths,
  kilobytes: u8,
) {
  in_hospital(() => {
    (switch, news) =
      each(("icu-1", say("link_down icu-south")), ("lab-1", say("revoke_windows lab")))

    process = start_command(no_gathering)
    process.type_text(approve("lab", 1h))
    wait(2s)
    set_disk_fault(:slow(200ms))
    process.type_text(each(ask("a ann {switch}"), propose("p ann", [switch])))
    chatter = each("", say("link_up office"))
    for _ in 0..delay {
      wait(100ms)
      process.type_text(chatter)
    }

    wait(50ms)
    is_too_late = Hardware.has_run("apply {switch}")
    process.type_text(padding(kilobytes) + news)
    wait(20s)
    expect Hardware.has_run("apply {switch}") == is_too_late
    expect Hardware.switch(switch).saved["vlan"] == if is_too_late { "20" } else { "10" }
  })
}

test "any message that's waiting counts before a batch starts" (kilobytes: u8) {
  in_hospital(() => {
    (objection, expected) = each(
      (say("link_down icu-south"), "line noted"),
      (say("withdraw a"), "a withdrawn, line noted"),
      (ask("b ann icu-1", `{"vlan":null}`), "a flagged, b flagged"),
    )

    process = start_command(no_gathering)
    wait(2s)
    process.type_text(ask("a ann icu-1") + padding(70 + Int(kilobytes)) + objection)
    wait(10s)
    expect story(process.stdout()) == expected
  })
}

test "a change that has been applied, and its rollback, don't wait for input" {
  in_hospital(() => {
    (edits, calls_left, result) = each((`{"vlan":"20"}`, 4, "confirmed"), (bad_vlan, 8, "undone"))
    process = start_command(no_gathering)
    wait(2s)
    process.type_text(ask("a ann icu-1", edits))
    wait(1100ms)
    expect Hardware.has_run("apply icu-1")

    for _ in 0..calls_left * 20 + 2 {
      process.type_text(padding(10))
      wait(50ms)
    }

    expect story(process.stdout()) == "a started, a {result}"
  })
}

// Like `expect_run`, with a driver that fails every call.
fn expect_run_with_false(input: [Text], exit_code: u8, output: [Text]) {
  Exec.register("false", exec.Script { code: 1 })
  options = no_gathering.replace("--driver driver", "--driver false")
  expect run_command(options, input: input.join(""))
    == CommandResult { exit_code, stdout: output.join("") }
}

// Writes the state that a crash left with these jobs, byte for byte as an earlier release did.
fn crash_with(crc32: u32, jobs: Str) {
  rest = `"failed_links":[],"windows":[],"outbox":[]`
  state = "\{\"waiting\":[],\"next_number\":2,\"jobs\":\{{jobs}},{rest}}"
  write_file("state/state.json", "\{\"crc32\":{crc32},\"state\":{state}}")
}

const check_it = "the switch was repaired by hand, so check its settings"

const ticket_r1 = `{"number":0,"arrived":"2027-01-08T06:00:00.000Z","request":`
  + `{"id":"r1","requester":"ann","switch":"icu-1","settings":{"vlan":"20"}}}`

fn crash_in_batch_of_two() {
  crash_with(
    3228322261,
    `"icu-1":{"seniority":0,"tickets":[`
      + ticket_r1
      + `,{"number":1,"arrived":"2027-01-08T06:00:00.000Z","request":`
      + `{"id":"r2","requester":"bo","switch":"icu-1","settings":{"mtu":"9000"}}}],`
      + `"change":{"trying":[{"mtu":"1500","vlan":"10"},`
      + `{"target":{"mtu":"9000","vlan":"20"},"step":"testing"}]}}`,
  )
}

test "a repair abandons each request of an interrupted change, once" {
  in_hospital(() => {
    crash_in_batch_of_two()
    expect_run_with_false([say("repaired icu-1")], 0, [
      told("abandoned r1 ann icu-1", check_it),
      told("abandoned r2 bo icu-1", check_it),
      told("switch_up icu-1", "repaired by hand"),
      told("noted 1"),
    ])

    expect_run_with_false([say("repaired icu-1")], 0, [
      told("refused 1", "that switch isn't counted as down"),
    ])
  })
}

test "a repair ends an interrupted rollback, and another switch is still recovered" {
  in_hospital(() => {
    crash_with(
      4195341432,
      `"icu-1":{"seniority":0,"tickets":[`
        + ticket_r1
        + `],"change":{"undoing":[{"target":{"mtu":"1500","vlan":"10"},"step":"verifying"},`
        + `"test failed: no ping"]}},`
        + `"theatre-1":{"seniority":1,"tickets":[{"number":1,"arrived":"2027-01-08T06:00:00.000Z",`
        + `"request":{"id":"r3","requester":"cy","switch":"theatre-1","settings":{"vlan":"30"}}}],`
        + `"change":{"trying":[{"mtu":"1500","vlan":"10"},`
        + `{"target":{"mtu":"1500","vlan":"30"},"step":"testing"}]}}`,
    )

    expect_run_with_false([say("repaired icu-1")], 1, [
      told("abandoned r1 ann icu-1", check_it),
      told("switch_up icu-1", "repaired by hand"),
      told("noted 1"),
      told(
        "rollback_unconfirmed r3 cy theatre-1",
        "the worker was interrupted; then, in the rollback, read failed: exit code 1",
      ),
      told("switch_down theatre-1", "read failed: exit code 1"),
    ])
  })
}

test "an interrupted retry can be repaired, and a batch that goes back in the queue can't" {
  in_hospital(() => {
    crash_with(
      2109550303,
      `"icu-1":{"seniority":0,"tickets":[],`
        + `"change":{"inspecting":[{"mtu":"1500","vlan":"10"},"test failed: no ping"]}},`
        + `"office-1":{"seniority":1,"tickets":[{"number":1,"arrived":"2027-01-08T06:00:00.000Z",`
        + `"request":{"id":"r4","requester":"di","switch":"office-1","settings":{"vlan":"40"}}}],`
        + `"change":{"reading":{"vlan":"40"}}}`,
    )

    input = [say("repaired icu-1"), say("repaired office-1"), say("withdraw r4")]

    expect_run_with_false(input, 0, [
      told("switch_up icu-1", "repaired by hand"),
      told("noted 1"),
      told("refused 2", "that switch isn't counted as down"),
      told("withdrawn r4 di office-1"),
      told("noted 3"),
    ])
  })
}

test "while the lab is cut off, each requester is told that, and then any reason of their own" {
  in_hospital(() => {
    cause = "nothing can start while there's no working path or window for lab"
    outage = [
      say("link_down lab-north"),
      say("link_down lab-south"),
      say("link_down icu-south"),
      ask("r4 di office-1", `{"vlan":"40"}`),
      ask("r1 ann icu-1"),
    ]

    expect_run_with_false(outage, 1, [
      told("noted 1"),
      told("noted 2"),
      told("noted 3"),
      told("waiting r4 di office-1", cause),
      told("waiting r1 ann icu-1", cause),
    ])

    approval = [say("withdraw r4"), window("lab 2020-01-01T00:00:00Z 2099-01-01T00:00:00Z")]
    expect_run_with_false(approval, 1, [
      told("withdrawn r4 di office-1"),
      told("noted 1"),
      told("noted 2"),
      told("waiting r1 ann icu-1", icu_at_risk),
    ])
  })
}

test "a window is refused if it's over or too short, unless it has some other fault" {
  in_hospital(() => {
    move_clock(json.decode<Moment>(`"2027-01-08T06:00:00Z"`) - Clock.now())
    input = [
      window("lab 2026-02-01T02:00:00Z 2026-02-01T04:00:00Z"),
      window("lab 2099-02-01T02:00:00Z 2099-02-01T02:05:20Z"),
      window("lab 2099-02-01T02:00:00Z 2099-02-01T02:05:21Z"),
      window("cafe 2026-02-01T02:00:00Z 2026-02-01T04:00:00Z"),
    ]

    expect_run_with_false(input, 0, [
      told("refused 1", "that window leaves too little time for a change"),
      told("refused 2", "that window leaves too little time for a change"),
      told("noted 3"),
      told("refused 4", "there's no such critical area"),
    ])
  })
}

const no_gathering = "{usual} --gather 0s"

fn expect_run(input: [Text], exit_code: u8, output: [Text], options: Str = "") {
  expect run_command(no_gathering + options, input: input.join(""))
    == CommandResult { exit_code, stdout: output.join("") }
}

const icu_qos = `icu-1 {"qos":"on","vlan":"20"}`

test "a plan's steps run in order, and its result lists their backouts" {
  in_hospital(() => {
    backout = [`icu-2 {"mtu":"1500"}`, `icu-1 {"qos":null,"vlan":"10"}`, `core-1 {"vlan":"10"}`]
    expect_run([propose("p1 ann", ["core-1", icu_qos, `icu-2 {"mtu":null}`])], 0, [
      told("started p1 ann core-1"),
      told("step_confirmed p1 ann core-1"),
      told("started p1 ann icu-1"),
      told("step_confirmed p1 ann icu-1"),
      told("started p1 ann icu-2"),
      told("step_confirmed p1 ann icu-2"),
      told("confirmed p1 ann", backout: backout),
    ])

    expect run_command(usual, input: propose("p1 ann", backout)).exit_code == 0
    for name in ["core-1", "icu-1", "icu-2"] { expect Hardware.switch(name) == FakeSwitch {} }
  })
}

test "a step whose rollback is unconfirmed leaves the plan incomplete" {
  in_hospital(() => {
    Hardware.jam("office-1", :test)
    why = "test failed: no answer; then, in the rollback, test failed: no answer"
    backout = [`office-1 {"qos":null,"vlan":"10"}`, `core-1 {"vlan":"10"}`]
    plan = propose("p1 ann", ["core-1", `office-1 {"qos":"on","vlan":"20"}`, "icu-1"])
    expect_run([plan], 1, [
      told("started p1 ann core-1"),
      told("step_confirmed p1 ann core-1"),
      told("started p1 ann office-1"),
      told("step_failed p1 ann office-1", why),
      told("incomplete p1 ann", "office-1: {why}", backout),
      told("switch_down office-1", "test failed: no answer"),
    ])
  })
}

test "a backout that fails its test is undone, and the earlier steps stay" {
  in_hospital(() => {
    expect Hardware.answer("core-1", :apply(json.decode<Edits>(`{"vlan":"666"}`))) == :done
    backout = [`core-1 {"vlan":"666"}`, `office-1 {"vlan":"10"}`]
    expect_run([propose("p1 ann", ["office-1", "core-1", `icu-1 {"vlan":"666"}`])], 0, [
      told("started p1 ann office-1"),
      told("step_confirmed p1 ann office-1"),
      told("started p1 ann core-1"),
      told("step_confirmed p1 ann core-1"),
      told("started p1 ann icu-1"),
      told("step_failed p1 ann icu-1", no_ping),
      told("backing_out p1 ann core-1"),
      told("step_failed p1 ann core-1", no_ping),
      told("incomplete p1 ann", "core-1: test failed: no ping", backout),
    ])

    for name in ["core-1", "office-1"] { expect Hardware.switch(name).saved["vlan"] == "20" }
  })
}

test "whatever would refuse a request refuses a plan, before the rule about its steps does" {
  in_hospital(() => {
    (line, reason) = each(
      (propose("p ann", ["icu-1", "icu-1 \{}"]), "a request needs at least one setting"),
      (propose("p ann", []).replace(`"p"`, `" "`), `"id": can't be blank`),
      (propose("p ann", []).replace("ann", ""), `"requester": can't be blank`),
      (propose("p ann", ["icu-1", "icu-1", "icu-9"]), "there's no such switch"),
      (propose("a ann", []), "an unfinished request has that id"),
    )

    ran = run_command(usual, input: ask("a ann lab-1") + line)
    expect ran.stdout.lines().map(notice => json.decode<Notice>(notice).reason else "")
      == [reason, "no working path would be left to lab"]
  })
}

test "an unknown member is refused without a second line number" {
  in_hospital(() => {
    lines: List<Text> = [
      `{"type":"link_down","link":"office"}`,
      `{"type":"link_up","link":"office"}`,
      `{"type":"request","id":"r1","requester":"ann","switch":"icu-1","settings":{"vlan":"20"},`
        + `"note":"x"}`,
      `{"type":"plan","id":"p1","requester":"ed","steps":[`
        + `{"switch":"icu-1","settings":{"mtu":"9000"},"note":"x"}]}`,
      `{"type":"link_down","link":"office","note":"x"}`,
      `{"type":"link_down","lnk":"office"}`,
    ]

    expect_run(lines.map(line => "{line}\n"), 0, [
      told("noted 1"),
      told("noted 2"),
      told("refused 3 r1 ann", "the name at column 89 isn't allowed here"),
      told("refused 4 p1 ed", `"steps[0]": the name at column 96 isn't allowed here`),
      told("refused 5", "the name at column 37 isn't allowed here"),
      told("refused 6", "lnk isn't allowed here. Did you mean link?"),
    ])
  })
}

test "a setting needs a name, and any other reason to refuse it comes first" {
  in_hospital(() => {
    input = [
      ask("r2 bo icu-1", `{"":"1","mtu":"9000"}`),
      propose("p1 ed", ["office-1 {jumbo}", `icu-1 {"":null}`]),
      ask("r3 cy icu-9", `{"":"1"}`),
      ask("r2 bo icu-1", jumbo),
      ask("r2 bo icu-1", `{"":"1"}`),
      propose("p1 ed", [`icu-1 {"":null}`, "icu-1"]),
    ]

    nameless = "a setting needs a name"
    expect_run(input, 0, [
      told("refused 1 r2 bo", nameless),
      told("refused 2 p1 ed", nameless),
      told("refused 3 r3 cy", "there's no such switch"),
      told("refused 5 r2 bo", "an unfinished request has that id"),
      told("refused 6 p1 ed", "a plan needs at least one step, and can name a switch only once"),
      told("started r2 bo icu-1"),
      told("confirmed r2 bo icu-1"),
    ])
  })
}

test "a nameless setting that an earlier release accepted is still carried out" {
  in_hospital(() => {
    waiting = ticket_r1.replace("vlan", "")
    write_file("state/state.json", with_checksum("\{\"waiting\":[{waiting}],\"next_number\":1}"))
    expect_run([], 0, [told("started r1 ann icu-1"), told("confirmed r1 ann icu-1")])
  })
}

test "the network file has to list every switch of an unfinished plan" {
  in_hospital(() => {
    process = start_command(usual)
    process.type_text(propose("p ann", ["office-1", "core-1", "icu-1"]))
    wait(9s)
    expect story(process.stdout()) == "p started, p step_confirmed, p started"
    main_host().kill()

    write_file("net.json", hospital_file.replace(each("office-1", "core-1", "icu-1"), "renamed"))
    ran = run_command(usual)
    expect ran.exit_code == 2 and ran.stderr.contains("unfinished work on")
  })
}

test "after a signal, a plan goes on in the next run" {
  in_hospital(() => {
    process = start_command(usual)
    process.type_text(propose("p ann", ["core-1", "icu-1"]))
    wait(4s)
    process.signal(:term)
    expect process.wait_for_exit(1m) == 1
    expect story(process.stdout()) == "p started, p step_confirmed"
    expect process.stdout().contains(told("waiting p ann icu-1", "the worker is stopping"))

    expect story(run_command(usual).stdout) == "p started, p step_confirmed, p confirmed"
  })
}

const held_by_p1 = "the switch is held by plan p1"
const icu_at_risk = "no working path would be left to icu"

test "a plan holds all its switches until it has been backed out" {
  in_hospital(() => {
    input = [
      propose("p1 ann", ["core-1", icu_qos, `icu-2 {"vlan":"666"}`]),
      propose("p2 bo", ["core-1", icu_qos]),
      ask("r1 cy icu-2", jumbo),
    ]

    backout = [`icu-1 {"qos":null,"vlan":"10"}`, `core-1 {"vlan":"10"}`]
    expect_run(input, 0, [
      told("started p1 ann core-1"),
      told("waiting p2 bo core-1", held_by_p1),
      told("waiting r1 cy icu-2", held_by_p1),
      told("step_confirmed p1 ann core-1"),
      told("started p1 ann icu-1"),
      told("step_confirmed p1 ann icu-1"),
      told("started p1 ann icu-2"),
      told("step_failed p1 ann icu-2", no_ping),
      told("backing_out p1 ann icu-1"),
      told("backed_out p1 ann icu-1"),
      told("backing_out p1 ann core-1"),
      told("backed_out p1 ann core-1"),
      told("undone p1 ann", "icu-2: test failed: no ping"),
      told("started p2 bo core-1"),
      told("waiting r1 cy icu-2", icu_at_risk),
      told("step_confirmed p2 bo core-1"),
      told("started p2 bo icu-1"),
      told("step_confirmed p2 bo icu-1"),
      told("confirmed p2 bo", backout: backout),
      told("started r1 cy icu-2"),
      told("confirmed r1 cy icu-2"),
    ])
  })
}

test "a backout waits until it's safe, from one run to the next, and can be withdrawn meanwhile" {
  in_hospital(() => {
    Hardware.jam("icu-2", :read)
    Hardware.jam("icu-2", :test)
    expect_run([propose("p1 ann", ["icu-1", "icu-2"])], 1, stuck_on_icu("p1 ann"))

    second = propose("p2 bo", [`icu-1 {"vlan":"30"}`, `icu-2 {"vlan":"30"}`])
    freed: List<Text> = [
      told("switch_up icu-2", "repaired by hand"),
      told("noted 1"),
      told("backing_out p1 ann icu-1"),
      told("waiting p2 bo icu-1", held_by_p1),
      told("backed_out p1 ann icu-1"),
      told("undone p1 ann", "icu-2: read failed: no answer"),
    ]

    expect_run([say("repaired icu-2"), second], 1, freed + stuck_on_icu("p2 bo"))
    expect_run([say("withdraw p2")], 1, [
      told("incomplete p2 bo", "withdrawn", [`icu-1 {"vlan":"10"}`]),
      told("noted 1"),
    ])
  })
}

fn stuck_on_icu(plan: Str) -> List<Text> {
  [
    told("started {plan} icu-1"),
    told("step_confirmed {plan} icu-1"),
    told("started {plan} icu-2"),
    told("step_failed {plan} icu-2", "read failed: no answer"),
    told("switch_down icu-2", "test failed: no answer"),
    told("waiting {plan} icu-1", icu_at_risk),
  ]
}

test "a plan doesn't wait to gather, and an older request that does is told that it's held" {
  in_hospital(() => {
    process = start_command(usual)
    process.type_text(ask("a ann icu-1") + propose("p1 bo", ["core-1", "icu-1"]))
    wait(1500ms)
    expect process.stdout()
      == told("started p1 bo core-1") + told("waiting a ann icu-1", held_by_p1)
  })
}

test "a plan is refused whole, waits for all its steps, and contradicts as a request does" {
  in_hospital(() => {
    input = [
      propose("p0 ann", []),
      propose("p0 ann", ["icu-1", icu_qos]),
      propose("p0 ann", ["icu-1", "ward-9"]),
      propose("p1 ann", ["icu-1", "lab-1", "office-1"]),
      ask("p1 cy icu-2"),
      ask("r1 cy office-1", jumbo),
      propose("p2 bo", [`lab-1 {"qos":"on"}`, `theatre-2 {"vlan":"30"}`]),
      ask("r2 cy theatre-2", `{"vlan":"40"}`),
      propose("p3 bo", [`core-2 {"qos":"on"}`]),
      say("withdraw p3"),
    ]

    bad_steps = "a plan needs at least one step, and can name a switch only once"
    dispute = "wants a different vlan, so one has to be withdrawn"
    expect_run(input, 1, [
      told("refused 1 p0 ann", bad_steps),
      told("refused 2 p0 ann", bad_steps),
      told("refused 3 p0 ann", "there's no such switch"),
      told("refused 5 p1 cy", "an unfinished request has that id"),
      told("withdrawn p3 bo"),
      told("noted 10"),
      told("started r1 cy office-1"),
      told("waiting p1 ann lab-1", "no working path would be left to lab"),
      told("flagged p2 bo theatre-2", "r2 from cy {dispute}"),
      told("flagged r2 cy theatre-2", "p2 from bo {dispute}"),
      told("confirmed r1 cy office-1"),
    ])
  })
}

test "whatever fails, an acknowledged plan gets one result, which is true of its switches" {
  in_hospital(() => {
    input = propose("p ann", ["icu-1", each("icu-2", `icu-2 {"vlan":"666"}`)])
    first = simulate(() => run_command(usual, input: input))
    second = run_command("{usual} --retry 1ms")
    expect second.exit_code == 0

    // After a crash, the same notice may be printed twice.
    lines = Set.of(first.stdout.lines() + second.stdout.lines())
    results = lines.map(line => json.decode<Notice>(line)).filter(notice => notice.switch is none)
    expect results.size == if lines.is_empty() { 0 } else { 1 }

    listed = results.flat_map(notice => notice.backout else []).map(step => step.switch)
    for name in ["icu-1", "icu-2"] {
      switch = Hardware.switch(name)
      expect switch.running == switch.saved
      if not listed.has(name) { expect switch == FakeSwitch {} }
      if results.any(notice => notice.event is :confirmed) { expect switch.saved["vlan"] == "20" }
    }
  })
}

const no_ping = "test failed: no ping"
const busy = "the switch is under another change"
const at_limit = "the limit on changes at once has been reached"

test "one bad request doesn't undo the others in its batch" {
  in_hospital(() => {
    input = [ask("r1 ann icu-1", jumbo), ask("r2 bo icu-1", bad_vlan), ask("r3 cy icu-1", qos)]
    expect_run(input, 0, [
      told("started r1 ann icu-1"),
      told("started r2 bo icu-1"),
      told("started r3 cy icu-1"),
      told("trying_alone r1 ann icu-1", no_ping),
      told("trying_alone r2 bo icu-1", no_ping),
      told("trying_alone r3 cy icu-1", no_ping),
      told("started r1 ann icu-1"),
      told("waiting r2 bo icu-1", busy),
      told("waiting r3 cy icu-1", busy),
      told("confirmed r1 ann icu-1"),
      told("started r2 bo icu-1"),
      told("undone r2 bo icu-1", no_ping),
      told("started r3 cy icu-1"),
      told("confirmed r3 cy icu-1"),
    ])

    expect_run([propose("p1 ed", [`icu-1 {"mtu":"1400","qos":"off","vlan":"20"}`])], 0, [
      told("started p1 ed icu-1"),
      told("step_confirmed p1 ed icu-1"),
      told("confirmed p1 ed", backout: [`icu-1 {"mtu":"9000","qos":"on","vlan":"10"}`]),
    ])
  })
}

test "an older request for the partner, and an older plan, wait for the last try" {
  in_hospital(() => {
    input = [
      ask("r1 ann icu-1", bad_vlan),
      ask("r2 bo icu-2", jumbo),
      propose("p1 ed", ["icu-1 {qos}"]),
      ask("r3 cy icu-1", jumbo),
    ]

    expect_run(input, 0, [
      told("started r1 ann icu-1"),
      told("started r3 cy icu-1"),
      told("waiting r2 bo icu-2", icu_at_risk),
      told("waiting p1 ed icu-1", busy),
      told("trying_alone r1 ann icu-1", no_ping),
      told("trying_alone r3 cy icu-1", no_ping),
      told("started r1 ann icu-1"),
      told("waiting r3 cy icu-1", busy),
      told("undone r1 ann icu-1", no_ping),
      told("started r3 cy icu-1"),
      told("confirmed r3 cy icu-1"),
      told("started r2 bo icu-2"),
      told("waiting p1 ed icu-1", icu_at_risk),
      told("confirmed r2 bo icu-2"),
      told("started p1 ed icu-1"),
      told("step_confirmed p1 ed icu-1"),
      told("confirmed p1 ed", backout: [`icu-1 {"qos":null}`]),
    ])
  })
}

test "the tries keep their batch's slot, and a lone request isn't tried again" {
  in_hospital(() => {
    input = ["r1 ann icu-1", "r2 bo office-1", "r3 cy icu-1"].map(head => ask(head, bad_vlan))
    output = [
      told("started r1 ann icu-1"),
      told("started r3 cy icu-1"),
      told("waiting r2 bo office-1", at_limit),
      told("trying_alone r1 ann icu-1", no_ping),
      told("trying_alone r3 cy icu-1", no_ping),
      told("started r1 ann icu-1"),
      told("waiting r3 cy icu-1", busy),
      told("undone r1 ann icu-1", no_ping),
      told("started r3 cy icu-1"),
      told("undone r3 cy icu-1", no_ping),
      told("started r2 bo office-1"),
      told("undone r2 bo office-1", no_ping),
    ]

    expect_run(input, 0, output, " --jobs 1")
  })
}

test "a batch that has failed, or whose rollback is unconfirmed, has no tries" {
  in_hospital(() => {
    Hardware.jam("icu-1", :read)
    Hardware.jam("office-1", :test)
    input = [
      ask("r1 ann icu-1", jumbo),
      ask("r2 bo icu-1", qos),
      ask("r3 cy office-1", jumbo),
      ask("r4 di office-1", qos),
    ]

    why = "test failed: no answer; then, in the rollback, test failed: no answer"
    output = [
      told("started r1 ann icu-1"),
      told("started r2 bo icu-1"),
      told("waiting r3 cy office-1", at_limit),
      told("waiting r4 di office-1", at_limit),
      told("failed r1 ann icu-1", "read failed: no answer"),
      told("failed r2 bo icu-1", "read failed: no answer"),
      told("started r3 cy office-1"),
      told("started r4 di office-1"),
      told("rollback_unconfirmed r3 cy office-1", why),
      told("rollback_unconfirmed r4 di office-1", why),
      told("switch_down office-1", "test failed: no answer"),
    ]

    expect_run(input, 1, output, " --jobs 1")
  })
}

test "a batch that an earlier release left interrupted has tries, which contradict nothing" {
  in_hospital(() => {
    crash_in_batch_of_two()
    expect Hardware.answer("icu-1", :apply(json.decode<Edits>(`{"mtu":"9000","vlan":"20"}`)))
      == :done
    expect_run([ask("r3 cy icu-1", `{"mtu":"1400"}`)], 0, [
      told("waiting r3 cy icu-1", busy),
      told("trying_alone r1 ann icu-1", "the worker was interrupted"),
      told("trying_alone r2 bo icu-1", "the worker was interrupted"),
      told("started r1 ann icu-1"),
      told("waiting r2 bo icu-1", busy),
      told("confirmed r1 ann icu-1"),
      told("started r2 bo icu-1"),
      told("confirmed r2 bo icu-1"),
      told("started r3 cy icu-1"),
      told("confirmed r3 cy icu-1"),
    ])
  })
}

// Starts a batch of a, b and c on icu-1, of which a is bad. The older x waits for it. The batch
// takes 9 s, and the tries 9 s, 5 s and 5 s.
fn start_bad_batch() -> HostProcess {
  process = start_command(no_gathering)
  process.type_text(
    ask("a ann icu-1", bad_vlan)
      + ask("x ann icu-2")
      + ask("b ann icu-1", jumbo)
      + ask("c ann icu-1", qos)
  )
  process.close_input()
  process
}

const last_try = "c started, c confirmed, x started, x confirmed"

test "after a signal, the remaining tries are made in the next run, ahead of older work" {
  in_hospital(() => {
    process = start_bad_batch()
    (delay, last, earlier_tries) = each(
      (4s, "c trying_alone", "a started, a undone, "),
      (9500ms, "a started", "a started, a undone, "),
      (12s, "a undone", ""),
    )

    wait(delay)
    process.signal(:term)
    expect process.wait_for_exit(1m) == 1 and story(process.stdout()).ends_with(last)
    expect process.stdout().contains(told("waiting c ann icu-1", "the worker is stopping"))

    expect story(run_command(usual).stdout) == "{earlier_tries}b started, b confirmed, {last_try}"
  })
}

test "a crash or a repair ends only the try that was applied, and the rest are still made" {
  in_hospital(() => {
    _process = start_bad_batch()
    (delay, input, expected) = each(
      (18500ms, "", "b started, b confirmed"),
      (21s, "", "b undone"),
      (21s, say("repaired icu-1"), "b abandoned, icu-1 switch_up, line noted"),
    )

    wait(delay)
    main_host().power_loss()
    expect story(run_command(usual, input: input).stdout) == "{expected}, {last_try}"
  })
}

test "whatever fails, a request is applied at most twice, and its one result is true" {
  in_hospital(() => {
    input = ask("a ann icu-1", jumbo) + ask("b ann icu-1", bad_vlan) + ask("c ann icu-1", qos)
    first = simulate(() => run_command(usual, input: input))
    second = run_command("{usual} --retry 1ms")
    expect second.exit_code == 0

    // After a crash, the same notice may be printed twice.
    lines = Set.of(first.stdout.lines() + second.stdout.lines())
    notices = lines.map(line => json.decode<Notice>(line))
    switch = Hardware.switch("icu-1")
    expect switch.running == switch.saved
    for (id, key, value) in [("a", "mtu", "9000"), ("b", "vlan", "666"), ("c", "qos", "on")] {
      events = notices.filter(notice => notice.id == id).map(notice => notice.event)
      results = events.filter(event => event is not (:waiting | :started | :trying_alone))
      expect results.size == if events.is_empty() { 0 } else { 1 }
      expect (switch.saved.get(key) == value) == results.has(:confirmed)
      expect Hardware.applied().count(edits => edits.get(key) == some(some(value))) <= 2
    }
  })
}
