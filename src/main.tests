// Runs the real main on a simulated machine, with a fake driver program. The tests that use it are
// in end_to_end/, a file for each subject.
import exec
import io
import json
import tasks
import server/scenarios { CommandResult, run_command }
import ./change { Answer, Call }
import ./config { Edits }
import ./protocol { Notice }
import ./samples { FakeSwitch, Luck, hospital_file }

pub shared port Hardware = Rack { answer, switch, jam, applied, note_run, has_run }

pub data Rack {
  switches: Map<Text, FakeSwitch> = Map(),
  jammed: List<(Text, Call)> = [],
  sent: List<Edits> = [],
  runs: Set<Text> = Set(),
}

pub fn Rack.applied(self) -> List<Edits> { @sent }

// Notes that the driver has been started with these arguments, even if it has yet to answer.
pub fn Rack.note_run(edit self, arguments: Str) { @runs.add(arguments) }

pub fn Rack.has_run(self, arguments: Str) -> Bool { @runs.has(arguments) }

pub fn Rack.switch(self, name: Str) -> FakeSwitch { @switches.get(name) else FakeSwitch {} }

// Makes this call fail from now on.
pub fn Rack.jam(edit self, name: Str, call: Call) { @jammed.push((name, call)) }

// A switch on VLAN 666 fails its test, and putting one on VLAN 555 has a side effect.
pub fn Rack.answer(edit self, name: Str, call: Call) -> Answer {
  if @jammed.has((name, call)) { return :failed("no answer") }
  if call is :test and @switch(name).running.get("vlan") == "666" { return :failed("no ping") }
  if call is :apply(edits) { @sent.push(edits) }
  has_side_effect = call is :apply(edits) and edits.get("vlan") == some(some("555"))
  luck: Luck = if has_side_effect { :side_effect } else { :works }
  answer = @switches.get_or_insert(name, FakeSwitch {}).answer(call, luck)

  // The ICU never has provisional settings on both of its switches.
  expect ["icu-1", "icu-2"].any(icu => @switch(icu).running == @switch(icu).saved)
  answer
}

// Each call takes a second, but a switch on VLAN 999 hangs, and one on VLAN 888 does when it's
// read. One on VLAN 777 reads back as nonsense.
fn fake_driver() -> u8 {
  [verb, name] = Env.args() else panic("a driver gets two arguments")
  Hardware.note_run("{verb} {name}")
  call: Call = match "{verb}" {
    "read" => :read
    "apply" => :apply(json.decode<Edits>(io.read_stdin()) catch _ { return 1 })
    "test" => :test
    "confirm" => :confirm
    else => panic("an unknown verb")
  }

  vlan = copy Hardware.switch(name).running.get("vlan")
  hangs = vlan == "999" or (vlan == "888" and call is :read)
  if tasks.sleep(if hangs { 24h } else { 1s }) is not :woke { return 1 }
  match Hardware.answer(name, call) {
    :settings(found) if found.get("vlan") == "777" => Console.print("login:")
    :settings(found) => Console.print(json.encode(found))
    :done => {}
    :failed(problem) => {
      io.print_error(problem)
      return 1
    }
  }

  0
}

with scenarios, Hardware = Rack {}

pub const usual = "--network net.json --driver driver --state state"
pub const no_gathering = "{usual} --gather 0s"

pub fn in_hospital(scene: fn()) {
  scenarios.run(
    main,
    autostart: false,
    files: [("net.json", hospital_file)],
    other_programs: _ => fake_driver(),
    scene,
  )
}

// The notices in short, without those that give a reason for waiting.
pub fn story(output: Str) -> Text {
  notices = output.lines().map(line => json.decode<Notice>(line))
  notices
    .filter(notice => notice.event is not :waiting)
    .map(notice => "{notice.id else notice.switch else "line"} {notice.event.name}")
    .join(", ")
}

pub fn expect_run(input: [Text], exit_code: u8, output: [Text], options: Str = "") {
  expect run_command(no_gathering + options, input: input.join(""))
    == CommandResult { exit_code, stdout: output.join("") }
}

// Like `expect_run`, with a driver that fails every call.
pub fn expect_run_with_false(input: [Text], exit_code: u8, output: [Text]) {
  Exec.register("false", exec.Script { code: 1 })
  options = no_gathering.replace("--driver driver", "--driver false")
  expect run_command(options, input: input.join(""))
    == CommandResult { exit_code, stdout: output.join("") }
}
