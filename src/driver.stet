// Reaches the switches through the operator's driver program. README.md has its contract.
import cli
import exec
import json
import system
import ./change { Answer, Call }
import ./config { Settings }

pub data Driver { program: cli.Setting, timeout: Duration }

// The program couldn't be started, which is no fault of a switch or a request.
pub type CannotRun = no_program | refused(system.FsError)

pub CannotRun is Shown {
  fn text(self) -> LogLine {
    match self {
      :no_program => "the driver is missing, or isn't a program"
      :refused(cause) => "the driver didn't start: {cause}"
    }
  }
}

// How long a driver that has timed out gets between SIGTERM and SIGKILL.
pub const grace = 1s

pub fn Driver.call(self, switch: Str, call: Call) -> Answer {
  verb = verb_for(call)
  input = if call is :apply(edits) { "{json.encode(edits)}\n" } else { "" }
  command: Command = "{@program.setting()} {exec.any_argument(verb)} {exec.any_argument(switch)}"

  // Whatever the driver started ends with it, so a late edit can't land on top of a rollback.
  options = exec.Start { group: :tree(0s), input_permit: exec.any_input() }
  stop = exec.StopOptions { grace }
  run = exec.run(command, options, timeout: @timeout, input: input.bytes, stop: stop) catch e {
    e.result
  }

  output = run.output_if_ok() else return :failed("{verb} failed: {problem_with(run)}")
  if call is not :read { return :done }

  found = json.decode_strict<Settings>(output) catch _ {
    return :failed("read failed: the driver didn't print a JSON object of strings")
  }

  :settings(found)
}

table verb_for(call: Call) -> Str {
  :read     => "read"
  :apply(_) => "apply"
  :test     => "test"
  :confirm  => "confirm"
}

fn problem_with(run: exec.RunResult) -> Text {
  match run.status {
    :not_runnable | :failed(:missing | :denied) => fail CannotRun.no_program
    :failed(cause) => fail CannotRun.refused(cause)
    :exited(0) => "the driver left a process running"
    :exited(code) => run.error.utf8_lossy().trim().lines().last() else "exit code {code}"
    :killed(signal) => "killed by signal {signal}"
    :timed_out => "timed out"
    :needs_terminal => "the driver needed a terminal"
    :too_large | :canceled => "the driver was stopped"
  }
}
