// changeq --network FILE --driver PROGRAM --state FOLDER
//
// Reads requests and news of the network from standard input, changes switches through the driver,
// and prints what happens to each request.
import cli
import exec
import io
import settings
import ./driver { Driver }
import ./network { Network, Wiring }
import ./runner
import ./schedule { Pace }
import ./store { Store }
import ./worker { Policy, Worker }

// Files are changed only through an open folder. A name could lead to another worker's by then.
claim never uses files except [
  files.read,
  io.Folder.open_or_create,
  io.Folder.lock,
  io.Folder.open_to_write,
  io.File.lock,
  io.Folder.save_new,
  io.Folder.save,
  io.Folder.rename,
  io.Folder.remove,
  exec.run,
]

// Changes network switches, several at once, while every critical area keeps a working path.
data Options {
  network: cli.File,      // the wiring and the critical areas, as JSON
  driver: cli.Setting,    // the program that talks to a switch
  state: cli.File,        // where to keep the queue, and the settings to roll back to
  jobs: Jobs = 4,         // how many switches to change at once, and how many to recover
  gather: Delay = 2s,     // how long a request waits for others to join its batch
  timeout: Period = 30s,  // the time limit for each call of the driver
  retry: Period = 5m,     // the time between attempts to recover a switch that's down
}

Options is cli.Cli {
  network as "--network FILE"
  driver as "--driver PROGRAM"
  state as "--state FOLDER"
}

type Jobs = Int where it >= 1
type Delay = Duration where it >= 0s
type Period = Duration where it > 0s

// What's allowed for the worker's own time between two calls of the driver.
const turnaround = 1s

fn Options.policy(self) -> Policy {
  claim result.longest_call >= @timeout + driver.grace

  Policy {
    pace: Pace { max_running: @jobs, gather: @gather },
    retry: @retry,
    longest_call: @timeout + driver.grace + turnaround,
  }
}

fn set_up(options: Options) -> (Worker, Store) {
  wired = Network.new(settings.json_file<Wiring>(options.network.path()))
  folder = Store.open(options.state.path())
  saved = folder.load()
  resumed = Worker.new(wired, options.policy(), saved) catch e {
    if e is :results_owed(_) { fail folder.damaged("says that {e}") }
    fail e
  }

  (resumed, folder)
}

fn main() -> u8 {
  claim io.Folder.open_or_create.calls.size <= 1

  options = cli.read<Options>("changeq") catch e { return cli.report(e) }
  (resumed, folder) = set_up(options) catch e { return io.report(2, "changeq: {e}") }
  switches = Driver { program: options.driver, timeout: options.timeout }
  runner.run(resumed, folder, switches).exit_code
}
