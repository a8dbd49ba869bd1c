# changeq

changeq reconfigures a hospital's network switches without cutting off a ward. You send it requests, and it combines those for the same switch into a batch, and flags any that contradict each other. It changes several switches at once, but only while every critical area would keep a working path without them. Each batch is applied provisionally, tested, and then confirmed or undone. Every requester gets a result, or a reason for waiting.

## Try it

The folder demo/ has a small network and pretend switches, which need Python 3. Run this from the project's top, to change both of the ICU's switches:

```sh
stet build
tmp/main --network demo/network.json --driver demo/driver.py --state run/state <<'END'
{"type":"request","id":"a","requester":"ann","switch":"icu-1","settings":{"vlan":"20"}}
{"type":"request","id":"b","requester":"bo","switch":"icu-2","settings":{"vlan":"666"}}
END
```

The second request waits, since the ICU needs one of its switches. It's then undone, because a pretend switch on VLAN 666 fails its test. The worker prints:

```json
{"event":"started","id":"a","requester":"ann","switch":"icu-1"}
{"event":"waiting","id":"b","requester":"bo","switch":"icu-2","reason":"no working path would be left to icu"}
{"event":"confirmed","id":"a","requester":"ann","switch":"icu-1"}
{"event":"started","id":"b","requester":"bo","switch":"icu-2"}
{"event":"undone","id":"b","requester":"bo","switch":"icu-2","reason":"test failed: no reply from the ward"}
```

To see a batch, a contradiction, a failed link and a plan, run the same command with `< demo/messages.jsonl` as its input.

## Set it up for your network

The worker needs three things. `--help` explains the other options, which are `--jobs`, `--gather`, `--timeout` and `--retry`.

- `--network` names a file like demo/network.json, which lists the switches, the cores, the links and each critical area's switches. An area has a working path if any one of its switches can reach a working core. So list equipment that's wired to just one switch as an area of its own.
- `--state` names a folder where the worker keeps its queue, the failed links and the settings to go back to.
- `--driver` names a program of yours that talks to the switches.

The driver is run as `DRIVER CALL SWITCH`. It exits with 0 if the call succeeded, and otherwise the last line of its standard error is given as the reason.

| Call | What the driver does |
|-|-|
| `read` | It prints all the running settings as a JSON object of strings, without anything that changes by itself, such as uptime. |
| `apply` | It provisionally makes the edits on its standard input. They're written like a request's `settings`, and may be empty. |
| `test` | It checks that the switch carries traffic. |
| `confirm` | It makes the running settings permanent. |

Nothing that the driver sent may take effect after it has exited or been killed. A call that leaves a process running has failed, even if it exits with 0. If the driver is a script whose interpreter `env` can't find, every call fails, and healthy switches are counted as down.

## Send it work

Each line of input is one message. **Whoever can write to the input is trusted with all of them.**

| Message | Meaning |
|-|-|
| `{"type":"request","id":"r1","requester":"ann","switch":"icu-1","settings":{"vlan":"20","mtu":null}}` | Change these settings. A null removes one. |
| `{"type":"plan","id":"p1","requester":"ann","steps":[{"switch":"core-1","settings":{"vlan":"20"}},{"switch":"icu-1","settings":{"vlan":"20"}}]}` | Make these changes in order. A plan can name a switch only once, and shares ids with requests. |
| `{"type":"withdraw","id":"r1"}` | Drop a request that's waiting, even for its try, or end a plan that has no step or backout running. |
| `{"type":"link_down","link":"icu-south"}` | This link has failed. `link_up` says that it's back. |
| `{"type":"window","area":"lab","from":"2027-02-01T02:00:00Z","until":"2027-02-01T04:00:00Z"}` | An outage of this area is approved. More of the window has to be left than a change is allowed, which is 5 min 20 s by default. |
| `{"type":"revoke_windows","area":"lab"}` | Cancel all of this area's windows. |
| `{"type":"repaired","switch":"icu-1"}` | This switch has been put right by hand. |

A message that's waiting in the input counts before a batch is started or applied. One behind more than 100,000 lines may be late, so that endless input can't stop the work. Rollbacks and changes that have been applied don't wait for input.

Each line of output is a notice of one of these events.

| Event | Meaning |
|-|-|
| `waiting`, `flagged` | The work can't start, for the reason given. You're told again if the reason changes. |
| `started` | The request's batch or try has started. |
| `trying_alone` | Its batch of two or more was undone. This isn't a result. |
| `confirmed`, `undone`, `withdrawn` | These are the usual results. |
| `failed` | This is the result if the switch couldn't be read. Nothing was changed. |
| `rollback_unconfirmed` | This is the result if the undo failed too. |
| `abandoned` | This is the result if a crash interrupted the request, and the switch was then repaired by hand. Check its settings. |
| `switch_down`, `switch_up` | A switch is counted as down, or has recovered or been repaired. |
| `noted`, `refused` | The input `line` took effect, or had none. An accepted request or plan gets another notice in place of `noted`. |

### Tries

When a batch of two or more requests is undone, whatever the cause, each is tried alone, oldest first. The tries run back to back, and other work for their switch waits for the last of them. **Requests that work only together have to be sent as one,** since each would fail alone.

A try waits like any other change if it would cut off a critical area, or if its switch is down. So a window that was long enough for the batch may be too short for all its tries.

### Plans

A plan makes one change across several switches. It starts once nothing that's waiting contradicts it, and each of its steps, taken alone, could start. It then holds all its switches until its result, and other work for them waits. Each step is a batch of its own, and may have to wait too. Make a window long enough for the whole plan and its backouts, or the plan will wait part way, and keep its switches.

If a step fails and its switch is as it was, the confirmed steps are backed out, last first. A backout returns the settings that its step named to their old values. It waits, is tested and is undone like any other change.

| Event | Meaning |
|-|-|
| `started`, `step_confirmed` | A step has started, or is in place. |
| `backing_out`, `backed_out` | A backout has started, or is done. |
| `step_failed` | A step or a backout has failed. |
| `confirmed` | This is the result if every step was confirmed. |
| `undone` | This is the result if a step failed, and everything is back. |
| `incomplete` | This is the result if a step's rollback was unconfirmed, a repair abandoned it, a backout wasn't confirmed, or the plan was withdrawn with a step in place. Earlier steps stay. |
| `withdrawn` | This is the result if it was withdrawn with no step in place. |

A plan's result has no `switch`. `confirmed` and `incomplete` have a `backout`, which lists the backouts of all steps that may be in place, last first. You can send it as the `steps` of a new plan. **It has the old values in plain text,** so if a plan changes a password, the old one is in the output.

## Stops and crashes

The worker runs for as long as its input is open, and then finishes what it can. At SIGINT, SIGTERM or SIGHUP it finishes only what it has applied. The other requests, tries and plans stay in the state folder for the next run.

| Exit code | Meaning |
|-|-|
| 0 | Nothing is left to do, whatever the results were. |
| 1 | A request or a plan is unfinished, or a switch is down. |
| 2 | The worker couldn't start. |
| 3 | It couldn't read, print, save or run the driver. |

A stopping worker waits 5 s for its output to be read. Then it stops at the end of a line and exits with 3, and the next run prints the rest. A line of more than 4,096 bytes can still be cut, if the reader takes less than that in 5 more seconds. On a terminal or a socket, any line can be cut by a stall of 5 s. The next run prints a cut line again from its start.

### After a crash or exit code 3

- **Have any unacknowledged `link_down` waiting in the input when you start the worker.** Otherwise a change could cut off a ward before you send it.
- Send again any other message that the next run doesn't acknowledge, unless it has had its result. A request that's sent again after its result is applied again.
- Any notice may be printed twice, even a result. A `noted` may be left from the run before, so it needn't be about this run's line of that number.
- The next run undoes any change that a crash interrupted. A try that was interrupted after its first read is `undone`, so send that request again.
- If the worker's helper process was killed too, the driver may have outlived it, and an edit can land after `undone`.
- A restart says nothing of a switch that's down, and waits for `--retry` before it retries that switch.

### Repairs by hand

**Send `repaired` after every repair by hand.** The worker keeps retrying a failed rollback, and a retry overwrites a repair that nobody reported. The message is accepted for a switch that's counted as down, unless a retry is in progress.

If you've repaired a switch whose change a crash interrupted, have `repaired` waiting in the input when you start the worker. Do that at every start until you've seen it `noted`, since it's too late once the worker has called the driver for that switch.

`repaired` only stops the rollback. Requests and tries that are waiting can still change the switch, so withdraw any that you don't want.

### The state folder

**Never restore an old copy of the folder, or of its state.json.** The state has a checksum, but that can't tell that a whole file is an old copy, or that the folder is the wrong one. The worker would forget the failed links and rollbacks since then, and a change could cut off a ward.

**Stop the worker before you remove or move its folder.** If you don't, it leaves any new folder alone, prints no more, finishes only what it has applied, and exits with 3. But a second worker in the new folder can't know of those changes, and may cut off a ward by changing another switch at the same time. It doesn't have the old queue or failed links either.

**Finish all tries and plans before you go back to a release without them.** A release without tries would batch their requests again, and refuses a state with a `trying_alone` that hasn't been printed. One without plans would run a plan's current step as a request, and forget the rest.

## What's proved

These are proved of the worker's decisions, including after a restart. `stet prove --list-claims` has the details.

- **Every critical area has a path or a window when a change is made.** Except in a rollback, a switch is edited only if every critical area has a working path without all the switches that are under change or down, or has a window for the time allowed. That goes by the wiring and the link failures that the worker has read. A failed link stays failed until its `link_up`.
- **A change is bounded.** Within ten driver calls it has ended, rollback and all, or its switch is counted as down. It can still run past its window in a retry, after a restart, or if the worker takes more than a second between calls.
- **A batch makes just the edits that its requests ask for,** and has no request that's contradicted. It's confirmed only after its settings have read back as intended and its test has passed.
- **A rollback's edits lead to exactly the previous settings.** Once a batch is applied, its switch is assumed dead until the batch or its rollback is confirmed, or a repair is accepted. A repair drops only that switch's batch and rollback.
- **Every accepted request and plan is kept until it gets exactly one result,** which says how it ended. While it waits, it gets a notice for each new reason.
- **A request is `undone` only from a batch of its own.** Tries run alone, oldest first, and no other request or plan starts on their switch before them.
- **A plan keeps its order.** It moves on to a step only when the one before is confirmed, and to a backout only when the step after is known to be gone. It's `confirmed` only if every step was, and `undone` only if none is left in place. No other work starts on a switch that it holds.
- **Each message that the worker has read is obeyed,** or else refused with a notice and no other effect.
- **The state is saved first,** before a batch is ordered to be applied or a notice is handed on to be printed. Messages that are read between that order and the driver's call may not have been saved yet. Each save asks for a new file of mode 600, in the one folder that the worker opened. A state is read only if it matches its checksum.

The proofs don't rule out a panic. That all waiting work has a reason, that no plan or try is queued twice, and that an answer fits its call are checked on every call, and not proved.

## What's only tested

The tests include long random days that are checked against a separate model, and simulated power cuts and disk faults. They're the only check of these:

- The network file, the input and the saved state are read correctly, and valid messages are accepted.
- The worker reads the waiting input before it starts or applies a batch, and answers every line that it takes, even at a signal.
- Safe work does start, in the right order, and each notice gives the right reason.
- Tries run back to back. Even with crashes, a request is applied at most twice, and stays in place once it's confirmed.
- A plan starts only when its later steps would be safe too, can't be kept waiting forever by newer work, and prints the right `backout`.
- Each driver call is made once, within its time limit, and each result is printed once across clean stops.
- The state's file really is private. A damaged state, a second worker or a replaced folder is noticed.

Nothing here can check that your driver keeps its contract, or that the network file matches the real wiring.

## How long it takes

These times are on four cores, with a driver that answers at once.

| Work | Time |
|-|-|
| 5,000 requests for 1,000 switches | 4 s |
| The same with 155 bad requests, and the slower driver of test/bad_requests.py | 15 s |
| 20,000 requests for 4,000 switches | 30 s |
| The tries of an undone batch of 1,000, which run one at a time | 40 s |
| A plan of 1,000 steps | 30 s |
| 1,000 plans of two steps | 10 s, or a minute if half are unsafe |
| 2,000 changes beside 2,000 failed links | 23 s |
| 500 changes beside 4,000 flagged requests | 15 s |
| 2,000 changes beside 2,000 that are unsafe because a core is down | Over a minute with `--jobs 32`, and longer with fewer |
| Reading a burst of 100,000 requests, while no batch starts | 35 s |

## Working on it

`stet prove` checks the claims, and `stet test --scripts` runs the tests. SPEC.md is the owner's brief, and NOTES.md has the finer rules.
