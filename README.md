# changeq

A worker that reconfigures a hospital's network switches. It batches requests by switch, flags contradictory ones, and changes several switches at once only while every critical area would keep a working path. Each batch is applied provisionally, tested, and then confirmed or undone. If a batch of several requests is undone, each is tried alone. A plan makes one change across several switches, in order, and is backed out if a step fails.

## Running it

Build it with `stet build`, and try it on the pretend switches in demo/:

    tmp/main --network demo/network.json --driver demo/driver.py --state run/state < demo/messages.jsonl

r1 and r2 are confirmed as one batch. r3 waits for them, since it's for the ICU's other switch, and is then undone because it fails its test. r4 and r5 contradict each other, and r6 waits for a failed link. The plan p1 puts a VLAN on core-2 and then on theatre-2, and its result lists the old values. This frees r5 and r6:

    tmp/main --network demo/network.json --driver demo/driver.py --state run/state <<'END'
    {"type":"withdraw","id":"r4"}
    {"type":"link_up","link":"lab-south"}
    END

The network file lists the switches, the cores, the links and each critical area's switches, as demo/network.json shows. `--help` explains `--jobs`, `--gather`, `--timeout` and `--retry`.

The worker runs for as long as its input is open, and then finishes what it can. At SIGINT, SIGTERM or SIGHUP it finishes only what it has applied. The rest stays in the state folder for the next run, which also undoes any change that a crash interrupted. If you've put such a switch right by hand, have `repaired` waiting in the input when you start the worker, and it's left alone. That goes for every start until you've seen it `noted`.

It exits with 0 if nothing is left to do, whatever the results were, 1 if a request or a plan is unfinished or a switch is down, 2 if it couldn't start, and 3 if it couldn't read, print, save or run the driver.

A worker that's stopping waits 5 s for its output to be read. Then it stops at the end of a line and exits with 3, and the next run prints just the rest. A line of more than 4,096 bytes can still be cut, if the reader takes less than that in 5 more seconds. On a terminal or a socket, any line can be cut if no more of it is accepted for 5 s. The next run then prints that line again from its start.

**Never restore an old copy of the state folder, or of its state.json.** The state is checked against its checksum at each start, but that can't tell that a whole file is an old copy, or that the folder is the wrong one. The worker would forget the failed links and rollbacks since the copy was made, and a change could then cut off a ward.

**Stop the worker before you remove or move its state folder.** If you don't, it leaves any new folder alone, applies no new batch, prints no more, finishes what it has applied, and exits with 3. But a second worker in the new folder can't know of the changes that are still finishing, and may cut off a ward by changing another switch at the same time. It doesn't have the old queue or failed links either.

### Messages

Each line of input is one of these. Whoever can write to the input is trusted with all of them. After a crash or exit code 3, send again any message that the next run doesn't acknowledge.

A message that's waiting in the input counts before a batch is started or applied, however long the queue is. One behind more than 100,000 lines may be late, so endless input can't stop the work. Rollbacks and changes that have been applied don't wait for input.

| Message | Meaning |
|-|-|
| `{"type":"request","id":"r1","requester":"ann","switch":"icu-1","settings":{"vlan":"20","mtu":null}}` | Change these settings. A null removes one |
| `{"type":"plan","id":"p1","requester":"ann","steps":[{"switch":"core-1","settings":{"vlan":"20"}},{"switch":"icu-1","settings":{"vlan":"20"}}]}` | Make these changes in order. It can name a switch only once. Plans and requests share ids |
| `{"type":"withdraw","id":"r1"}` | Drop a request that's waiting, even for its try, or end a plan that has no step or backout running |
| `{"type":"link_down","link":"icu-south"}` | A link has failed. `link_up` says that it's back |
| `{"type":"window","area":"lab","from":"2027-02-01T02:00:00Z","until":"2027-02-01T04:00:00Z"}` | An outage of this area is approved. It's refused unless more of it is left than a change is allowed, which is 5 min 20 s by default |
| `{"type":"revoke_windows","area":"lab"}` | Cancel all of an area's windows |
| `{"type":"repaired","switch":"icu-1"}` | A switch has been put right by hand. It has to be counted as down, or interrupted by a crash and not yet called by this run |

### Notices

Each line of output is a notice such as `{"event":"waiting","id":"r3","requester":"cy","switch":"icu-2","reason":"no working path would be left to icu"}`.

| Event | Meaning |
|-|-|
| `waiting`, `flagged` | Why a request or a step can't start. It's sent again if the reason changes |
| `started` | Its batch or its try has started |
| `trying_alone` | Its batch of two or more was undone, for the reason given. This isn't a result |
| `confirmed`, `undone`, `withdrawn` | Its result. It's `undone` only from a batch of its own |
| `failed` | Its result if the switch couldn't be read. Nothing was changed |
| `rollback_unconfirmed` | Its result if the undo failed too |
| `abandoned` | Its result if a crash interrupted it, and the switch was then repaired by hand. Check the switch's settings |
| `switch_down`, `switch_up` | A switch is counted as down, or has recovered or been repaired |
| `noted`, `refused` | The input `line` took effect, or had none. An accepted request or plan gets one of the notices above in place of `noted` |

### Tries

When a batch of two or more requests has been undone, whatever the cause, each is tried alone, oldest first. The tries take over the batch's place, and run back to back. They contradict nothing, and other work for their switch waits for the last of them. After a signal or a crash, those that are left are made in the next run.

Each try is a change like any other, so it waits if it would cut off a critical area, or if its switch is down. A window that was long enough for the batch may be too short for all its tries.

Let the tries finish before you go back to a release without them. That would batch their requests again, and it refuses a state with a `trying_alone` that hasn't been printed.

### Plans

A plan starts once nothing that's waiting contradicts it, and each of its steps, taken alone, could start. From then until its result it holds all its switches, and other work for them waits. Each step is a batch of its own, so it may have to wait too. Make a window long enough for the whole plan and its backouts, or the plan will wait part way, and keep its switches.

If a step fails and its switch is as it was, the confirmed steps are backed out, last first. A backout returns the settings that its step named to their old values, and waits, is tested and is undone like any other change. After a signal or a crash, a plan goes on in the next run.

| Event | Meaning |
|-|-|
| `started`, `step_confirmed` | A step has started, or is in place |
| `backing_out`, `backed_out` | The same for a backout |
| `step_failed` | A step or a backout has failed |
| `confirmed` | The result if every step was confirmed |
| `undone` | The result if a step failed, and everything is back |
| `incomplete` | The result if a step's rollback was unconfirmed, a repair abandoned it, a backout wasn't confirmed, or the plan was withdrawn with a step in place. Earlier steps stay |
| `withdrawn` | The result if it was withdrawn with no step in place |

A result has no `switch`. `confirmed` and `incomplete` end with `backout`, which lists the backouts of all steps that may be in place, last first. You can send it as the `steps` of a new plan. **It has the old values in plain text,** so if a plan changes a password, the old one is in the output.

Finish or withdraw every plan before you go back to a release without plans. That would run a plan's current step as a request, and forget the rest.

### The driver

You supply the program that talks to your switches. It's run as `DRIVER CALL SWITCH`, and exits with 0 if the call succeeded. Otherwise the last line of its standard error is given as the reason. Nothing that it sent may take effect after it has exited or been killed.

| Call | What it does |
|-|-|
| `read` | Prints all the running settings as a JSON object of strings, without anything that changes by itself, such as uptime |
| `apply` | Provisionally makes the edits on its standard input, which are written like a request's `settings` and may be empty |
| `test` | Checks that the switch carries traffic |
| `confirm` | Makes the running settings permanent |

## What's proved, and what's tested

These are proved of the worker's decisions, including when it resumes from a saved state. Here a batch may also be one try, step or backout.

Paths and windows:

- Except in a rollback, a switch is edited only if every critical area has a working path with all switches that are under change or down assumed dead, or has a window for the time allowed for the change. This goes by the link failures that the worker has read when it orders the edit. The last check before a batch goes to the driver passes only if the same holds with all that has been read since.
- An area is taken to be cut off exactly when it has no such path. The search uses the switches, cores, links and critical areas that were read from the network file, and no others.
- A failed link stays failed until its own `link_up`, and no batch starts while one is missing from the network file.
- Only a `window` message makes a window, and `revoke_windows` cancels all of its area's. A critical area's window is accepted exactly when more of it is left than the time allowed for a change.
- Within ten driver calls, a change and any rollback have ended, or the switch is counted as down. The time allowed has `--timeout` for each call. A change can still run past its window, in a retry, after a restart, or if the worker takes more than a second between calls.

Changes and rollbacks:

- A batch of requests has all those that are waiting for its switch, except tries and those that are contradicted. Only a waiting request that isn't a try, or a plan that hasn't started, can contradict one.
- A batch runs on the switch that its requests name, and its edits are all that they ask for and nothing else.
- A change or a rollback is confirmed only after the settings have read back exactly as intended and the test has passed.
- A rollback's edits lead to exactly the settings that were read before the batch, whatever the batch left behind. One that's retried or resumed begins by reading the switch again.
- Once a batch is applied, its switch is assumed dead, and the settings to go back to are kept. That ends only when the batch or its rollback is confirmed, or `repaired` is accepted for that switch.
- `repaired` is accepted exactly when its switch is down and isn't being retried, or was left to recover by a crash and the new run has ordered no call yet. That switch's batch and rollback are then dropped, and every other interrupted switch still has its recovery ordered. A repair doesn't drop the requests and tries that are waiting, so they can still change the switch.

Results and tries:

- An accepted request or plan is waiting or in a batch until it gets exactly one result. While it waits, it gets a notice for each new reason. After a crash, any notice may be printed twice, even a result.
- A request's result says how its batch ended, or that it was withdrawn or abandoned.
- A request is `undone` only from a batch of its own. When a batch of several is undone, each of its requests gets `trying_alone`, and waits as a try. A try always runs alone.
- While a switch has tries waiting, no request starts on it but the oldest of those, and no plan that names it gets under way.

Plans:

- A plan doesn't start while it's contradicted. No request starts on a switch that a plan holds, and no other plan that names one gets under way.
- A plan moves on to a step only when the one before is confirmed, and to a backout only when the step after it has been backed out, or has failed and left its switch as it was. It's `confirmed` only if every step was, and `undone` only if no step is left in place.
- A backout names just its step's settings, with the values that were read before that step. So a step and then its backout lead to exactly the previous settings, unless someone changes the switch by hand in between.

Input and saving:

- Each whole line that the worker has read is obeyed, or else refused with a notice and no other effect. Blank lines are skipped.
- No new request or plan is accepted with a setting named "".
- The worker stops catching up with its input only when it has just looked and found nothing, or after 100,000 lines, or because the input has ended or it's stopping. Meanwhile it starts no batch, and orders none to be applied.
- A batch is ordered to be applied, or a notice handed on to be printed, only after the state as it then stands has been saved. Messages that are read between that order and the driver's call may not have been saved yet.
- The worker opens one folder, once, and changes files only through that open folder, never by a path that could lead to another.
- A saved state can be decoded only if it has a checksum, and matches it.

The proofs don't rule out a panic. In particular, that every waiting request and plan has a reason, and that no plan or try is in the queue twice, are checked each time the worker schedules, and that an answer fits its call is checked for each answer.

The rest is only tested:

- Reading the network file and the input as JSON, and that a saved state reads back the same.
- That every line taken from the input is answered, even at a signal, and that a new run reads the waiting input before it acts.
- That the worker catches up with its input before each batch is started or applied, that a look finds whatever is waiting, and that every batch goes through the last check.
- That a worker stops printing only between lines, and that each result is printed once across stops and restarts.
- That a damaged or missing state stops the worker, and is left alone and refused in plain words.
- That a second worker is kept out of the state folder, and that one whose folder has been replaced can tell, and stops.
- That a valid line, including a repair or a window, is passed on to the rules above, and that other valid messages are accepted.
- That an id that's in use is refused, that safe batches do start and in what order, and that the reason in each notice is the right one, including in `trying_alone`.
- That a plan starts only when its later steps would be safe too, that newer work can't keep it waiting forever, and that the network file has to list its switches.
- That tries run back to back and ahead of work for other switches, and that across a whole run with crashes a request is applied at most twice, and stays in place once it's confirmed, whatever becomes of the other tries.
- The order and wording of a plan's notices, and that `backout` is printed with the right steps, last first.
- Carrying out each order once, running the driver within its time limit, passing its answers on, and printing the notices.

The tests include long random days, with plans, tries, crashes and repairs, that are checked against a separate model, and simulated power cuts and disk faults. Nothing here can check that your driver keeps its contract, or that the network file matches the real wiring.

On four cores, with a driver that answers at once, a burst of 5,000 requests for 1,000 switches takes 4 s, and one of 20,000 for 4,000 switches takes 30 s. Scheduling is slower while many older batches are unsafe. With a core switch down and 4,000 switches asked for, the 2,000 that can be changed take over a minute with `--jobs 32`, and longer with fewer. If 155 of 5,000 requests are bad, it takes 15 s with the slower driver of test/bad_requests.py. A batch of 1,000 that's undone takes about 40 s to try, since tries run one at a time. A plan of 1,000 steps takes 30 s. 1,000 plans of two steps take 10 s, or about a minute if half of them are unsafe. Failed links make little difference to other work: 2,000 changes take 23 s beside 2,000 of them. Beside 4,000 flagged requests, 500 changes take about 15 s, whether those are for one switch or many. A burst of 100,000 requests takes 35 s to read, and no batch starts meanwhile.
