# changeq

A worker that reconfigures a hospital's network switches. It batches requests by switch, flags contradictory ones, and changes several switches at once only while every critical area would keep a working path. Each batch is applied provisionally, tested, and then confirmed or undone.

## Running it

Build it with `stet build`, and try it on the pretend switches in demo/:

    tmp/main --network demo/network.json --driver demo/driver.py --state run/state < demo/messages.jsonl

r1 and r2 are confirmed as one batch. r3 waits for them, since it's for the ICU's other switch, and is then undone because it fails its test. r4 and r5 contradict each other, and r6 waits for a failed link. This frees r5 and r6:

    tmp/main --network demo/network.json --driver demo/driver.py --state run/state <<'END'
    {"type":"withdraw","id":"r4"}
    {"type":"link_up","link":"lab-south"}
    END

The network file lists the switches, the cores, the links and each critical area's switches, as demo/network.json shows. `--help` explains `--jobs`, `--gather`, `--timeout` and `--retry`.

The worker runs for as long as its input is open, and then finishes what it can. At SIGINT, SIGTERM or SIGHUP it finishes only what it has applied. The rest stays in the state folder for the next run, which also undoes any change that a crash interrupted.

It exits with 0 if nothing is left to do, whatever the results were, 1 if a request is waiting or a switch is down, 2 if it couldn't start, and 3 if it couldn't read, print, save or run the driver.

### Messages

Each line of input is one of these. Whoever can write to the input is trusted with all of them.

| Message | Meaning |
|-|-|
| `{"type":"request","id":"r1","requester":"ann","switch":"icu-1","settings":{"vlan":"20","mtu":null}}` | Change these settings. A null removes one |
| `{"type":"withdraw","id":"r1"}` | Drop a request that hasn't started |
| `{"type":"link_down","link":"icu-south"}` | A link has failed. `link_up` says that it's back |
| `{"type":"window","area":"lab","from":"2027-02-01T02:00:00Z","until":"2027-02-01T04:00:00Z"}` | An outage of this area is approved |
| `{"type":"revoke_windows","area":"lab"}` | Cancel all of an area's windows |
| `{"type":"repaired","switch":"icu-1"}` | A switch that's counted as down has been put right by hand |

### Notices

Each line of output is a notice such as `{"event":"waiting","id":"r3","requester":"cy","switch":"icu-2","reason":"no working path would be left to icu"}`.

| Event | Meaning |
|-|-|
| `waiting`, `flagged` | Why a request can't start. It's sent again if the reason changes |
| `started` | Its batch has started |
| `confirmed`, `undone`, `withdrawn` | Its result |
| `failed` | Its result if the switch couldn't be read. Nothing was changed |
| `rollback_unconfirmed` | Its result if the undo failed too |
| `switch_down`, `switch_up` | A switch is counted as down, or no longer is |
| `noted`, `refused` | The input `line` took effect, or had none. An accepted request gets one of the notices above in place of `noted` |

### The driver

You supply the program that talks to your switches. It's run as `DRIVER CALL SWITCH`, and exits with 0 if the call succeeded. Otherwise the last line of its standard error is given as the reason. Nothing that it sent may take effect after it has exited or been killed.

| Call | What it does |
|-|-|
| `read` | Prints all the running settings as a JSON object of strings, without anything that changes by itself, such as uptime |
| `apply` | Provisionally makes the edits on its standard input, which are written like a request's `settings` and may be empty |
| `test` | Checks that the switch carries traffic |
| `confirm` | Makes the running settings permanent |

## What's proved, and what's tested

These are proved of the worker's decisions:

- Except in a rollback, it orders a switch to be edited only if every critical area has a working path with all switches that are under change or down assumed dead, or has a window for the time allowed for the change. An area is taken to be cut off exactly when it has no such path.
- A switch that needs a rollback stays counted as dead, with the same settings to go back to, until the rollback is confirmed or a `repaired` message names it. That also holds when it resumes from a saved state.
- A rollback's edits lead to exactly the settings that were read before the batch, whatever the batch left behind.
- A change or a rollback is confirmed only after the settings have read back exactly as intended and the test has passed.
- Of a switch's waiting requests, a batch has just those that no other contradicts, and its edits are all that they ask for and nothing else.

That every waiting request has a reason is checked each time the worker plans.

The rest is only tested: building the graph from the network file, recording link failures and windows, the time allowed for a change, grouping requests by switch, that safe batches do start and in what order, that each request gets one true result, running the driver and passing its answers on, and saving the state before acting on it. The tests include long random days that are checked against a separate model, and simulated crashes, power cuts and disk faults.

On four cores, with a driver that answers at once, a burst of 5,000 requests for 1,000 switches takes 4 s, and one of 20,000 for 4,000 switches takes 30 s.
