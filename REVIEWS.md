# Reviews

## 2027-01-08, at bf6e190

I found two bugs. Neither is in the rules of tries.

### What I tried
All of it was in the built program.

- 150 random days on the demo network, with about 5,000 requests and plans, 1,875 tries, 171 kills, SIGTERMs, withdrawals and a driver that fails at random. By the driver's own log, no edit cut off an area, nothing was applied three times or lost, and every result matched what was left on the switch.
- Tries that meet a failed link, a short window, a withdrawal, a crash or a repair, and a state that the previous release left in mid-batch.
- A worker killed during a slow apply, a state that's cut short or reached through a link, a closed input or output, a full output, and the output piped back in.
- Windows from year 0 to 9999, extreme options, odd text, and repeated or misspelled keys in messages and in the network file.
- Undone batches of up to 2,000, and long queues of contradictions.

### Bugs

**1. A worker whose state folder is replaced overwrites the new one, and a failed link is forgotten.** This takes an operator's slip, such as starting afresh while the old worker is still alive, but nothing warns of it. With demo/network.json, `--state st` and `--gather 0s`:

1. Start worker A, and keep its input open.
2. Run `rm -r st`. Moving it away does the same.
3. Run worker B on `st` with `{"type":"link_down","link":"icu-south"}`. It prints `noted`, and exits.
4. Send A `{"type":"request","id":"r1","requester":"ann","switch":"icu-1","settings":{"vlan":"20"}}`, and close its input.
5. Run a third worker on `st`, with another request for icu-1.

Right answer: either B is kept out, or A stops and leaves B's state alone. Step 5 then waits with "no working path would be left to icu", as it does without A. README.md says that a second worker is kept out of the folder, and NOTES.md that a message is safe once it's acknowledged.

What it did: A confirmed r1, saved its own state over B's, and exited with 0. The failed link was gone, and step 5 was confirmed too. Both changes took away the ICU's only path. In another run, where A was still changing icu-1 at step 2, B changed icu-2 at the same time.

**2. Many flagged requests for one switch slow the work on all the others.** Take 250 wards of two switches, each wired to one of two cores, with a driver that answers at once and the default options. Send `port0` to `port1999` for one core as 2,000 requests with the value `x`, then the same with `y`, as if a corrected list had been sent again. Then send one good request for each of the 500 ward switches.

Right answer: 4,000 flagged and 500 confirmed, in seconds. The 500 alone take 3 to 4 s, and with the same 4,000 spread over the ward switches, 10 to 12 s.

What it did: it gave the right notices, in 83 s and in 114 s. With 1,000 pairs it took 30 s.

### For the owner to decide
I saw each of these. They're documented or look deliberate, but could hurt a user.

- **Tries go on after a repair by hand.** Kill the worker in the first of three tries, set `qos` to `off` by hand, and restart with `repaired`. The other two are applied at once, and one sets `qos` to `on`. README.md's "Running it" says that a repaired switch is "left alone". Should they be `abandoned` too?
- **A good request is `undone` if a crash interrupts its try,** with "the worker was interrupted". It has to be sent again, and README.md doesn't say so.
- **Requests that only work together are all `undone`** if a bad one shares their batch, since each fails alone. So one bad request can still undo others.
- **A window that fits a batch or a first step may not fit the rest.** One of four tries was confirmed, and the others were left waiting for a new window. A plan stopped half made, and kept its switches from other requests.
- **A driver that exits with 0, but leaves a helper running, has failed.** With `setsid sleep 4 &` in the driver, standing in for ssh's ControlPersist, the request was `failed` and a healthy switch was counted as down. The reason is plain, but the driver's contract in README.md doesn't give this rule.
- **A retried rollback overwrites a repair by hand** that nobody reported. It also edits lab-1 after the lab's window has been revoked.
- **A `noted` can be an earlier run's.** After exit code 3, the next run printed both `noted` and `refused` for "line 1". The first was left over, and the second was for a misspelled `link_down`. A sender that stops at `noted` would think that the failure was known.
- **A request that's sent again after its result is applied again,** even over a newer value. README.md's advice to resend what "the next run doesn't acknowledge" doesn't except those that have finished.
- **An old copy of state.json is accepted,** and a change then cut off the ICU.
- **The previous release calls a state with an unprinted `trying_alone` damaged,** and advises removing the folder, which would lose a good queue.
- **A plan's `backout` prints an old password,** and **one cut-off area stops every change,** even in the office.
- **Tries get slower as their batch grows.** With a driver that answers at once, 1,000 took 17 s and 2,000 took 73 s. 5,000 requests in seven undone batches took 146 s.
