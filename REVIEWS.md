# Reviews

## 2027-01-08, at bf6e190

I found two bugs. Neither is in the rules of tries.

### What I tried
All of it was in the built program.

- 150 random days on the demo network, with about 5,000 requests and plans, 1,875 tries, 171 kills, SIGTERMs, withdrawals and a driver that fails at random. By the driver's own log, no edit cut off an area, nothing was applied three times or lost, and every result matched what was left on the switch.
- Tries that meet a failed link, a short window, a withdrawal, a crash or a repair, and a state that the previous release left in mid-batch.
- A worker killed during a slow apply, a state that's cut short or reached through a link, a closed input or output, a full output, and the output piped back in.
- Windows from year 0 to 9999, extreme options, odd text, and repeated or misspelled keys in messages and in the network file.
- Undone batches of up to 2,000, and long queues of contradictions.

### Bugs

**1. A worker whose state folder is replaced overwrites the new one, and a failed link is forgotten.** This takes an operator's slip, such as starting afresh while the old worker is still alive, but nothing warns of it. With demo/network.json, `--state st` and `--gather 0s`:

1. Start worker A, and keep its input open.
2. Run `rm -r st`. Moving it away does the same.
3. Run worker B on `st` with `{"type":"link_down","link":"icu-south"}`. It prints `noted`, and exits.
4. Send A `{"type":"request","id":"r1","requester":"ann","switch":"icu-1","settings":{"vlan":"20"}}`, and close its input.
5. Run a third worker on `st`, with another request for icu-1.

Right answer: either B is kept out, or A stops and leaves B's state alone. Step 5 then waits with "no working path would be left to icu", as it does without A. README.md says that a second worker is kept out of the folder, and NOTES.md that a message is safe once it's acknowledged.

What it did: A confirmed r1, saved its own state over B's, and exited with 0. The failed link was gone, and step 5 was confirmed too. Both changes took away the ICU's only path. In another run, where A was still changing icu-1 at step 2, B changed icu-2 at the same time.

**2. Many flagged requests for one switch slow the work on all the others.** Take 250 wards of two switches, each wired to one of two cores, with a driver that answers at once and the default options. Send `port0` to `port1999` for one core as 2,000 requests with the value `x`, then the same with `y`, as if a corrected list had been sent again. Then send one good request for each of the 500 ward switches.

Right answer: 4,000 flagged and 500 confirmed, in seconds. The 500 alone take 3 to 4 s, and with the same 4,000 spread over the ward switches, 10 to 12 s.

What it did: it gave the right notices, in 83 s and in 114 s. With 1,000 pairs it took 30 s.

### For the owner to decide
I saw each of these. They're documented or look deliberate, but could hurt a user.

- **Tries go on after a repair by hand.** Kill the worker in the first of three tries, set `qos` to `off` by hand, and restart with `repaired`. The other two are applied at once, and one sets `qos` to `on`. README.md's "Running it" says that a repaired switch is "left alone". Should they be `abandoned` too?
- **A good request is `undone` if a crash interrupts its try,** with "the worker was interrupted". It has to be sent again, and README.md doesn't say so.
- **Requests that only work together are all `undone`** if a bad one shares their batch, since each fails alone. So one bad request can still undo others.
- **A window that fits a batch or a first step may not fit the rest.** One of four tries was confirmed, and the others were left waiting for a new window. A plan stopped half made, and kept its switches from other requests.
- **A driver that exits with 0, but leaves a helper running, has failed.** With `setsid sleep 4 &` in the driver, standing in for ssh's ControlPersist, the request was `failed` and a healthy switch was counted as down. The reason is plain, but the driver's contract in README.md doesn't give this rule.
- **A retried rollback overwrites a repair by hand** that nobody reported. It also edits lab-1 after the lab's window has been revoked.
- **A `noted` can be an earlier run's.** After exit code 3, the next run printed both `noted` and `refused` for "line 1". The first was left over, and the second was for a misspelled `link_down`. A sender that stops at `noted` would think that the failure was known.
- **A request that's sent again after its result is applied again,** even over a newer value. README.md's advice to resend what "the next run doesn't acknowledge" doesn't except those that have finished.
- **An old copy of state.json is accepted,** and a change then cut off the ICU.
- **The previous release calls a state with an unprinted `trying_alone` damaged,** and advises removing the folder, which would lose a good queue.
- **A plan's `backout` prints an old password,** and **one cut-off area stops every change,** even in the office.
- **Tries get slower as their batch grows.** With a driver that answers at once, 1,000 took 17 s and 2,000 took 73 s. 5,000 requests in seven undone batches took 146 s.

## 2027-01-08, at b38fa27

I looked where the review above didn't, and found three bugs. Each needs a large network or backlog.

### What I tried
All of it was in the built program, with the default options unless I name others.

- 400 random meshes of 5 to 12 switches, with about 12,000 requests and plans, failed links, windows and repairs. No edit cut off an area. At each exit, nothing was left that could have started, and no reason for waiting was false.
- A kill at each driver call of a step and its rollback, with odd names and values in the settings. The rollback was exact each time.
- Windows with time zones and leap seconds, across a restart. Malformed input lines and driver output.
- A driver that's removed in mid-change, too few file descriptors, a failed save, a suspended worker, and signals to its helper process.
- 50,000 requests for one switch, 200,000 settings in one request, and two plans of 500 steps at once. Memory stayed flat over 6,000 changes.
- A slow reader, thousands of failed links, and a link that fails behind a burst.

### Bugs
Below, a network of N wards has two cores. Each ward is a critical area, with `wardI-a` wired to `core-a` and `wardI-b` to `core-b`. The driver answers at once.

**1. A link failure behind a burst is read 9 s late, and a change cuts off its ward meanwhile.** Take 2,000 wards, and keep the input open.

1. For wards 0 to 999, send `link_down` for the b uplink and a request for the a switch. Wait 5 s. These rightly wait.
2. In one write, send ten requests for each switch of wards 1000 to 1999, starting with `ward1000-a`, and then `link_down` for the uplink of `ward1000-b`.

Right answer: NOTES.md says that a message behind a burst of 20,000 requests is "about a second late". That's within the 2 s of gathering, so `ward1000-a` should wait with "no working path would be left to ward1000".

What it did: it applied `ward1000-a` after 3 s, confirmed it, and printed `noted` after 8 to 9 s, in four runs of four. That took away the ward's only path. With half the burst it was also applied, though the `link_down` was in the pipe by then. Without step 1 the message was 2 to 3 s late, and the switch was applied in one run of three.

**2. Failed links slow down changes that have nothing to do with them.** Take 2,000 wards, and 2,000 office switches on `core-a` that are in no critical area. Send `link_down` for all 2,000 links of `core-b`, which is the only way to report that it has died. Then send one request for each office.

Right answer: 2,000 confirmed in about 22 s, as without the failed links. No request is unsafe, so this isn't the slow case that README.md gives.

What it did: it gave the right notices, in 130 s. With 1,000 wards and 500 offices, it took 14 s against 4 s.

**3. A clean stop with a slow reader gives results twice, and breaks a line of the output.** Take 500 wards, and send five requests for each switch. Read the output from a pipe at 50 KB/s. After 15 s send SIGTERM, and once the worker has exited, start another on the same pipe.

Right answer: 5,000 `confirmed`, once each, in whole lines. NOTES.md says that a stopping worker "leaves the rest for the next run to print", and allows a notice to be printed twice only after a crash.

What it did: it said "nobody is reading the output", and exited with 3 in the middle of a line. The next run repeated what had been read already, so 139 requests were `confirmed` twice, and 179 in another trial. Its first notice was joined to the half line, which isn't JSON:

    {"event":"waiting","id":"ward424{"event":"confirmed","id":"ward312-b-0","requester":"ann","switch":"ward312-b"}

### For the owner to decide
I saw each of these. They're documented or look deliberate, but could hurt a user.

- **README.md's advice on resending comes too late for a `link_down`.** With a request for icu-1 gathering, a save failed as `link_down` for icu-south was read, and the worker exited with 3. The advice is to resend what "the next run doesn't acknowledge", but that run started icu-1 after 1 s, and took away the ICU's only path. Should it say to have such a message waiting in the input, as it does for `repaired`?
- **An edit can land after `undone` if the worker's helper process is killed too.** `pidof` with the program's full path lists both. I sent both SIGKILL during an apply that a shell driver had handed to a slow child, as it would to ssh. The next run printed `undone` and exited with 0, and then the child set `vlan` to 666. Killing only the helper does the same. The driver's contract rules this out, but a wrapper script can't keep it, and nothing warns the operator.
- **A driver whose interpreter is missing gets healthy switches counted as down.** With `#!/usr/bin/env python9`, three requests were `failed`, three switches went down, and the exit code was 1. A driver that can't be started gives 3, and loses no request.
- **A restart says nothing of a switch that's down, and doesn't hurry its rollback.** The driver was moved away just after an apply, which gave `rollback_unconfirmed`. A run with the right driver then printed nothing, exited with 1, and left the untested change on the switch, since `--retry` hadn't passed.
- **A spreading outage floods the requesters.** Each is told again whenever the list of cut-off areas changes. With 2,000 requests waiting, 100 wards failing one after another gave 202,000 notices, or 109 MB.
