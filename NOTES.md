# Notes

## Open questions
None.

## Rules that must always hold
1. A batch, a try, a step or a backout starts and is applied only if every critical area stays connected with all switches under change assumed dead, unless that area has an approved outage window. A link failure that's waiting in the input counts, unless it's behind more than 100,000 lines.
2. A switch whose rollback isn't confirmed stays counted as down, even after a restart, unless a repair by hand is accepted.
3. Undoing a batch restores exactly the previous settings, and `undone` means that every setting that the request or the plan changed is back.
4. A change is confirmed only after it has passed its test.
5. Contradictory requests are never combined, and a batch changes just what its requests ask for.
6. Each request and plan has a reason for waiting until it starts, and gets exactly one result, even across crashes. The result is printed exactly once, across any stops and restarts, unless there's a crash or a fault in saving or printing.
7. A request is applied at most twice, even across crashes. It's `undone` only from a batch of its own, and that leaves the others' confirmed changes in place.
8. A plan's step is applied only after all earlier ones are confirmed, and backed out only after all later ones are known to be gone. No other work changes a switch that a plan holds.
9. Once a repair is accepted, nothing from the interrupted batch is ever applied to that switch or rolled back on it. Every other interrupted switch is still recovered.
10. A worker never saves over a state folder that it didn't open.

## Other rules

### Paths and windows
- Rule 1 is checked when a batch starts, and again just before it's applied. If it fails then, the batch goes back to its place in the queue. A link failure, or a window that ends or is revoked, doesn't interrupt a batch that has been applied, or any rollback.
- If the failed links and the switches that are down cut off areas by themselves, with no window that covers a change starting now, every change waits, even a distant one. It's told "nothing can start while there's no working path or window for lab", which lists just those areas, in the network file's order. That takes the place of "no working path would be left to …" and of no other reason.
- A window lets any change cut off its own area, and no other. One window has to cover the longest that a batch and its rollback could take, which is 10 × (`--timeout` + 2 s). Adjacent windows aren't joined. For a plan, it has to cover one step or backout at a time.
- What's left of a new window is counted from its start, or from now if that's later. Any other reason to refuse it comes before its being too short.

### The queue
- A batch has all the requests that are waiting for its switch, except tries and those that are contradicted. Only waiting requests and plans that haven't started contradict each other, and tries don't, so one that arrives during a change is applied after it.
- A request is flagged whole if any of its settings is contradicted, even if its switch is held. Both sides stay flagged until one is withdrawn, even if the older one is a plan.
- After any tries, the oldest batch goes first. Newer work may pass it, but not if it would delay the oldest work that waits only for running changes to end. If that's a plan that hasn't started, each of its steps counts, and the newer work is told which it would delay.
- Once the input has ended, batches don't wait to gather requests, and the worker doesn't stay for a future window or retry.
- A new request or plan with a setting named "" is refused, after any other reason to refuse it.
- An id is refused while it's in use, and is free again once its request or plan has a result.

### Tries
- Tries go ahead of all other work. One that follows straight on from its batch or another try has that one's slot, even if a restart has lowered `--jobs`. Tries that have had to wait come next, oldest batch first. If they wait only for running changes to end, even older work gives way to them, and is told that "an older change" has to go first.
- While a try waits, the work behind it for that switch gets that try's own reason. Its switch isn't assumed dead for its sake, and it takes up none of `--jobs`.
- If a try is `failed`, `rollback_unconfirmed` or `abandoned`, that's only its own request's result. The rest are still made, once the switch is up or repaired.

### Plans
- A plan that hasn't started is told the reason of its first step that couldn't start, even if a later step's switch is held. It's told again if that step changes, even if the reason doesn't.
- The oldest plan that waits for held switches lets no newer plan start that names one of its own. Newer requests may still pass it. A plan that's flagged, or needs a repair or a window, or waits for a plan that does, holds up nothing until it has started.
- A plan may pass an older request that's still gathering, and then holds its switch.
- A plan whose first step goes back in the queue has still started. It keeps its switches, and only that step has to be able to start again.
- A step or backout that a repair abandons gives `step_failed`, with the reason that `abandoned` has, and then `incomplete`. A step whose switch was never read isn't listed in `backout`, which may then be empty.

### Failures and repairs
- A batch is undone if any setting reads back other than as intended, even one that it didn't name.
- A switch that can't be read, and then fails a test, is counted as down until it passes one.
- If the driver can't be started, for any reason, the worker stops. If that was a batch's first call, the batch goes back in the queue. A later call counts as failed.
- A failed rollback is retried after each `--retry`, with no wait for rule 1. Up to `--jobs` switches are retried at once, longest waiting first, besides the running changes. A retry holds up no batch, and like a rollback that's resumed, it first reads the switch again.
- After a crash, `repaired` is accepted for a switch whose change, rollback, retry or test after a failed read was interrupted. The batch's results come oldest first, and then `switch_up` and `noted`. It's refused for a batch that was still reading its switch, which goes back in the queue.

### Input and output
- Blank lines are skipped.
- A new run does nothing until it has read the input that's there already. It goes on once the input has ended, or it has waited for it for 1 s in all, or it has read more than 100,000 lines.
- Later, when the worker catches up with its input, it gives the sender 0.1 s to refill the pipe after a read of 4 KB or more, but waits no more than 1 s in all. New requests get no notice meanwhile.
- A message is safe from a crash once its first notice has been printed. A notice counts as printed once the output has taken its whole line, even if that's still in a pipe. Each run repeats the reasons for waiting.
- A worker that's stopping reads its input until its running changes have ended, and leaves the rest unread. If it has read only a part of a line by then, that line is refused. Its 5 s for its reader count from then.

### Files
- The network file is read only at the start. It's refused if a critical area has no path even with everything working, or if it lacks a switch that has unfinished work. That includes every switch of an unfinished plan, even one whose step has been backed out.
- A failed link is remembered by its name. If the network file no longer has that name, no batch starts until a `link_up` for it, so first send `link_down` for its new name, if it has one.
- A second worker is refused a state folder that's in use, with exit code 2.
- A state that has no checksum, or has been damaged or edited, is left alone and refused, with exit code 2. So is a folder that has its lock file but no state.json. The refusal names the file, and says to check the switches for unconfirmed changes, remove the folder, and send the failed links again before any request.
- Each save leaves state.json with mode 600, whatever it or a leftover state.json.new had. A state.json or lock that's a symbolic link is refused.
- A worker looks for its folder at each save and before each batch is applied, so an idle one finds that it's gone only when something happens. A folder that's moved or removed counts as replaced even if nothing has taken its place.
