# Notes

## Open questions
None.

## Rules that must always hold
1. A change starts only if every critical area stays connected with all switches under change assumed dead, unless that area has an approved outage window.
2. A switch whose rollback isn't confirmed stays counted as down, even after a restart, unless a repair by hand is accepted.
3. Undoing a batch restores exactly the previous settings.
4. A change is confirmed only after it has passed its test.
5. Contradictory requests are never combined, and a batch changes just what its requests ask for.
6. Each requester receives a result or a reason for waiting. A request gets exactly one result, and `undone` always means that the previous settings are back.
7. Once a repair is accepted, nothing from the interrupted batch is ever applied to that switch or rolled back on it. Every other interrupted switch is still recovered.
8. A plan's step is applied only after all earlier ones are confirmed, and backed out only after all later ones are known to be gone. No other work changes a switch that a plan holds.
9. No step or backout starts that rule 1 forbids.
10. A plan gets exactly one result, even across crashes, and `undone` means that every setting it changed is back.
11. A request is `undone` only from a batch of its own, and that leaves the others' confirmed changes in place.
12. A request is applied at most twice, and gets exactly one result, even across crashes.
13. No batch is applied that a link failure waiting in the input forbids, unless that's behind more than 100,000 lines.
14. Unless there's a crash or a fault in saving or printing, each result is printed exactly once, across any stops and restarts.
15. A worker never saves over a state folder that it didn't open.

## Other rules
- A window is an area's. It lets any change cut off that area, and no other area.
- A critical area that's cut off stops every change, even a distant one, until it's back or has a window.
- If the failed links and the switches that are down cut off areas by themselves, with no window that covers a change starting now, a request is told "nothing can start while there's no working path or window for lab". That takes the place of "no working path would be left to …" and of no other reason. It lists just those areas, in the network file's order.
- An area is connected when any one of its switches has a working path to any working core switch. Equipment that is wired to just one switch has to be listed as an area of its own.
- Both sides of a contradiction are held until one is withdrawn, even if the older one is a plan.
- A rollback may go on after its window, whether it's running, retried or resumed after a restart.
- One window has to cover the longest that a change and its rollback could take, which is 10 × (`--timeout` + 2 s), or 5 min 20 s by default. That allows the worker itself a second between calls. Adjacent windows aren't joined.
- A new window is refused unless more than that time is left, counting from its start, or from now if that's later. Any other reason to refuse it comes first. A saved window stays until it ends, however short it is.
- Rule 1 is checked when a batch starts, and again just before it's applied. If it fails then, the batch goes back to its place in the queue. A link failure or a revoked window doesn't interrupt a batch that has been applied.
- After any tries, the oldest batch goes first. Newer ones may pass it, but not if they would delay the oldest of those that wait only for running changes to end.
- A request is held whole if any of its settings is contradicted. Only waiting requests and plans that haven't started contradict each other, and tries don't, so one that arrives during a change is applied after it.
- When a batch of two or more is undone, each of its requests is tried alone, oldest first and back to back, ahead of all other work. Other requests and plans for that switch wait for the last try. Nothing else is tried again.
- A try is a batch of its own, so rule 1 and the rules about windows apply to each. One that can't start waits with the usual reason, and the work behind it for that switch gets that try's own reason. Meanwhile its switch isn't assumed dead for its sake, and it takes up none of `--jobs`.
- A try that follows straight on from its batch or another try has that one's slot, even if a restart has lowered `--jobs`. Tries that have had to wait come next, oldest batch first. If they wait only for running changes to end, even older work gives way to them, and is told that "an older change" has to go first.
- If a try is `failed`, `rollback_unconfirmed` or `abandoned`, that's only its own request's result. The rest are still made, once the switch is up or repaired. A try that a crash interrupts is `undone`, unless it was still reading its switch.
- A batch is undone if any setting reads back other than as intended, even one that it didn't name.
- A switch that can't be read, and then fails a test, is counted as down until it passes one.
- If the driver can't be started, for any reason, the worker stops with exit code 3. If that was a batch's first call, the batch goes back in the queue. A later call counts as failed.
- A failed rollback is tried again after each `--retry`, with no wait for rule 1. Up to `--jobs` switches are tried at once, longest waiting first, besides the running changes. A try holds up no batch. It would overwrite a repair by hand, so send `repaired` after one. That's refused while a try is in progress.
- After a crash, `repaired` is also accepted for a switch whose change, rollback, retry or test after a failed read was interrupted, until the new run orders its first driver call for that switch. The batch's requests are `abandoned`, oldest first, and then come `switch_up` and `noted`. It's refused for a batch that was still reading its switch, which goes back in the queue.
- A new run does nothing until it has read the input that's there already. It goes on once the input has ended, or it has waited for it for 1 s in all, or it has read more than 100,000 lines.
- Later, the worker reads the input that's waiting before it starts a batch, and again just before it runs the driver to apply one. Each time, it goes on after 100,000 lines. After a read of 4 KB or more, it gives the sender 0.1 s to refill the pipe, but waits no more than 1 s in all. Meanwhile rollbacks and applied changes go on, and new requests get no notice.
- Once the input has ended, batches don't wait to gather requests, and the worker doesn't stay for a future window or retry.
- A message is safe from a crash once its first notice has been printed. After a crash, or a fault in saving or printing, a notice may be printed twice, and each run repeats the reasons for waiting.
- A new request or plan with a setting named "" is refused, after any other reason to refuse it. One that's in a saved state is still carried out. A name of just spaces is allowed.
- An id is free to use again once its request or plan has a result.
- The network file is read only at the start. It's refused if a critical area has no path even with everything working, or if it lacks a switch that has unfinished work. A failed link is remembered by its name. If the file no longer has that name, no batch starts until a `link_up` for it, so first send `link_down` for its new name, if it has one.
- The state is saved with a checksum, and one that has none, or has been damaged or edited, is refused, with exit code 2. So is a folder that has its lock file but no state.json. The file is left alone. The refusal names it, and says to check the switches for unconfirmed changes, remove the folder, and send the failed links again before any request.
- A worker looks for its folder at each save and before each batch is applied, so an idle one finds that it's gone only when something happens. A folder that's moved or removed counts as replaced even if nothing has taken its place. A state.json or lock that's a symbolic link is refused.
- A worker that's stopping reads its input until its running changes have ended, and leaves the rest unread. If it has read only a part of a line by then, that line is refused.
- A stopping worker's 5 s for its reader count from when its changes have ended. A notice counts as printed once the output has taken its whole line, even if that's still in a pipe.
- A plan that hasn't started is told the reason of its first step that couldn't start, even if a later step's switch is held. It's told again if that step changes, even if the reason doesn't.
- Work for a held switch is still `flagged` if other waiting work contradicts it.
- If the oldest work that waits only for running changes to end is a plan that hasn't started, newer work gives way if it would delay any of its steps, and is told which.
- The oldest plan that waits for held switches lets no newer plan start that names one of its own. Newer requests may still pass it. A plan that's flagged, or needs a repair or a window, or waits for a plan that does, holds up nothing until it has started.
- A plan may pass an older request that's still gathering, and then holds its switch.
- A plan whose first step goes back in the queue has still started. It keeps its switches, and only that step has to be able to start again.
- A window has to cover one step or backout at a time, and not the whole plan. If it ends too soon, the plan waits, and keeps its switches.
- A step or backout that a repair abandons gives `step_failed`, with the reason that `abandoned` has. Then come `incomplete`, `switch_up` and `noted`. A step whose switch was never read isn't listed in `backout`, which may then be empty.
- The network file has to list every switch of an unfinished plan, even one whose step has been backed out.
