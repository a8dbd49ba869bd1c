// Chooses which batches start now, and says why each other request or plan has to wait.
part batches, holds, reasons, tries, turns, proofs/schedule

import ./change { Change }
import ./plans { Step }
import ./requests {
  Batch, Contradiction, Rivals, Ticket, any_holds, clash, combine, parts_of, queued_for,
}
import ./safety { Outlook, including }

// The work on one switch. A switch is assumed dead for as long as it has a job, which includes the
// time that it's down. `seniority` is that of the batch's oldest ticket.
pub data Job { seniority: Int, tickets: List<Ticket>, change: Change }

// True from when the switch goes down and its requesters get their result, even during a retry.
pub fn Job.is_counted_down(self) -> Bool { @tickets.is_empty() }

pub data Pace {
  max_running: Int,  // 0 while the worker is stopping
  gather: Duration,  // how long a batch's oldest request waits for others to join it
}

pub data Round {
  starts: Map<Text, Batch> = Map(),  // by switch
  waits: Map<Int, Wait> = Map(),     // by ticket number
  assumed_dead: Set<Text>,
  holds: Holds,
  next_tries: Map<Text, Int>,  // by switch, the number of the oldest try that's waiting
  blocked_tries: Map<Text, Reason> = Map(),  // by switch, what has kept that try from starting
}

// What stays the same all through a round.
data Conditions {
  jobs: read Map<Text, Job>,
  outlook: Outlook,
  pace: Pace,
  unlisted_link: Text?,
  stranded: List<Text>,  // the areas that are cut off even if nothing is under change
}

// Considers the tries, and then each switch's batch and each plan's, oldest first, and starts every
// one that can safely join those before it. `vacated` is the switches whose batch has just ended.
pub fn next_round(
  waiting: [Ticket],
  jobs: Map<Text, Job>,
  outlook: Outlook,
  pace: Pace,
  vacated: Set<Text>,
) -> Round {
  claim result.is_sound(jobs, outlook)
  claim every switch, batch in result.starts { batch.is_for(switch, waiting) }
  claim respects_holds(result.starts, waiting, jobs) and respects_tries(result.starts, waiting)
  claim result.starts.is_empty() or outlook.has_all_failed_links()

  conditions = Conditions {
    jobs,
    outlook,
    pace,
    unlisted_link: outlook.unlisted_link(),
    stranded: outlook.endangered(counted_down(jobs)),
  }

  var round = Round {
    assumed_dead: Set.of(jobs.keys()),
    holds: holds_in(waiting, jobs),
    next_tries: next_tries_in(waiting),
  }

  var turns = Turns.after(jobs), passed_over = List<(Batch, Wait)>()
  nobody_ahead = Turns {}
  batches = ranked_batches(waiting, vacated, edit round.waits)
  for batch in take batches {
    invariant round.is_sound(jobs, outlook)
    invariant respects_holds(round.starts, waiting, jobs) and round.lists_holds(waiting, jobs)
    invariant respects_tries(round.starts, waiting) and lists_tries(round.next_tries, waiting)
    invariant round.starts.is_empty() or conditions.unlisted_link is none
    invariant every name, started in round.starts { started.is_for(name, waiting) }

    oldest = batch.tickets[0]
    ahead = if follows_on(oldest, vacated) { nobody_ahead } else { turns }
    if round.first_obstacle(oldest, ahead, conditions) is some(obstacle) {
      round.note_blocked_try(oldest, obstacle.reason)
      turns.offer_reservation(oldest, round.holds, conditions)
      turns.offer_right_of_way(oldest, obstacle, round, conditions)
      passed_over.push((batch, obstacle))
    } else {
      proof start_respects_tries(round, batch, waiting)
      spec earlier = round
      spec switch = oldest.request.switch
      turns.note_start(oldest)
      round.start(batch)
      proof start_respects_holds(earlier, round, switch, waiting, jobs)
    }
  }

  for (batch, obstacle) in passed_over {
    wait = round.wait_for_hold(batch.tickets[0], obstacle.switch) else obstacle
    for ticket in batch.tickets { round.waits[ticket.number] = wait }
  }

  round
}

fn Round.start(edit self, take batch: Batch) {
  switch = copy batch.tickets[0].request.switch
  @assumed_dead = including(@assumed_dead, switch)
  add_holds(edit @holds, [batch.tickets[0].started()])
  @starts[switch] = batch
}

// No switch gets a second job. If anything starts, it's safe with all the jobs' switches dead, old
// and new.
pub spec fn Round.is_sound(self, jobs: Map<Text, Job>, outlook: Outlook) -> Bool {
  (every switch, _ in @starts { not jobs.has(switch) })
    and (every switch: Text {
      @assumed_dead.has(switch) == (jobs.has(switch) or @starts.has(switch))
    })
    and (@starts.is_empty() or outlook.is_safe(@assumed_dead))
}

// Says whether a delay is still running. It counts as over if the clock has been set back to before
// it began, so that such a jump doesn't hold up the work.
pub fn is_within(now: Moment, began: Moment, delay: Duration) -> Bool {
  began <= now < began + delay
}

fn counted_down(jobs: Map<Text, Job>) -> Set<Text> {
  var down = Set<Text>()
  for switch, job in jobs {
    if job.is_counted_down() { down.add(switch) }
  }

  down
}
