// Chooses which batches start now, and says why each other request or plan has to wait.
part batches, holds, reasons, tries, turns, proofs/schedule

import ./change { Change }
import ./plans { Step }
import ./requests {
  Batch, Contradiction, Rivals, Ticket, any_holds, clash, combine, parts_of, queued_for,
}
import ./safety { Outlook, including }

// The work on one switch. A switch is assumed dead for as long as it has a job, which includes the
// time that it's down. `seniority` is that of the batch's oldest ticket.
pub data Job { seniority: Int, tickets: List<Ticket>, change: Change }

// True from when the switch goes down and its requesters get their result, even during a retry.
pub fn Job.is_counted_down(self) -> Bool { @tickets.is_empty() }

pub data Pace {
  max_running: Int,  // 0 while the worker is stopping
  gather: Duration,  // how long a batch's oldest request waits for others to join it
}

pub data Round {
  starts: Map<Text, Batch> = Map(),  // by switch
  waits: Map<Int, Wait> = Map(),     // by ticket number
  assumed_dead: Set<Text>,
  holds: Holds,
  next_tries: Map<Text, Int>,  // by switch, the number of the oldest try that's waiting
}

// Considers the tries, and then each switch's batch and each plan's, oldest first, and starts every
// one that can safely join those before it. `vacated` is the switches whose batch has just ended.
pub fn next_round(
  waiting: [Ticket],
  jobs: Map<Text, Job>,
  outlook: Outlook,
  pace: Pace,
  vacated: Set<Text>,
) -> Round {
  claim result.is_sound(jobs, outlook)
  claim every switch, batch in result.starts { batch.is_for(switch, waiting) }
  claim respects_holds(result.starts, waiting, jobs) and respects_tries(result.starts, waiting)
  claim result.starts.is_empty() or outlook.has_all_failed_links()

  unlisted = outlook.unlisted_link()
  stranded = outlook.endangered(counted_down(jobs))
  var round = Round {
    assumed_dead: Set.of(jobs.keys()),
    holds: holds_in(waiting, jobs),
    next_tries: next_tries_in(waiting),
  }

  batches = ranked_batches(waiting, vacated, edit round.waits)
  var running =
    jobs.filter_map((_, job) => if job.is_counted_down() { none } else { some(job.seniority) })
  var turns = Turns {}

  for batch in take batches {
    invariant round.is_sound(jobs, outlook)
    invariant respects_holds(round.starts, waiting, jobs) and round.lists_holds(waiting, jobs)
    invariant respects_tries(round.starts, waiting) and lists_tries(round.next_tries, waiting)
    invariant round.starts.is_empty() or unlisted is none
    invariant every name, started in round.starts { started.is_for(name, waiting) }

    oldest = batch.tickets[0]
    switch = oldest.request.switch
    has_slot = follows_on(oldest, vacated)
    ahead = if has_slot { 0 } else { running.count(seniority => seniority < oldest.seniority()) }

    // The wiring isn't searched for a batch while older ones fill every slot, which in a long queue
    // is true of nearly all of them.
    reason = round.wait_for_hold(oldest, switch)
      else round.wait_for_switch(jobs, switch)
      else round.wait_for_tries(oldest, switch)
      else unlisted.map(link => Reason.unlisted_link(link))
      else wait_to_gather(oldest, outlook.now, pace)
      else wait_for_slot(ahead, pace)
      else wait_for_areas(stranded)
      else wait_for_safety(including(copy round.assumed_dead, switch), outlook)
      else if has_slot {
        none
      } else {
        wait_for_turn(turns, oldest, switch, outlook) else wait_for_slot(running.size, pace)
      }

    wait = reason.map(why => Wait { switch, reason: why })
      else round.wait_for_later_steps(oldest, jobs, turns, outlook)

    if wait is some(why) {
      for ticket in batch.tickets { round.waits[ticket.number] = why }
      turns.note_wait(oldest, why, round, jobs, outlook)
    } else {
      proof start_respects_tries(round, batch, waiting)
      spec earlier = round
      spec taken = switch
      turns.note_start(switch)
      running.push(oldest.seniority())
      round.assumed_dead = including(round.assumed_dead, switch)
      add_holds(edit round.holds, [oldest.started()])
      round.starts[switch] = batch
      proof start_respects_holds(earlier, round, taken, waiting, jobs)
    }
  }

  round.put_holds_first(waiting)
  round
}

// No switch gets a second job. If anything starts, it's safe with all the jobs' switches dead, old
// and new.
pub spec fn Round.is_sound(self, jobs: Map<Text, Job>, outlook: Outlook) -> Bool {
  (every switch, _ in @starts { not jobs.has(switch) })
    and (every switch: Text {
      @assumed_dead.has(switch) == (jobs.has(switch) or @starts.has(switch))
    })
    and (@starts.is_empty() or outlook.is_safe(@assumed_dead))
}

// Says whether a delay is still running. It counts as over if the clock has been set back to before
// it began, so that such a jump doesn't hold up the work.
pub fn is_within(now: Moment, began: Moment, delay: Duration) -> Bool {
  began <= now < began + delay
}

fn counted_down(jobs: Map<Text, Job>) -> Set<Text> {
  var down = Set<Text>()
  for switch, job in jobs {
    if job.is_counted_down() { down.add(switch) }
  }

  down
}
