// Chooses which batches start now, and says why each other request or plan has to wait.
part holds, tries, turns, proofs/schedule

import ./change { Change }
import ./plans { Step }
import ./requests {
  Batch, Contradiction, Rivals, Ticket, any_holds, clash, combine, parts_of, queued_for,
}
import ./safety { Outlook, including }

// The work on one switch. A switch is assumed dead for as long as it has a job, which includes the
// time that it's down. `seniority` is that of the batch's oldest ticket.
pub data Job { seniority: Int, tickets: List<Ticket>, change: Change }

// True from when the switch goes down and its requesters get their result, even during a retry.
pub fn Job.is_counted_down(self) -> Bool { @tickets.is_empty() }

pub data Pace {
  max_running: Int,  // 0 while the worker is stopping
  gather: Duration,  // how long a batch's oldest request waits for others to join it
}

pub type Reason =
  | contradicted(Contradiction)
  | held(by: Text)
  | switch_down
  | switch_busy
  | unlisted_link(Text)
  | gathering
  | already_cut_off(areas: List<Text>)
  | would_cut_off(areas: List<Text>)
  | giving_way(to: Text)
  | no_free_slot
  | stopping

pub fn Reason.explanation(self) -> Text {
  match self {
    :contradicted(Contradiction { key, rival_id, rival_requester }) => {
      "{rival_id} from {rival_requester} wants a different {key}, so one has to be withdrawn"
    }
    :held(plan) => "the switch is held by plan {plan}"
    :switch_down => "the switch is counted as down"
    :switch_busy => "the switch is under another change"
    :unlisted_link(link) => {
      "the failed link {link} is no longer in the network file, so send link_down for its new name, "
        + "if it has one, and then link_up for {link}"
    }
    :gathering => "gathering requests for the same switch"
    :already_cut_off(areas) => {
      "nothing can start while there's no working path or window for {areas.join(", ")}"
    }
    :would_cut_off(areas) => "no working path would be left to {areas.join(", ")}"
    :giving_way(switch) => "an older change to {switch} has to go first"
    :no_free_slot => "the limit on changes at once has been reached"
    :stopping => "the worker is stopping"
  }
}

// Why a ticket waits, and which of its switches that's about.
pub data Wait { switch: Text, reason: Reason }

pub data Round {
  starts: Map<Text, Batch> = Map(),  // by switch
  waits: Map<Int, Wait> = Map(),     // by ticket number
  assumed_dead: Set<Text>,
  holds: Holds,
  next_tries: Map<Text, Int>,  // by switch, the number of the oldest try that's waiting
}

// Considers the tries, and then each switch's batch and each plan's, oldest first, and starts every
// one that can safely join those before it. `vacated` is the switches whose batch has just ended.
pub fn next_round(
  waiting: [Ticket],
  jobs: Map<Text, Job>,
  outlook: Outlook,
  pace: Pace,
  vacated: Set<Text>,
) -> Round {
  claim result.is_sound(jobs, outlook)
  claim every switch, batch in result.starts { batch.is_for(switch, waiting) }
  claim respects_holds(result.starts, waiting, jobs) and respects_tries(result.starts, waiting)
  claim result.starts.is_empty() or outlook.has_all_failed_links()

  unlisted = outlook.unlisted_link()
  stranded = outlook.endangered(counted_down(jobs))
  var round = Round {
    assumed_dead: Set.of(jobs.keys()),
    holds: holds_in(waiting, jobs),
    next_tries: next_tries_in(waiting),
  }

  // Requests are their own parts, and a long queue of them is slow to copy.
  var batches = if waiting.all(ticket => ticket.can_join()) {
    proof requests.requests_are_their_own_parts(waiting)
    form_batches(waiting, waiting, edit round.waits)
  } else {
    form_batches(waiting, parts_of(waiting), edit round.waits)
  }

  batches.sort_by(batch => rank(batch.tickets[0], vacated))
  var running =
    jobs.filter_map((_, job) => if job.is_counted_down() { none } else { some(job.seniority) })
  var turns = Turns {}

  for batch in take batches {
    invariant round.is_sound(jobs, outlook)
    invariant respects_holds(round.starts, waiting, jobs) and round.lists_holds(waiting, jobs)
    invariant respects_tries(round.starts, waiting) and lists_tries(round.next_tries, waiting)
    invariant round.starts.is_empty() or unlisted is none
    invariant every name, started in round.starts { started.is_for(name, waiting) }

    oldest = batch.tickets[0]
    switch = oldest.request.switch
    has_slot = follows_on(oldest, vacated)
    ahead = if has_slot { 0 } else { running.count(seniority => seniority < oldest.seniority()) }

    // The wiring isn't searched for a batch while older ones fill every slot, which in a long queue
    // is true of nearly all of them.
    reason = round.wait_for_hold(oldest, switch)
      else round.wait_for_switch(jobs, switch)
      else round.wait_for_tries(oldest, switch)
      else unlisted.map(link => Reason.unlisted_link(link))
      else wait_to_gather(oldest, outlook.now, pace)
      else wait_for_slot(ahead, pace)
      else wait_for_areas(stranded)
      else wait_for_safety(including(copy round.assumed_dead, switch), outlook)
      else if has_slot {
        none
      } else {
        wait_for_turn(turns, oldest, switch, outlook) else wait_for_slot(running.size, pace)
      }

    wait = reason.map(why => Wait { switch, reason: why })
      else round.wait_for_later_steps(oldest, jobs, turns, outlook)

    if wait is some(why) {
      for ticket in batch.tickets { round.waits[ticket.number] = why }
      turns.note_wait(oldest, why, round, jobs, outlook)
    } else {
      proof start_respects_tries(round, batch, waiting)
      spec earlier = round
      spec taken = switch
      turns.note_start(switch)
      running.push(oldest.seniority())
      round.assumed_dead = including(round.assumed_dead, switch)
      add_holds(edit round.holds, [oldest.started()])
      round.starts[switch] = batch
      proof start_respects_holds(earlier, round, taken, waiting, jobs)
    }
  }

  round.put_holds_first(waiting)
  round
}

// A plan starts only if every step, taken alone, could start now. This is for one whose first step
// could, so it leaves out the reasons that are the same for every switch.
fn Round.wait_for_later_steps(
  self,
  ticket: Ticket,
  jobs: Map<Text, Job>,
  turns: Turns,
  outlook: Outlook,
) -> Wait? {
  claim if result is none and ticket.is_queued_plan() {
    every name: Text {
      if ticket.names(name) and name != ticket.request.switch {
        @is_free(name, jobs) and not @next_tries.has(name)
      }
    }
  }

  if not ticket.is_queued_plan() { return none }
  later = ticket.switches().filter(switch => switch != ticket.request.switch)
  first_unsafe = outlook.first_unsafe(@assumed_dead, later)
  for switch in later {
    danger = if switch == first_unsafe {
      wait_for_safety(including(copy @assumed_dead, switch), outlook)
    } else {
      none
    }

    reason = @wait_for_hold(ticket, switch)
      else @wait_for_switch(jobs, switch)
      else @wait_for_tries(ticket, switch)
      else danger
      else wait_for_turn(turns, ticket, switch, outlook)
      else continue
    return Wait { switch, reason }
  }

  none
}

fn Round.wait_for_switch(self, jobs: Map<Text, Job>, switch: Str) -> Reason? {
  if @starts.has(switch) { return :switch_busy }
  job = try jobs.get(switch)
  if job.is_counted_down() { :switch_down } else { :switch_busy }
}

fn wait_to_gather(oldest: Ticket, now: Moment, pace: Pace) -> Reason? {
  if oldest.can_join() and is_within(now, oldest.arrived, pace.gather) { :gathering } else { none }
}

// No batch is to blame for an area that's cut off without it, but each has to wait.
fn wait_for_areas(stranded: List<Text>) -> Reason? {
  if stranded.is_empty() { none } else { :already_cut_off(stranded) }
}

fn wait_for_safety(dead: Set<Text>, outlook: Outlook) -> Reason? {
  areas = outlook.endangered(dead)
  if areas.is_empty() { none } else { :would_cut_off(areas) }
}

fn wait_for_turn(turns: Turns, ticket: Ticket, switch: Str, outlook: Outlook) -> Reason? {
  :giving_way(try turns.delayed_by(ticket, switch, outlook))
}

fn wait_for_slot(running: Int, pace: Pace) -> Reason? {
  if pace.max_running == 0 { return :stopping }
  if running >= pace.max_running { :no_free_slot } else { none }
}

// No switch gets a second job. If anything starts, it's safe with all the jobs' switches dead, old
// and new.
pub spec fn Round.is_sound(self, jobs: Map<Text, Job>, outlook: Outlook) -> Bool {
  (every switch, _ in @starts { not jobs.has(switch) })
    and (every switch: Text {
      @assumed_dead.has(switch) == (jobs.has(switch) or @starts.has(switch))
    })
    and (@starts.is_empty() or outlook.is_safe(@assumed_dead))
}

// Says whether a delay is still running. It counts as over if the clock has been set back to before
// it began, so that such a jump doesn't hold up the work.
pub fn is_within(now: Moment, began: Moment, delay: Duration) -> Bool {
  began <= now < began + delay
}

spec fn is_drawn_from(waiting: [Ticket], batch: Batch) -> Bool {
  batch.tickets.size > 0 and batch.is_for(batch.tickets[0].request.switch, waiting)
}

// Returns the batches, and notes the contradicted tickets that are left out of them.
fn form_batches(waiting: [Ticket], parts: [Ticket], edit waits: Map<Int, Wait>) -> List<Batch> {
  proved require requests.are_parts_of(parts, waiting)
  require lists_loners_once(waiting)
  claim every batch in result { is_drawn_from(waiting, batch) }

  var batches = List<Batch>(), contradicted = Map<Text, Rivals>()
  var by_switch = parts.group_by(part => part.request.switch)
  spec groups = by_switch
  for switch, edit rivals in by_switch {
    invariant every name, group in _rest { identical(groups.get(name), some(group)) }
    invariant every batch in batches { is_drawn_from(waiting, batch) }
    invariant every done: Text {
      _rest.has(done) or lists_contradicted(contradicted, done, parts)
    }

    (batch, left_out) = combine(replace(edit rivals, []))
    proof requests.combined_batch_is_whole(parts, waiting, switch, batch)
    if not left_out.is_empty() { contradicted[switch] = Rivals(left_out) }
    if not batch.tickets.is_empty() { batches.push(batch) }
  }

  for ticket in waiting {
    invariant every batch in batches { is_drawn_from(waiting, batch) }

    if wait_for_rival(ticket, contradicted) is some(wait) {
      waits[ticket.number] = wait
    } else if not ticket.can_join() {
      proof no_rival_is_missed(parts, waiting, contradicted, ticket)
      batches.push(Batch { tickets: [ticket], edits: ticket.request.settings })
    }
  }

  batches
}

// A step or a try takes one ticket, so a second copy in the queue would be lost or run twice.
fn lists_loners_once(waiting: [Ticket]) -> Bool {
  claim if result {
    every ticket in waiting { ticket.can_join() or ticket.is_once_in(waiting) }
  }

  var numbers = Set<Int>()
  for at, ticket in waiting {
    invariant every i in 0..at {
      waiting[i].can_join()
        or (numbers.has(waiting[i].number) and every j in 0..i {
          waiting[j].can_join() or waiting[j].number != waiting[i].number
        })
    }

    if ticket.can_join() { continue }
    if numbers.has(ticket.number) { return false }
    numbers.add(ticket.number)
  }

  true
}

// Finds the first of the ticket's parts that's contradicted, given all such parts by switch.
fn wait_for_rival(ticket: Ticket, contradicted: Map<Text, Rivals>) -> Wait? {
  claim if result is none {
    every wish in ticket.wishes() { not clashes_with_listed(wish, contradicted) }
  }

  // This saves copying every request in a long queue.
  if ticket.plan is none and not contradicted.has(ticket.request.switch) { return none }

  for part in ticket.parts() {
    switch = part.request.switch
    rivals = contradicted.get(switch) else continue
    if part.contradiction(rivals) is some(found) {
      return Wait { switch, reason: :contradicted(found) }
    }
  }

  none
}

fn counted_down(jobs: Map<Text, Job>) -> Set<Text> {
  var down = Set<Text>()
  for switch, job in jobs {
    if job.is_counted_down() { down.add(switch) }
  }

  down
}
