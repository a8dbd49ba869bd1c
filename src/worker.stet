// The worker, which makes every decision about the switches. It uses no ports: the runner tells it
// what has happened, and makes the calls and prints the notices that it asks for.
part worker_answers, worker_messages, worker_retries, worker_starts, worker_state
part worker_rules, proofs/worker

import json
import ./change { Answer, Call, Down, Progress, max_calls }
import ./config { Settings }
import ./fate { Fate }
import ./network { Network }
import ./plans { Plan }
import ./protocol {
  Event, LinkNews, Message, Notice, Revocation, Verdict, notices_of, verdict_for, verdicts_in,
}
import ./requests { Batch, Proposal, Request, Ticket, any_holds, asks_exactly, requests_for }
import ./safety { Outlook, Window }
import ./schedule { Job, Pace, Wait, is_within }

pub data Policy {
  pace: Pace,
  retry: Duration,         // between attempts to recover a switch that's down
  longest_call: Duration,  // from one driver call being due until the next is
}

// The time allowed for a change, which includes undoing it.
fn Policy.longest_change(self) -> Duration { @longest_call * max_calls }

// A driver call for the runner to make.
pub data Order { switch: Text, call: Call }

// Once the input has ended, the worker does what it still can. Once it's stopping, it applies no
// more batches.
type Mode = listening | draining(since: Moment) | stopping

pub type Worker {
  network: Network,
  policy: Policy,
  pub readonly state: State,
  mode: Mode = :listening,
  due: Set<Text> = Set(),          // the switches whose next call hasn't been ordered yet
  told: Map<Int, Wait> = Map(),    // the reason that each waiting ticket was last given
  interrupted: Set<Text> = Set(),  // the switches whose recovery from a crash has yet to begin
  vacated: Set<Text> = Set(),      // the switches whose batch has ended since the last `advance`
}
  // Requesters get their result when their switch goes down.
  claim every _, job in @state.jobs {
    if job.change is :down(_) { job.tickets.is_empty() }
  }
  claim every pub method { @network == old @network and @policy == old @policy }
  // Reasons for waiting are kept by ticket number, so no number is given out twice.
  claim every pub method { @state.next_number >= old @state.next_number }
  // These methods have claims of their own about the jobs, the queue, the notices and the calls
  // that are due.
  claim every pub method except [receive, read_line, answered, advance, carry_on] {
    identical(@state.jobs, old @state.jobs) and identical(@state.waiting, old @state.waiting)
  }
  claim every pub method except [receive, read_line, answered, advance, printed] {
    @state.outbox == old @state.outbox
  }
  claim every pub method except [receive, read_line, answered, advance, carry_on, take_back] {
    identical(@due, old @due)
  }
  claim every pub method except [receive, read_line, advance, carry_on] {
    identical(@interrupted, old @interrupted)
  }
  claim every pub method except [advance] { identical(@told, old @told) }
  // Only a message changes which links have failed, or makes a window.
  claim every pub method except [receive, read_line] {
    identical(@state.failed_links, old @state.failed_links)
      and every window in @state.windows { (old @state.windows).has(window) }
  }

pub type ResumeError = unknown_switch(Text) | results_owed(switch: Text)

pub ResumeError is Shown {
  fn text(self) -> LogLine {
    match self {
      :unknown_switch(name) =>
        "there's unfinished work on {name}, which the network file doesn't list"
      :results_owed(name) => "the switch {name} is down with a batch unanswered"
    }
  }
}

// Goes on from what an earlier run saved. A change that was interrupted after it may have been
// applied is undone, unless its switch is repaired first. One that hadn't got that far goes back in
// the queue.
pub fn Worker.new(take wired: Network, policy: Policy, saved: State = State {}) -> Worker {
  claim if succeeds {
    every switch, was in saved.jobs {
      was.change is :reading(_) or result.state.is_recovering(switch, was.change.previous())
    }
  }

  claim if succeeds {
    every switch: Text {
      if saved.is_unedited(switch) {
        not result.state.jobs.has(switch)
      } else if saved.is_down(switch) {
        keeps_job(saved, result.state, switch)
      } else {
        restarts_recovery(saved, result.state, switch) and result.due.has(switch)
      }
    }
  }

  claim if succeeds {
    every switch: Text {
      result.interrupted.has(switch) == not (saved.is_unedited(switch) or saved.is_down(switch))
    }
  }

  claim if succeeds {
    result.network == wired
      and result.policy == policy
      and keeps_links_and_windows(saved, result.state)
  }

  claim if succeeds {
    keeps_requests(saved, result.state)
      and result.state.next_number == saved.next_number
      and result.told.is_empty()
  }

  unfinished = saved.jobs.values().flat_map(job => job.tickets) + saved.waiting
  for name in saved.jobs.keys() + unfinished.flat_map(ticket => ticket.switches()) {
    if not wired.has_switch(name) { fail ResumeError.unknown_switch(name) }
  }

  for name, job in saved.jobs {
    if job.change is :down(_) and not job.tickets.is_empty() { fail ResumeError.results_owed(name) }
  }

  var state = copy saved, due = Set<Text>()
  state.put_back(Set.of(saved.jobs.filter((_, job) => job.change is :reading(_)).keys()))
  for switch, edit job in state.jobs {
    invariant every done, _ in saved.jobs {
      _rest.has(done) or saved.is_unedited(done) or saved.is_down(done) or due.has(done)
    }

    invariant every done in due { not (saved.is_unedited(done) or saved.is_down(done)) }

    if job.change is :down(_) { continue }
    job.change = job.change.recovery()
    due.add(switch)
  }

  Worker { network: wired, policy, state, due, interrupted: due }
}

pub fn Worker.end_input(edit self, now: Moment) {
  if @mode is :listening { @mode = :draining(now) }
}

pub fn Worker.stop(edit self) { @mode = :stopping }

pub fn Worker.is_stopping(self) -> Bool { @mode is :stopping }

// Takes back orders that weren't carried out, so that the next `advance` decides on them again.
pub fn Worker.take_back(edit self, orders: [Order]) {
  claim every switch: Text {
    @due.has(switch) == ((old @due).has(switch) or any order in orders { order.switch == switch })
  }

  for order in orders { @due.add(order.switch) }
}

// True, after `advance`, if the program should exit.
pub fn Worker.is_done(self) -> Bool {
  @mode is not :listening and @state.jobs.all((_, job) => job.change is :down(_))
}

pub fn Worker.has_work_left(self) -> Bool {
  not (@state.waiting.is_empty() and @state.jobs.is_empty())
}

// Starts whatever may start, and returns the driver calls to make now.
pub fn Worker.advance(edit self, now: Moment) -> List<Order> {
  // Except in a rollback, a switch is edited only if the critical areas can do without every switch
  // that has a job.
  claim every order in result {
    @state.jobs.get(order.switch) is some(job)
      and identical(job.change.call(), some(order.call))
      and if order.call is :apply(_) and job.change is not :undoing(_, _) { @can_spare_jobs(now) }
  }

  // That check would miss a failed link that the graph doesn't have, so then no batch starts.
  claim every switch, _ in @state.jobs {
    (old @state).jobs.has(switch) or @outlook(now).has_all_failed_links()
  }

  claim every switch: Text { keeps_down(old @state, @state, switch) }

  // A job is left exactly as it was, unless its recovery is retried, or its batch is called off
  // before it's applied. A new job begins by reading its switch.
  claim every switch: Text {
    keeps_job(old @state, @state, switch)
      or ((old @state).is_down(switch) and restarts_recovery(old @state, @state, switch))
      or (@state.is_unedited(switch)
        and ((old self).is_about_to_apply(switch) or not (old @state).jobs.has(switch)))
  }

  claim every switch, job in @state.jobs {
    keeps_job(old @state, @state, switch)
      or job.change.is_recovering()
      or @state.has_new_batch(switch)
  }

  // Nothing else starts on a switch that a plan holds, or ahead of a try for its switch.
  claim every switch, job in @state.jobs {
    keeps_job(old @state, @state, switch)
      or job.change.is_recovering()
      or passes_no_hold_or_try(old @state, @state, switch)
  }

  claim keeps_or_starts(old @state, @state)

  // Each request that still waits is told why, unless that's what it was last told.
  claim @explains_waits(old @told)

  claim @mode == old @mode
  claim if @is_stopping() {
    every order in result { not @state.is_applying_batch(order.switch) }
  }

  // Nothing is left due, so a batch can't be called off once it has been ordered.
  claim @due.is_empty()

  // Every recovery that's due is ordered, so it's now too late to repair an interrupted switch.
  claim every switch in old @due {
    if (old @state).jobs.get(switch) is some(was) and was.change.is_recovering() {
      any order in result { order.switch == switch }
    }
  }

  claim @interrupted.is_empty()

  @state.windows.retain(window => now < window.until)
  @retry_recoveries(now)
  @call_off_unsafe_batches(now)
  @start_batches(now)

  // A batch is still due to be applied only if that's safe.
  prove every switch: Text {
    if @is_about_to_apply(switch) { @can_spare_jobs(now) }
  }

  @interrupted.clear()
  @vacated.clear()
  due = replace(edit @due, Set())
  @orders_for(due)
}

// Returns just the calls of rollbacks, and of changes that have been applied. It's for when there's
// input to read before any other decision, so it starts no batch and applies none.
pub fn Worker.carry_on(edit self, now: Moment) -> List<Order> {
  claim every order in result {
    @state.jobs.get(order.switch) is some(job)
      and identical(job.change.call(), some(order.call))
      and not job.change.is_applying_batch()
  }

  claim every switch in old @due {
    if (old @state).is_applying_batch(switch) {
      @due.has(switch)
    } else {
      any order in result { order.switch == switch }
    }
  }

  claim every switch in @due { @state.is_applying_batch(switch) }
  claim every switch: Text {
    keeps_job(old @state, @state, switch)
      or ((old @state).is_down(switch) and restarts_recovery(old @state, @state, switch))
  }

  claim every switch: Text { keeps_down(old @state, @state, switch) }
  claim identical(@state.waiting, old @state.waiting) and keeps_requests(old @state, @state)
  claim @interrupted.is_empty()

  @retry_recoveries(now)
  @interrupted.clear()

  // A batch's edits stay due, since the input may yet forbid them.
  ready = @due.filter(switch => not @applies_batch(switch))
  @due.retain(switch => not ready.has(switch))
  @orders_for(ready)
}

// The call that each of these switches' jobs is waiting for.
fn Worker.orders_for(self, switches: Set<Text>) -> List<Order> {
  claim every order in result {
    switches.has(order.switch)
      and @state.jobs.get(order.switch) is some(job)
      and identical(job.change.call(), some(order.call))
  }

  claim every switch in switches {
    any order in result { order.switch == switch }
  }

  switches.map(switch => {
    Order { switch, call: @state.jobs[switch].change.call() else panic("a due job isn't down") }
  })
}

// True if the switch's call sends a batch's edits, and not a rollback's.
pub fn Worker.applies_batch(self, switch: Str) -> Bool {
  claim result == @state.is_applying_batch(switch)

  @state.jobs.get(switch) is some(job) and job.change.is_applying_batch()
}

// The next time at which something may start without any message or answer.
pub fn Worker.next_wake(self, now: Moment) -> Moment? {
  var times = @state.waiting.map(ticket => ticket.arrived + @policy.pace.gather)
  for window in @state.windows { times.push(window.from) }
  for _, job in @state.jobs {
    if job.change is :down(down) { times.push(down.since + @policy.retry) }
  }

  times.filter(time => time > now).min()
}

// Forgets the oldest notices, once they have been printed.
pub fn Worker.printed(edit self, count: Size) {
  claim @state.outbox == (old @state.outbox)[count..]

  @state.outbox.remove_range(0, count)
}
