// The worker's state, and how each message and each answer changes it. It uses no ports: the runner
// tells it what has happened, and makes the calls and prints the notices that it asks for.
import ./change { Answer, Call, Down, Outcome, max_calls }
import ./network { Network }
import ./protocol { Event, Message, Notice }
import ./requests { Request, Ticket }
import ./safety { Outlook, Window }
import ./schedule { Job, Pace, Reason }

pub data Policy {
  pace: Pace,
  longest_call: Duration,  // from one driver call being due until the next is
}

pub data State {
  waiting: List<Ticket> = [],  // oldest first
  next_number: Int = 0,
  jobs: Map<Text, Job> = Map(),  // by switch
  failed_links: Set<Text> = Set(),
  windows: List<Window> = [],
  outbox: List<Notice> = [],  // the notices that haven't been printed yet
}

// A driver call for the runner to make.
pub data Order { switch: Text, call: Call }

pub table Refusal | explanation: Str {
  unknown_switch  | "there's no such switch"
  id_in_use       | "an unfinished request has that id"
}

pub type Worker {
  network: Network,
  policy: Policy,
  pub readonly state: State,
  due: Set<Text> = Set(),          // the switches whose next call hasn't been ordered yet
  told: Map<Int, Reason> = Map(),  // the reason that each waiting ticket was last given
}

pub fn Worker.new(take wired: Network, policy: Policy) -> Worker {
  Worker { network: wired, policy, state: State {} }
}

pub fn Worker.receive(edit self, message: Message, now: Moment) {
  match message {
    :request(request) => @accept(request, now)
  }
}

fn Worker.accept(edit self, request: Request, now: Moment) {
  if not @network.has_switch(request.switch) { fail Refusal.unknown_switch }
  if has_id(@state.waiting, request.id) or @has_started(request.id) { fail Refusal.id_in_use }

  @state.waiting.push(Ticket { number: @state.next_number, arrived: now, request })
  @state.next_number += 1
}

fn has_id(tickets: [Ticket], id: Str) -> Bool { tickets.any(ticket => ticket.request.id == id) }

fn Worker.has_started(self, id: Str) -> Bool {
  @state.jobs.any((_, job) => has_id(job.tickets, id))
}

// Takes the driver's answer to the last order for this switch.
pub fn Worker.answered(edit self, switch: Str, answer: Answer, now: Moment) {
  match @state.jobs[switch].change.after(answer, now) {
    :ended(outcome) => @state.end_job(switch, outcome)
    :continues(next) => {
      @state.jobs[switch].change = next
      if next is :down(down) { @state.report_down(switch, down) } else { @due.add(switch) }
    }
  }
}

fn State.end_job(edit self, switch: Str, outcome: Outcome) {
  job = @jobs.swap_remove(switch) else panic("only a switch with a job gets an answer")
  (event, cause): (Event, Text?) = match outcome {
    :confirmed => (:confirmed, none)
    :undone(why) => (:undone, why)
    :untouched(why) => (:failed, why)
  }

  @outbox.append(job.tickets.map(ticket => Notice.about(ticket, event, cause)))
}

// The requesters get their result now. The job stays, without them, to keep the switch down.
fn State.report_down(edit self, switch: Str, down: Down) {
  tickets = replace(edit @jobs[switch].tickets, [])
  (event, reason): (Event, Text) = if down.previous is none {
    (:failed, down.cause)
  } else {
    (:rollback_unconfirmed, "{down.cause}; then, in the rollback, {down.problem}")
  }

  @outbox.append(tickets.map(ticket => Notice.about(ticket, event, reason)))
  @outbox.push(Notice { event: :switch_down, switch, reason: down.problem })
}

// Starts whatever may start, and returns the driver calls to make now.
pub fn Worker.advance(edit self, now: Moment) -> List<Order> {
  @start_batches(now)
  replace(edit @due, Set()).map(switch => {
    Order { switch, call: @state.jobs[switch].change.call() else panic("a due job isn't down") }
  })
}

fn Worker.outlook(self, now: Moment) -> Outlook {
  Outlook {
    network: @network,
    failed_links: @state.failed_links,
    windows: @state.windows,
    now,
    ends_by: now + @policy.longest_call * max_calls,
  }
}

fn Worker.start_batches(edit self, now: Moment) {
  plan = schedule.plan(@state.waiting, @state.jobs, @outlook(now), @policy.pace)
  var started = Set<Int>()
  for switch, batch in plan.starts {
    seniority = batch.tickets[0].number
    @state.jobs[switch] = Job { seniority, tickets: batch.tickets, change: :reading(batch.edits) }
    @due.add(switch)
    started.extend(batch.tickets.map(ticket => ticket.number))
    @state.outbox.append(batch.tickets.map(ticket => Notice.about(ticket, :started)))
  }

  @state.waiting.retain(ticket => not started.has(ticket.number))
  @explain_waits(plan.waits)
}

// Tells each waiting requester why, unless that's what they were last told.
fn Worker.explain_waits(edit self, take reasons: Map<Int, Reason>) {
  for ticket in @state.waiting {
    reason = reasons.get(ticket.number) else panic("a ticket that doesn't start has a reason")
    if @told.get(ticket.number) == reason { continue }
    event: Event = if reason is :contradicted(_) { :flagged } else { :waiting }
    @state.outbox.push(Notice.about(ticket, event, reason.explanation()))
  }

  @told = reasons
}

// Forgets the oldest notices, once they have been printed.
pub fn Worker.printed(edit self, count: Size) { @state.outbox.remove_range(0, count) }
