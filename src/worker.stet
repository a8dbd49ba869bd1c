// The worker's state, and how each message and each answer changes it. It uses no ports: the runner
// tells it what has happened, and makes the calls and prints the notices that it asks for.
part worker_rules, proofs/worker

import json
import ./change { Answer, Call, Down, Progress, max_calls }
import ./config { Settings }
import ./fate { Fate }
import ./network { Network }
import ./plans { Plan }
import ./protocol {
  Event, LinkNews, Message, Notice, Revocation, Verdict, notices_of, verdict_for, verdicts_in,
}
import ./requests { Batch, Proposal, Request, Ticket, any_holds, asks_exactly, requests_for }
import ./safety { Outlook, Window }
import ./schedule { Job, Pace, Wait, is_within }

pub data Policy {
  pace: Pace,
  retry: Duration,         // between attempts to recover a switch that's down
  longest_call: Duration,  // from one driver call being due until the next is
}

// The time allowed for a change, which includes undoing it.
fn Policy.longest_change(self) -> Duration { @longest_call * max_calls }

pub data State {
  waiting: List<Ticket> = [],  // oldest first
  next_number: Int = 0,
  jobs: Map<Text, Job> = Map(),  // by switch
  failed_links: Set<Text> = Set(),
  windows: List<Window> = [],
  outbox: List<Notice> = [],  // the notices that haven't been printed yet
}

pub State is json.Json { is_saved = true }

// A driver call for the runner to make.
pub data Order { switch: Text, call: Call }

pub table Refusal | explanation: Str {
  unknown_switch  | "there's no such switch"
  unknown_link    | "there's no such link"
  unknown_area    | "there's no such critical area"
  short_window    | "that window leaves too little time for a change"
  id_in_use       | "an unfinished request has that id"
  bad_steps       | "a plan needs at least one step, and can name a switch only once"
  unnamed_setting | "a setting needs a name"
  unknown_id      | "no unfinished request has that id"
  has_started     | "that request has already started"
  not_down        | "that switch isn't counted as down"
  switch_busy     | "the worker is busy with that switch, so try again shortly"
}

// Once the input has ended, the worker does what it still can. Once it's stopping, it applies no
// more batches.
type Mode = listening | draining(since: Moment) | stopping

// Retries that overlap could otherwise keep the worker from ever exiting.
fn Mode.allows_retry(self, down: Down) -> Bool {
  match self {
    :listening => true
    :draining(since) => down.since < since
    :stopping => false
  }
}

pub type Worker {
  network: Network,
  policy: Policy,
  pub readonly state: State,
  mode: Mode = :listening,
  due: Set<Text> = Set(),          // the switches whose next call hasn't been ordered yet
  told: Map<Int, Wait> = Map(),    // the reason that each waiting ticket was last given
  interrupted: Set<Text> = Set(),  // the switches whose recovery from a crash has yet to begin
  vacated: Set<Text> = Set(),      // the switches whose batch has ended since the last `advance`
}
  // Requesters get their result when their switch goes down.
  claim every _, job in @state.jobs {
    if job.change is :down(_) { job.tickets.is_empty() }
  }
  claim every pub method { @network == old @network and @policy == old @policy }
  // Reasons for waiting are kept by ticket number, so no number is given out twice.
  claim every pub method { @state.next_number >= old @state.next_number }
  // These methods have claims of their own about the jobs, the queue, the notices and the calls
  // that are due.
  claim every pub method except [receive, read_line, answered, advance, carry_on] {
    identical(@state.jobs, old @state.jobs) and identical(@state.waiting, old @state.waiting)
  }
  claim every pub method except [receive, read_line, answered, advance, printed] {
    @state.outbox == old @state.outbox
  }
  claim every pub method except [receive, read_line, answered, advance, carry_on, take_back] {
    identical(@due, old @due)
  }
  claim every pub method except [receive, read_line, advance, carry_on] {
    identical(@interrupted, old @interrupted)
  }
  claim every pub method except [advance] { identical(@told, old @told) }
  // Only a message changes which links have failed, or makes a window.
  claim every pub method except [receive, read_line] {
    identical(@state.failed_links, old @state.failed_links)
      and every window in @state.windows { (old @state.windows).has(window) }
  }

pub type ResumeError = unknown_switch(Text) | results_owed(switch: Text)

pub ResumeError is Shown {
  fn text(self) -> LogLine {
    match self {
      :unknown_switch(name) =>
        "there's unfinished work on {name}, which the network file doesn't list"
      :results_owed(name) => "the switch {name} is down with a batch unanswered"
    }
  }
}

// Goes on from what an earlier run saved. A change that was interrupted after it may have been
// applied is undone, unless its switch is repaired first. One that hadn't got that far goes back in
// the queue.
pub fn Worker.new(take wired: Network, policy: Policy, saved: State = State {}) -> Worker {
  claim if succeeds {
    every switch, was in saved.jobs {
      was.change is :reading(_) or result.state.is_recovering(switch, was.change.previous())
    }
  }

  claim if succeeds {
    every switch: Text {
      if saved.is_unedited(switch) {
        not result.state.jobs.has(switch)
      } else if saved.is_down(switch) {
        keeps_job(saved, result.state, switch)
      } else {
        restarts_recovery(saved, result.state, switch) and result.due.has(switch)
      }
    }
  }

  claim if succeeds {
    every switch: Text {
      result.interrupted.has(switch) == not (saved.is_unedited(switch) or saved.is_down(switch))
    }
  }

  claim if succeeds {
    result.network == wired
      and result.policy == policy
      and keeps_links_and_windows(saved, result.state)
  }

  claim if succeeds {
    keeps_requests(saved, result.state)
      and result.state.next_number == saved.next_number
      and result.told.is_empty()
  }

  unfinished = saved.jobs.values().flat_map(job => job.tickets) + saved.waiting
  for name in saved.jobs.keys() + unfinished.flat_map(ticket => ticket.switches()) {
    if not wired.has_switch(name) { fail ResumeError.unknown_switch(name) }
  }

  for name, job in saved.jobs {
    if job.change is :down(_) and not job.tickets.is_empty() { fail ResumeError.results_owed(name) }
  }

  var state = copy saved, due = Set<Text>()
  state.put_back(Set.of(saved.jobs.filter((_, job) => job.change is :reading(_)).keys()))
  for switch, edit job in state.jobs {
    invariant every done, _ in saved.jobs {
      _rest.has(done) or saved.is_unedited(done) or saved.is_down(done) or due.has(done)
    }

    invariant every done in due { not (saved.is_unedited(done) or saved.is_down(done)) }

    if job.change is :down(_) { continue }
    job.change = job.change.recovery()
    due.add(switch)
  }

  Worker { network: wired, policy, state, due, interrupted: due }
}

pub fn Worker.end_input(edit self, now: Moment) {
  if @mode is :listening { @mode = :draining(now) }
}

pub fn Worker.stop(edit self) { @mode = :stopping }

pub fn Worker.is_stopping(self) -> Bool { @mode is :stopping }

// Takes back orders that weren't carried out, so that the next `advance` decides on them again.
pub fn Worker.take_back(edit self, orders: [Order]) {
  claim every switch: Text {
    @due.has(switch) == ((old @due).has(switch) or any order in orders { order.switch == switch })
  }

  for order in orders { @due.add(order.switch) }
}

// True, after `advance`, if the program should exit.
pub fn Worker.is_done(self) -> Bool {
  @mode is not :listening and @state.jobs.all((_, job) => job.change is :down(_))
}

pub fn Worker.has_work_left(self) -> Bool {
  not (@state.waiting.is_empty() and @state.jobs.is_empty())
}

pub fn Worker.read_line(edit self, number: Int, line: [u8], now: Moment) {
  // A line that isn't blank does just what its message says, or else is refused with a notice.
  claim if line.trim().is_empty() {
    identical(self, old self)
  } else {
    (json.decode_strict<Message>(line) returns sent and obeys(old self, self, sent))
      or refuses_line(old self, self, number)
  }

  if line.trim().is_empty() { return }
  message = json.decode_strict<Message>(line) catch e {
    // The JSON reader sees just this line, so its own line number would mislead.
    return @state.outbox.push(Notice.refusal(number, line, "{e}".replace("line 1: ", "")))
  }

  @receive(message, now) catch refusal {
    return @state.outbox.push(Notice.refusal(number, line, refusal.explanation))
  }

  // A request or a plan is acknowledged by its first notice.
  if message is not (:request(_) | :plan(_)) {
    @state.outbox.push(Notice { event: :noted, line: number })
  }
}

pub fn Worker.receive(edit self, message: Message, now: Moment) {
  claim every switch: Text {
    keeps_down(old @state, @state, switch)
      or (message is :repaired(repair) and repair.switch == switch)
  }

  claim if succeeds { obeys(old self, self, message) } else { identical(self, old self) }

  // Whatever joins the queue has a name for each of its settings.
  claim if succeeds and message is :request(request) { not request.settings.has("") }
  claim if succeeds and message is :plan(proposal) {
    every step in proposal.steps { not step.settings.has("") }
  }

  // Bad news is never refused.
  claim if message is :link_down(news) and @network.has_link(news.link) { succeeds }
  claim if message is :revoke_windows(revoked) and @network.has_area(revoked.area) { succeeds }

  // Nor is a repair that comes in time, since a recovery would overwrite it.
  claim if message is :repaired(repair) { succeeds == (old self).may_be_repaired(repair.switch) }

  // A window is accepted just if a change could start in it, now or later, with time to spare.
  claim if message is :window(window) {
    succeeds
      == (@network.has_area(window.area)
        and @outlook(now).ends_by < window.until
        and @outlook(window.from).ends_by < window.until)
  }

  match message {
    :request(request) => @accept(request, now)
    :plan(proposal) => @accept_plan(proposal, now)
    :withdraw(withdrawal) => @withdraw(withdrawal.id)
    :link_down(LinkNews { link }) | :link_up(LinkNews { link })
        if not (@network.has_link(link) or @state.failed_links.has(link)) => {
      fail Refusal.unknown_link
    }
    :link_down(LinkNews { link }) => @state.failed_links.add(link)
    :link_up(LinkNews { link }) => @state.failed_links.swap_remove(link)
    :window(Window { area, .. }) | :revoke_windows(Revocation { area })
        if not @network.has_area(area) => {
      fail Refusal.unknown_area
    }
    :window(window) if window.until <= max(window.from, now) + @policy.longest_change() => {
      fail Refusal.short_window
    }
    :window(window) => @state.windows.push(window)
    :revoke_windows(Revocation { area }) => @state.windows.retain(window => window.area != area)
    :repaired(repair) => @release(repair.switch)
  }
}

fn Worker.accept(edit self, request: Request, now: Moment) {
  if not @network.has_switch(request.switch) { fail Refusal.unknown_switch }
  if @is_in_use(request.id) { fail Refusal.id_in_use }
  if request.settings.has("") { fail Refusal.unnamed_setting }
  @state.enqueue(request, none, now)
}

fn Worker.accept_plan(edit self, proposal: Proposal, now: Moment) {
  Proposal { id, requester, steps } = proposal
  if not steps.all(step => @network.has_switch(step.switch)) { fail Refusal.unknown_switch }
  if @is_in_use(id) { fail Refusal.id_in_use }
  plan = Plan.of(steps) else fail Refusal.bad_steps
  if steps.any(step => step.settings.has("")) { fail Refusal.unnamed_setting }
  @state.enqueue(Request.due_in(plan, id, requester), plan, now)
}

fn State.enqueue(edit self, request: Request, plan: Plan?, now: Moment) {
  @waiting.push(Ticket { number: @next_number, arrived: now, request, plan })
  @next_number += 1
}

fn Worker.withdraw(edit self, id: Str) {
  if @has_started(id) { fail Refusal.has_started }
  place = @state.waiting.find_where(ticket => ticket.request.id == id) else fail Refusal.unknown_id
  withdrawn = @state.waiting.remove(place)
  @state.settle([withdrawn], :withdrawn)
}

fn Worker.release(edit self, switch: Str) {
  job = @state.jobs.get(switch) else fail Refusal.not_down
  if job.change is not :down(_) and not @interrupted.has(switch) { fail Refusal.switch_busy }
  @due.swap_remove(switch)
  @interrupted.swap_remove(switch)
  @state.abandon_job(switch)
}

// Nobody knows what a repair has kept of the batch, so it's neither confirmed nor undone.
fn State.abandon_job(edit self, switch: Str) {
  claim settles(
    old self,
    self,
    (old @jobs)[switch].tickets,
    :abandoned((old @jobs)[switch].change.previous()),
  )

  job = @jobs.swap_remove(switch) else panic("only a switch with a job is repaired")
  @settle(job.tickets, :abandoned(job.change.previous()))
  @outbox.push(Notice { event: :switch_up, switch, reason: "repaired by hand" })
}

fn has_id(tickets: [Ticket], id: Str) -> Bool { tickets.any(ticket => ticket.request.id == id) }

fn Worker.is_in_use(self, id: Str) -> Bool { has_id(@state.waiting, id) or @has_started(id) }

fn Worker.has_started(self, id: Str) -> Bool {
  @state.jobs.any((_, job) => has_id(job.tickets, id))
}

// Takes the driver's answer to the last order for this switch.
pub fn Worker.answered(edit self, switch: Str, answer: Answer, now: Moment) {
  require @state.jobs.get(switch) is some(job)
    and job.change.call() is some(call)
    and answer.fits(call)
  claim every other: Text {
    keeps_down(old @state, @state, other)
      or (other == switch and (old @state).jobs[switch].change.after(answer, now) is :ended(_))
  }

  // No other switch is affected.
  claim every other: Text {
    other == switch
      or (keeps_job(old @state, @state, other) and @due.has(other) == (old @due).has(other))
  }

  // The job goes on just as `Change.after` says, so that function's claims are true of the worker.
  spec was = (old @state).jobs[switch]
  spec is_called_off = (old @mode) is :stopping and was.change is :reading(_)
  claim if is_called_off {
    not @state.jobs.has(switch)
  } else {
    match was.change.after(answer, now) {
      :ended(_) => not @state.jobs.has(switch)
      :continues(next) => @state.jobs.get(switch) is some(job)
        and identical(job.change, next)
        and (next is :down(_) or (@due.has(switch) and identical(job.tickets, was.tickets)))
    }
  }

  // Its requesters each get the result that's true of it, once there is one. But if a batch of
  // several is undone, each is left to be tried alone.
  claim if not is_called_off and result_of(was.change.after(answer, now)) is some(event) {
    Fate.of(was.change, was.change.after(answer, now)) is some(met)
      and protocol.result_for(met) == event
      and if met is :undone(reason) and was.tickets.size > 1 {
        splits(old @state, @state, was, reason)
      } else {
        settles(old @state, @state, was.tickets, met)
      }
  } else {
    keeps_requests(old @state, @state)
  }

  if @mode is :stopping and @state.jobs[switch].change is :reading(_) {
    return @state.put_back(Set.of([copy switch]))
  }

  progress = @state.jobs[switch].change.after(answer, now)
  ending = Fate.of(@state.jobs[switch].change, progress)
  if progress is :continues(next) { @state.jobs[switch].change = next }
  if progress is :ended(_) and not @state.jobs[switch].is_counted_down() { @vacated.add(switch) }
  match (ending, progress) {
    (none, _) => @due.add(switch)
    (some(known), :continues(:down(down))) => @state.report_down(switch, known, down.problem)
    (some(:undone(reason)), _) if @state.jobs[switch].tickets.size > 1 => {
      @state.split_job(switch, reason)
    }
    (some(known), _) => @state.end_job(switch, known)
  }
}

fn State.end_job(edit self, switch: Str, ending: Fate) {
  proved require ending is not :undone(_)
    or @jobs.get(switch) is some(was) and was.tickets.size <= 1
  claim settles(old self, self, (old @jobs)[switch].tickets, ending)

  job = @jobs.swap_remove(switch) else panic("only a switch with a job gets an answer")
  @settle(job.tickets, ending)
  if job.is_counted_down() { @outbox.push(Notice { event: :switch_up, switch }) }
}

// Any one of an undone batch's requests may have been to blame, so each is tried alone.
fn State.split_job(edit self, switch: Str, reason: Str) {
  claim splits(old self, self, (old @jobs)[switch], reason)

  job = @jobs.swap_remove(switch) else panic("only a switch with a job gets an answer")
  @outbox.append(job.tickets.map(ticket => Notice.about(ticket, :trying_alone, reason)))
  @waiting.append(job.tickets.map(ticket => Ticket { ..ticket, undone_batch: job.seniority }))
  @waiting.sort_by(ticket => ticket.number)
}

// The requesters get their result now. The job stays, without them, to keep the switch down.
fn State.report_down(edit self, switch: Str, ending: Fate, problem: Str) {
  proved require ending is not :undone(_)
  claim settles(old self, self, (old @jobs)[switch].tickets, ending)

  tickets = replace(edit @jobs[switch].tickets, [])
  @settle(tickets, ending)
  @outbox.push(Notice { event: :switch_down, switch, reason: problem })
}

// Reports on tickets that have been taken from the queue or a job. A plan that goes on returns to
// its old place in the queue.
fn State.settle(edit self, tickets: [Ticket], ending: Fate) {
  // Every result is given here, so nobody's request is `undone` for what another asked for.
  proved require ending is not :undone(_) or tickets.size <= 1
  claim every ticket: Ticket {
    @waiting.count_of(ticket)
      == (old @waiting).count_of(ticket) + sequels_of(tickets, ending).count_of(ticket)
  }

  claim verdicts_in(@outbox) == verdicts_in(old @outbox) + verdicts_for(tickets, ending)

  for at, ticket in tickets {
    invariant verdicts_in(@outbox) == verdicts_in(old @outbox) + verdicts_for(tickets[..at], ending)

    @outbox.append(notices_of(ticket, ending))
  }

  sequels = tickets.filter_map(ticket => ticket.after(ending))
  if sequels.is_empty() { return }
  @waiting.append(sequels)
  @waiting.sort_by(ticket => ticket.number)
}

// Starts whatever may start, and returns the driver calls to make now.
pub fn Worker.advance(edit self, now: Moment) -> List<Order> {
  // Except in a rollback, a switch is edited only if the critical areas can do without every switch
  // that has a job.
  claim every order in result {
    @state.jobs.get(order.switch) is some(job)
      and identical(job.change.call(), some(order.call))
      and if order.call is :apply(_) and job.change is not :undoing(_, _) {
        can_spare(@outlook(now), @state.jobs)
      }
  }

  // That check would miss a failed link that the graph doesn't have, so then no batch starts.
  claim every switch, _ in @state.jobs {
    (old @state).jobs.has(switch) or @outlook(now).has_all_failed_links()
  }

  claim every switch: Text { keeps_down(old @state, @state, switch) }

  // A job is left exactly as it was, unless its recovery is retried, or its batch is called off
  // before it's applied. A new job begins by reading its switch.
  claim every switch: Text {
    keeps_job(old @state, @state, switch)
      or ((old @state).is_down(switch) and restarts_recovery(old @state, @state, switch))
      or (@state.is_unedited(switch)
        and ((old self).is_about_to_apply(switch) or not (old @state).jobs.has(switch)))
  }

  claim every switch, job in @state.jobs {
    keeps_job(old @state, @state, switch)
      or job.change.is_recovering()
      or @state.has_new_batch(switch)
  }

  // Nothing else starts on a switch that a plan holds, or ahead of a try for its switch.
  claim every switch, job in @state.jobs {
    keeps_job(old @state, @state, switch)
      or job.change.is_recovering()
      or passes_no_hold_or_try(old @state, @state, switch)
  }

  claim keeps_or_starts(old @state, @state)

  // Each request that still waits is told why, unless that's what it was last told.
  claim @explains_waits(old @told)

  claim @mode == old @mode
  claim if @is_stopping() {
    every order in result { not @state.is_applying_batch(order.switch) }
  }

  // Nothing is left due, so a batch can't be called off once it has been ordered.
  claim @due.is_empty()

  // Every recovery that's due is ordered, so it's now too late to repair an interrupted switch.
  claim every switch in old @due {
    if (old @state).jobs.get(switch) is some(was) and was.change.is_recovering() {
      any order in result { order.switch == switch }
    }
  }

  claim @interrupted.is_empty()

  @state.windows.retain(window => now < window.until)
  @retry_recoveries(now)
  @call_off_unsafe_batches(now)
  @start_batches(now)

  // A batch is still due to be applied only if that's safe.
  prove every switch: Text {
    if @is_about_to_apply(switch) { can_spare(@outlook(now), @state.jobs) }
  }

  @interrupted.clear()
  @vacated.clear()
  @take_orders()
}

// Returns just the calls of rollbacks, and of changes that have been applied. It's for when there's
// input to read before any other decision, so it starts no batch and applies none.
pub fn Worker.carry_on(edit self, now: Moment) -> List<Order> {
  claim every order in result {
    @state.jobs.get(order.switch) is some(job)
      and identical(job.change.call(), some(order.call))
      and not job.change.is_applying_batch()
  }

  claim every switch in old @due {
    if (old @state).is_applying_batch(switch) {
      @due.has(switch)
    } else {
      any order in result { order.switch == switch }
    }
  }

  claim every switch in @due { @state.is_applying_batch(switch) }
  claim every switch: Text {
    keeps_job(old @state, @state, switch)
      or ((old @state).is_down(switch) and restarts_recovery(old @state, @state, switch))
  }

  claim every switch: Text { keeps_down(old @state, @state, switch) }
  claim identical(@state.waiting, old @state.waiting) and keeps_requests(old @state, @state)
  claim @interrupted.is_empty()

  @retry_recoveries(now)
  @interrupted.clear()
  orders = @take_orders()
  @take_back(orders.filter(order => @applies_batch(order)))
  orders.filter(order => not @applies_batch(order))
}

// True if the order sends a batch's edits, and not a rollback's.
pub fn Worker.applies_batch(self, order: Order) -> Bool {
  claim result == @state.is_applying_batch(order.switch)

  @state.jobs.get(order.switch) is some(job) and job.change.is_applying_batch()
}

// Says whether a batch that has started may be applied now.
pub fn Worker.may_apply(self, now: Moment) -> Bool {
  claim if result { @can_spare_jobs(now) and not @is_stopping() }

  not @is_stopping() and @outlook(now).endangered(Set.of(@state.jobs.keys())).is_empty()
}

pub spec fn Worker.can_spare_jobs(self, now: Moment) -> Bool {
  can_spare(@outlook(now), @state.jobs)
}

spec fn can_spare(outlook: Outlook, jobs: Map<Text, Job>) -> Bool {
  any dead: Set<Text> {
    outlook.is_safe(dead) and every switch, _ in jobs { dead.has(switch) }
  }
}

spec fn Worker.may_apply_due_batches(self, now: Moment) -> Bool {
  can_spare(@outlook(now), @state.jobs) or every switch, job in @state.jobs {
    not (@due.has(switch) and job.change.is_applying_batch())
  }
}

// A recovery waits for no batch and no safety check, since its switch is assumed dead already.
fn Worker.retry_recoveries(edit self, now: Moment) {
  claim every switch: Text { keeps_down(old @state, @state, switch) }
  claim every switch: Text {
    (keeps_job(old @state, @state, switch) and @due.has(switch) == (old @due).has(switch))
      or ((old @state).is_down(switch) and restarts_recovery(old @state, @state, switch))
  }

  claim every switch in old @due { @due.has(switch) }
  claim keeps_requests(old @state, @state)

  chosen = @switches_to_retry(now)
  for switch, edit job in @state.jobs {
    if job.change is :down(_) and chosen.has(switch) {
      job.change = job.change.recovery()
      @due.add(switch)
    }
  }
}

// Retries have as many slots of their own as changes do. Those that have waited longest go first.
fn Worker.switches_to_retry(self, now: Moment) -> Set<Text> {
  var ready = List<(Moment, Text)>(), free_slots = @policy.pace.max_running
  for switch, job in @state.jobs {
    if job.change is :down(down) {
      if @mode.allows_retry(down) and not is_within(now, down.since, @policy.retry) {
        ready.push((down.since, switch))
      }
    } else if job.is_counted_down() {
      free_slots -= 1
    }
  }

  ready.sort()
  Set.of(ready.first_items(max(free_slots, 0)).map(((_, switch)) => copy switch))
}

// A link may have failed while a switch's previous settings were being read. So the rule is checked
// again just before a batch is applied, and one that has become unsafe goes back in the queue.
fn Worker.call_off_unsafe_batches(edit self, now: Moment) {
  claim @may_apply_due_batches(now)
  claim every switch: Text { keeps_down(old @state, @state, switch) }
  claim every switch: Text {
    keeps_job(old @state, @state, switch)
      or ((old self).is_about_to_apply(switch) and not @state.jobs.has(switch))
  }

  claim keeps_requests(old @state, @state)
  claim every switch in old @due { @due.has(switch) or (old self).is_about_to_apply(switch) }
  claim if @is_stopping() {
    every switch: Text { not @is_about_to_apply(switch) }
  }

  if @may_apply(now) { return }

  called_off = @due.filter(switch => @state.jobs[switch].change.is_applying_batch())

  // A switch that's recovering is never put back.
  prove every switch, job in @state.jobs {
    not (job.change.is_recovering() and called_off.has(switch))
  }

  @due.remove_all(called_off)
  @state.put_back(called_off)
}

// Drops these switches' jobs, and returns their tickets to their old places in the queue.
fn State.put_back(edit self, switches: Set<Text>) {
  claim every switch: Text {
    if switches.has(switch) {
      not @jobs.has(switch)
    } else {
      identical(@jobs.get(switch), (old @jobs).get(switch))
    }
  }

  claim keeps_requests(old self, self)

  for switch in switches {
    job = @jobs.swap_remove(switch) else panic("only a switch with a job is put back")
    @waiting.append(job.tickets)
  }

  @waiting.sort_by(ticket => ticket.number)
}

fn Worker.take_orders(edit self) -> List<Order> {
  claim every order in result {
    (old @due).has(order.switch)
      and @state.jobs.get(order.switch) is some(job)
      and identical(job.change.call(), some(order.call))
  }

  claim every switch in old @due {
    any order in result { order.switch == switch }
  }

  replace(edit @due, Set()).map(switch => {
    Order { switch, call: @state.jobs[switch].change.call() else panic("a due job isn't down") }
  })
}

fn Worker.outlook(self, now: Moment) -> Outlook {
  // The rule is checked against all that the worker knows, with time for every call.
  claim result.network == @network and identical(result.failed_links, @state.failed_links)
  claim result.windows == @state.windows
  claim result.now == now and result.ends_by == now + @policy.longest_call * max_calls

  Outlook {
    network: @network,
    failed_links: @state.failed_links,
    windows: @state.windows,
    now,
    ends_by: now + @policy.longest_change(),
  }
}

fn Worker.start_batches(edit self, now: Moment) {
  claim if (old self).may_apply_due_batches(now) { @may_apply_due_batches(now) }
  claim every switch: Text { keeps_down(old @state, @state, switch) }
  claim every switch: Text {
    if (old @state).jobs.has(switch) {
      keeps_job(old @state, @state, switch)
    } else {
      @state.is_unedited(switch)
    }
  }

  claim every switch, _ in @state.jobs {
    (old @state).jobs.has(switch)
      or (@state.has_new_batch(switch) and @outlook(now).has_all_failed_links())
  }

  claim every switch, _ in @state.jobs {
    (old @state).jobs.has(switch) or passes_no_hold_or_try(old @state, @state, switch)
  }

  claim every switch in old @due { @due.has(switch) }
  claim keeps_or_starts(old @state, @state)
  claim @explains_waits(old @told)
  claim every switch: Text {
    if @is_about_to_apply(switch) { (old self).is_about_to_apply(switch) }
  }

  round = schedule.next_round(@state.waiting, @state.jobs, @outlook(now), @pace(), @vacated)
  @state.add_jobs(round.starts)

  prove every switch, _ in round.starts { @state.has_new_batch(switch) } by {
    batch_leaves_its_rivals(old @state.waiting, round.starts, @state, switch)
  }

  prove every switch, _ in round.starts { passes_no_hold_or_try(old @state, @state, switch) } by {
    batch_passes_no_hold_or_try(old @state, @state, round.starts, switch)
  }

  @due.extend(round.starts.keys())
  @explain_waits(round.waits)
}

fn Worker.pace(self) -> Pace {
  match @mode {
    :listening => @policy.pace
    :draining(_) => Pace { ..@policy.pace, gather: 0s }
    :stopping => Pace { max_running: 0, gather: 0s }
  }
}

// Moves the batches' tickets from the queue to new jobs.
fn State.add_jobs(edit self, batches: Map<Text, Batch>) {
  proved require every switch, batch in batches {
    batch.is_for(switch, @waiting) and not @jobs.has(switch)
  }

  claim keeps_or_starts(old self, self)
  claim every switch: Text {
    if batches.has(switch) {
      @has_job_for(switch, batches[switch])
    } else {
      identical(@jobs.get(switch), (old @jobs).get(switch))
    }
  }

  claim identical(@waiting, (old @waiting).filter(ticket => not is_batched(ticket, batches)))

  for switch, batch in batches {
    invariant identical(@waiting, old @waiting)
    invariant every name: Text {
      if batches.has(name) and not _rest.has(name) {
        @has_job_for(name, batches[name])
      } else {
        keeps_job(old self, self, name)
      }
    }

    invariant verdicts_in(@outbox) == verdicts_in(old @outbox)
    invariant every ticket: Ticket {
      copies_in(@jobs, ticket)
        == copies_in(old @jobs, ticket)
          + if batches.get(ticket.request.switch) is some(own)
              and not _rest.has(ticket.request.switch) {
                started_in(own).count_of(ticket)
              } else {
                0
              }
    }

    proof batch_is_for_one_switch(@waiting, batch, switch)
    seniority = batch.tickets[0].seniority()
    tickets = batch.tickets.map(ticket => ticket.started())
    @jobs[switch] = Job { seniority, tickets, change: :reading(batch.edits) }
    @outbox.append(batch.tickets.map(ticket => Notice.of_start(ticket)))
  }

  @waiting.retain(ticket => not is_batched(ticket, batches))
  prove every ticket: Ticket {
    @copies_of(ticket) == (old self).copies_of(ticket) + gain(batches, ticket)
  } by {
    batch_takes_every_copy(old @waiting, batches, ticket)
  }

  proof only_plans_start(old self, self, batches)
}

fn is_batched(ticket: Ticket, batches: Map<Text, Batch>) -> Bool {
  batches.get(ticket.request.switch) is some(batch) and batch.tickets.has(ticket)
}

// Tells each waiting requester why, unless that's what they were last told.
fn Worker.explain_waits(edit self, take waits: Map<Int, Wait>) {
  claim keeps_requests(old @state, @state)
  claim @explains_waits(old @told)

  for ticket in @state.waiting {
    wait = waits.get(ticket.number) else panic("a ticket that doesn't start has a reason")
    if @told.get(ticket.number) == wait { continue }
    event: Event = if wait.reason is :contradicted(_) { :flagged } else { :waiting }
    notice = Notice.about(ticket, event, wait.reason.explanation())
    @state.outbox.push(Notice { ..notice, switch: wait.switch })
  }

  @told = waits
}

// The next time at which something may start without any message or answer.
pub fn Worker.next_wake(self, now: Moment) -> Moment? {
  var times = @state.waiting.map(ticket => ticket.arrived + @policy.pace.gather)
  for window in @state.windows { times.push(window.from) }
  for _, job in @state.jobs {
    if job.change is :down(down) { times.push(down.since + @policy.retry) }
  }

  times.filter(time => time > now).min()
}

// Forgets the oldest notices, once they have been printed.
pub fn Worker.printed(edit self, count: Size) {
  claim @state.outbox == (old @state.outbox)[count..]

  @state.outbox.remove_range(0, count)
}
