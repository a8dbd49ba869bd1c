// How each line of input changes the worker, or why it's refused.
part of worker

pub table Refusal | explanation: Str {
  unknown_switch  | "there's no such switch"
  unknown_link    | "there's no such link"
  unknown_area    | "there's no such critical area"
  short_window    | "that window leaves too little time for a change"
  id_in_use       | "an unfinished request has that id"
  bad_steps       | "a plan needs at least one step, and can name a switch only once"
  unnamed_setting | "a setting needs a name"
  unknown_id      | "no unfinished request has that id"
  has_started     | "that request has already started"
  not_down        | "that switch isn't counted as down"
  switch_busy     | "the worker is busy with that switch, so try again shortly"
}

pub fn Worker.read_line(edit self, number: Int, line: [u8], now: Moment) {
  // A line that isn't blank does just what its message says, or else is refused with a notice.
  claim if line.trim().is_empty() {
    identical(self, old self)
  } else {
    (json.decode_strict<Message>(line) returns sent and obeys(old self, self, sent))
      or refuses_line(old self, self, number)
  }

  if line.trim().is_empty() { return }
  message = json.decode_strict<Message>(line) catch e {
    // The JSON reader sees just this line, so its own line number would mislead.
    return @state.outbox.push(Notice.refusal(number, line, "{e}".replace("line 1: ", "")))
  }

  @receive(message, now) catch refusal {
    return @state.outbox.push(Notice.refusal(number, line, refusal.explanation))
  }

  // A request or a plan is acknowledged by its first notice.
  if message is not (:request(_) | :plan(_)) {
    @state.outbox.push(Notice { event: :noted, line: number })
  }
}

pub fn Worker.receive(edit self, message: Message, now: Moment) {
  claim every switch: Text {
    keeps_down(old @state, @state, switch)
      or (message is :repaired(repair) and repair.switch == switch)
  }

  claim if succeeds { obeys(old self, self, message) } else { identical(self, old self) }

  // Whatever joins the queue has a name for each of its settings.
  claim if succeeds and message is :request(request) { not request.settings.has("") }
  claim if succeeds and message is :plan(proposal) {
    every step in proposal.steps { not step.settings.has("") }
  }

  // Bad news is never refused.
  claim if message is :link_down(news) and @network.has_link(news.link) { succeeds }
  claim if message is :revoke_windows(revoked) and @network.has_area(revoked.area) { succeeds }

  // Nor is a repair that comes in time, since a recovery would overwrite it.
  claim if message is :repaired(repair) { succeeds == (old self).may_be_repaired(repair.switch) }

  // A window is accepted just if a change could start in it, now or later, with time to spare.
  claim if message is :window(window) {
    succeeds
      == (@network.has_area(window.area)
        and @outlook(now).ends_by < window.until
        and @outlook(window.from).ends_by < window.until)
  }

  match message {
    :request(request) => @accept(request, now)
    :plan(proposal) => @accept_plan(proposal, now)
    :withdraw(withdrawal) => @withdraw(withdrawal.id)
    :link_down(LinkNews { link }) | :link_up(LinkNews { link })
        if not (@network.has_link(link) or @state.failed_links.has(link)) => {
      fail Refusal.unknown_link
    }
    :link_down(LinkNews { link }) => @state.failed_links.add(link)
    :link_up(LinkNews { link }) => @state.failed_links.swap_remove(link)
    :window(Window { area, .. }) | :revoke_windows(Revocation { area })
        if not @network.has_area(area) => {
      fail Refusal.unknown_area
    }
    :window(window) if window.until <= max(window.from, now) + @policy.longest_change() => {
      fail Refusal.short_window
    }
    :window(window) => @state.windows.push(window)
    :revoke_windows(Revocation { area }) => @state.windows.retain(window => window.area != area)
    :repaired(repair) => @release(repair.switch)
  }
}

fn Worker.accept(edit self, request: Request, now: Moment) {
  if not @network.has_switch(request.switch) { fail Refusal.unknown_switch }
  if @is_in_use(request.id) { fail Refusal.id_in_use }
  if request.settings.has("") { fail Refusal.unnamed_setting }
  @state.enqueue(request, none, now)
}

fn Worker.accept_plan(edit self, proposal: Proposal, now: Moment) {
  Proposal { id, requester, steps } = proposal
  if not steps.all(step => @network.has_switch(step.switch)) { fail Refusal.unknown_switch }
  if @is_in_use(id) { fail Refusal.id_in_use }
  plan = Plan.of(steps) else fail Refusal.bad_steps
  if steps.any(step => step.settings.has("")) { fail Refusal.unnamed_setting }
  @state.enqueue(Request.due_in(plan, id, requester), plan, now)
}

fn Worker.withdraw(edit self, id: Str) {
  if @has_started(id) { fail Refusal.has_started }
  place = @state.waiting.find_where(ticket => ticket.request.id == id) else fail Refusal.unknown_id
  withdrawn = @state.waiting.remove(place)
  @state.settle([withdrawn], :withdrawn)
}

fn Worker.release(edit self, switch: Str) {
  job = @state.jobs.get(switch) else fail Refusal.not_down
  if job.change is not :down(_) and not @interrupted.has(switch) { fail Refusal.switch_busy }
  @due.swap_remove(switch)
  @interrupted.swap_remove(switch)
  @state.abandon_job(switch)
}

// Nobody knows what a repair has kept of the batch, so it's neither confirmed nor undone.
fn State.abandon_job(edit self, switch: Str) {
  claim settles(
    old self,
    self,
    (old @jobs)[switch].tickets,
    :abandoned((old @jobs)[switch].change.previous()),
  )

  job = @jobs.swap_remove(switch) else panic("only a switch with a job is repaired")
  @settle(job.tickets, :abandoned(job.change.previous()))
  @outbox.push(Notice { event: :switch_up, switch, reason: "repaired by hand" })
}

fn Worker.is_in_use(self, id: Str) -> Bool { has_id(@state.waiting, id) or @has_started(id) }

fn Worker.has_started(self, id: Str) -> Bool {
  @state.jobs.any((_, job) => has_id(job.tickets, id))
}

fn has_id(tickets: [Ticket], id: Str) -> Bool { tickets.any(ticket => ticket.request.id == id) }
