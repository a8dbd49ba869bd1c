// The terms that the worker's claims use.
part of worker

// The switch has a job, and so is assumed dead, and has these settings to go back to.
spec fn State.is_recovering(self, switch: Text, previous: Settings?) -> Bool {
  @jobs.get(switch) is some(job)
    and job.change.is_recovering()
    and identical(job.change.previous(), previous)
}

spec fn keeps_down(before: State, after: State, switch: Text) -> Bool {
  if before.jobs.get(switch) is some(was) and was.change.is_recovering() {
    after.is_recovering(switch, was.change.previous())
  }
}

// The switch has exactly the job that it had, or still has none.
spec fn keeps_job(before: State, after: State, switch: Text) -> Bool {
  identical(after.jobs.get(switch), before.jobs.get(switch))
}

// The switch has the same job, with its recovery started from the beginning.
spec fn restarts_recovery(before: State, after: State, switch: Text) -> Bool {
  before.jobs.get(switch) is some(was)
    and after.jobs.get(switch) is some(job)
    and identical(job, Job { ..was, change: was.change.recovery() })
}

// The switch is down, or has a recovery from an earlier run for which no call has been ordered.
spec fn Worker.may_be_repaired(self, switch: Text) -> Bool {
  @state.is_down(switch) or (@state.jobs.has(switch) and @interrupted.has(switch))
}

// A repaired switch is left with no job and no call to come. Every other goes on as it would have.
spec fn frees_only_repaired(before: Worker, after: Worker, message: Message) -> Bool {
  every switch: Text {
    if message is :repaired(repair) and repair.switch == switch {
      before.may_be_repaired(switch)
        and not (after.state.jobs.has(switch)
          or after.due.has(switch)
          or after.interrupted.has(switch))
    } else {
      keeps_job(before.state, after.state, switch)
        and after.due.has(switch) == before.due.has(switch)
        and after.interrupted.has(switch) == before.interrupted.has(switch)
    }
  }
}

spec fn State.is_down(self, switch: Text) -> Bool {
  @jobs.get(switch) is some(job) and job.change is :down(_)
}

// The switch has no job, or one that has yet to read its settings.
spec fn State.is_unedited(self, switch: Text) -> Bool {
  if @jobs.get(switch) is some(job) { job.change is :reading(_) }
}

// The switch's batch is ready to be applied, but that hasn't been ordered.
spec fn Worker.is_about_to_apply(self, switch: Text) -> Bool {
  @due.has(switch) and @state.is_applying_batch(switch)
}

// Some switch's batch is at that point.
spec fn Worker.has_batch_to_apply(self) -> Bool {
  any switch in @due { @is_about_to_apply(switch) }
}

// The call that the switch's job is waiting for is the one that sends its batch's edits.
pub spec fn State.is_applying_batch(self, switch: Text) -> Bool {
  @jobs.get(switch) is some(job) and job.change.is_applying_batch()
}

// The critical areas can do without every switch that has a job, for as long as a change may take.
pub spec fn Worker.can_spare_jobs(self, now: Moment) -> Bool {
  any dead: Set<Text> {
    @outlook(now).is_safe(dead) and every switch, _ in @state.jobs { dead.has(switch) }
  }
}

// The switch's job is for tickets that name it, and has just the edits that they ask for. It's one
// step, backout or try, or else it's for requests. Then each such request that still waits for this
// switch is contradicted, and nothing that waits contradicts the job.
spec fn State.has_new_batch(self, switch: Text) -> Bool {
  @jobs.get(switch) is some(job) and is_new_batch(job, switch, @waiting)
}

spec fn is_new_batch(job: Job, switch: Text, waiting: [Ticket]) -> Bool {
  opaque

  job.change is :reading(edits)
    and asks_exactly(job.tickets, edits)
    and (every ticket in job.tickets { ticket.request.switch == switch })
    and ((job.tickets is [only] and (only.is_under_way() or only.is_try()))
      or ((every ticket in job.tickets { ticket.can_join() and not ticket.has_rival(waiting) })
        and every ticket in waiting {
          if ticket.can_join() and ticket.request.switch == switch { ticket.has_rival(waiting) }
        }))
}

// The switch's new job is for a plan that was under way already, or else none of the switches that
// its tickets name is held by another plan, or has a try waiting that should have gone first.
spec fn passes_no_hold_or_try(before: State, after: State, switch: Text) -> Bool {
  after.jobs.get(switch) is some(job) and every ticket in job.tickets {
    (ticket.plan is some(plan) and plan.stage is not :queued and before.copies_of(ticket) > 0)
      or (is_clear_of_holds(ticket, switch, after.waiting, after.jobs)
        and ticket.is_clear_of_tries(after.waiting))
  }
}

spec fn is_clear_of_holds(
  ticket: Ticket,
  switch: Text,
  waiting: [Ticket],
  jobs: Map<Text, Job>,
) -> Bool {
  opaque

  every name: Text {
    if ticket.names(name) {
      not any_holds(waiting, name)
        and every other, job in jobs { other == switch or not any_holds(job.tickets, name) }
    }
  }
}

spec fn keeps_links_and_windows(before: State, after: State) -> Bool {
  identical(after.failed_links, before.failed_links) and after.windows == before.windows
}

// The failed links and the windows have changed as the message says, and in no other way.
spec fn follows_news(before: State, after: State, message: Message) -> Bool {
  (every link: Text {
    after.failed_links.has(link) == match message {
      :link_down(news) if news.link == link => true
      :link_up(news) if news.link == link => false
      else => before.failed_links.has(link)
    }
  })
    and match message {
      :window(window) => after.windows == before.windows + [window]
      :revoke_windows(revoked) =>
        after.windows == before.windows.filter(window => window.area != revoked.area)
      else => after.windows == before.windows
    }
}

// How many times the ticket is waiting or in a job.
spec fn State.copies_of(self, ticket: Ticket) -> Int {
  @waiting.count_of(ticket) + copies_in(@jobs, ticket)
}

spec fn copies_in(jobs: Map<Text, Job>, ticket: Ticket) -> Int {
  jobs.entry_list().sum(entry => entry.value.tickets.count_of(ticket))
}

// No ticket has been lost, repeated, altered or made up, and there's no new result.
spec fn keeps_requests(before: State, after: State) -> Bool {
  (every ticket: Ticket { after.copies_of(ticket) == before.copies_of(ticket) })
    and verdicts_in(after.outbox) == verdicts_in(before.outbox)
}

// The same, except that plans may have started.
spec fn keeps_or_starts(before: State, after: State) -> Bool {
  (every ticket: Ticket {
    gained = after.copies_of(ticket) - before.copies_of(ticket)
    if ticket.is_queued_plan() {
      gained <= 0
        and after.copies_of(ticket.started()) == before.copies_of(ticket.started()) - gained
    } else {
      gained == 0 or any queued: Ticket {
        queued.is_queued_plan() and identical(queued.started(), ticket)
      }
    }
  }) and verdicts_in(after.outbox) == verdicts_in(before.outbox)
}

spec fn verdicts_for(tickets: [Ticket], ending: Fate) -> [Verdict] {
  tickets.filter_map(ticket => verdict_for(ticket, ending))
}

spec fn sequels_of(tickets: [Ticket], ending: Fate) -> [Ticket] {
  tickets.filter_map(ticket => ticket.after(ending))
}

// Just these tickets have gone. Each has a new result, or else is a plan that's waiting again.
spec fn settles(before: State, after: State, tickets: [Ticket], ending: Fate) -> Bool {
  (every ticket: Ticket {
    after.copies_of(ticket)
      == before.copies_of(ticket)
        - tickets.count_of(ticket)
        + sequels_of(tickets, ending).count_of(ticket)
  }) and verdicts_in(after.outbox) == verdicts_in(before.outbox) + verdicts_for(tickets, ending)
}

spec fn tries_of(job: Job) -> [Ticket] {
  job.tickets.map(ticket => Ticket { ..ticket, undone_batch: job.seniority })
}

// Just the job's tickets have gone, and each is back as a try. Their requesters are told so, in
// order, and none has a result.
spec fn splits(before: State, after: State, job: Job, reason: Text) -> Bool {
  (every ticket: Ticket {
    after.copies_of(ticket)
      == before.copies_of(ticket) - job.tickets.count_of(ticket) + tries_of(job).count_of(ticket)
  })
    and after.outbox
      == before.outbox + job.tickets.map(ticket => Notice.about(ticket, :trying_alone, reason))
    and verdicts_in(after.outbox) == verdicts_in(before.outbox)
}

spec fn enqueues(before: State, after: State, ticket: Ticket) -> Bool {
  before.next_number <= ticket.number < after.next_number
    and identical(after.waiting, before.waiting + [ticket])
    and identical(after.jobs, before.jobs)
    and verdicts_in(after.outbox) == verdicts_in(before.outbox)
}

// A request or a plan has joined the queue, a withdrawal has settled its own, or a repair has
// settled its switch's batch. Other messages touch none.
spec fn follows_request(before: State, after: State, message: Message) -> Bool {
  match message {
    :request(request) => after.waiting.last() is some(ticket)
      and identical(ticket.request, request)
      and ticket.plan is none
      and enqueues(before, after, ticket)
    :plan(proposal) => after.waiting.last() is some(ticket)
      and ticket.plan is some(plan)
      and plan.stage is :queued
      and identical(plan.steps, proposal.steps)
      and ticket.is_for_plan(plan, proposal.id, proposal.requester)
      and enqueues(before, after, ticket)
    :withdraw(withdrawal) => any ticket in before.waiting {
      ticket.request.id == withdrawal.id and settles(before, after, [ticket], :withdrawn)
    }
    :repaired(repair) => before.jobs.get(repair.switch) is some(job)
      and settles(before, after, job.tickets, :abandoned(job.change.previous()))
    else => keeps_requests(before, after)
  }
}

spec fn obeys(before: Worker, after: Worker, message: Message) -> Bool {
  follows_news(before.state, after.state, message)
    and frees_only_repaired(before, after, message)
    and follows_request(before.state, after.state, message)
}

// The only change is a notice that this line of input was refused.
spec fn refuses_line(before: Worker, after: Worker, number: Int) -> Bool {
  identical(after.state, State { ..before.state, outbox: after.state.outbox })
    and identical(after.due, before.due)
    and identical(after.interrupted, before.interrupted)
    and after.state.outbox.last() is some(notice)
    and notice.event is :refused
    and notice.line == number
    and after.state.outbox == before.state.outbox + [notice]
}

// What a job's requesters are told when it gets this far, or none if it's too soon to say.
spec fn result_of(progress: Progress) -> Event? {
  match progress {
    :ended(:confirmed) => :confirmed
    :ended(:undone(_)) => :undone
    :ended(:untouched(_)) => :failed
    :continues(:down(down)) => if down.previous is none { :failed } else { :rollback_unconfirmed }
    :continues(_) => none
  }
}

spec fn Worker.explains_waits(self, told_before: Map<Int, Wait>) -> Bool {
  every ticket in @state.waiting { is_explained(ticket, told_before, @told, @state.outbox) }
}

// The ticket has a reason to wait. If that's new, there's a notice of it for the requester.
spec fn is_explained(
  ticket: Ticket,
  before: Map<Int, Wait>,
  waits: Map<Int, Wait>,
  notices: [Notice],
) -> Bool {
  waits.get(ticket.number) is some(wait)
    and (before.get(ticket.number) == wait
      or any notice in notices { gives_reason(notice, ticket, wait) })
}

spec fn gives_reason(notice: Notice, ticket: Ticket, wait: Wait) -> Bool {
  notice.id == ticket.request.id
    and notice.requester == ticket.request.requester
    and notice.switch == wait.switch
    and notice.reason is not none
    and if wait.reason is :contradicted(_) {
      notice.event is :flagged
    } else {
      notice.event is :waiting
    }
}
