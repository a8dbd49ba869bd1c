// Why moving batches out of the queue takes just their own tickets.
part of worker

spec fn started_in(batch: Batch) -> [Ticket] { batch.tickets.map(ticket => ticket.started()) }

spec fn State.has_job_for(self, switch: Text, batch: Batch) -> Bool {
  @jobs.get(switch) is some(job)
    and job.change is :reading(edits)
    and identical(edits, batch.edits)
    and identical(job.tickets, started_in(batch))
}

// How many more copies of the ticket there are once the batches have started.
spec fn gain(batches: Map<Text, Batch>, ticket: Ticket) -> Int {
  batch = batches.get(ticket.request.switch) else return 0
  started_in(batch).count_of(ticket) - batch.tickets.count_of(ticket)
}

proof fn batch_is_for_one_switch(queue: [Ticket], batch: Batch, switch: Text) {
  require batch.is_for(switch, queue)
  claim every ticket in batch.tickets {
    ticket.request.switch == switch and not ticket.has_rival(queue)
  }

  claim every ticket: Ticket {
    ticket.request.switch == switch or started_in(batch).count_of(ticket) == 0
  }

  claim if batch.tickets is [only] and not only.can_join() {
    identical(started_in(batch), [only.started()])
  } else {
    identical(started_in(batch), batch.tickets)
  }
}

proof fn batched_has_no_rival(queue: [Ticket], batches: Map<Text, Batch>, ticket: Ticket) {
  require every switch, batch in batches { batch.is_for(switch, queue) }
  claim if is_batched(ticket, batches) { not ticket.has_rival(queue) }

  if batches.get(ticket.request.switch) is some(batch) {
    batch_is_for_one_switch(queue, batch, ticket.request.switch)
    prove every twin in batch.tickets {
      if twin == ticket { not ticket.has_rival(queue) }
    } by {
      requests.equal_tickets_agree(twin, ticket, queue)
    }
  }
}

proof fn batch_leaves_its_rivals(
  queue: [Ticket],
  batches: Map<Text, Batch>,
  state: State,
  switch: Text,
) {
  require batches.has(switch) and every name, batch in batches { batch.is_for(name, queue) }
  require identical(state.waiting, queue.filter(ticket => not is_batched(ticket, batches)))
  require state.has_job_for(switch, batches[switch])
  claim state.has_new_batch(switch)

  batch_is_for_one_switch(queue, batches[switch], switch)
  prove every ticket in queue {
    if is_batched(ticket, batches) { not ticket.has_rival(queue) }
  } by {
    batched_has_no_rival(queue, batches, ticket)
  }

  prove every ticket in queue { ticket.has_rival(state.waiting) == ticket.has_rival(queue) } by {
    requests.rivals_stay(queue, state.waiting, ticket)
  }

  tickets = batches[switch].tickets
  if tickets is [only] and not only.can_join() {
    prove asks_exactly([only.started()], batches[switch].edits)
  } else {
    prove identical(
      tickets,
      requests_for(switch, queue).filter(ticket => not ticket.has_rival(queue)),
    )
    prove every ticket in tickets { ticket.can_join() and not ticket.has_rival(state.waiting) }
    prove every ticket in state.waiting {
      if ticket.can_join() and ticket.request.switch == switch { ticket.has_rival(queue) }
    } by {
      prove queue.count_of(ticket) > 0 and not is_batched(ticket, batches)
      requests.filter_keeps_every_copy(queue, queue, ticket)
    }
  }
}

proof fn batch_takes_every_copy(queue: [Ticket], batches: Map<Text, Batch>, ticket: Ticket) {
  require every switch, batch in batches { batch.is_for(switch, queue) }
  claim if is_batched(ticket, batches) {
    batches[ticket.request.switch].tickets.count_of(ticket) == queue.count_of(ticket)
  }

  if not is_batched(ticket, batches) { return }
  batch = batches[ticket.request.switch]
  if batch.tickets is [only] and not only.can_join() {
    requests.single_has_no_twin(queue, only, ticket)
  } else {
    prove identical(
      batch.tickets,
      requests_for(ticket.request.switch, queue).filter(each => not each.has_rival(queue)),
    )
    prove every each in batch.tickets { each.can_join() }
    batched_has_no_rival(queue, batches, ticket)
  }
}

proof fn only_plans_start(before: State, after: State, batches: Map<Text, Batch>) {
  require every switch, batch in batches { batch.is_for(switch, before.waiting) }
  require every ticket: Ticket {
    after.copies_of(ticket) == before.copies_of(ticket) + gain(batches, ticket)
  }

  require verdicts_in(after.outbox) == verdicts_in(before.outbox)
  claim keeps_or_starts(before, after)

  prove every ticket: Ticket {
    if ticket.is_queued_plan() {
      gain(batches, ticket) <= 0 and gain(batches, ticket.started()) == -gain(batches, ticket)
    } else {
      gain(batches, ticket) == 0 or any queued: Ticket {
        queued.is_queued_plan() and identical(queued.started(), ticket)
      }
    }
  } by {
    if batches.get(ticket.request.switch) is some(batch) {
      batch_is_for_one_switch(before.waiting, batch, ticket.request.switch)
    }
  }
}

proof fn batch_passes_no_hold_or_try(
  before: State,
  after: State,
  batches: Map<Text, Batch>,
  switch: Text,
) {
  require batches.has(switch) and schedule.respects_holds(batches, before.waiting, before.jobs)
  require schedule.respects_tries(batches, before.waiting)
  require every name, batch in batches {
    batch.is_for(name, before.waiting) and after.has_job_for(name, batch)
  }

  require every name: Text { batches.has(name) or keeps_job(before, after, name) }
  require identical(after.waiting, before.waiting.filter(ticket => not is_batched(ticket, batches)))
  claim passes_no_hold_or_try(before, after, switch)

  prove every other, batch in batches {
    every name: Text {
      if any_holds(started_in(batch), name) {
        schedule.takes(batch, name) or any_holds(before.waiting, name)
      }
    }
  } by {
    batch_comes_from_queue(before.waiting, batch, other)
  }

  batch_comes_from_queue(before.waiting, batches[switch], switch)
  prove every ticket in batches[switch].tickets {
    if ticket.is_under_way() { before.copies_of(ticket.started()) > 0 }
  }

  prove every ticket in batches[switch].tickets {
    if not ticket.is_under_way() { ticket.started().is_clear_of_tries(after.waiting) }
  }

  prove every ticket in batches[switch].tickets {
    if not ticket.is_under_way() {
      is_clear_of_holds(ticket.started(), switch, after.waiting, after.jobs)
    }
  } by {
    prove every name: Text {
      if not ticket.is_under_way() and ticket.names(name) { schedule.takes(batches[switch], name) }
    }
  }
}

proof fn batch_comes_from_queue(queue: [Ticket], batch: Batch, switch: Text) {
  require batch.is_for(switch, queue)
  claim every ticket in batch.tickets {
    any each in queue { identical(each, ticket) }
  }

  if not (batch.tickets is [only] and not only.can_join()) {
    prove identical(
      batch.tickets,
      requests_for(switch, queue).filter(ticket => not ticket.has_rival(queue)),
    )
  }
}
