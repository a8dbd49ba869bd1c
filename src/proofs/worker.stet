// Why moving batches out of the queue takes just their own tickets.
part of worker

spec fn State.has_job_for(self, switch: Text, batch: Batch) -> Bool {
  @jobs.get(switch) is some(job)
    and job.change is :reading(edits)
    and identical(edits, batch.edits)
    and identical(job.tickets, batch.tickets)
}

proof fn batched_unless_contradicted(
  queue: [Ticket],
  batches: Map<Text, Batch>,
  switch: Text,
  ticket: Ticket,
) {
  require batches.get(switch) is some(batch) and batch.is_for(switch, queue)
  require ticket.request.switch == switch and any each in queue { identical(each, ticket) }
  claim is_batched(ticket, batches) == not ticket.is_contradicted(queued_for(switch, queue))

  rivals = queued_for(switch, queue)
  prove every twin in batches[switch].tickets {
    if twin == ticket { not ticket.is_contradicted(rivals) }
  } by {
    requests.equal_tickets_agree(twin, ticket, rivals)
  }
}

proof fn batch_leaves_its_rivals(
  queue: [Ticket],
  batches: Map<Text, Batch>,
  state: State,
  switch: Text,
) {
  require batches.get(switch) is some(batch) and batch.is_for(switch, queue)
  require identical(state.waiting, queue.filter(ticket => not is_batched(ticket, batches)))
  require state.has_job_for(switch, batches[switch])
  claim state.has_new_batch(switch)

  rivals = queued_for(switch, queue)
  held = queued_for(switch, state.waiting)
  prove every ticket in queue {
    if ticket.request.switch == switch {
      is_batched(ticket, batches) == not ticket.is_contradicted(rivals)
    }
  } by {
    batched_unless_contradicted(queue, batches, switch, ticket)
  }

  prove identical(held, rivals.filter(ticket => not is_batched(ticket, batches))) by {
    filters_commute(queue, batches, switch)
  }

  prove identical(held, rivals.filter(ticket => ticket.is_contradicted(rivals)))
  prove every ticket in rivals {
    ticket.is_contradicted(held) == ticket.is_contradicted(rivals)
  } by {
    requests.rivals_are_held(rivals, ticket)
  }
}

proof fn filters_commute(queue: [Ticket], batches: Map<Text, Batch>, switch: Text) {
  claim identical(
    queued_for(switch, queue.filter(ticket => not is_batched(ticket, batches))),
    queued_for(switch, queue).filter(ticket => not is_batched(ticket, batches)),
  )
}

proof fn batch_takes_every_copy(queue: [Ticket], batches: Map<Text, Batch>, switch: Text) {
  require batches.get(switch) is some(batch) and batch.is_for(switch, queue)
  claim every ticket: Ticket {
    batches[switch].tickets.count_of(ticket)
      == if ticket.request.switch == switch and is_batched(ticket, batches) {
        queue.count_of(ticket)
      } else {
        0
      }
  } by {
    if ticket.request.switch == switch and queue.count_of(ticket) > 0 {
      batched_unless_contradicted(queue, batches, switch, ticket)
    }
  }
}
