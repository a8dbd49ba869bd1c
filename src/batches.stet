// Forms the waiting tickets into batches, and leaves out those that are contradicted.
part of schedule

spec fn is_drawn_from(waiting: [Ticket], batch: Batch) -> Bool {
  batch.tickets.size > 0 and batch.is_for(batch.tickets[0].request.switch, waiting)
}

// Returns the batches in the order of their turns, and notes the tickets that are contradicted.
fn ranked_batches(
  waiting: [Ticket],
  vacated: Set<Text>,
  edit waits: Map<Int, Wait>,
) -> List<Batch> {
  claim every batch in result { is_drawn_from(waiting, batch) }

  // Requests are their own parts, and a long queue of them is slow to copy.
  var batches = if waiting.all(ticket => ticket.can_join()) {
    proof requests.requests_are_their_own_parts(waiting)
    form_batches(waiting, waiting, edit waits)
  } else {
    form_batches(waiting, parts_of(waiting), edit waits)
  }

  batches.sort_by(batch => rank(batch.tickets[0], vacated))
  batches
}

// The lowest goes first. The tries of one batch have the same rank, and so keep the queue's order.
fn rank(ticket: Ticket, vacated: Set<Text>) -> (Int, Int) {
  class = if follows_on(ticket, vacated) { 0 } else if ticket.is_try() { 1 } else { 2 }
  (class, ticket.seniority())
}

fn form_batches(waiting: [Ticket], parts: [Ticket], edit waits: Map<Int, Wait>) -> List<Batch> {
  proved require requests.are_parts_of(parts, waiting)
  require lists_loners_once(waiting)
  claim every batch in result { is_drawn_from(waiting, batch) }

  var batches = List<Batch>(), contradicted = Map<Text, Rivals>()
  var by_switch = parts.group_by(part => part.request.switch)
  spec groups = by_switch
  for switch, edit rivals in by_switch {
    invariant every name, group in _rest { identical(groups.get(name), some(group)) }
    invariant every batch in batches { is_drawn_from(waiting, batch) }
    invariant every done: Text {
      _rest.has(done) or lists_contradicted(contradicted, done, parts)
    }

    (batch, left_out) = combine(replace(edit rivals, []))
    proof requests.combined_batch_is_whole(parts, waiting, switch, batch)
    if not left_out.is_empty() { contradicted[switch] = Rivals(left_out) }
    if not batch.tickets.is_empty() { batches.push(batch) }
  }

  for ticket in waiting {
    invariant every batch in batches { is_drawn_from(waiting, batch) }

    if wait_for_rival(ticket, contradicted) is some(wait) {
      waits[ticket.number] = wait
    } else if not ticket.can_join() {
      proof no_rival_is_missed(parts, waiting, contradicted, ticket)
      batches.push(Batch { tickets: [ticket], edits: ticket.request.settings })
    }
  }

  batches
}

// A step or a try takes one ticket, so a second copy in the queue would be lost or run twice.
fn lists_loners_once(waiting: [Ticket]) -> Bool {
  claim if result {
    every ticket in waiting { ticket.can_join() or ticket.is_once_in(waiting) }
  }

  var numbers = Set<Int>()
  for at, ticket in waiting {
    invariant every i in 0..at {
      waiting[i].can_join()
        or (numbers.has(waiting[i].number) and every j in 0..i {
          waiting[j].can_join() or waiting[j].number != waiting[i].number
        })
    }

    if ticket.can_join() { continue }
    if numbers.has(ticket.number) { return false }
    numbers.add(ticket.number)
  }

  true
}

// Finds the first of the ticket's parts that's contradicted, given all such parts by switch.
fn wait_for_rival(ticket: Ticket, contradicted: Map<Text, Rivals>) -> Wait? {
  claim if result is none {
    every wish in ticket.wishes() { not clashes_with_listed(wish, contradicted) }
  }

  // This saves copying every request in a long queue.
  if ticket.plan is none and not contradicted.has(ticket.request.switch) { return none }

  for part in ticket.parts() {
    switch = part.request.switch
    rivals = contradicted.get(switch) else continue
    if part.contradiction(rivals) is some(found) {
      return Wait { switch, reason: :contradicted(found) }
    }
  }

  none
}
