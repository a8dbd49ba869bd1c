// The requests of an undone batch have its switch to themselves until each has been tried alone.
part of schedule

// A try that comes straight after its batch, or after another try, takes over that one's slot and
// gives way to nothing. It still has to be safe.
fn follows_on(ticket: Ticket, vacated: Set<Text>) -> Bool {
  ticket.is_try() and vacated.has(ticket.request.switch)
}

fn next_tries_in(waiting: [Ticket]) -> Map<Text, Int> {
  claim lists_tries(result, waiting)

  var next = Map<Text, Int>()
  for ticket in waiting {
    if not ticket.is_try() { continue }
    edit oldest = next.get_or_insert(ticket.request.switch, ticket.number)
    oldest = min(oldest, ticket.number)
  }

  next
}

fn Round.is_next_try(self, ticket: Ticket) -> Bool {
  ticket.is_try() and @next_tries.get(ticket.request.switch) == ticket.number
}

fn Round.note_blocked_try(edit self, ticket: Ticket, reason: Reason) {
  if @is_next_try(ticket) { @blocked_tries[ticket.request.switch] = reason }
}

// Whatever holds up a switch's next try holds up all the work behind it.
fn Round.wait_for_tries(self, ticket: Ticket, switch: Str) -> Reason? {
  if not @next_tries.has(switch) or @is_next_try(ticket) { return none }
  @blocked_tries.get(switch) else :switch_busy
}

// On a switch that has tries waiting, only the oldest of them starts, and no plan gets under way.
pub spec fn respects_tries(starts: Map<Text, Batch>, waiting: [Ticket]) -> Bool {
  every _, batch in starts { waits_for_tries(batch, waiting) }
}

pub spec fn waits_for_tries(batch: Batch, waiting: [Ticket]) -> Bool {
  opaque

  every ticket in batch.tickets { ticket.is_under_way() or ticket.is_clear_of_tries(waiting) }
}
