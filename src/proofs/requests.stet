// Why comparing the parts for each switch finds just the tickets that are contradicted.
part of requests

proof fn dispute_is_contradiction(tickets: [Ticket], sides: Map<Text, Sides>, ticket: Ticket) {
  require any each in tickets { identical(each, ticket) }
  require are_sides_in(sides, tickets)
  claim ticket.is_in_dispute(sides) == ticket.is_contradicted(tickets)
}

pub proof fn equal_tickets_agree(one: Ticket, other: Ticket, rivals: [Ticket]) {
  require one == other
  claim one.has_rival(rivals) == other.has_rival(rivals)
}

// Contradiction is mutual, so whatever contradicts a ticket is contradicted too.
pub proof fn rivals_are_contradicted(tickets: [Ticket], ticket: Ticket) {
  require any each in tickets { identical(each, ticket) }
  claim ticket.is_contradicted(tickets.filter(each => each.is_contradicted(tickets)))
    == ticket.is_contradicted(tickets)
}

pub spec fn are_parts_of(parts: [Ticket], queue: [Ticket]) -> Bool {
  opaque

  identical(parts.filter(part => part.can_join()), queue.filter(ticket => ticket.can_join()))
    and (every ticket in queue {
      every wish in ticket.wishes() {
        any part in parts { identical(part.request.as_step(), wish) }
      }
    })
    and every step: Step {
      (any part in parts { clash(step, part.request.as_step()) })
        == any rival in queue { rival.opposes(step) }
    }
}

proof fn parts_grow(parts: [Ticket], queue: [Ticket], more: [Ticket], ticket: Ticket) {
  require are_parts_of(parts, queue)
  require more.size == ticket.wishes().size
    and every at, part in more { identical(part.request.as_step(), ticket.wishes()[at]) }
  require if ticket.can_join() {
    identical(more, [ticket])
  } else {
    every part in more { not part.can_join() }
  }

  claim are_parts_of(parts + more, queue + [ticket])

  prove every step: Step {
    (any part in more { clash(step, part.request.as_step()) }) == ticket.opposes(step)
  }
}

pub proof fn contradiction_is_opposition(parts: [Ticket], queue: [Ticket], part: Ticket) {
  require are_parts_of(parts, queue)
  claim part.is_contradicted(queued_for(part.request.switch, parts))
    == any rival in queue { rival.opposes(part.request.as_step()) }

  prove part.is_contradicted(queued_for(part.request.switch, parts))
    == any other in parts { clash(part.request.as_step(), other.request.as_step()) }
}

pub proof fn combined_batch_is_whole(parts: [Ticket], queue: [Ticket], switch: Text, batch: Batch) {
  require are_parts_of(parts, queue) and asks_exactly(batch.tickets, batch.edits)

  spec rivals = queued_for(switch, parts)

  require identical(
    batch.tickets,
    rivals.filter(ticket => ticket.can_join() and not ticket.is_contradicted(rivals)),
  )

  claim batch.is_for(switch, queue)

  filters_split(parts, switch, rivals)
  prove every ticket in requests_for(switch, queue) {
    ticket.is_contradicted(rivals) == ticket.has_rival(queue)
  } by {
    contradiction_is_opposition(parts, queue, ticket)
  }
}

proof fn filters_split(parts: [Ticket], switch: Text, rivals: [Ticket]) {
  claim identical(
    queued_for(switch, parts)
      .filter(ticket => ticket.can_join() and not ticket.is_contradicted(rivals)),
    requests_for(switch, parts).filter(ticket => not ticket.is_contradicted(rivals)),
  )
}

// Since contradiction is mutual, no ticket loses its rival when those that have none leave.
pub proof fn rivals_stay(queue: [Ticket], rest: [Ticket], ticket: Ticket) {
  require any each in queue { identical(each, ticket) }
  require every each in queue {
    if each.has_rival(queue) {
      any kept in rest { identical(kept, each) }
    }
  }

  claim if ticket.has_rival(queue) { ticket.has_rival(rest) }

  prove every rival in queue {
    every wish in ticket.wishes() {
      if rival.opposes(wish) { rival.has_rival(queue) }
    }
  }
}

pub proof fn filter_keeps_every_copy(tickets: [Ticket], queue: [Ticket], ticket: Ticket) {
  claim if ticket.can_join() and not ticket.has_rival(queue) {
    requests_for(ticket.request.switch, tickets)
        .filter(each => not each.has_rival(queue))
        .count_of(ticket)
      == tickets.count_of(ticket)
  }

  if tickets.last() is some(last) {
    filter_keeps_every_copy(tickets[..tickets.size - 1], queue, ticket)
  }
}

pub proof fn single_has_no_twin(queue: [Ticket], single: Ticket, twin: Ticket) {
  require single.is_once_in(queue) and not twin.can_join() and twin.number == single.number
  claim queue.count_of(twin) == 0 or identical(twin, single)
}

pub proof fn requests_are_their_own_parts(queue: [Ticket]) {
  require every ticket in queue { ticket.can_join() }
  claim are_parts_of(queue, queue)
}

spec fn Ticket.objects_to(self, key: Text, value: Text?) -> Bool {
  @request.settings.has(key) and @request.settings[key] != value
}

// Each side has a ticket that takes it, and each ticket's wishes are on some side.
spec fn are_sides_in(sides: Map<Text, Sides>, tickets: [Ticket]) -> Bool {
  (every key, found in sides { found.are_in(tickets, key) }) and every ticket in tickets {
    every key, value in ticket.request.settings { covers(sides, key, value) }
  }
}

spec fn Sides.are_in(self, tickets: [Ticket], key: Text) -> Bool {
  @first < tickets.size
    and tickets[@first].asks_for(key, @value)
    and if @dissenter is some(at) { at < tickets.size and tickets[at].objects_to(key, @value) }
}

// The index has this value for the setting, or else knows that the setting is disputed.
spec fn covers(sides: Map<Text, Sides>, key: Text, value: Text?) -> Bool {
  sides.get(key) is some(known) and (known.value == value or known.dissenter is not none)
}
