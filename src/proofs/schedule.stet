// Why a plan that's contradicted gets no batch, and no two batches take the same switch.
part of schedule

spec fn lists_contradicted(listed: Map<Text, Rivals>, switch: Text, parts: [Ticket]) -> Bool {
  rivals = queued_for(switch, parts)
  contradicted = rivals.filter(part => part.is_contradicted(rivals))
  contradicted.is_empty()
    or (listed.get(switch) is some(found) and identical(found.tickets, contradicted))
}

spec fn clashes_with_listed(wish: Step, listed: Map<Text, Rivals>) -> Bool {
  listed.get(wish.switch) is some(rivals)
    and any rival in rivals.tickets { clash(wish, rival.request.as_step()) }
}

proof fn no_rival_is_missed(
  parts: [Ticket],
  queue: [Ticket],
  listed: Map<Text, Rivals>,
  ticket: Ticket,
) {
  require requests.are_parts_of(parts, queue) and any each in queue { identical(each, ticket) }
  require every switch: Text { lists_contradicted(listed, switch, parts) }
  require every wish in ticket.wishes() { not clashes_with_listed(wish, listed) }
  claim not ticket.has_rival(queue)

  prove every part in parts {
    if any rival in queue { rival.opposes(part.request.as_step()) } {
      clashes_with_listed(part.request.as_step(), listed)
    }
  } by {
    requests.contradiction_is_opposition(parts, queue, part)
    requests.rivals_are_contradicted(queued_for(part.request.switch, parts), part)
    prove lists_contradicted(listed, part.request.switch, parts)
  }
}

spec fn Round.is_free(self, switch: Text, jobs: Map<Text, Job>) -> Bool {
  not (@holds.has(switch) or @starts.has(switch) or jobs.has(switch))
}

spec fn Round.lists_holds(self, waiting: [Ticket], jobs: Map<Text, Job>) -> Bool {
  (every name: Text {
    if is_held(name, waiting, jobs) { @holds.has(name) }
  })
    and every switch, batch in @starts {
      every name: Text {
        if takes(batch, name) { name == switch or @holds.has(name) }
      }
    }
}

proof fn start_respects_holds(
  before: Round,
  after: Round,
  switch: Text,
  waiting: [Ticket],
  jobs: Map<Text, Job>,
) {
  require after.starts.has(switch) and is_drawn_from(waiting, after.starts[switch])

  spec oldest = after.starts[switch].tickets[0]

  require oldest.request.switch == switch
  require respects_holds(before.starts, waiting, jobs) and before.lists_holds(waiting, jobs)
  require every name: Text {
    name == switch or identical(after.starts.get(name), before.starts.get(name))
  }

  require every name: Text {
    after.holds.has(name) == (before.holds.has(name) or any_holds([oldest.started()], name))
  }

  require every name: Text {
    if not oldest.is_under_way() and oldest.names(name) { before.is_free(name, jobs) }
  }

  claim respects_holds(after.starts, waiting, jobs) and after.lists_holds(waiting, jobs)

  prove every name: Text {
    takes(after.starts[switch], name) == (not oldest.is_under_way() and oldest.names(name))
  }
}

spec fn lists_tries(next_tries: Map<Text, Int>, waiting: [Ticket]) -> Bool {
  every ticket in waiting {
    if ticket.is_try() {
      next_tries.get(ticket.request.switch) is some(oldest) and oldest <= ticket.number
    }
  }
}

proof fn start_respects_tries(round: Round, batch: Batch, waiting: [Ticket]) {
  require is_drawn_from(waiting, batch) and lists_tries(round.next_tries, waiting)

  spec oldest = batch.tickets[0]

  require oldest.is_under_way() or round.is_next_try(oldest) or every name: Text {
    if oldest.names(name) { not round.next_tries.has(name) }
  }

  claim waits_for_tries(batch, waiting)
}
