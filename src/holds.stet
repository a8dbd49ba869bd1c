// The switches that plans hold, from their first start until their result.
part of schedule

// `due` is the switch of the plan's next step or backout.
pub data Hold { plan_id: Text, due: Text }

pub type Holds = Map<Text, Hold>  // by switch

fn holds_in(waiting: [Ticket], jobs: Map<Text, Job>) -> Holds {
  claim every switch: Text { result.has(switch) == is_held(switch, waiting, jobs) }

  var holds: Holds = Map()
  add_holds(edit holds, waiting)
  for _, job in jobs { add_holds(edit holds, job.tickets) }
  holds
}

fn add_holds(edit holds: Holds, tickets: [Ticket]) {
  claim every switch: Text {
    holds.has(switch) == ((old holds).has(switch) or any_holds(tickets, switch))
  }

  for ticket in tickets {
    if not ticket.is_under_way() { continue }
    for switch in ticket.switches() {
      holds[switch] = Hold { plan_id: ticket.request.id, due: ticket.request.switch }
    }
  }
}

// The first hold on the ticket's switches, as far as the one where it met an obstacle. This is for
// the end of a round, since a plan may start after older work has had its turn.
fn Round.wait_for_hold(self, ticket: Ticket, blocked_at: Str) -> Wait? {
  if @holds.is_empty() or ticket.is_under_way() { return none }
  switch = ticket.switches().first_where(name => @holds.has(name) or name == blocked_at)
    else panic("a ticket waits for a switch of its own")
  Wait { switch, reason: :held((try @holds.get(switch)).plan_id) }
}

pub spec fn is_held(switch: Text, waiting: [Ticket], jobs: Map<Text, Job>) -> Bool {
  any_holds(waiting, switch) or any _, job in jobs { any_holds(job.tickets, switch) }
}

// A request starts, and a plan gets under way, only if none of its switches is held, has a job, or
// is named by anything else that starts.
pub spec fn respects_holds(
  starts: Map<Text, Batch>,
  waiting: [Ticket],
  jobs: Map<Text, Job>,
) -> Bool {
  opaque

  every switch, batch in starts {
    every name: Text {
      if takes(batch, name) {
        not (is_held(name, waiting, jobs) or jobs.has(name))
          and every other, rival in starts { other == switch or not takes(rival, name) }
      }
    }
  }
}

// The batch is of requests for this switch, or is the first start of a plan that names it.
pub spec fn takes(batch: Batch, switch: Text) -> Bool {
  opaque

  any ticket in batch.tickets { not ticket.is_under_way() and ticket.names(switch) }
}
