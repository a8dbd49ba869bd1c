// What the worker saves, and the moves of tickets that several of its parts make.
part of worker

pub data State {
  waiting: List<Ticket> = [],  // oldest first
  next_number: Int = 0,
  jobs: Map<Text, Job> = Map(),  // by switch
  failed_links: Set<Text> = Set(),
  windows: List<Window> = [],
  outbox: List<Notice> = [],  // the notices that haven't been printed yet
}

pub State is json.Json { is_saved = true }

fn State.enqueue(edit self, request: Request, plan: Plan?, now: Moment) {
  @waiting.push(Ticket { number: @next_number, arrived: now, request, plan })
  @next_number += 1
}

// Drops these switches' jobs, and returns their tickets to their old places in the queue.
fn State.put_back(edit self, switches: Set<Text>) {
  claim every switch: Text {
    if switches.has(switch) {
      not @jobs.has(switch)
    } else {
      identical(@jobs.get(switch), (old @jobs).get(switch))
    }
  }

  claim keeps_requests(old self, self)

  for switch in switches {
    job = @jobs.swap_remove(switch) else panic("only a switch with a job is put back")
    @waiting.append(job.tickets)
  }

  @waiting.sort_by(ticket => ticket.number)
}

// Reports on tickets that have been taken from the queue or a job. A plan that goes on returns to
// its old place in the queue.
fn State.settle(edit self, tickets: [Ticket], ending: Fate) {
  // Every result is given here, so nobody's request is `undone` for what another asked for.
  proved require ending is not :undone(_) or tickets.size <= 1
  claim every ticket: Ticket {
    @waiting.count_of(ticket)
      == (old @waiting).count_of(ticket) + sequels_of(tickets, ending).count_of(ticket)
  }

  claim verdicts_in(@outbox) == verdicts_in(old @outbox) + verdicts_for(tickets, ending)

  for at, ticket in tickets {
    invariant verdicts_in(@outbox) == verdicts_in(old @outbox) + verdicts_for(tickets[..at], ending)

    @outbox.append(notices_of(ticket, ending))
  }

  sequels = tickets.filter_map(ticket => ticket.after(ending))
  if sequels.is_empty() { return }
  @waiting.append(sequels)
  @waiting.sort_by(ticket => ticket.number)
}
