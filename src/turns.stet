// Says when newer work has to give way to older work, so that nothing waits forever.
part of schedule

// What the tickets that have been passed over in a round ask of those behind them.
type Turns {
  first_in_line: RightOfWay? = none,

  // The switches of the oldest plan that waits for other plans to end. Without this, newer plans
  // could take turns to hold one of them. It can't stop a plan that's under way, so no two plans
  // ever wait for each other.
  reserved: Set<Text> = Set(),
}

// It belongs to the oldest work that waits only for running changes to end. Without it, a steady
// flow of overlapping changes in the wards could keep a core switch waiting forever. Each of
// `switches` has to be able to start, and `dead` is what may still be dead when the older changes
// have ended.
type RightOfWay { switches: List<Text>, dead: Set<Text> }

// The switch of older work that the ticket would delay by taking this one.
fn Turns.delayed_by(self, ticket: Ticket, switch: Str, outlook: Outlook) -> Text? {
  if @is_reserved(ticket, switch) { return switch }
  older = try @first_in_line
  if older.switches.has(switch) { return switch }
  outlook.first_unsafe(including(older.dead, switch), older.switches)
}

fn Turns.is_reserved(self, ticket: Ticket, switch: Str) -> Bool {
  ticket.is_queued_plan() and @reserved.has(switch)
}

fn Turns.note_start(edit self, switch: Str) {
  if edit @first_in_line is some(older) { older.dead.add(switch) }
}

fn Turns.note_wait(
  edit self,
  ticket: Ticket,
  wait: Wait,
  round: Round,
  jobs: Map<Text, Job>,
  outlook: Outlook,
) {
  if not (ticket.is_queued_plan() or wait.reason is :would_cut_off(_)) { return }

  // The next try has spoken for those behind it, which saves a search of the wiring for each.
  if ticket.is_try() and not round.is_next_try(ticket) { return }
  switches = ticket.switches_needed()

  if ticket.is_queued_plan() and switches.any(switch => round.holds.has(switch)) {
    awaited = switches.filter_map(switch => copy round.holds.get(switch)?.due)
    if @reserved.is_empty() and not is_stuck(switches + awaited, jobs, outlook) {
      @reserved = Set.of(switches)
    }
  } else if @first_in_line is none
      and wait.reason is :would_cut_off(_) | :switch_busy
      and not switches.any(switch => @is_reserved(ticket, switch))
      and not is_stuck([wait.switch] + switches, jobs, outlook) {
    var dead = counted_down(jobs)
    for switch, job in jobs {
      if job.seniority > ticket.seniority() { dead.add(switch) }
    }

    // Tries start first, even if they're newer.
    for switch, batch in round.starts {
      if batch.tickets[0].seniority() > ticket.seniority() { dead.add(switch) }
    }

    @first_in_line = RightOfWay { switches, dead }
  }
}

// Work that needs a repair or a window mustn't hold up the rest. This is quickest if the switch
// that's likeliest to be stuck comes first.
fn is_stuck(switches: [Text], jobs: Map<Text, Job>, outlook: Outlook) -> Bool {
  down = counted_down(jobs)
  switches.any(switch => down.has(switch)) or outlook.first_unsafe(down, switches) is not none
}
