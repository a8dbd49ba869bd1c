// Says when newer work has to give way to older work, so that nothing waits forever.
part of schedule

// What the running work, and the work that has been passed over in a round, ask of the rest.
type Turns {
  running: List<Int> = [],  // the seniority of each batch that takes up a slot
  first_in_line: RightOfWay? = none,

  // The switches of the oldest plan that waits for other plans to end. Without this, newer plans
  // could take turns to hold one of them. It can't stop a plan that's under way, so no two plans
  // ever wait for each other.
  reserved: Set<Text> = Set(),
}

// It belongs to the oldest work that waits only for running changes to end. Without it, a steady
// flow of overlapping changes in the wards could keep a core switch waiting forever. Each of
// `switches` has to be able to start, and `dead` is what may still be dead when the older changes
// have ended.
type RightOfWay { switches: List<Text>, dead: Set<Text> }

fn Turns.after(jobs: Map<Text, Job>) -> Turns {
  running =
    jobs.filter_map((_, job) => if job.is_counted_down() { none } else { some(job.seniority) })
  Turns { running }
}

// The switch of older work that the ticket would delay by taking this one.
fn Turns.delayed_by(self, ticket: Ticket, switch: Str, outlook: Outlook) -> Text? {
  if @is_reserved(ticket, switch) { return switch }
  older = try @first_in_line
  if older.switches.has(switch) { return switch }
  outlook.first_unsafe(including(older.dead, switch), older.switches)
}

fn Turns.is_reserved(self, ticket: Ticket, switch: Str) -> Bool {
  ticket.is_queued_plan() and @reserved.has(switch)
}

fn Turns.note_start(edit self, ticket: Ticket) {
  @running.push(ticket.seniority())
  if edit @first_in_line is some(older) { older.dead.add(ticket.request.switch) }
}

// Reserves the switches of a ticket that has been passed over, if it's the first plan to wait for
// other plans to end.
fn Turns.offer_reservation(edit self, ticket: Ticket, holds: Holds, conditions: Conditions) {
  if not (@reserved.is_empty() and waits_for_plans(ticket, holds)) { return }
  switches = ticket.switches()
  awaited = switches.filter_map(switch => copy holds.get(switch)?.due)
  if not is_stuck(switches + awaited, conditions) { @reserved = Set.of(switches) }
}

fn waits_for_plans(ticket: Ticket, holds: Holds) -> Bool {
  ticket.is_queued_plan() and ticket.switches().any(switch => holds.has(switch))
}

// Gives the right of way to a ticket that has been passed over, if it's the first to wait only for
// running changes to end.
fn Turns.offer_right_of_way(
  edit self,
  ticket: Ticket,
  obstacle: Wait,
  round: Round,
  conditions: Conditions,
) {
  if @first_in_line is not none or not round.waits_for_changes(ticket, obstacle.reason) { return }
  switches = ticket.switches_needed()
  if switches.any(switch => @is_reserved(ticket, switch)) { return }
  if is_stuck([obstacle.switch] + switches, conditions) { return }
  @first_in_line = RightOfWay { switches, dead: round.outlasting(ticket, conditions.jobs) }
}

// True if running changes may be all that's in the ticket's way.
fn Round.waits_for_changes(self, ticket: Ticket, reason: Reason) -> Bool {
  if ticket.is_queued_plan() {
    return reason is :would_cut_off(_) | :switch_busy and not waits_for_plans(ticket, @holds)
  }

  // The next try has spoken for those behind it, which saves a search of the wiring for each.
  reason is :would_cut_off(_) and (not ticket.is_try() or @is_next_try(ticket))
}

// The switches that may still be dead when the changes that are older than the ticket have ended.
fn Round.outlasting(self, ticket: Ticket, jobs: Map<Text, Job>) -> Set<Text> {
  var dead = counted_down(jobs)
  for switch, job in jobs {
    if job.seniority > ticket.seniority() { dead.add(switch) }
  }

  // Tries start first, even if they're newer.
  for switch, batch in @starts {
    if batch.tickets[0].seniority() > ticket.seniority() { dead.add(switch) }
  }

  dead
}

// Work that needs a repair or a window mustn't hold up the rest. This is quickest if the switch
// that's likeliest to be stuck comes first.
fn is_stuck(switches: [Text], conditions: Conditions) -> Bool {
  down = counted_down(conditions.jobs)
  switches.any(switch => down.has(switch))
    or conditions.outlook.first_unsafe(down, switches) is not none
}
