// The reasons for waiting. A ticket is told of a contradiction if it has one, or else of a hold, or
// else of the first obstacle that its batch met in its turn.
part of schedule

pub type Reason =
  | contradicted(Contradiction)
  | held(by: Text)
  | switch_down
  | switch_busy
  | unlisted_link(Text)
  | gathering
  | already_cut_off(areas: List<Text>)
  | would_cut_off(areas: List<Text>)
  | giving_way(to: Text)
  | no_free_slot
  | stopping

pub fn Reason.explanation(self) -> Text {
  match self {
    :contradicted(Contradiction { key, rival_id, rival_requester }) => {
      "{rival_id} from {rival_requester} wants a different {key}, so one has to be withdrawn"
    }
    :held(plan) => "the switch is held by plan {plan}"
    :switch_down => "the switch is counted as down"
    :switch_busy => "the switch is under another change"
    :unlisted_link(link) => {
      "the failed link {link} is no longer in the network file, so send link_down for its new name, "
        + "if it has one, and then link_up for {link}"
    }
    :gathering => "gathering requests for the same switch"
    :already_cut_off(areas) => {
      "nothing can start while there's no working path or window for {areas.join(", ")}"
    }
    :would_cut_off(areas) => "no working path would be left to {areas.join(", ")}"
    :giving_way(switch) => "an older change to {switch} has to go first"
    :no_free_slot => "the limit on changes at once has been reached"
    :stopping => "the worker is stopping"
  }
}

// Why a ticket waits, and which of its switches that's about.
pub data Wait { switch: Text, reason: Reason }

// What keeps the batch of this oldest ticket from starting. A plan starts only if every step, taken
// alone, could start now.
fn Round.first_obstacle(self, ticket: Ticket, ahead: Turns, conditions: Conditions) -> Wait? {
  claim if result is none {
    not conditions.jobs.has(ticket.request.switch)
      and conditions.unlisted_link is none
      and conditions.outlook.is_safe(including(@assumed_dead, ticket.request.switch))
  }

  claim if result is none and not ticket.is_under_way() {
    every name: Text {
      if ticket.names(name) {
        @is_free(name, conditions.jobs) and (@is_next_try(ticket) or not @next_tries.has(name))
      }
    }
  }

  due = ticket.request.switch
  if @obstacle_at(due, ticket, ahead, conditions) is some(reason) {
    return Wait { switch: due, reason }
  }

  if not ticket.is_queued_plan() { return none }

  // One search of the wiring serves for all the later steps.
  later = ticket.switches().filter(switch => switch != due)
  first_unsafe = conditions.outlook.first_unsafe(@assumed_dead, later)
  for switch in later {
    may_be_unsafe = switch == first_unsafe
    reason = @obstacle_at(switch, ticket, ahead, conditions, may_be_unsafe) else continue
    return Wait { switch, reason }
  }

  none
}

// The obstacles at one switch, in order. The slots are counted twice, so that the wiring isn't
// searched while older batches fill them all, which in a long queue is nearly always.
fn Round.obstacle_at(
  self,
  switch: Str,
  ticket: Ticket,
  ahead: Turns,
  conditions: Conditions,
  may_be_unsafe: Bool = true,
) -> Reason? {
  Conditions { jobs, outlook, pace, unlisted_link, stranded } = conditions
  @wait_for_switch(ticket, switch, jobs)
    else @wait_for_tries(ticket, switch)
    else unlisted_link.map(link => Reason.unlisted_link(link))
    else wait_to_gather(ticket, outlook.now, pace)
    else wait_for_slot(ahead.running.count(seniority => seniority < ticket.seniority()), pace)
    else wait_for_areas(stranded)
    else (if may_be_unsafe { @wait_for_safety(switch, outlook) } else { none })
    else wait_for_turn(ahead, ticket, switch, outlook)
    else wait_for_slot(ahead.running.size, pace)
}

// A plan that's under way only ever asks for a switch that it holds itself. To other work, a held
// switch is busy.
fn Round.wait_for_switch(self, ticket: Ticket, switch: Str, jobs: Map<Text, Job>) -> Reason? {
  if @starts.has(switch) or (@holds.has(switch) and not ticket.is_under_way()) {
    return :switch_busy
  }

  job = try jobs.get(switch)
  if job.is_counted_down() { :switch_down } else { :switch_busy }
}

fn wait_to_gather(oldest: Ticket, now: Moment, pace: Pace) -> Reason? {
  if oldest.can_join() and is_within(now, oldest.arrived, pace.gather) { :gathering } else { none }
}

// No batch is to blame for an area that's cut off without it, but each has to wait.
fn wait_for_areas(stranded: List<Text>) -> Reason? {
  if stranded.is_empty() { none } else { :already_cut_off(stranded) }
}

fn Round.wait_for_safety(self, switch: Str, outlook: Outlook) -> Reason? {
  areas = outlook.endangered(including(copy @assumed_dead, switch))
  if areas.is_empty() { none } else { :would_cut_off(areas) }
}

fn wait_for_turn(turns: Turns, ticket: Ticket, switch: Str, outlook: Outlook) -> Reason? {
  :giving_way(try turns.delayed_by(ticket, switch, outlook))
}

fn wait_for_slot(running: Int, pace: Pace) -> Reason? {
  if pace.max_running == 0 { return :stopping }
  if running >= pace.max_running { :no_free_slot } else { none }
}
