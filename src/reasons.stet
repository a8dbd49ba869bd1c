// The reasons for waiting, and which of them a ticket is given.
part of schedule

pub type Reason =
  | contradicted(Contradiction)
  | held(by: Text)
  | switch_down
  | switch_busy
  | unlisted_link(Text)
  | gathering
  | already_cut_off(areas: List<Text>)
  | would_cut_off(areas: List<Text>)
  | giving_way(to: Text)
  | no_free_slot
  | stopping

pub fn Reason.explanation(self) -> Text {
  match self {
    :contradicted(Contradiction { key, rival_id, rival_requester }) => {
      "{rival_id} from {rival_requester} wants a different {key}, so one has to be withdrawn"
    }
    :held(plan) => "the switch is held by plan {plan}"
    :switch_down => "the switch is counted as down"
    :switch_busy => "the switch is under another change"
    :unlisted_link(link) => {
      "the failed link {link} is no longer in the network file, so send link_down for its new name, "
        + "if it has one, and then link_up for {link}"
    }
    :gathering => "gathering requests for the same switch"
    :already_cut_off(areas) => {
      "nothing can start while there's no working path or window for {areas.join(", ")}"
    }
    :would_cut_off(areas) => "no working path would be left to {areas.join(", ")}"
    :giving_way(switch) => "an older change to {switch} has to go first"
    :no_free_slot => "the limit on changes at once has been reached"
    :stopping => "the worker is stopping"
  }
}

// Why a ticket waits, and which of its switches that's about.
pub data Wait { switch: Text, reason: Reason }

// A plan starts only if every step, taken alone, could start now. This is for one whose first step
// could, so it leaves out the reasons that are the same for every switch.
fn Round.wait_for_later_steps(
  self,
  ticket: Ticket,
  jobs: Map<Text, Job>,
  turns: Turns,
  outlook: Outlook,
) -> Wait? {
  claim if result is none and ticket.is_queued_plan() {
    every name: Text {
      if ticket.names(name) and name != ticket.request.switch {
        @is_free(name, jobs) and not @next_tries.has(name)
      }
    }
  }

  if not ticket.is_queued_plan() { return none }
  later = ticket.switches().filter(switch => switch != ticket.request.switch)
  first_unsafe = outlook.first_unsafe(@assumed_dead, later)
  for switch in later {
    danger = if switch == first_unsafe {
      wait_for_safety(including(copy @assumed_dead, switch), outlook)
    } else {
      none
    }

    reason = @wait_for_hold(ticket, switch)
      else @wait_for_switch(jobs, switch)
      else @wait_for_tries(ticket, switch)
      else danger
      else wait_for_turn(turns, ticket, switch, outlook)
      else continue
    return Wait { switch, reason }
  }

  none
}

fn Round.wait_for_switch(self, jobs: Map<Text, Job>, switch: Str) -> Reason? {
  if @starts.has(switch) { return :switch_busy }
  job = try jobs.get(switch)
  if job.is_counted_down() { :switch_down } else { :switch_busy }
}

fn wait_to_gather(oldest: Ticket, now: Moment, pace: Pace) -> Reason? {
  if oldest.can_join() and is_within(now, oldest.arrived, pace.gather) { :gathering } else { none }
}

// No batch is to blame for an area that's cut off without it, but each has to wait.
fn wait_for_areas(stranded: List<Text>) -> Reason? {
  if stranded.is_empty() { none } else { :already_cut_off(stranded) }
}

fn wait_for_safety(dead: Set<Text>, outlook: Outlook) -> Reason? {
  areas = outlook.endangered(dead)
  if areas.is_empty() { none } else { :would_cut_off(areas) }
}

fn wait_for_turn(turns: Turns, ticket: Ticket, switch: Str, outlook: Outlook) -> Reason? {
  :giving_way(try turns.delayed_by(ticket, switch, outlook))
}

fn wait_for_slot(running: Int, pace: Pace) -> Reason? {
  if pace.max_running == 0 { return :stopping }
  if running >= pace.max_running { :no_free_slot } else { none }
}
