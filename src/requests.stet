// Requests, and how those for one switch are combined into a batch.
part proofs/requests

import json { Json }
import ./config { Edits }
import ./fate { Fate }
import ./plans { Plan, Step }

pub type Label = Text where not it.is_blank(), "can't be blank"

pub data Request { id: Label, requester: Label, switch: Text, settings: Edits }
  where not settings.is_empty(), "a request needs at least one setting"

pub Request is Json

// A plan as it's sent.
pub data Proposal { id: Label, requester: Label, steps: List<Step> }
  where steps.all(step => not step.settings.is_empty()), "a request needs at least one setting"

// A request or a plan that has been accepted. Tickets are numbered in order of arrival. A plan has
// one ticket until its result, whose request is always the step or backout that's due.
pub data Ticket {
  number: Int,
  arrived: Moment,
  request: Request,
  plan: Plan? = none,
  undone_batch: Int? = none,  // that batch's seniority, once the request is to be tried alone
}

// True of a request whose batch has been undone, and that's now tried alone.
pub fn Ticket.is_try(self) -> Bool { @plan is none and @undone_batch is not none }

// Steps, backouts and tries each have a batch of their own.
pub fn Ticket.can_join(self) -> Bool { @plan is none and @undone_batch is none }

// A try takes over its batch's place.
pub fn Ticket.seniority(self) -> Int { @undone_batch else @number }

pub fn Request.due_in(plan: Plan, id: Label, requester: Label) -> Request {
  Request { id, requester, switch: plan.due().switch, settings: plan.due().settings }
}

pub spec fn Ticket.is_for_plan(self, plan: Plan, id: Text, requester: Text) -> Bool {
  identical(@plan, some(plan))
    and @request.id == id
    and @request.requester == requester
    and @request.switch == plan.due().switch
    and identical(@request.settings, plan.due().settings)
}

fn Ticket.with_plan(self, take plan: Plan) -> Ticket {
  request = Request.due_in(plan, @request.id, @request.requester)
  Ticket { ..self, request, plan }
}

pub fn Ticket.started(self) -> Ticket {
  claim result.number == @number and identical(result.request, @request)
  claim if @plan is some(plan) {
    identical(result.plan, some(plan.started()))
  } else {
    identical(result, self)
  }

  claim every switch: Text { result.names(switch) == @names(switch) }

  Ticket { ..self, plan: @plan.map(plan => plan.started()) }
}

// The ticket that takes this one's place, if it's for a plan that goes on.
pub fn Ticket.after(self, ending: Fate) -> Ticket? {
  claim if @plan is some(plan) and plan.after(ending) is :continues(rest) {
    result is some(ticket)
      and ticket.number == @number
      and ticket.is_for_plan(rest, @request.id, @request.requester)
  } else {
    result is none
  }

  :continues(next) = (try @plan).after(ending) else return none
  @with_plan(next)
}

pub fn Ticket.is_queued_plan(self) -> Bool { @plan is some(plan) and plan.stage is :queued }

// True of a plan from its first start until its result, which is while it holds its switches.
pub fn Ticket.is_under_way(self) -> Bool { @plan is some(plan) and plan.stage is not :queued }

// Every switch that the request or the plan names.
pub fn Ticket.switches(self) -> List<Text> {
  claim every switch: Text { result.has(switch) == @names(switch) }

  if @plan is some(plan) { plan.steps.map(step => step.switch) } else { [@request.switch] }
}

pub spec fn Ticket.names(self, switch: Text) -> Bool {
  opaque

  plan = @plan else return @request.switch == switch
  any step in plan.steps { step.switch == switch }
}

pub spec fn any_holds(tickets: [Ticket], switch: Text) -> Bool {
  any ticket in tickets {
    ticket.plan is some(plan) and plan.stage is not :queued and ticket.names(switch)
  }
}

// If a try is waiting for any of the ticket's switches, the ticket is itself a try, and no newer.
pub spec fn Ticket.is_clear_of_tries(self, queue: [Ticket]) -> Bool {
  opaque

  every other in queue {
    if other.is_try() and @names(other.request.switch) { @is_try() and @number <= other.number }
  }
}

// The switches that each have to be able to start before the ticket does.
pub fn Ticket.switches_needed(self) -> List<Text> {
  if @is_under_way() { [@request.switch] } else { @switches() }
}

// What the ticket may contradict others with. A request has one part, which is itself, and a try
// has none. A plan has one for each step, taken alone, until it starts.
pub fn Ticket.parts(self) -> List<Ticket> {
  claim result.size == @wishes().size
    and every at, part in result { identical(part.request.as_step(), @wishes()[at]) }

  claim if @can_join() {
    identical(result, [self])
  } else {
    every part in result { not part.can_join() }
  }

  if @is_try() { return [] }
  plan = @plan else return [self]
  if @is_under_way() { [] } else { plan.steps.map(step => @with_plan(step.alone())) }
}

pub fn parts_of(queue: [Ticket]) -> List<Ticket> {
  claim are_parts_of(result, queue)

  var parts = List<Ticket>()
  for at, ticket in queue {
    more = ticket.parts()
    proof parts_grow(parts, queue[..at], more, ticket)
    parts.append(more)
  }

  parts
}

// Compatible requests for one switch, or else one step, backout or try, and all of their edits.
pub data Batch { tickets: List<Ticket>, edits: Edits }

// Another request, the rival, wants a different value for this setting.
pub data Contradiction { key: Text, rival_id: Text, rival_requester: Text }

pub spec fn Ticket.asks_for(self, key: Text, value: Text?) -> Bool {
  @request.settings.has(key) and @request.settings[key] == value
}

pub spec fn Ticket.disagrees_with(self, other: Ticket, key: Text) -> Bool {
  @request.settings.has(key)
    and other.request.settings.has(key)
    and @request.settings[key] != other.request.settings[key]
}

pub spec fn Ticket.is_contradicted(self, tickets: [Ticket]) -> Bool {
  opaque

  any key, _ in @request.settings {
    any rival in tickets { @disagrees_with(rival, key) }
  }
}

// The edits are all that the tickets ask for, and nothing else.
pub spec fn asks_exactly(tickets: [Ticket], edits: Edits) -> Bool {
  opaque

  (every ticket in tickets {
    every key, value in ticket.request.settings { edits.has(key) and edits[key] == value }
  })
    and every key, value in edits {
      any ticket in tickets { ticket.asks_for(key, value) }
    }
}

pub spec fn queued_for(switch: Text, queue: [Ticket]) -> [Ticket] {
  queue.filter(ticket => ticket.request.switch == switch)
}

pub spec fn Request.as_step(self) -> Step { Step { switch: @switch, settings: @settings } }

// What a waiting ticket asks for, as far as contradictions go.
pub spec fn Ticket.wishes(self) -> [Step] {
  if @is_try() { return [] }
  plan = @plan else return [@request.as_step()]
  if plan.stage is :queued { plan.steps } else { [] }
}

pub spec fn clash(one: Step, other: Step) -> Bool {
  one.switch == other.switch
    and any key, value in one.settings { other.settings.has(key) and other.settings[key] != value }
}

pub spec fn Ticket.opposes(self, step: Step) -> Bool {
  opaque

  any wish in @wishes() { clash(step, wish) }
}

// Something in the queue contradicts the request, or one of the plan's steps.
pub spec fn Ticket.has_rival(self, queue: [Ticket]) -> Bool {
  opaque

  any wish in @wishes() {
    any rival in queue { rival.opposes(wish) }
  }
}

pub spec fn Ticket.is_once_in(self, queue: [Ticket]) -> Bool {
  queue.count_of(self) == 1 and every ticket in queue {
    ticket.can_join() or ticket.number != @number or identical(ticket, self)
  }
}

pub spec fn requests_for(switch: Text, queue: [Ticket]) -> [Ticket] {
  queued_for(switch, queue.filter(ticket => ticket.can_join()))
}

// The batch has just those of the queue's requests for this switch that nothing contradicts, or
// else just one plan or try that nothing does.
pub spec fn Batch.is_for(self, switch: Text, queue: [Ticket]) -> Bool {
  opaque

  asks_exactly(@tickets, @edits)
    and (identical(
      @tickets,
      requests_for(switch, queue).filter(ticket => not ticket.has_rival(queue)),
    )
      or (@tickets is [only]
        and not only.can_join()
        and only.request.switch == switch
        and only.is_once_in(queue)
        and not only.has_rival(queue)))
}

// Splits one switch's tickets into a batch, and those that are contradicted.
// A plan's step never joins the batch.
pub fn combine(take tickets: List<Ticket>) -> (Batch, List<Ticket>) {
  spec given = old tickets
  claim identical(
    result.0.tickets,
    given.filter(ticket => ticket.can_join() and not ticket.is_contradicted(given)),
  )
  claim identical(result.1, given.filter(ticket => ticket.is_contradicted(given)))

  // Everyone in the batch gets all that they asked for, and nothing else changes.
  claim asks_exactly(result.0.tickets, result.0.edits)

  sides = sides_in(tickets)
  prove every ticket in tickets {
    ticket.is_in_dispute(sides) == ticket.is_contradicted(tickets)
  } by {
    dispute_is_contradiction(tickets, sides, ticket)
  }

  contradicted = tickets.filter(ticket => ticket.is_in_dispute(sides))
  var agreed = tickets
  agreed.retain(ticket => ticket.can_join() and not ticket.is_in_dispute(sides))
  edits = merged(agreed)
  prove every key, value in edits {
    any asker in given { asker.asks_for(key, value) }
  }

  prove every ticket in agreed {
    every key, _ in ticket.request.settings {
      every rival in given { not ticket.disagrees_with(rival, key) }
    }
  }

  (Batch { tickets: agreed, edits }, contradicted)
}

// Finds the oldest of the rivals that contradicts this ticket.
pub fn Ticket.contradiction(self, rivals: Rivals) -> Contradiction? {
  claim (result is not none) == @is_contradicted(rivals.tickets)

  disputes = @request.settings.filter_map((key, value) => {
    (try rivals.first_against(key, value), copy key)
  })

  (at, key) = try disputes.min_by(dispute => dispute.0)
  rival = rivals.tickets[at].request
  Contradiction { key, rival_id: rival.id, rival_requester: rival.requester }
}

// Tickets for one switch, indexed by setting.
pub type Rivals { pub readonly tickets: List<Ticket>, sides: Map<Text, Sides> }
  claim are_sides_in(@sides, @tickets)

pub fn Rivals.new(take tickets: List<Ticket>) -> Rivals {
  claim identical(result.tickets, old tickets)

  sides = sides_in(tickets)
  Rivals { tickets, sides }
}

// The place of the first ticket that wants another value for this setting.
fn Rivals.first_against(self, key: Text, value: Text?) -> Size? {
  claim (result is not none) == any rival in @tickets { rival.objects_to(key, value) }

  known = try @sides.get(key)
  if known.value != value { known.first } else { known.dissenter }
}

// The value that's first asked for, and the places of the first tickets that do and don't want it.
// The setting is disputed if it has a dissenter.
data Sides { value: Text?, first: Size, dissenter: Size? = none }

// The sides that the tickets take on each setting. This avoids comparing every pair.
fn sides_in(tickets: [Ticket]) -> Map<Text, Sides> {
  claim are_sides_in(result, tickets)

  var sides = Map<Text, Sides>()
  for at, ticket in tickets {
    for key, value in ticket.request.settings {
      edit known = sides.get_or_insert(key, Sides { value, first: at })
      if known.dissenter is none and known.value != value { known.dissenter = at }
    }
  }

  sides
}

fn Ticket.is_in_dispute(self, sides: Map<Text, Sides>) -> Bool {
  @request.settings.any((key, _) => sides.get(key)?.dissenter is not none)
}

// All the tickets' edits. Where they disagree, it has one of the values that were asked for.
fn merged(tickets: [Ticket]) -> Edits {
  claim every ticket in tickets {
    every key, _ in ticket.request.settings { result.has(key) }
  }

  claim every key, value in result {
    any ticket in tickets { ticket.asks_for(key, value) }
  }

  var edits: Edits = Map()
  for ticket in tickets {
    for key, value in ticket.request.settings { edits[key] = value }
  }

  edits
}
