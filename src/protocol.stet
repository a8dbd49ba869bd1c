// The lines of JSON that the worker reads and prints.
import json { Json }
import ./config { Settings }
import ./fate { Fate }
import ./plans { Sequel, Step }
import ./requests { Proposal, Request, Ticket }
import ./safety { Window }

pub type Message =
  | request(Request)
  | plan(Proposal)
  | withdraw(Withdrawal)
  | link_down(LinkNews)
  | link_up(LinkNews)
  | window(Window)
  | revoke_windows(Revocation)
  | repaired(Repair)

pub data Withdrawal { id: Text }
pub data LinkNews { link: Text }
pub data Revocation { area: Text }

// An administrator's word that a switch has been put right by hand, and needs no recovery.
pub data Repair { switch: Text }

pub Message is Json { tag = :member("type") }

pub type Event =
  | waiting
  | flagged
  | started
  | trying_alone
  | confirmed
  | undone
  | failed
  | rollback_unconfirmed
  | withdrawn
  | abandoned
  | step_confirmed
  | step_failed
  | backing_out
  | backed_out
  | incomplete
  | switch_down
  | switch_up
  | noted
  | refused

pub data Notice {
  event: Event,
  line: Int? = none,
  id: Text? = none,
  requester: Text? = none,
  switch: Text? = none,
  reason: Text? = none,
  backout: List<Step>? = none,
}

pub Notice is Json

// A notice for the ticket's requester.
pub fn Notice.about(ticket: Ticket, event: Event, reason: Str? = none) -> Notice {
  Request { id, requester, switch, .. } = ticket.request
  Notice { event, id, requester, switch, reason }
}

pub fn Notice.of_start(ticket: Ticket) -> Notice {
  Notice.about(
    ticket,
    if ticket.plan?.stage is some(:backing_out(_)) { :backing_out } else { :started },
  )
}

// Tells the ticket's requester how its work has ended, and gives any result that a plan then has.
pub fn notices_of(ticket: Ticket, ending: Fate) -> List<Notice> {
  claim verdicts_in(result)
    == if verdict_for(ticket, ending) is some(verdict) { [verdict] } else { [] }

  plan = ticket.plan else return [Notice.about(ticket, result_for(ending), ending.reason())]
  var notices: List<Notice> = match (ending, plan.stage) {
    (:withdrawn, _) => []
    (:confirmed(_), :backing_out(_)) => [Notice.about(ticket, :backed_out)]
    (:confirmed(_), _) => [Notice.about(ticket, :step_confirmed)]
    else => [Notice.about(ticket, :step_failed, ending.reason())]
  }

  if Notice.of_sequel(plan.after(ending)) is some(notice) {
    notices.push(Notice { ..notice, id: ticket.request.id, requester: ticket.request.requester })
  }

  notices
}

fn Notice.of_sequel(sequel: Sequel) -> Notice? {
  match sequel {
    :continues(_) => none
    :confirmed(backouts) => Notice { event: :confirmed, backout: backouts.reversed() }
    :undone(reason) => Notice { event: :undone, reason }
    :incomplete(reason, backouts) => Notice {
      event: :incomplete,
      reason,
      backout: backouts.reversed(),
    }
    :withdrawn => Notice { event: :withdrawn }
  }
}

pub table result_for(ending: Fate) -> Event {
  :confirmed(_)               => :confirmed
  :undone(_)                  => :undone
  :failed(_)                  => :failed
  :rollback_unconfirmed(_, _) => :rollback_unconfirmed
  :abandoned(_)               => :abandoned
  :withdrawn                  => :withdrawn
}

claim result_for(:withdrawn) is :withdrawn
claim every previous: Settings? { result_for(:abandoned(previous)) is :abandoned }

// A notice that an input line has had no effect. It names the sender as far as the line does.
pub fn Notice.refusal(number: Int, line: [u8], reason: Str) -> Notice {
  notice = Notice { event: :refused, line: number, reason }
  sent = json.parse(line) catch _ { return notice }
  Notice { ..notice, id: sent.at("id").as_text(), requester: sent.at("requester").as_text() }
}

// The result of a request or a plan, without its reason.
pub spec data Verdict { event: Event, id: Text?, requester: Text?, switch: Text? }

pub spec fn verdicts_in(notices: [Notice]) -> [Verdict] {
  notices
    .filter(
      notice => notice.event is :confirmed | :undone | :failed | :rollback_unconfirmed | :withdrawn
        | :abandoned | :incomplete
    )
    .map(notice => Verdict {
      event: notice.event,
      id: notice.id,
      requester: notice.requester,
      switch: notice.switch,
    })
}

// This is none just if the ticket is for a plan that goes on.
pub spec fn verdict_for(ticket: Ticket, ending: Fate) -> Verdict? {
  opaque

  Request { id, requester, switch, .. } = ticket.request
  plan = ticket.plan else return Verdict { event: result_for(ending), id, requester, switch }
  event: Event = match plan.after(ending) {
    :continues(_) => return none
    :confirmed(_) => :confirmed
    :undone(_) => :undone
    :incomplete(_, _) => :incomplete
    :withdrawn => :withdrawn
  }

  Verdict { event, id, requester, switch: none }
}
