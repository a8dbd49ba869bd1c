// The lines of JSON that the worker reads and prints.
import json { Json }
import ./fate { Fate }
import ./requests { Request, Ticket }
import ./safety { Window }

pub type Message =
  | request(Request)
  | withdraw(Withdrawal)
  | link_down(LinkNews)
  | link_up(LinkNews)
  | window(Window)
  | revoke_windows(Revocation)
  | repaired(Repair)

pub data Withdrawal { id: Text }
pub data LinkNews { link: Text }
pub data Revocation { area: Text }

// An administrator's word that a switch has been put right by hand, and needs no recovery.
pub data Repair { switch: Text }

pub Message is Json { tag = :member("type") }

pub type Event =
  | waiting
  | flagged
  | started
  | confirmed
  | undone
  | failed
  | rollback_unconfirmed
  | withdrawn
  | abandoned
  | switch_down
  | switch_up
  | noted
  | refused

pub data Notice {
  event: Event,
  line: Int? = none,
  id: Text? = none,
  requester: Text? = none,
  switch: Text? = none,
  reason: Text? = none,
}

pub Notice is Json

// A notice for the ticket's requester.
pub fn Notice.about(ticket: Ticket, event: Event, reason: Str? = none) -> Notice {
  Request { id, requester, switch, .. } = ticket.request
  Notice { event, id, requester, switch, reason }
}

// Tells the ticket's requester how its work has ended.
pub fn notices_of(ticket: Ticket, ending: Fate) -> List<Notice> {
  [Notice.about(ticket, result_for(ending), ending.reason())]
}

pub table result_for(ending: Fate) -> Event {
  :confirmed(_)               => :confirmed
  :undone(_)                  => :undone
  :failed(_)                  => :failed
  :rollback_unconfirmed(_, _) => :rollback_unconfirmed
  :abandoned(_)               => :abandoned
  :withdrawn                  => :withdrawn
}

// A notice that an input line has had no effect. It names the sender as far as the line does.
pub fn Notice.refusal(number: Int, line: [u8], reason: Str) -> Notice {
  notice = Notice { event: :refused, line: number, reason }
  sent = json.parse(line) catch _ { return notice }
  Notice { ..notice, id: sent.at("id").as_text(), requester: sent.at("requester").as_text() }
}
