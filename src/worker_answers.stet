// How each answer from the driver moves a job on, or ends it.
part of worker

// Takes the driver's answer to the last order for this switch.
pub fn Worker.answered(edit self, switch: Str, answer: Answer, now: Moment) {
  require @state.jobs.get(switch) is some(job)
    and job.change.call() is some(call)
    and answer.fits(call)
  claim every other: Text {
    keeps_down(old @state, @state, other)
      or (other == switch and (old @state).jobs[switch].change.after(answer, now) is :ended(_))
  }

  // No other switch is affected.
  claim every other: Text {
    other == switch
      or (keeps_job(old @state, @state, other) and @due.has(other) == (old @due).has(other))
  }

  // The job goes on just as `Change.after` says, so that function's claims are true of the worker.
  spec was = (old @state).jobs[switch]
  spec is_called_off = (old @mode) is :stopping and was.change is :reading(_)
  claim if is_called_off {
    not @state.jobs.has(switch)
  } else {
    match was.change.after(answer, now) {
      :ended(_) => not @state.jobs.has(switch)
      :continues(next) => @state.jobs.get(switch) is some(job)
        and identical(job.change, next)
        and (next is :down(_) or (@due.has(switch) and identical(job.tickets, was.tickets)))
    }
  }

  // Its requesters each get the result that's true of it, once there is one. But if a batch of
  // several is undone, each is left to be tried alone.
  claim if not is_called_off and result_of(was.change.after(answer, now)) is some(event) {
    Fate.of(was.change, was.change.after(answer, now)) is some(met)
      and protocol.result_for(met) == event
      and if met is :undone(reason) and was.tickets.size > 1 {
        splits(old @state, @state, was, reason)
      } else {
        settles(old @state, @state, was.tickets, met)
      }
  } else {
    keeps_requests(old @state, @state)
  }

  if @mode is :stopping and @state.jobs[switch].change is :reading(_) {
    return @state.put_back(Set.of([copy switch]))
  }

  progress = @state.jobs[switch].change.after(answer, now)
  ending = Fate.of(@state.jobs[switch].change, progress)
  if progress is :continues(next) { @state.jobs[switch].change = next }
  if progress is :ended(_) and not @state.jobs[switch].is_counted_down() { @vacated.add(switch) }
  match (ending, progress) {
    (none, _) => @due.add(switch)
    (some(known), :continues(:down(down))) => @state.report_down(switch, known, down.problem)
    (some(:undone(reason)), _) if @state.jobs[switch].tickets.size > 1 => {
      @state.split_job(switch, reason)
    }
    (some(known), _) => @state.end_job(switch, known)
  }
}

fn State.end_job(edit self, switch: Str, ending: Fate) {
  proved require ending is not :undone(_)
    or @jobs.get(switch) is some(was) and was.tickets.size <= 1
  claim settles(old self, self, (old @jobs)[switch].tickets, ending)

  job = @jobs.swap_remove(switch) else panic("only a switch with a job gets an answer")
  @settle(job.tickets, ending)
  if job.is_counted_down() { @outbox.push(Notice { event: :switch_up, switch }) }
}

// Any one of an undone batch's requests may have been to blame, so each is tried alone.
fn State.split_job(edit self, switch: Str, reason: Str) {
  claim splits(old self, self, (old @jobs)[switch], reason)

  job = @jobs.swap_remove(switch) else panic("only a switch with a job gets an answer")
  @outbox.append(job.tickets.map(ticket => Notice.about(ticket, :trying_alone, reason)))
  @waiting.append(job.tickets.map(ticket => Ticket { ..ticket, undone_batch: job.seniority }))
  @waiting.sort_by(ticket => ticket.number)
}

// The requesters get their result now. The job stays, without them, to keep the switch down.
fn State.report_down(edit self, switch: Str, ending: Fate, problem: Str) {
  proved require ending is not :undone(_)
  claim settles(old self, self, (old @jobs)[switch].tickets, ending)

  tickets = replace(edit @jobs[switch].tickets, [])
  @settle(tickets, ending)
  @outbox.push(Notice { event: :switch_down, switch, reason: problem })
}
