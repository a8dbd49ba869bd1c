// Starts the batches that the schedule chooses, and calls off those that have become unsafe.
part of worker

fn Worker.start_batches(edit self, now: Moment) {
  claim if (old self).can_spare_jobs(now) or not (old self).has_batch_to_apply() {
    @can_spare_jobs(now) or not @has_batch_to_apply()
  }

  claim every switch: Text { keeps_down(old @state, @state, switch) }
  claim every switch: Text {
    if (old @state).jobs.has(switch) {
      keeps_job(old @state, @state, switch)
    } else {
      @state.is_unedited(switch)
    }
  }

  claim every switch, _ in @state.jobs {
    (old @state).jobs.has(switch)
      or (@state.has_new_batch(switch) and @outlook(now).has_all_failed_links())
  }

  claim every switch, _ in @state.jobs {
    (old @state).jobs.has(switch) or passes_no_hold_or_try(old @state, @state, switch)
  }

  claim every switch in old @due { @due.has(switch) }
  claim keeps_or_starts(old @state, @state)
  claim @explains_waits(old @told)
  claim every switch: Text {
    if @is_about_to_apply(switch) { (old self).is_about_to_apply(switch) }
  }

  round = schedule.next_round(@state.waiting, @state.jobs, @outlook(now), @pace(), @vacated)
  @state.add_jobs(round.starts)

  prove every switch, _ in round.starts { @state.has_new_batch(switch) } by {
    batch_leaves_its_rivals(old @state.waiting, round.starts, @state, switch)
  }

  prove every switch, _ in round.starts { passes_no_hold_or_try(old @state, @state, switch) } by {
    batch_passes_no_hold_or_try(old @state, @state, round.starts, switch)
  }

  @due.extend(round.starts.keys())
  @explain_waits(round.waits)
}

fn Worker.pace(self) -> Pace {
  match @mode {
    :listening => @policy.pace
    :draining(_) => Pace { ..@policy.pace, gather: 0s }
    :stopping => Pace { max_running: 0, gather: 0s }
  }
}

// Moves the batches' tickets from the queue to new jobs.
fn State.add_jobs(edit self, batches: Map<Text, Batch>) {
  proved require every switch, batch in batches {
    batch.is_for(switch, @waiting) and not @jobs.has(switch)
  }

  claim keeps_or_starts(old self, self)
  claim every switch: Text {
    if batches.has(switch) {
      @has_job_for(switch, batches[switch])
    } else {
      identical(@jobs.get(switch), (old @jobs).get(switch))
    }
  }

  claim identical(@waiting, (old @waiting).filter(ticket => not is_batched(ticket, batches)))

  for switch, batch in batches {
    invariant identical(@waiting, old @waiting)
    invariant every name: Text {
      if batches.has(name) and not _rest.has(name) {
        @has_job_for(name, batches[name])
      } else {
        keeps_job(old self, self, name)
      }
    }

    invariant verdicts_in(@outbox) == verdicts_in(old @outbox)
    invariant every ticket: Ticket {
      copies_in(@jobs, ticket)
        == copies_in(old @jobs, ticket)
          + if batches.get(ticket.request.switch) is some(own)
              and not _rest.has(ticket.request.switch) {
                started_in(own).count_of(ticket)
              } else {
                0
              }
    }

    proof batch_is_for_one_switch(@waiting, batch, switch)
    seniority = batch.tickets[0].seniority()
    tickets = batch.tickets.map(ticket => ticket.started())
    @jobs[switch] = Job { seniority, tickets, change: :reading(batch.edits) }
    @outbox.append(batch.tickets.map(ticket => Notice.of_start(ticket)))
  }

  @waiting.retain(ticket => not is_batched(ticket, batches))
  prove every ticket: Ticket {
    @copies_of(ticket) == (old self).copies_of(ticket) + gain(batches, ticket)
  } by {
    batch_takes_every_copy(old @waiting, batches, ticket)
  }

  proof only_plans_start(old self, self, batches)
}

fn is_batched(ticket: Ticket, batches: Map<Text, Batch>) -> Bool {
  batches.get(ticket.request.switch) is some(batch) and batch.tickets.has(ticket)
}

// Tells each waiting requester why, unless that's what they were last told.
fn Worker.explain_waits(edit self, take waits: Map<Int, Wait>) {
  claim keeps_requests(old @state, @state)
  claim @explains_waits(old @told)

  for ticket in @state.waiting {
    wait = waits.get(ticket.number) else panic("a ticket that doesn't start has a reason")
    if @told.get(ticket.number) == wait { continue }
    event: Event = if wait.reason is :contradicted(_) { :flagged } else { :waiting }
    notice = Notice.about(ticket, event, wait.reason.explanation())
    @state.outbox.push(Notice { ..notice, switch: wait.switch })
  }

  @told = waits
}

// Says whether a batch that has started may be applied now.
pub fn Worker.may_apply(self, now: Moment) -> Bool {
  claim if result { @can_spare_jobs(now) and not @is_stopping() }

  not @is_stopping() and @outlook(now).endangered(Set.of(@state.jobs.keys())).is_empty()
}

// A link may have failed while a switch's previous settings were being read. So the rule is checked
// again just before a batch is applied, and one that has become unsafe goes back in the queue.
fn Worker.call_off_unsafe_batches(edit self, now: Moment) {
  claim if @has_batch_to_apply() { @can_spare_jobs(now) }
  claim every switch: Text { keeps_down(old @state, @state, switch) }
  claim every switch: Text {
    keeps_job(old @state, @state, switch)
      or ((old self).is_about_to_apply(switch) and not @state.jobs.has(switch))
  }

  claim keeps_requests(old @state, @state)
  claim every switch in old @due { @due.has(switch) or (old self).is_about_to_apply(switch) }
  claim if @is_stopping() {
    every switch: Text { not @is_about_to_apply(switch) }
  }

  if @may_apply(now) { return }

  called_off = @due.filter(switch => @state.jobs[switch].change.is_applying_batch())

  // A switch that's recovering is never put back.
  prove every switch, job in @state.jobs {
    not (job.change.is_recovering() and called_off.has(switch))
  }

  @due.remove_all(called_off)
  @state.put_back(called_off)
}

fn Worker.outlook(self, now: Moment) -> Outlook {
  // The rule is checked against all that the worker knows, with time for every call.
  claim result.network == @network and identical(result.failed_links, @state.failed_links)
  claim result.windows == @state.windows
  claim result.now == now and result.ends_by == now + @policy.longest_call * max_calls

  Outlook {
    network: @network,
    failed_links: @state.failed_links,
    windows: @state.windows,
    now,
    ends_by: now + @policy.longest_change(),
  }
}
