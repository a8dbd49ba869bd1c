// When the recovery of a switch that's down is retried.
part of worker

// A recovery waits for no batch and no safety check, since its switch is assumed dead already.
fn Worker.retry_recoveries(edit self, now: Moment) {
  claim every switch: Text { keeps_down(old @state, @state, switch) }
  claim every switch: Text {
    (keeps_job(old @state, @state, switch) and @due.has(switch) == (old @due).has(switch))
      or ((old @state).is_down(switch) and restarts_recovery(old @state, @state, switch))
  }

  claim every switch in old @due { @due.has(switch) }
  claim keeps_requests(old @state, @state)

  chosen = @switches_to_retry(now)
  for switch, edit job in @state.jobs {
    if job.change is :down(_) and chosen.has(switch) {
      job.change = job.change.recovery()
      @due.add(switch)
    }
  }
}

// Retries have as many slots of their own as changes do. Those that have waited longest go first.
fn Worker.switches_to_retry(self, now: Moment) -> Set<Text> {
  var ready = List<(Moment, Text)>(), free_slots = @policy.pace.max_running
  for switch, job in @state.jobs {
    if job.change is :down(down) {
      if @mode.allows_retry(down) and not is_within(now, down.since, @policy.retry) {
        ready.push((down.since, switch))
      }
    } else if job.is_counted_down() {
      free_slots -= 1
    }
  }

  ready.sort()
  Set.of(ready.first_items(max(free_slots, 0)).map(((_, switch)) => copy switch))
}

// Retries that overlap could otherwise keep the worker from ever exiting.
fn Mode.allows_retry(self, down: Down) -> Bool {
  match self {
    :listening => true
    :draining(since) => down.since < since
    :stopping => false
  }
}
