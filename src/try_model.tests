// Which requests are owed a try, worked out from the ticket's words and the worker's notices.
import ./protocol { Notice }

pub data TryModel {
  batches: Map<Text, List<Text>> = Map(),  // by switch, the ids in its latest batch
  tries: Map<Text, List<Text>> = Map(),    // by switch, the ids whose tries have yet to end
  applied: Map<Text, Int> = Map(),         // by id, how many times
  started: Set<Text> = Set(),              // the switches whose batch has started in this tick
  ended: Set<Text> = Set(),                // and those whose batch has ended
}

pub fn TryModel.begin_tick(edit self) {
  @started.clear()
  @ended.clear()
}

pub fn TryModel.has_tries(self, switch: Str) -> Bool {
  @tries.get(switch) is some(ids) and not ids.is_empty()
}

pub fn TryModel.is_try(self, id: Str) -> Bool { @tries.any((_, ids) => ids.has(id)) }

// Checks a notice about a request or a step.
pub fn TryModel.follow(edit self, notice: Notice, id: Str, switch: Str) {
  edit tries = @tries.get_or_insert(switch, [])
  edit batch = @batches.get_or_insert(switch, [])
  match notice.event {
    :waiting => if tries.has(id) and @started.has(switch) {
      expect notice.reason == "the switch is under another change"
    }
    :flagged => expect not tries.has(id)
    :started | :backing_out => {
      if not @started.has(switch) { batch.clear() }
      @started.add(switch)
      batch.push(id)
      expect tries.is_empty() or batch == tries[..1]
    }
    :trying_alone => {
      tries.push(id)
      expect batch.size > 1 and tries == batch[..tries.size]
      @ended.add(switch)
    }
    :confirmed | :undone | :failed => {
      expect notice.event is not :undone or batch == [id]
      tries.retain(other => other != id)
      @ended.add(switch)
    }
    else => tries.retain(other => other != id)
  }
}

pub fn TryModel.note_apply(edit self, switch: Str) {
  for id in @batches[switch] { @applied.increment(id) }
}
