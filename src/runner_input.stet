// Reads the input, and catches up with what's waiting in it before the worker acts.
part of runner

// So that endless input can't stop the work, the worker catches up with no more than this many
// lines at a time, and waits no longer than this in all for them.
const max_backlog = 100_000
const max_input_wait = 1s

// A pipe holds at least this many bytes. After a read of so many, the sender may be blocked in a
// write, so an empty pipe isn't the end of the backlog until it has had time to refill it.
const full_pipe = 4096
const refill_time = 100ms

// Long enough for a read to find what's there already.
const glance = 1us

// One spell of catching up. Only waiting counts against its time, so a long backlog is read too.
type Spell { lines_before: Int, wait_left: Duration = max_input_wait, had_news: Bool = false }

fn Runner.may_read_on(self, spell: Spell) -> Bool {
  @is_reading and @lines_read - spell.lines_before <= max_backlog
}

// Handles the next news, and returns whether any came within this time and what the spell has left.
fn Runner.read_for(edit self, time: Duration, edit spell: Spell) -> Bool {
  began = Clock.monotonic()
  arrived = wait_for_news(Clock.now() + min(time, spell.wait_left), @is_reading)
  spell.wait_left -= Clock.monotonic() - began
  for news in arrived { @handle(news) }
  if not arrived.is_empty() { spell.had_news = true }
  not arrived.is_empty()
}

// Reads the input that's there already, since any line of it, such as a withdrawal or a repair, may
// change what has to be done.
fn Runner.read_first_input(edit self) {
  var spell = Spell { lines_before: 0 }
  while @may_read_on(spell) and spell.wait_left > 0s { _ = @read_for(max_input_wait, edit spell) }
}

// Reads the input that's waiting, while rollbacks and applied changes go on. Returns whether there
// was any news.
fn Runner.catch_up(edit self, start: fn(take Errand) -> Bool) -> Bool {
  // Short of the limit, it ends only when it has just looked at the input, and found nothing.
  claim not @is_reading
    or @worker.is_stopping()
    or @lines_read - old @lines_read > max_backlog
    or (last wait_for_news(_, true) returned latest and latest.is_empty())

  // Only `advance` starts a batch, or orders one to be applied.
  claim Worker.advance never called

  var spell = Spell { lines_before: @lines_read }
  while @may_read_on(spell) and not @worker.is_stopping() {
    // Input can lose a tie with the end of a long wait, so only a glance can find that there's
    // none.
    if not @read_for(glance, edit spell) {
      if not @is_refilling(spell) { break }
      @wait_for_refill(edit spell, start)
    }

    launch(@errands_meanwhile(Clock.now()), start)
  }

  spell.had_news
}

// True if the sender is still owed time to refill the pipe, and the spell has time to give.
fn Runner.is_refilling(self, spell: Spell) -> Bool {
  min(@refilled_by - Clock.monotonic(), spell.wait_left) > glance
}

// The calls that are due are made first, so that they don't wait for the sender too.
fn Runner.wait_for_refill(edit self, edit spell: Spell, start: fn(take Errand) -> Bool) {
  launch(@errands_meanwhile(Clock.now()), start)
  _ = @read_for(@refilled_by - Clock.monotonic(), edit spell)
}

// A read that's canceled takes nothing from the input.
fn read_input() -> News? {
  chunk = io.read_stdin_chunk() catch e {
    return if e.reason is :canceled { none } else { :input_failed(e) }
  }

  if take chunk is some(bytes) { :input(bytes) } else { :input_ended }
}

fn Runner.take_input(edit self, bytes: [u8]) {
  for at, piece in bytes.split('\n') {
    if at > 0 { @end_line() }
    @line.extend(piece)
  }

  if bytes.size >= full_pipe { @refilled_by = Clock.monotonic() + refill_time }
}

fn Runner.end_line(edit self) {
  @lines_read += 1
  @worker.read_line(@lines_read, @line, Clock.now())
  @line.clear()
}

// The last line is answered too. If it was cut short, it isn't JSON, and so is refused.
fn Runner.stop_reading(edit self) {
  @end_line()
  @is_reading = false
  @worker.end_input(Clock.now())
}
