// The event loop. One task owns the worker and reads the input, and other tasks run the driver and
// print, so that a slow switch or a slow reader holds up nothing else.
part runner_input

import clock
import io
import queue
import sockets
import tasks
import ./change { Answer }
import ./driver { Driver }
import ./printer { Printing }
import ./protocol { Notice }
import ./store { Replaced, Store }
import ./worker { Order, Worker }

type Errand = call(Order) | print(List<Notice>)

type News =
  | input(List<u8>)
  | input_ended
  | input_failed(io.Error)
  | signaled
  | answered(switch: Text, Answer)
  | no_driver(switch: Text, driver.CannotRun)
  | printed(count: Size)
  | print_failed(io.Error)

// The queues only make a sender wait when they're full.
const queue_size = 1 << 16

// How long a worker that has stopped waits for its output to be read. The next run prints the rest.
const last_wait = 5s

shared port Inbox = queue.Queue<News> { handle }

fn inbox(take request: queue.Request<News>) -> queue.Response<News> { Inbox.handle(request) }

// A put is only refused once the loop has ended, when nobody needs the news.
fn post(take news: News) { _ = queue.put(inbox, news) }

pub table Ending | exit_code: u8 {
  finished       | 0
  work_left      | 1
  trouble        | 3
}

// Why the worker may give up. One trouble tends to cause others, so most are logged only if they
// come first. Two always are, since the next run then lacks the queue, or has notices to print.
table Trouble  | is_always_logged: Bool | stops_printing: Bool {
  cannot_read  | false                  | false
  cannot_call  | false                  | false
  cannot_save  | false                  | false
  cannot_print | false                  | true
  lost_folder  | true                   | true
  no_reader    | true                   | true
}

type Runner {
  worker: Worker,
  store: Store,
  is_reading: Bool = true,
  lines_read: Int = 0,
  line: List<u8> = [],         // as much of the next line as has been read
  refilled_by: MonotonicTime,  // when a sender that had filled the pipe should have refilled it
  acted_at: Moment,            // the time that the worker's latest decisions went by
  troubles: Set<Trouble> = Set(),
}

pub fn run(take resumed: Worker, take folder: Store, switches: Driver) -> Ending {
  var runner = Runner {
    worker: resumed,
    store: folder,
    refilled_by: Clock.monotonic(),
    acted_at: Clock.now(),
  }

  with Inbox = queue.Queue<News>.new(queue_size), Printing = printer.Status.new() {
    sockets.receive_signals(
      [:int, :term, :hup],
      signals => tasks.cancel_when(
        () => queue.Queue<Errand>.new(queue_size).feed_workers(
          max_tasks: tasks.unlimited,
          start => runner.work(start),
          errand => post(carry_out(errand, switches)),
        ),
        () => watch_signals(signals),
      ),
    )
  }
}

fn watch_signals(signals: sockets.SignalQueue) {
  while signals.next() is not none { post(:signaled) }
}

fn carry_out(errand: Errand, switches: Driver) -> News {
  match errand {
    :call(order) => {
      answer = switches.call(order.switch, order.call) catch e {
        return :no_driver(order.switch, e)
      }

      :answered(order.switch, answer)
    }
    :print(notices) => {
      count = printer.print(notices) catch e { return :print_failed(e) }
      :printed(count)
    }
  }
}

fn Runner.work(edit self, start: fn(take Errand) -> Bool) -> Ending {
  @read_first_input()
  @act(start)
  while not @is_winding_up() {
    @handle_next_news(@worker.next_wake(@acted_at))
    _ = @catch_up(start)
    @act(start)
  }

  @wind_up(start)
  if not @troubles.is_empty() { return :trouble }
  if @worker.has_work_left() { :work_left } else { :finished }
}

// Unless it's stopping, a worker goes on for as long as it's printing, and may find more to do.
fn Runner.is_winding_up(self) -> Bool {
  @worker.is_done() and (@worker.is_stopping() or not Printing.is_busy())
}

// Answers the last line that has been read, and gives the reader a little longer. Whatever comes
// later is left in the input for the next run.
fn Runner.wind_up(edit self, start: fn(take Errand) -> Bool) {
  if @is_reading {
    @stop_reading()
    @act(start)
  }

  deadline = @acted_at + last_wait
  while Printing.is_busy() and @acted_at < deadline {
    @handle_next_news(deadline)
    @act(start)
  }

  if Printing.is_busy() { @give_up_on_reader() }
}

// Starts the errands that the worker has now. If its last check brings news or stops a batch, the
// worker decides again.
fn Runner.act(edit self, start: fn(take Errand) -> Bool) {
  loop {
    @acted_at = Clock.now()
    errands = @next_errands(@acted_at)
    launch(errands.filter(errand => @batch_in(errand) is none), start)
    batches = errands.filter_map(errand => @batch_in(errand))
    if batches.is_empty() { return }

    // A long queue takes time to schedule and to save, and a link may have failed meanwhile.
    had_news = @catch_up(start)
    is_applied = @apply_if_safe(batches, Clock.now(), start)
    if is_applied and not had_news { return }
  }
}

fn launch(take errands: List<Errand>, start: fn(take Errand) -> Bool) {
  for errand in take errands {
    if not start(errand) { panic("nothing cancels the loop, or closes its queue") }
  }
}

// The errand's order, if that's to apply a batch.
fn Runner.batch_in(self, errand: Errand) -> Order? {
  if errand is :call(order) and @worker.applies_batch(order.switch) { order } else { none }
}

// Batches that aren't applied are left for the next round to decide on.
fn Runner.apply_if_safe(
  edit self,
  batches: [Order],
  now: Moment,
  start: fn(take Errand) -> Bool,
) -> Bool {
  claim before launch(_, _) {
    (old @worker).can_spare_jobs(now) and not (old @worker).is_stopping()
  }

  claim before launch(_, _) { last Store.check_in_place returned _ }

  if not (@worker.may_apply(now) and @has_folder()) {
    @worker.take_back(batches)
    return false
  }

  launch(batches.map(order => Errand.call(order)), start)

  // Otherwise the drivers wouldn't be started until after the next round.
  _ = tasks.sleep(0s)
  true
}

// The state is saved first, so that a restart can undo any batch that's applied, and never goes
// back on a notice. If that fails, the running changes go on, but no batch is applied and nothing
// is printed.
fn Runner.next_errands(edit self, now: Moment) -> List<Errand> {
  claim every errand in result {
    (errand is :call(order) and not @worker.state.is_applying_batch(order.switch))
      or (last Store.save(_, saved) returned _ and identical(saved, @worker.state))
  }

  orders = @worker.advance(now)
  if not @save() {
    @worker.take_back(orders)
    finishing = @worker.advance(now)
    prove @worker.is_stopping()
    return finishing.map(order => Errand.call(order))
  }

  var errands = orders.map(order => Errand.call(order))
  if @can_print() { errands.push(@start_printing()) }
  errands
}

// The errands that don't wait for input. A burst isn't saved piece by piece, which would be slow.
fn Runner.errands_meanwhile(edit self, now: Moment) -> List<Errand> {
  claim every errand in result {
    match errand {
      :call(order) => not @worker.state.is_applying_batch(order.switch)
      :print(_) => last Store.save(_, saved) returned _ and identical(saved, @worker.state)
    }
  }

  var errands = @worker.carry_on(now).map(order => Errand.call(order))
  if @can_print() and @save() { errands.push(@start_printing()) }
  errands
}

fn Runner.save(edit self) -> Bool {
  @store.save(@worker.state) catch e {
    @give_up(
      if e is Replaced(_) { :lost_folder } else { :cannot_save },
      "can't save the state: {e}",
    )
    return false
  }

  true
}

// If it hasn't, the next save says why.
fn Runner.has_folder(self) -> Bool {
  @store.check_in_place() catch _ { return false }
  true
}

fn Runner.can_print(self) -> Bool { Printing.is_ready() and not @worker.state.outbox.is_empty() }

fn Runner.start_printing(self) -> Errand {
  Printing.begin()
  :print(@worker.state.outbox)
}

// What has been printed is saved as such, so that the next run prints just the rest.
fn Runner.give_up_on_reader(edit self) {
  Printing.stop()
  while Printing.is_busy() { @handle_next_news(none) }
  _ = @save()
  @give_up(:no_reader, "nobody is reading the output")
}

fn Runner.handle_next_news(edit self, wake: Moment?) {
  for news in wait_for_news(wake, @is_reading) { @handle(news) }
}

// Returns all the news that there is, or nothing if the wake time comes first. Input is only read
// here, so none is ever left in a queue or a buffer when the loop ends.
fn wait_for_news(wake: Moment?, is_reading: Bool) -> List<News> {
  (arrived, _, input) = tasks.race(
    () => queue.pop_many(inbox, queue_size),
    () => sleep_until(wake),
    () => if is_reading {
      read_input()
    } else {
      sleep_until(none)
      none
    },
  )

  var news: List<News> = if take arrived is :ok(posted) { posted } else { [] }
  if take input is some(read) { news.push(read) }
  news
}

fn sleep_until(wake: Moment?) {
  if wake is some(time) { _ = clock.sleep_until(time) } else { _ = tasks.sleep(forever) }
}

fn Runner.handle(edit self, news: News) {
  match news {
    :input(bytes) => @take_input(bytes)
    :input_ended => @stop_reading()
    :input_failed(e) => {
      @stop_reading()
      @give_up(:cannot_read, "can't read the input: {e}")
    }
    :signaled => @worker.stop()
    :answered(switch, answer) => @worker.answered(switch, answer, Clock.now())
    :no_driver(switch, e) => {
      @give_up(:cannot_call, "{e}")
      @worker.answered(switch, :failed("the driver can't be run"), Clock.now())
    }
    :printed(count) => {
      @worker.printed(count)
      Printing.end()
    }
    :print_failed(e) => {
      Printing.end()
      @give_up(:cannot_print, "can't print: {e}")
    }
  }
}

// Exiting at once would leave provisional settings on the switches, so running changes end first.
fn Runner.give_up(edit self, trouble: Trouble, problem: LogLine) {
  if @troubles.is_empty() or (trouble.is_always_logged and not @troubles.has(trouble)) {
    Log.line("changeq: {problem}")
  }

  @troubles.add(trouble)
  @worker.stop()
  if trouble.stops_printing { Printing.stop() }
}
