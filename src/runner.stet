// The event loop. One task owns the worker, and other tasks read the input, run the driver and
// print, so that a slow switch or a slow reader holds up nothing else.
import clock
import io
import json
import queue
import sockets
import tasks
import ./change { Answer }
import ./driver { Driver }
import ./protocol { Notice }
import ./store { Store }
import ./worker { Order, Worker }

type Errand = call(Order) | print(List<Notice>)

type News =
  | line(List<u8>)
  | input_ended
  | input_failed(io.Error)
  | signaled
  | answered(switch: Text, Answer)
  | no_driver(switch: Text)
  | printed(count: Size)
  | print_failed(io.Error)

// The queues only make a sender wait when they're full. They're roomy, so that a link failure is
// seen at once even if it comes behind a burst of requests.
const queue_size = 1 << 16

// How long a new run waits for input before it goes on with saved work. A message that's there
// already, such as a withdrawal or a repair, may change what has to be done.
const first_wait = 1s

// How long a worker that has stopped waits for its output to be read. The next run prints the rest.
const last_wait = 5s

// The loop fails with this, and doesn't return, so that the print is canceled.
data OutputUnread {}

shared port Inbox = queue.Queue<News> { handle }

fn inbox(take request: queue.Request<News>) -> queue.Response<News> { Inbox.handle(request) }

// A put is only refused once the loop has ended, when nobody needs the news.
fn post(take news: News) { _ = queue.put(inbox, news) }

pub table Ending | exit_code: u8 {
  finished       | 0
  work_left      | 1
  trouble        | 3
}

type Output = idle | busy | broken

type Runner {
  worker: Worker,
  store: Store,
  lines_read: Int = 0,
  output: Output = :idle,
  had_trouble: Bool = false,
}

pub fn run(take resumed: Worker, take folder: Store, switches: Driver) -> Ending {
  var runner = Runner { worker: resumed, store: folder }
  with Inbox = queue.Queue<News>.new(queue_size) {
    sockets.receive_signals(
      [:int, :term, :hup],
      signals => tasks.cancel_when(
        () => queue.Queue<Errand>.new(queue_size).feed_workers(
          max_tasks: tasks.unlimited,
          start => runner.work(start),
          errand => post(carry_out(errand, switches)),
        ),
        () => { _ = tasks.all(read_input, () => watch_signals(signals)) },
      ),
    ) catch OutputUnread(_) {
      Log.line("changeq: nobody is reading the output")
      Ending.trouble
    }
  }
}

fn watch_signals(signals: sockets.SignalQueue) {
  while signals.next() is not none { post(:signaled) }
}

fn read_input() {
  io.each_stdin_line(line => post(:line(line))) catch e { return post(:input_failed(e)) }
  post(:input_ended)
}

fn carry_out(errand: Errand, switches: Driver) -> News {
  match errand {
    :call(order) => {
      answer = switches.call(order.switch, order.call) catch driver.CannotRun(_) {
        return :no_driver(order.switch)
      }

      :answered(order.switch, answer)
    }
    :print(notices) => {
      lines = notices.map(notice => "{json.encode(notice)}\n")
      io.write_stdout(lines.join("")) catch e { return :print_failed(e) }
      :printed(notices.size)
    }
  }
}

fn Runner.work(edit self, start: fn(take Errand) -> Bool) -> Ending {
  var wake: Moment? = Clock.now() + first_wait, deadline: Moment? = none
  loop {
    for news in wait_for_news(wake) { @handle(news) }

    now = Clock.now()
    for errand in @next_errands(now) {
      if not start(errand) { panic("nothing cancels the loop, or closes its queue") }
    }

    if @worker.is_done() and @output is not :busy { break }
    if @worker.is_done() and @worker.is_stopping() { deadline = deadline else (now + last_wait) }
    if deadline is some(time) and now >= time { fail OutputUnread {} }
    wake = deadline else @worker.next_wake(now)
  }

  if @had_trouble { :trouble } else if @worker.has_work_left() { :work_left } else { :finished }
}

// The state is saved first, so that a restart can undo any batch that's applied, and never goes
// back on a notice. If that fails, the running changes go on, but no batch is applied and nothing
// is printed.
fn Runner.next_errands(edit self, now: Moment) -> List<Errand> {
  claim every errand in result {
    (errand is :call(order) and not @worker.state.is_applying_batch(order.switch))
      or (last Store.save(_, saved) returned _ and identical(saved, @worker.state))
  }

  orders = @worker.advance(now)
  @store.save(@worker.state) catch e {
    @give_up("can't save the state: {e}")
    @worker.take_back(orders)
    finishing = @worker.advance(now)
    prove @worker.is_stopping()
    return finishing.map(order => Errand.call(order))
  }

  var errands = orders.map(order => Errand.call(order))
  if @output is :idle and not @worker.state.outbox.is_empty() {
    errands.push(:print(@worker.state.outbox))
    @output = :busy
  }

  errands
}

// Returns all the news that there is, or nothing if the wake time comes first.
fn wait_for_news(wake: Moment?) -> List<News> {
  (arrived, _) = tasks.race(
    () => queue.pop_many(inbox, queue_size),
    () => if wake is some(time) { _ = clock.sleep_until(time) } else { _ = tasks.sleep(forever) },
  )

  if arrived is :ok(news) { news } else { [] }
}

fn Runner.handle(edit self, news: News) {
  match news {
    :line(line) => {
      @lines_read += 1
      @worker.read_line(@lines_read, line, Clock.now())
    }
    :input_ended => @worker.end_input(Clock.now())
    :input_failed(e) => @give_up("can't read the input: {e}")
    :signaled => @worker.stop()
    :answered(switch, answer) => @worker.answered(switch, answer, Clock.now())
    :no_driver(switch) => {
      @give_up("the driver is missing, or isn't a program")
      @worker.answered(switch, :failed("the driver can't be run"), Clock.now())
    }
    :printed(count) => {
      @worker.printed(count)
      @output = :idle
    }
    :print_failed(e) => {
      @output = :broken
      @give_up("can't print: {e}")
    }
  }
}

// Exiting at once would leave provisional settings on the switches, so running changes end first.
fn Runner.give_up(edit self, problem: LogLine) {
  if not @had_trouble { Log.line("changeq: {problem}") }
  @had_trouble = true
  @worker.stop()
}
