// Prints notices so that the printing can be stopped between two lines.
import io
import json
import tasks
import ./protocol { Notice }

// A pipe takes a write of up to this many bytes whole, or not at all.
const max_write = 4096

// Once a longer line has begun, it's cut only if the reader takes none of it for this long.
const stall = 5s

// The runner says when a print begins and ends, and when no more is to be printed. The task that
// prints watches for that.
pub shared port Printing = Status { is_ready, is_busy, is_stopped, begin, end, stop }

pub type Status { activity: Activity = :ready }

table Activity | is_busy: Bool | is_stopped: Bool {
  ready        | false         | false
  printing     | true          | false
  stopping     | true          | true
  stopped      | false         | true
}

const stop_signal = tasks.Notify.new()

pub fn Status.new() -> Status { Status {} }

pub fn Status.is_ready(self) -> Bool { @activity is :ready }

pub fn Status.is_busy(self) -> Bool { @activity.is_busy }

pub fn Status.is_stopped(self) -> Bool { @activity.is_stopped }

pub fn Status.begin(edit self) {
  require @is_ready()

  @activity = :printing
}

pub fn Status.end(edit self) {
  @activity = if @is_stopped() { :stopped } else { :ready }
}

// A print that's under way ends at the end of a line.
pub fn Status.stop(edit self) {
  @activity = if @is_busy() { :stopping } else { :stopped }
  stop_signal.wake_all()
}

// Returns how many of the notices it has printed in full. That's all of them, unless the printing
// is stopped first.
pub fn print(notices: [Notice]) -> Size {
  text = notices.map(notice => "{json.encode(notice)}\n").join("")
  var sent = 0
  while sent < text.size {
    piece = first_piece(text.bytes[sent..])
    is_mid_line = sent > 0 and text.bytes[sent - 1] != '\n'
    written = tasks.cancel_when(
      () => write(piece),
      () => {
        _ = stop_signal.wait_until(forever, () => Printing.is_stopped())
        if is_mid_line { _ = tasks.sleep(stall) }
      },
    )

    sent += written
    if written < piece.size { break }
  }

  text.bytes[..sent].count(byte => byte == '\n')
}

// As many whole lines as fit in one write, or else the start of a longer one.
fn first_piece(text: [u8]) -> [u8] {
  claim result.size <= max_write and text.starts_with(result)
  claim result.last() == '\n' or not text.first_items(max_write).has('\n')

  most = text.first_items(max_write)
  if most.find_last('\n') is some(end) { most[..=end] } else { most }
}

// Returns how many bytes were written, which is all of them unless the task is canceled.
fn write(piece: [u8]) -> Size {
  match Stdout.write_unbuffered(piece, stall.ms()) {
    :done => piece.size
    :torn(count) => count
    :canceled | :timed_out => 0
    :failed(reason) => fail io.Error { path: "standard output", reason }
    :malformed => fail io.Error { path: "standard output", reason: :other }
  }
}
