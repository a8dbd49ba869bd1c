// Prints notices so that the printing can be stopped between two lines.
import io
import json
import tasks
import ./protocol { Notice }

// A pipe takes a write of up to this many bytes whole, or not at all.
const max_write = 4096

// Once a longer line has begun, it's cut only if the reader takes none of it for this long.
const stall = 5s

// Returns how many of the notices it has printed in full. That's all of them, unless
// `wait_for_stop` returns first.
pub fn print(notices: [Notice], wait_for_stop: concurrent fn()) -> Size {
  text = notices.map(notice => "{json.encode(notice)}\n").join("")
  var sent = 0
  while sent < text.size {
    piece = first_piece(text.bytes[sent..])
    is_mid_line = sent > 0 and text.bytes[sent - 1] != '\n'
    written = tasks.cancel_when(
      () => write(piece),
      () => {
        wait_for_stop()
        if is_mid_line { _ = tasks.sleep(stall) }
      },
    )

    sent += written
    if written < piece.size { break }
  }

  text.bytes[..sent].count(byte => byte == '\n')
}

// As many whole lines as fit in one write, or else the start of a longer one.
fn first_piece(text: [u8]) -> [u8] {
  claim result.size <= max_write and text.starts_with(result)
  claim result.last() == '\n' or not text.first_items(max_write).has('\n')

  most = text.first_items(max_write)
  if most.find_last('\n') is some(end) { most[..=end] } else { most }
}

// Returns how many bytes were written, which is all of them unless the task is canceled.
fn write(piece: [u8]) -> Size {
  match Stdout.write_unbuffered(piece, stall.ms()) {
    :done => piece.size
    :torn(count) => count
    :canceled | :timed_out => 0
    :failed(reason) => fail io.Error { path: "standard output", reason }
    :malformed => fail io.Error { path: "standard output", reason: :other }
  }
}
