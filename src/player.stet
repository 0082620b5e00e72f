// Shows a stream as someone at the other end of the line would see it.
import io
import tasks
import ./pace { Pace }
import ./stream { Stream, joined }

// A frame is sent in this many pieces a second, so that a slow line looks slow.
const pieces_per_second = 100

// A delay up to this long is made up, so that a timer which wakes late doesn't cause drift.
const max_jitter = 20ms

// A heavy frame or a stall makes the later frames late. None is skipped or hurried.
pub fn play(stream: Stream, speed: Pace) {
  claim if succeeds { io.printed() == stream.bytes(none) }

  piece_size = speed.baud.ceil_div(pace.bits_per_byte * pieces_per_second)
  var start = Clock.monotonic()
  for index, update in stream.updates {
    invariant io.printed() == joined(stream.updates[..index], none)

    var sent = 0
    while sent < update.bytes.size {
      invariant io.printed() == joined(stream.updates[..index], none) + update.bytes[..sent]

      piece = update.bytes[sent..].first_items(piece_size)
      io.write_stdout(piece)
      delay = Clock.monotonic() - (start + speed.time_to_send(sent))
      if delay > max_jitter { start += delay }

      sent += piece.size
      sleep_until(start + speed.time_to_send(sent))
    }

    start += max(speed.frame_time(), speed.time_to_send(sent))
    sleep_until(start)
  }

  if stream.updates.last() is some(last) { io.write_stdout(last.ending) }
}

fn sleep_until(time: MonotonicTime) {
  now = Clock.monotonic()
  if time > now { _ = tasks.sleep(time - now) }
}
