// Shows a stream as someone at the other end of the line would see it.
import io
import tasks
import ./interrupt { fail_if_quitting }
import ./newlines { Newlines }
import ./pace { Pace }
import ./stream { Stream, joined }

// A frame is sent in this many pieces a second, so that a slow line looks slow.
const pieces_per_second = 100

// A delay up to this long is made up, so that a timer which wakes late doesn't cause drift.
const max_jitter = 20ms

// A stall makes the later frames late, and so does a heavy frame unless the stream keeps time. It
// skips only what the stream does. If the task is canceled, the rest of the frame under way goes at
// once, and then that frame's ending. After Ctrl-\, it fails and writes nothing more, not even the
// rest of a frame. Returns whether it got through every frame.
pub fn play(stream: Stream, speed: Pace, newlines: Newlines = :unchanged) -> Bool {
  claim if succeeds {
    io.printed() is some(out) and stream.can_stop_with(newlines.received(out))
  }

  claim if succeeds and result {
    io.printed() is some(out) and newlines.received(out) == stream.bytes(none)
  }

  claim if succeeds and not is_interrupted returned true { result }

  var start = Clock.monotonic(), count = 0, position: Size = 0
  while count < stream.updates.size and not is_interrupted() {
    invariant io.printed() is some(out)
      and newlines.received(out) == joined(stream.updates[..count], none)

    update = stream.updates[count]
    span = update.span(count, speed)
    length = if stream.keeps_time() {
      // Both ends are measured from the first frame, so that rounding doesn't cause drift.
      speed.time_to_send(position + span) - speed.time_to_send(position)
    } else {
      max(speed.frame_time(), speed.time_to_send(update.bytes.size))
    }

    send_frame(written(update.bytes, newlines), length, speed, edit start)
    position += span
    count += 1
  }

  fail_if_quitting()
  if count > 0 { send(written(stream.updates[count - 1].ending, newlines)) }
  count == stream.updates.size
}

fn written(bytes: [u8], newlines: Newlines) -> List<u8> {
  newlines.written_for(bytes) else panic("it's only given a stream that the tty can carry")
}

// It yields, or else frames that leave no time to sleep would keep a signal from being noticed.
fn is_interrupted() -> Bool { not tasks.yield_now() }

// Takes as long as `length`, and moves `start` on to the next frame's.
fn send_frame(bytes: [u8], length: Duration, speed: Pace, edit start: MonotonicTime) {
  claim if succeeds { io.printed() == bytes }

  piece_size = speed.baud.ceil_div(pace.bits_per_byte * pieces_per_second)
  var sent = 0
  while sent < bytes.size {
    invariant io.printed() == bytes[..sent]

    fail_if_quitting()
    piece = if tasks.is_canceled() { bytes[sent..] } else { bytes[sent..].first_items(piece_size) }
    send(piece)
    delay = Clock.monotonic() - (start + speed.time_to_send(sent))
    if delay > max_jitter { start += delay }

    sent += piece.size
    sleep_until(start + speed.time_to_send(sent))
  }

  start += length
  sleep_until(start)
}

// A cancel mustn't cut a command short, however long the line is stalled.
fn send(bytes: [u8]) { tasks.uncanceled(forever, () => io.write_stdout(bytes)) }

fn sleep_until(time: MonotonicTime) {
  now = Clock.monotonic()
  if time > now { _ = tasks.sleep(time - now) }
}
