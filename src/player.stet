// Shows a stream as someone at the other end of the line would see it.
import io
import tasks
import ./pace { Pace }
import ./stream { Stream, joined }

// A frame is sent in this many pieces a second, so that a slow line looks slow.
const pieces_per_second = 100

// A delay up to this long is made up, so that a timer which wakes late doesn't cause drift.
const max_jitter = 20ms

// A heavy frame or a stall makes the later frames late. None is skipped or hurried. If the task is
// canceled, the rest of the frame under way goes at once, and then that frame's ending. Returns
// whether every frame was sent.
pub fn play(stream: Stream, speed: Pace) -> Bool {
  claim if succeeds { io.printed() is some(out) and stream.can_stop_with(out) }
  claim if succeeds and result { io.printed() == stream.bytes(none) }
  claim if succeeds and not is_interrupted returned true { result }

  var start = Clock.monotonic(), count = 0
  while count < stream.updates.size and not is_interrupted() {
    invariant io.printed() == joined(stream.updates[..count], none)

    send_frame(stream.updates[count].bytes, speed, edit start)
    count += 1
  }

  if count > 0 { send(stream.updates[count - 1].ending) }
  count == stream.updates.size
}

// It yields, or else frames that leave no time to sleep would keep a signal from being noticed.
fn is_interrupted() -> Bool { not tasks.yield_now() }

// Takes the frame's time, and moves `start` on to the next frame's.
fn send_frame(bytes: [u8], speed: Pace, edit start: MonotonicTime) {
  claim if succeeds { io.printed() == bytes }

  piece_size = speed.baud.ceil_div(pace.bits_per_byte * pieces_per_second)
  var sent = 0
  while sent < bytes.size {
    invariant io.printed() == bytes[..sent]

    piece = if tasks.is_canceled() { bytes[sent..] } else { bytes[sent..].first_items(piece_size) }
    send(piece)
    delay = Clock.monotonic() - (start + speed.time_to_send(sent))
    if delay > max_jitter { start += delay }

    sent += piece.size
    sleep_until(start + speed.time_to_send(sent))
  }

  start += max(speed.frame_time(), speed.time_to_send(sent))
  sleep_until(start)
}

// A cancel mustn't cut a command short, however long the line is stalled.
fn send(bytes: [u8]) { tasks.uncanceled(forever, () => io.write_stdout(bytes)) }

fn sleep_until(time: MonotonicTime) {
  now = Clock.monotonic()
  if time > now { _ = tasks.sleep(time - now) }
}
