import sim
import ./stream { Timing, Update }

// Each write is held up for its stall, as when the terminal sends XOFF or the viewer types Ctrl-S.
type FakeLine { stalls: List<Duration>, arrivals: List<MonotonicTime> = [], text: Text = "" }

FakeLine is Stdout {
  fn write(self, _data: [u8]) { panic("the player doesn't buffer") }
  fn flush(self) -> Stdout.flush { :done }

  fn write_unbuffered(edit self, data: [u8], _more_ms: Int) -> Stdout.write_unbuffered {
    if @stalls.get(@arrivals.size) is some(stall) {
      if tasks.sleep(stall) is not :woke { return :canceled }
    }

    @arrivals.push(Clock.monotonic())
    @text.add(data.utf8_lossy())
    :done
  }
}

// Plays a one-byte frame of 100ms for each stall, and returns how long each was on the screen.
fn times_shown(stalls: List<Duration>) -> List<Duration> {
  sim.set_max_delay(0ms)  // The stalls are the only delays.
  updates = stalls.map(_ => Update { bytes: ['x'], redraw_size: 1, ending: ['\n'] })
  var line = FakeLine { stalls }
  with Stdout = edit line {
    expect play(Stream { updates }, Pace { baud: 9600, frames_per_second: 10 })
  }

  List.filled_by(stalls.size, index => line.arrivals[index + 1] - line.arrivals[index])
}

test "the frames after a stall aren't hurried" {
  expect times_shown([0s, 2s, 0s, 0s]) == [2100ms, 100ms, 100ms, 100ms]
}

type Milliseconds = Int where 0 <= it <= 1000

test "a stall takes at most 20ms off any frame, and adds no more than its own length" (
  lengths: [Milliseconds],
) {
  stalls = lengths.map(length => Duration.from_ms(length))
  var extra = 0s
  for index, shown in times_shown(stalls) {
    extra += shown - 100ms - stalls[index]
    expect shown >= 80ms
  }

  expect extra <= 0s
}

// Plays three frames of a second each, at ten bytes a second, and cancels that after a while.
// Returns what was sent, and how long the player went on for.
fn sent_if_canceled(after: Duration, stalls: List<Duration>) -> (Text, Duration) {
  sim.set_max_delay(0ms)
  updates = [("abc", "1"), ("", "2"), ("def", "3")].map(((bytes, ending)) => Update {
    bytes: copy bytes.bytes,
    redraw_size: 3,
    ending: copy ending.bytes,
  })

  var line = FakeLine { stalls }
  start = Clock.monotonic()
  with Stdout = edit line {
    _ = tasks.cancel_when(
      () => play(Stream { updates }, Pace { baud: 100, frames_per_second: 1 }),
      () => if after > 0s { _ = tasks.sleep(after) },
    )
  }

  (line.text, Clock.monotonic() - start - after)
}

test "a cancel finishes the frame under way and sends its ending, without waiting" {
  expect sent_if_canceled(50ms, []) == ("abc1", 0s)
  expect sent_if_canceled(900ms, []) == ("abc1", 0s)
  expect sent_if_canceled(1500ms, []) == ("abc2", 0s)
  expect sent_if_canceled(2150ms, []) == ("abcdef3", 0s)
}

test "there's no ending if nothing was sent" { expect sent_if_canceled(0s, []) == ("", 0s) }

test "a cancel doesn't give up on a frame while the line is stalled" {
  expect sent_if_canceled(1s, [1h]) == ("abc1", 1h - 1s)
}

// Plays frames that keep time, and returns when each byte arrived, and then the ending.
fn arrivals_keeping_time(
  frames: [(Str, Timing)],
  speed: Pace,
  stalls: List<Duration>,
) -> List<Duration> {
  sim.set_max_delay(0ms)
  updates = frames.map(((text, timing)) => Update {
    bytes: copy text.bytes,
    redraw_size: 9,
    ending: ['\n'],
    timing,
  })

  stream = Stream { updates, timekeeping: :on(updates) }
  var line = FakeLine { stalls }
  start = Clock.monotonic()
  with Stdout = edit line { expect play(stream, speed) }

  expect line.text == frames.map(frame => frame.0).join("") + "\n"
  line.arrivals.map(time => time - start)
}

test "a stream that keeps time is played on its schedule, which a stall puts back" {
  // A byte takes 50ms, and a frame lasts two.
  speed = Pace { baud: 200, frames_per_second: 10 }
  frames: List<(Str, Timing)> = [
    ("abcde", :sent(0)),
    ("", :skipped(3)),
    ("", :sent(1)),
    ("f", :sent(0)),
    ("g", :held),
  ]
  expect arrivals_keeping_time(frames, speed, []).map(time => time.ms())
    == [0, 50, 100, 150, 200, 300, 400, 500]
  expect arrivals_keeping_time(frames, speed, [0s, 2s]).map(time => time.ms())
    == [0, 2050, 2100, 2150, 2200, 2300, 2400, 2500]
}

test "a stream that keeps time doesn't drift, though a byte isn't a whole number of microseconds" {
  frames = List<(Str, Timing)>.filled(3000, ("", :sent(0)))
  expect arrivals_keeping_time(frames, Pace { baud: 300, frames_per_second: 30 }, []) == [100s]
}
