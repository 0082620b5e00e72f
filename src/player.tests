import sim
import ./stream { Update }

// Each write is held up for its stall, as when the terminal sends XOFF or the viewer types Ctrl-S.
type FakeLine { stalls: List<Duration>, arrivals: List<MonotonicTime> = [] }

FakeLine is Stdout {
  fn write(self, _data: [u8]) { panic("the player doesn't buffer") }
  fn flush(self) -> Stdout.flush { :done }

  fn write_unbuffered(edit self, _data: [u8], _more_ms: Int) -> Stdout.write_unbuffered {
    if @stalls.get(@arrivals.size) is some(stall) { _ = tasks.sleep(stall) }
    @arrivals.push(Clock.monotonic())
    :done
  }
}

// Plays a one-byte frame of 100ms for each stall, and returns how long each was on the screen.
fn times_shown(stalls: List<Duration>) -> List<Duration> {
  sim.set_max_delay(0ms)  // The stalls are the only delays.
  updates = stalls.map(_ => Update { bytes: ['x'], redraw_size: 1, ending: ['\n'] })
  var line = FakeLine { stalls }
  with Stdout = edit line {
    play(Stream { updates }, Pace { baud: 9600, frames_per_second: 10 })
  }

  List.filled_by(stalls.size, index => line.arrivals[index + 1] - line.arrivals[index])
}

test "the frames after a stall aren't hurried" {
  expect times_shown([0s, 2s, 0s, 0s]) == [2100ms, 100ms, 100ms, 100ms]
}

type Milliseconds = Int where 0 <= it <= 1000

test "a stall takes at most 20ms off any frame, and adds no more than its own length" (
  lengths: [Milliseconds],
) {
  stalls = lengths.map(length => Duration.from_ms(length))
  var extra = 0s
  for index, shown in times_shown(stalls) {
    extra += shown - 100ms - stalls[index]
    expect shown >= 80ms
  }

  expect extra <= 0s
}
