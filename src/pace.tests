test "idle bytes make a minute of frames last a minute" {
  speed = Pace { baud: each(300, 2400, 9600), frames_per_second: each(7, 10, 25) }
  total =
    List.filled_by(60 * speed.frames_per_second, index => 1 + speed.idle_bytes(index, 1)).sum()
  expect speed.time_to_send(total) == 60s
}

test "the speed that a huge frame needs doesn't overflow" {
  speed = Pace { baud: 300, frames_per_second: 1_000_000_000 }
  expect "{speed.baud_needed(1_000_000_000)}" == "10000000000000000000"
}

test "the longest banner's time on the fastest line doesn't overflow" {
  speed = Pace { baud: 1_000_000_000, frames_per_second: 1 }
  expect speed.time_to_send(speed.bytes_during(100_000) + 100) == 100_000s + 1us
}
