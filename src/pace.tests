test "idle bytes make a minute of frames last a minute" {
  speed = Pace { baud: each(300, 2400, 9600), frames_per_second: each(7, 10, 25) }
  total =
    List.filled_by(60 * speed.frames_per_second, index => 1 + speed.idle_bytes(index, 1)).sum()
  expect speed.time_to_send(total) == 60s
}
