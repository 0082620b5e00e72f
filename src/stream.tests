import ./helpers { picture, terminal_for }

test "idle bytes fill out each frame's time, unless it's heavy" {
  described = terminal_for(picture(" "), `margin stay; fill \x7f`)
  updates = ["a", "", "heavy", "bcd"].map(text => Update {
    bytes: copy text.bytes,
    redraw_size: 9,
    ending: [],
  })

  idling = Idling.of(described, Pace { baud: 350, frames_per_second: 10 })
  pieces = List.filled_by(4, index => piece(updates[index], index, idling).utf8_lossy())
  expect pieces.join("|").replace("\u{7f}", ".") == "a..|....|heavy|bcd."
}
