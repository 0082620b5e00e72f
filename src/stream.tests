import ./helpers { picture, terminal_for }

test "the idle bytes come after each frame, and not after the ending or a heavy frame" {
  described = terminal_for(picture(" "), `margin stay; fill \x7f`)
  updates = ["a", "", "heavy", "bcd"].map(text => Update { bytes: copy text.bytes, redraw_size: 9 })
  idling = Idling.of(described, Pace { baud: 350, frames_per_second: 10 })
  var sent = List<u8>()
  Stream { updates, ending: ['!'] }.write(idling, piece => sent.extend(piece))
  expect sent.utf8_lossy().replace("\u{7f}", ".") == "a......heavybcd.!"
}
