// A made-up terminal, which a test can both describe to marquee and emulate.
import ./emulator { Emulator }
import ./frame { Color, Side }
import ./terminal { Baud, Margin }

// `lengths` has its commands, which are among the emulator's, with the length that each is padded
// to.
pub data Machine { width: Side, height: Side, margin: Margin, baud: Baud, lengths: Map<Text, Int> }

pub fn Machine.file(self) -> Text {
  "size {@width} {@height}\nbaud {@baud}\nmargin {@margin.name}\ncharset utf8\nfill \\0\n"
    + @lengths.map((command, length) => "{command} length {length}").join("\n")
}

// Returns its screen, which something else has left full of junk in this color.
pub fn Machine.viewer(self, pen: Color) -> Emulator {
  Emulator(@width, @height, @margin, pen, @lengths)
}
