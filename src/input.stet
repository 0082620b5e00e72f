// Reads the files that a command names, and says why one is refused.
import cli
import io
import system
import ./description
import ./message { printable }
import ./script { Script }
import ./source { Mistake }
import ./terminal { Terminal }

// Why nothing can be shown, though the inputs were read.
pub data Refusal { message: Text, exit_code: u8 = refused }

const refused: u8 = 1
pub const file_failed: u8 = 2  // That includes the tty.

pub fn refusal(file: cli.File, mistake: Mistake) -> Refusal {
  name = printable(system.raw_name_bytes(file.text()))
  place = if mistake.line is some(line) { "{name}:{line}" } else { name }
  Refusal { message: "{place}: {mistake.message}" }
}

pub fn read_script(file: cli.File) -> Script {
  claim if succeeds {
    any script.parse(_) returned written { result == written }
  }

  claim if script.parse(_) returned _ { succeeds }

  text = io.read_text(file.path())
  script.parse(text) catch mistake { fail refusal(file, mistake) }
}

pub fn read_terminal(file: cli.File) -> Terminal {
  text = io.read_text(file.path())
  description.parse(text) catch mistake { fail refusal(file, mistake) }
}
