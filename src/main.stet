// The marquee command. Only this module reads and writes.
import cli
import io
import system
import ./animation
import ./script { Script }
import ./source { Mistake }

// Compiles text animations into short streams of terminal commands.
type Command =
  | frames(script: cli.File)  // print a script's frames as plain text

Command is cli.Cli

// An input that was read, and can't be used.
data Refusal { message: Text }

const refused: u8 = 1
const file_failed: u8 = 2

fn refusal(file: cli.File, mistake: Mistake) -> Refusal {
  place = if mistake.line is some(line) { "{file.text()}:{line}" } else { "{file.text()}" }
  Refusal { message: "{place}: {mistake.message}" }
}

fn read_script(file: cli.File) -> Script {
  text = io.read_text(file.path())
  script.parse(text) catch mistake { fail refusal(file, mistake) }
}

fn print_frames(script_file: cli.File) {
  banner = read_script(script_file)
  var number = 0
  io.with_stdout(add => animation.each_frame(banner, picture => {
    number += 1
    add("frame {number}\n{picture.sketch()}")
  })) catch Mistake(mistake) {
    fail refusal(script_file, mistake)
  }
}

fn run(command: Command) {
  match command {
    :frames(script_file) => print_frames(script_file)
  }
}

fn main() -> u8 {
  command = cli.read<Command>("marquee") catch e { return cli.report(e) }
  run(command) catch failure {
    return match failure {
      Refusal(reason) => io.report(refused, "marquee: {system.unquoted_line(reason.message)}")
      io.Error(reason) => io.report(file_failed, "marquee: {reason}")
    }
  }

  0
}
