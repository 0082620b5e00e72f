// The marquee command. Only this module reads and writes.
import cli
import io
import system
import ./animation { Animation }
import ./compiler { Unshowable }
import ./description
import ./pace { Pace }
import ./player
import ./report
import ./script { Script }
import ./source { Mistake }
import ./stream { Idling, Stream }
import ./terminal { Baud, Terminal }

// Compiles text animations into short streams of terminal commands.
type Command =
  | compile(script: cli.File, terminal: cli.File, CompileOptions)  // write the stream
  | play(script: cli.File, terminal: cli.File, PlayOptions)  // show it here, at the line's speed
  | frames(script: cli.File)  // print a script's frames as plain text

data CompileOptions {
  out: cli.File?,     // write to FILE, and not to standard output
  baud: Baud?,        // use this line speed, and not the terminal's
  drop_colors: Bool,  // show the colors that the terminal lacks in its default one
  verbose: Bool,      // list every frame's size, and not just the heavy ones
  pace: Bool,         // keep time, by sending `fill` while the line would be idle
}

data PlayOptions {
  baud: Baud?,        // use this line speed, and not the terminal's
  drop_colors: Bool,  // show the colors that the terminal lacks in its default one
}

Command is cli.Cli
CompileOptions is cli.Cli { out as "-o --out FILE", verbose as "-v --verbose" }
PlayOptions is cli.Cli

// An input that was read, and can't be used.
data Refusal { message: Text }

const refused: u8 = 1
const file_failed: u8 = 2

fn refusal(file: cli.File, mistake: Mistake) -> Refusal {
  place = if mistake.line is some(line) { "{file.text()}:{line}" } else { "{file.text()}" }
  Refusal { message: "{place}: {mistake.message}" }
}

fn read_script(file: cli.File) -> Script {
  text = io.read_text(file.path())
  script.parse(text) catch mistake { fail refusal(file, mistake) }
}

fn read_terminal(file: cli.File) -> Terminal {
  text = io.read_text(file.path())
  description.parse(text) catch mistake { fail refusal(file, mistake) }
}

// A script that's been compiled for a terminal and a line.
data Compiled { terminal: Terminal, stream: Stream, speed: Pace }

fn compile(
  script_file: cli.File,
  terminal_file: cli.File,
  baud: Baud?,
  drop_colors: Bool,
) -> Compiled {
  var banner = read_script(script_file)
  described = read_terminal(terminal_file)
  if drop_colors { banner.keep_colors(color => described.has_color(color)) }

  stream = compiler.compile(banner, described) catch failure {
    fail match failure {
      Mistake(mistake) => refusal(script_file, mistake)
      Unshowable(e) => Refusal {
        message: "can't show frame {e.frame}: {e.obstacle.explain(described)}",
      }
    }
  }

  speed = Pace { baud: baud else described.baud, frames_per_second: banner.frames_per_second }
  Compiled { terminal: described, stream, speed }
}

fn write_stream(script_file: cli.File, terminal_file: cli.File, options: CompileOptions) {
  // Nothing is written until every frame has compiled.
  claim before io.save_or_print(_, _) { compile returned _ }

  if options.out is some(out)
      and [script_file, terminal_file].any(input => io.is_same_file(input.path(), out.path())) {
    fail Refusal { message: "--out would overwrite an input" }
  }

  compiled = compile(script_file, terminal_file, options.baud, options.drop_colors)
  var idling: Idling? = none
  if options.pace {
    idling = Idling.of(compiled.terminal, compiled.speed)
      else fail Refusal { message: "--pace needs a terminal that has `fill`" }
  }

  io.save_or_print(options.out?.path(), add => compiled.stream.write(idling, add))
  io.print_error(report.describe(compiled.stream, compiled.speed, options.verbose))
}

fn play(script_file: cli.File, terminal_file: cli.File, options: PlayOptions) {
  claim before io.write_stdout(_) { compile returned _ }

  compiled = compile(script_file, terminal_file, options.baud, options.drop_colors)
  player.play(compiled.stream, compiled.speed)
}

fn print_frames(script_file: cli.File) {
  banner = read_script(script_file)
  var frames = Animation(banner), number = 0
  io.with_stdout(
    add => while frames.next() is some(picture) {
      number += 1
      add("frame {number}\n{picture.sketch()}")
    }
  ) catch Mistake(mistake) {
    fail refusal(script_file, mistake)
  }
}

fn run(command: Command) {
  match command {
    :compile(script_file, terminal_file, options) =>
      write_stream(script_file, terminal_file, options)
    :play(script_file, terminal_file, options) => play(script_file, terminal_file, options)
    :frames(script_file) => print_frames(script_file)
  }
}

fn main() -> u8 {
  command = cli.read<Command>("marquee") catch e { return cli.report(e) }
  run(command) catch failure {
    return match failure {
      Refusal(reason) => io.report(refused, "marquee: {system.unquoted_line(reason.message)}")
      io.Error(reason) => io.report(file_failed, "marquee: {reason}")
    }
  }

  0
}
