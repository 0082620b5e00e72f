// The marquee command.
import cli
import cores
import io
import sockets
import system
import unix { SignalKind }
import ./animation { Animation, scenes }
import ./compiler { Unshowable }
import ./description
import ./greeting { with_name }
import ./interrupt
import ./message { is_printable, is_printable_lines, printable }
import ./newlines { Newlines }
import ./pace { Pace }
import ./palette
import ./player
import ./report
import ./schedule { Schedule, follows_schedule, is_punctual }
import ./script { Script }
import ./source { Mistake }
import ./stream { Idling, Stream, Update, are_unscheduled, is_ignored }
import ./terminal { Baud, Terminal }
import ./tty { Tty }

// Compiles text animations into short streams of terminal commands.
type Command =
  | compile(script: cli.File, terminal: cli.File, CompileOptions)  // write the stream
  | play(script: cli.File, terminal: cli.File, PlayOptions)  // show it here, at the line's speed
  | frames(script: cli.File, FramesOptions)  // print a script's frames as plain text

data CompileOptions {
  out: cli.File?,      // write to FILE, and not to standard output
  name: cli.AnyText?,  // show TEXT for each {name} in a sprite's rows
  baud: Baud?,         // use this line speed, and not the terminal's
  drop_colors: Bool,   // show the colors that the terminal lacks in its default one
  keep_time: Bool,     // skip frames to stay on schedule
  verbose: Bool,       // list every frame's size, and not just the heavy ones
  pace: Bool,          // keep time, by sending `fill` while the line would be idle
}

data PlayOptions {
  name: cli.AnyText?,  // show TEXT for each {name} in a sprite's rows
  baud: Baud?,         // use this line speed, and not the terminal's
  drop_colors: Bool,   // show the colors that the terminal lacks in its default one
  keep_time: Bool,     // skip frames to stay on schedule
}

data FramesOptions {
  name: cli.AnyText?,  // show TEXT for each {name} in a sprite's rows
}

Command is cli.Cli

CompileOptions is cli.Cli {
  out as "-o --out FILE", name as "--name TEXT", verbose as "-v --verbose"
}

PlayOptions is cli.Cli { name as "--name TEXT" }
FramesOptions is cli.Cli { name as "--name TEXT" }

// Why nothing can be shown, though the inputs were read.
data Refusal { message: Text, exit_code: u8 = refused }

const refused: u8 = 1
const file_failed: u8 = 2  // That includes the tty.

fn refusal(file: cli.File, mistake: Mistake) -> Refusal {
  name = printable(system.raw_name_bytes(file.text()))
  place = if mistake.line is some(line) { "{name}:{line}" } else { name }
  Refusal { message: "{place}: {mistake.message}" }
}

fn read_script(file: cli.File) -> Script {
  claim if succeeds {
    any script.parse(_) returned written { result == written }
  }

  claim if script.parse(_) returned _ { succeeds }

  text = io.read_text(file.path())
  script.parse(text) catch mistake { fail refusal(file, mistake) }
}

fn read_terminal(file: cli.File) -> Terminal {
  text = io.read_text(file.path())
  description.parse(text) catch mistake { fail refusal(file, mistake) }
}

// A script that's been compiled for a terminal and a line.
type Compiled { banner: Script, terminal: Terminal, stream: Stream, speed: Pace }
  claim every idling: Idling? {
    if is_ignored(idling, @terminal) {
      compiler.plays_back(@stream.updates, idling, @terminal, @banner)
    }
  }
  claim are_unscheduled(@stream.unskipped())
  claim compiler.beats_redraws(@stream.updates, @terminal)
  claim compiler.can_end_anywhere(@stream.updates, @terminal, @banner)
  claim if @stream.timekeeping is :on(unskipped) {
    follows_schedule(@stream.updates, scenes(@banner), @speed)
      and is_punctual(@stream.updates, scenes(@banner), @speed)
      and (@stream.updates == unskipped
        or any update in unskipped { @speed.is_heavy(update.bytes.size) })
  }

fn compile(
  script_file: cli.File,
  terminal_file: cli.File,
  name: cli.AnyText?,
  baud: Baud?,
  drop_colors: Bool,
  keep_time: Bool,
  newlines: Newlines,
) -> Compiled {
  // The banner, the terminal and the speed are the ones that were asked for.
  claim if succeeds {
    any read_script(file) returned parsed {
      any with_name(viewer, written, charset) returned banner {
        identical((file, viewer, written), (script_file, name, parsed))
          and charset == result.terminal.charset
          and palette.has_colors_of(
            result.banner,
            banner,
            color => not drop_colors or result.terminal.forms.any(form => form.color == color),
          )
      }
    }
  }

  claim if succeeds {
    any read_terminal(file) returned described {
      identical(file, terminal_file)
        and (identical(result.terminal, described)
          or identical(result.terminal, newlines.fit(described)))
    }
  }

  claim if succeeds {
    result.speed.baud == (baud else result.terminal.baud)
      and result.speed.frames_per_second == result.banner.frames_per_second
      and result.stream.keeps_time() == keep_time
  }

  // Whether or not it keeps time, all of the banner has compiled, as it does with no schedule.
  claim if succeeds {
    any compile_frames(_, banner, described, timer) returned whole {
      identical((banner, described), (result.banner, result.terminal))
        and timer is none
        and whole == result.stream.unskipped()
    }
  }

  written = read_script(script_file)
  described = read_terminal(terminal_file)
  var banner = with_name(name, written, described.charset)
  if drop_colors {
    palette.keep_colors(edit banner, color => described.has_color(color))
  }

  speed = Pace { baud: baud else described.baud, frames_per_second: banner.frames_per_second }
  fitted = newlines.fit(described)
  compile_banner(script_file, banner, fitted, speed, keep_time) catch Refusal(reason) {
    if fitted == described { fail reason }

    // If the banner is at fault and not the tty, this gives the usual reason.
    compile_banner(script_file, banner, described, speed, keep_time)
  }
}

fn compile_banner(
  script_file: cli.File,
  banner: Script,
  described: Terminal,
  speed: Pace,
  keep_time: Bool,
) -> Compiled {
  claim if succeeds {
    identical((result.banner, result.terminal, result.speed), (banner, described, speed))
      and result.stream.keeps_time() == keep_time
  }

  claim if succeeds {
    any compile_frames(_, compiled, compiled_for, timer) returned whole {
      identical((compiled, compiled_for), (banner, described))
        and timer is none
        and whole == result.stream.unskipped()
    }
  }

  // Every frame is compiled first, so that one which would be skipped is refused all the same.
  whole = compile_frames(script_file, banner, described, none)
  if not keep_time {
    return Compiled { banner, terminal: described, stream: Stream { updates: whole }, speed }
  }

  updates = if whole.any(update => speed.is_heavy(update.bytes.size)) {
    timer = Schedule { speed, frame_count: whole.size }
    timed = compile_frames(script_file, banner, described, timer)
    proof schedule.timings_follow_schedule(timer, timed, scenes(banner))
    timed
  } else {
    proof schedule.light_frames_follow_schedule(whole, scenes(banner), speed)
    whole
  }

  proof schedule.schedule_is_punctual(updates, scenes(banner), speed)
  stream = Stream { updates, timekeeping: :on(whole) }
  Compiled { banner, terminal: described, stream, speed }
}

fn compile_frames(
  script_file: cli.File,
  banner: Script,
  described: Terminal,
  timer: Schedule?,
) -> List<Update> {
  // It's done on another thread, so that `play` can answer Ctrl-\ meanwhile.
  compiled = cores.compute(() => compiler.compile(banner, described, timer)) catch failure {
    fail match failure {
      Mistake(mistake) => refusal(script_file, mistake)
      Unshowable(e) => Refusal {
        message: "can't show frame {e.frame}: {e.obstacle.explain(described)}",
      }
    }
  }

  compiled else fail io.error(script_file.path(), :canceled)
}

fn write_stream(script_file: cli.File, terminal_file: cli.File, options: CompileOptions) {
  claim before compile(banner_from, terminal_from, name, baud, drop_colors, keep_time, newlines) {
    identical((banner_from, terminal_from, name), (script_file, terminal_file, options.name))
      and (baud, drop_colors, keep_time) == (options.baud, options.drop_colors, options.keep_time)
      and newlines == :unchanged
  }

  // Nothing is written until every frame has compiled.
  claim before io.save_or_print(_, _) { compile returned _ }

  // What's saved is that stream, once, with idle bytes just if they were asked for.
  claim Stream.save.calls.size <= 1 and if succeeds { Stream.save returned _ }
  claim before Stream.save(saved, idling, path) {
    last compile returned compiled
      and (path is none) == (options.out is none)
      and saved == compiled.stream
      and is_ignored(idling, compiled.terminal)
      and idling?.speed == if options.pace { some(compiled.speed) } else { none }
  }

  // The report that follows is about that stream.
  claim if succeeds { io.print_error called }
  claim before io.print_error(text) { is_printable_lines(text) }
  claim before io.print_error(text) {
    last compile returned compiled
      and report.is_report(text, compiled.stream, compiled.speed, options.verbose)
  }

  if options.out is some(out)
      and [script_file, terminal_file].any(input => io.is_same_file(input.path(), out.path())) {
    fail Refusal { message: "--out would overwrite an input" }
  }

  compiled = compile(
    script_file, terminal_file, options.name, options.baud, options.drop_colors, options.keep_time,
    :unchanged,
  )
  var idling: Idling? = none
  if options.pace {
    idling = Idling.of(compiled.terminal, compiled.speed)
      else fail Refusal { message: "--pace needs a terminal that has `fill`" }
  }

  compiled.stream.save(idling, options.out?.path())
  io.print_error(report.describe(compiled.stream, compiled.speed, options.verbose))
}

fn play(script_file: cli.File, terminal_file: cli.File, options: PlayOptions, output: Tty?) {
  claim before compile(banner_from, terminal_from, name, baud, drop_colors, keep_time, newlines) {
    identical((banner_from, terminal_from, name), (script_file, terminal_file, options.name))
      and (baud, drop_colors, keep_time) == (options.baud, options.drop_colors, options.keep_time)
      and newlines == (output?.newlines() else :unchanged)
  }

  claim before io.write_stdout(_) { compile returned _ }
  claim before player.play(played, _, newlines) { newlines.can_carry(played) }
  claim if succeeds {
    any compile(_, _, _, _, _, _, newlines) returned compiled {
      io.printed() is some(out) and compiled.stream.can_stop_with(newlines.received(out))
    }
  }

  // The terminal receives the whole stream, unless the program is to end by a signal.
  claim if succeeds and Signals.exit_with_signal never called {
    any compile(_, _, _, _, _, _, newlines) returned compiled {
      io.printed() is some(out) and newlines.received(out) == compiled.stream.bytes(none)
    }
  }

  newlines = output?.newlines() else :unchanged
  compiled = compile(
    script_file, terminal_file, options.name, options.baud, options.drop_colors, options.keep_time,
    newlines,
  )

  if not newlines.can_carry(compiled.stream) {
    fail Refusal {
      message: "this tty turns \\n into \\r\\n, which would garble the banner (try `stty -opost`)",
      exit_code: file_failed,
    }
  }

  // Until now, a signal has ended the program at once.
  interrupt.allow(output?.keyboard(), () => player.play(compiled.stream, compiled.speed, newlines))
}

fn print_frames(script_file: cli.File, options: FramesOptions) {
  banner = with_name(options.name, read_script(script_file), :utf8)
  animation.rehearse(banner) catch mistake { fail refusal(script_file, mistake) }

  var frames = Animation(banner), number = 0
  io.with_stdout(
    add => while frames.next() is some(picture) {
      number += 1
      add("frame {number}\n{picture.sketch()}")
    }
  ) catch Mistake(_) {
    panic("the rehearsal finds every mistake")
  }
}

fn run(command: Command) {
  // A command has no other way to write to standard output, or to change a file.
  claim never uses Stdout except [Stream.save, player.play, print_frames]
  claim never uses files except [files.read, Stream.save]
  claim never uses Stream.save except [write_stream]
  claim never uses player.play except [play]

  // No command prints anything and then refuses its input.
  claim if fails Refusal {
    Stream.save never called and player.play never called and io.with_stdout never called
  }

  match command {
    :compile(script_file, terminal_file, options) =>
      write_stream(script_file, terminal_file, options)
    :play(script_file, terminal_file, options) => {
      output = Tty.find()
      interrupt.allow_quit(
        output?.keyboard(),
        () => play(script_file, terminal_file, options, output),
      )
    }
    :frames(script_file, options) => print_frames(script_file, options)
  }
}

// Prints one line, and returns the exit code.
fn complain(exit_code: u8, reason: [u8]) -> u8 {
  claim before io.print_error(text) { is_printable(text) }

  io.print_error("marquee: {printable(reason)}")
  exit_code
}

fn main() -> u8 {
  // Whatever the inputs hold, all that it sends to standard error is printable ASCII, in lines.
  claim never uses Log except [io.print_error]
  claim before io.print_error(text) { is_printable_lines(text) }

  command = cli.read<Command>("marquee") catch e {
    return complain(e.exit_code(), message.unescaped("{e} (see --help)"))
  }

  run(command) catch failure {
    return match failure {
      Refusal(reason) => complain(reason.exit_code, reason.message)
      io.Error(reason) => complain(file_failed, message.unescaped("{reason}"))
      interrupt.Quit(_) => SignalKind.quit.exit_code()
    }
  }

  0
}
