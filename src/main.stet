// The marquee command.
import cli
import io
import sockets
import ./animation { Animation }
import ./greeting { with_name }
import ./input { Refusal, file_failed, read_script, refusal }
import ./interrupt
import ./message { is_printable, is_printable_lines, printable }
import ./player
import ./report
import ./request { Request, StreamOptions, prepare }
import ./source { Mistake }
import ./stream { Idling, Stream, is_ignored }
import ./terminal { Baud }
import ./tty { Tty }

// Compiles text animations into short streams of terminal commands.
type Command =
  | compile(script: cli.File, terminal: cli.File, CompileOptions)  // write the stream
  | play(script: cli.File, terminal: cli.File, StreamOptions)  // show it here, at the line's speed
  | frames(script: cli.File, FramesOptions)  // print a script's frames as plain text

data CompileOptions {
  out: cli.File?,      // write to FILE, and not to standard output
  name: cli.AnyText?,  // show TEXT for each {name} in a sprite's rows
  baud: Baud?,         // use this line speed, and not the terminal's
  drop_colors: Bool,   // show the colors that the terminal lacks in its default one
  keep_time: Bool,     // skip frames to stay on schedule
  verbose: Bool,       // list every frame's size, and not just the heavy ones
  pace: Bool,          // keep time, by sending `fill` while the line would be idle
}

data FramesOptions {
  name: cli.AnyText?,  // show TEXT for each {name} in a sprite's rows
}

Command is cli.Cli

CompileOptions is cli.Cli {
  out as "-o --out FILE", name as "--name TEXT", verbose as "-v --verbose"
}

FramesOptions is cli.Cli { name as "--name TEXT" }

fn CompileOptions.for_stream(self) -> StreamOptions {
  claim identical(result.name, @name)
    and (result.baud, result.drop_colors, result.keep_time) == (@baud, @drop_colors, @keep_time)

  StreamOptions { name: @name, baud: @baud, drop_colors: @drop_colors, keep_time: @keep_time }
}

fn write_stream(script_file: cli.File, terminal_file: cli.File, options: CompileOptions) {
  claim before prepare(asked) {
    identical(asked, Request {
      script_file,
      terminal_file,
      options: options.for_stream(),
      newlines: :unchanged,
    })
  }

  // Nothing is written until every frame has compiled.
  claim before io.save_or_print(_, _) { prepare returned _ }

  // What's saved is that stream, once, with idle bytes just if they were asked for.
  claim Stream.save.calls.size <= 1 and if succeeds { Stream.save returned _ }
  claim before Stream.save(saved, idling, path) {
    last prepare returned compiled
      and (path is none) == (options.out is none)
      and saved == compiled.stream
      and is_ignored(idling, compiled.terminal)
      and idling?.speed == if options.pace { some(compiled.speed) } else { none }
  }

  // The report that follows is about that stream.
  claim if succeeds { io.print_error called }
  claim before io.print_error(text) { is_printable_lines(text) }
  claim before io.print_error(text) {
    last prepare returned compiled
      and report.is_report(text, compiled.stream, compiled.speed, options.verbose)
  }

  if options.out is some(out)
      and [script_file, terminal_file].any(input => io.is_same_file(input.path(), out.path())) {
    fail Refusal { message: "--out would overwrite an input" }
  }

  compiled = prepare(Request {
    script_file,
    terminal_file,
    options: options.for_stream(),
    newlines: :unchanged,
  })

  var idling: Idling? = none
  if options.pace {
    idling = Idling.of(compiled.terminal, compiled.speed)
      else fail Refusal { message: "--pace needs a terminal that has `fill`" }
  }

  compiled.stream.save(idling, options.out?.path())
  io.print_error(report.describe(compiled.stream, compiled.speed, options.verbose))
}

fn play(script_file: cli.File, terminal_file: cli.File, options: StreamOptions, output: Tty?) {
  claim before prepare(asked) {
    newlines = output?.newlines() else :unchanged
    identical(asked, Request { script_file, terminal_file, options, newlines })
  }

  claim before io.write_stdout(_) { prepare returned _ }
  claim before player.play(played, _, newlines) { newlines.can_carry(played) }
  claim if succeeds {
    any prepare(asked) returned compiled {
      io.printed() is some(out) and compiled.stream.can_stop_with(asked.newlines.received(out))
    }
  }

  // The terminal receives the whole stream, unless the program is to end by a signal.
  claim if succeeds and Signals.exit_with_signal never called {
    any prepare(asked) returned compiled {
      io.printed() is some(out) and asked.newlines.received(out) == compiled.stream.bytes(none)
    }
  }

  newlines = output?.newlines() else :unchanged
  keyboard = output?.keyboard()
  interrupt.stop_on_quit(keyboard, () => {
    compiled = prepare(Request { script_file, terminal_file, options, newlines })

    // Until now, Ctrl-C or SIGTERM has ended the program at once.
    interrupt.finish_on_interrupt(
      keyboard,
      () => player.play(compiled.stream, compiled.speed, newlines),
    )
  })
}

fn print_frames(script_file: cli.File, options: FramesOptions) {
  banner = with_name(options.name, read_script(script_file), :utf8)
  animation.rehearse(banner) catch mistake { fail refusal(script_file, mistake) }

  var frames = Animation(banner), number = 0
  io.with_stdout(
    add => while frames.next() is some(picture) {
      number += 1
      add("frame {number}\n{picture.sketch()}")
    }
  ) catch Mistake(_) {
    panic("the rehearsal finds every mistake")
  }
}

fn run(command: Command) {
  // A command has no other way to write to standard output, or to change a file.
  claim never uses Stdout except [Stream.save, player.play, print_frames]
  claim never uses files except [files.read, Stream.save]
  claim never uses Stream.save except [write_stream]
  claim never uses player.play except [play]

  // No command prints anything and then refuses its input.
  claim if fails Refusal {
    Stream.save never called and player.play never called and io.with_stdout never called
  }

  match command {
    :compile(script_file, terminal_file, options) =>
      write_stream(script_file, terminal_file, options)
    :play(script_file, terminal_file, options) =>
      play(script_file, terminal_file, options, Tty.find())
    :frames(script_file, options) => print_frames(script_file, options)
  }
}

// Prints one line, and returns the exit code.
fn complain(exit_code: u8, reason: [u8]) -> u8 {
  claim before io.print_error(text) { is_printable(text) }

  io.print_error("marquee: {printable(reason)}")
  exit_code
}

fn main() -> u8 {
  // Whatever the inputs hold, all that it sends to standard error is printable ASCII, in lines.
  claim never uses Log except [io.print_error]
  claim before io.print_error(text) { is_printable_lines(text) }

  command = cli.read<Command>("marquee") catch e {
    return complain(e.exit_code(), message.unescaped("{e} (see --help)"))
  }

  run(command) catch failure {
    return match failure {
      Refusal(reason) => complain(reason.exit_code, reason.message)
      io.Error(reason) => complain(file_failed, message.unescaped("{reason}"))
      interrupt.Quit(_) => interrupt.end_after_main(:quit)
    }
  }

  0
}
