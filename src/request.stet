// Turns what `compile` or `play` was asked for into a stream. `prepare` reads the files, and each
// function below it adds one thing: the tty, the line's speed, and then the frames themselves.
import cli
import cores
import ./animation { scenes }
import ./compiler { Unshowable }
import ./greeting { with_name }
import ./input { Refusal, file_failed, read_script, read_terminal, refusal }
import ./interrupt { Quit }
import ./newlines { Newlines }
import ./pace { Pace }
import ./palette { has_colors_of, keep_colors }
import ./schedule { Schedule, follows_schedule, is_punctual }
import ./script { Script }
import ./source { Mistake }
import ./stream { Idling, Stream, Update, are_unscheduled, is_ignored }
import ./terminal { Baud, Terminal }

pub data Request {
  script_file: cli.File,
  terminal_file: cli.File,
  options: StreamOptions,
  newlines: Newlines,
}

// These are all of `play`'s options, and `compile` has them too.
pub data StreamOptions {
  name: cli.AnyText?,  // show TEXT for each {name} in a sprite's rows
  baud: Baud?,         // use this line speed, and not the terminal's
  drop_colors: Bool,   // show the colors that the terminal lacks in its default one
  keep_time: Bool,     // skip frames to stay on schedule
}

pub StreamOptions is cli.Cli { name as "--name TEXT" }

// A script that's been compiled for a terminal and a line.
pub type Compiled {
  banner: Script,
  pub readonly terminal: Terminal,
  pub readonly stream: Stream,
  pub readonly speed: Pace,
}
  claim every idling: Idling? {
    if is_ignored(idling, @terminal) {
      compiler.plays_back(@stream.updates, idling, @terminal, @banner)
    }
  }
  claim are_unscheduled(@stream.unskipped())
  claim compiler.beats_redraws(@stream.updates, @terminal)
  claim compiler.can_end_anywhere(@stream.updates, @terminal, @banner)
  claim if @stream.timekeeping is :on(unskipped) {
    follows_schedule(@stream.updates, scenes(@banner), @speed)
      and is_punctual(@stream.updates, scenes(@banner), @speed)
      and (@stream.updates == unskipped
        or any update in unskipped { @speed.is_heavy(update.bytes.size) })
  }

pub fn prepare(request: Request) -> Compiled {
  // The banner, the terminal and the speed are the ones that were asked for.
  claim if succeeds {
    any read_script(file) returned parsed {
      any with_name(name, written, charset) returned banner {
        identical((file, name, written), (request.script_file, request.options.name, parsed))
          and charset == result.terminal.charset
          and has_colors_of(
            result.banner,
            banner,
            color => not request.options.drop_colors
              or result.terminal.forms.any(form => form.color == color),
          )
      }
    }
  }

  claim if succeeds {
    any read_terminal(file) returned described {
      identical(file, request.terminal_file)
        and (identical(result.terminal, described)
          or identical(result.terminal, request.newlines.fit(described)))
    }
  }

  claim if succeeds {
    result.speed.baud == (request.options.baud else result.terminal.baud)
      and result.speed.frames_per_second == result.banner.frames_per_second
      and result.stream.keeps_time() == request.options.keep_time
  }

  claim if succeeds { was_drawn_in_full(result) }

  options = request.options
  written = read_script(request.script_file)
  described = read_terminal(request.terminal_file)
  var banner = with_name(options.name, written, described.charset)
  if options.drop_colors {
    keep_colors(edit banner, color => described.has_color(color))
  }

  speed = Pace {
    baud: options.baud else described.baud,
    frames_per_second: banner.frames_per_second,
  }

  allow_for_tty(request, banner, described, speed)
}

// Whether or not it keeps time, all of the banner has compiled, as it does with no schedule.
spec fn was_drawn_in_full(compiled: Compiled) -> Bool {
  any draw_frames(_, banner, described, timer) returned whole {
    identical((banner, described), (compiled.banner, compiled.terminal))
      and timer is none
      and whole == compiled.stream.unskipped()
  }
}

// Finds a stream that gets through the tty, if there is one, and refuses any that wouldn't.
fn allow_for_tty(request: Request, banner: Script, described: Terminal, speed: Pace) -> Compiled {
  fitted = request.newlines.fit(described)
  compiled = allow_for_line(request, banner, fitted, speed) catch Refusal(reason) {
    if fitted == described { fail reason }

    // Try again with every command. The banner may need one that was left out, such as one with a
    // :byte field, which gets through unless its value is a \n. Or else the banner is at fault and
    // not the tty, and this gives the usual reason.
    allow_for_line(request, banner, described, speed)
  }

  if not request.newlines.can_carry(compiled.stream) {
    fail Refusal {
      message: "this tty turns \\n into \\r\\n, which would garble the banner (try `stty -opost`)",
      exit_code: file_failed,
    }
  }

  compiled
}

// Skips the frames that the line has no time for, if the stream is to keep time.
fn allow_for_line(request: Request, banner: Script, described: Terminal, speed: Pace) -> Compiled {
  claim if succeeds {
    identical((result.banner, result.terminal, result.speed), (banner, described, speed))
      and result.stream.keeps_time() == request.options.keep_time
  }

  claim if succeeds { was_drawn_in_full(result) }

  // Every frame is drawn first, so that one which would be skipped is refused all the same.
  whole = draw_frames(request.script_file, banner, described, none)
  if not request.options.keep_time {
    return Compiled { banner, terminal: described, stream: Stream { updates: whole }, speed }
  }

  updates = if whole.any(update => speed.is_heavy(update.bytes.size)) {
    timer = Schedule { speed, frame_count: whole.size }
    timed = draw_frames(request.script_file, banner, described, timer)
    proof schedule.timings_follow_schedule(timer, timed, scenes(banner))
    timed
  } else {
    proof schedule.light_frames_follow_schedule(whole, scenes(banner), speed)
    whole
  }

  proof schedule.schedule_is_punctual(updates, scenes(banner), speed)
  stream = Stream { updates, timekeeping: :on(whole) }
  Compiled { banner, terminal: described, stream, speed }
}

// Runs the compiler on another thread, so that `play` can answer Ctrl-\ meanwhile.
fn draw_frames(
  script_file: cli.File,
  banner: Script,
  described: Terminal,
  timer: Schedule?,
) -> List<Update> {
  updates = cores.compute(() => compiler.compile(banner, described, timer)) catch failure {
    fail match failure {
      Mistake(mistake) => refusal(script_file, mistake)
      Unshowable(e) => Refusal {
        message: "can't show frame {e.frame}: {e.obstacle.explain(described)}",
      }
    }
  }

  updates else fail Quit {}  // Only Ctrl-\ cancels it.
}
