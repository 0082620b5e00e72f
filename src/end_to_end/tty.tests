// `play` on a tty, which may turn \n into \r\n.
import exec { TerminalModes }
import sim
import tasks
import server/scenarios { CommandResult, HostProcess, run_command, start_command, write_file }
import ../animation { Animation }
import ../description
import ../frame { Frame }
import ../main { with_tool, write_inputs }
import ../palette
import ../screen { Screen }
import ../script
import ../terminal { Margin }
import ./trial { Trial }

// Gives the next command's tty these settings. A scene has no Conn for it, so a pipe stands in.
fn set_tty(modes: TerminalModes) {
  :ok(stand_in, _) = Exec.pipe() else panic("a fake has pipes to spare")
  Exec.standard_stream.answer_next(:ok(stand_in.id()))
  Exec.modes.answer_next(:ok(modes))
}

// Plays two letters on a slant, on a terminal that has these commands, through such a tty.
fn play_slant(commands_declared: Str, modes: TerminalModes, options: Str = "") -> CommandResult {
  lines = "size 12 12; baud 9600; margin stay; clear \\x1a; {commands_declared}"
  write_inputs("size 2 2; sprite s; |a; | b; place s 1 1", lines)
  set_tty(modes)
  run_command("play a.anim a.term {options}", has_terminal: true)
}

test "play leaves it to the tty to add the \\r before each \\n" with scenarios {
  lines = each(`carriage_return \r; linefeed \n`, `carriage_return \r; newline \n`, `newline \r\n`)
  with_tool(() => {
    expect play_slant(lines, TerminalModes {}) == CommandResult { stdout: "\u{1a}a\n b\n" }
  })
}

test "play sends the usual stream to a pipe, or to a tty that doesn't change \\n" with scenarios {
  var modes = TerminalModes {}
  modes.set([each(:opost, :onlcr)], false)
  with_tool(() => {
    expect play_slant(`carriage_return \r; linefeed \n`, modes).stdout == "\u{1a}a\nb\r\n"
    expect run_command("play a.anim a.term") == CommandResult { stdout: "\u{1a}a\nb\r\n" }
  })
}

test "a one-byte field is used on an ordinary tty only if it's needed and isn't \\n"
    with scenarios {
  goto = `goto \x10{row-1:byte}{column-1:byte}`
  with_tool(() => {
    expect play_slant("{goto}; newline \\eEEEE", TerminalModes {}).stdout
      == "\u{1a}a\u{1b}EEEE b\u{1b}EEEE"
    expect play_slant(goto, TerminalModes {}).stdout == "\u{1a}a\u{10}\u{1}\u{1}b\u{10}\u{2}\u{0}"
  })
}

test "play sends nothing to a terminal that can't do without a bare \\n" with scenarios {
  lines = each(
    `newline \n`,
    `carriage_return \r length 3; linefeed \n; fill \0`,
    `goto \x10{row+8:byte}{column+31:byte}`,
    `newline \eE; color default \e\n`,
    `newline \eE length 3; fill \n`,
  )

  stderr =
    `marquee: this tty turns \n into \r\n, which would garble the banner (try ` + "`stty -opost`)\n"
  with_tool(() => {
    expect play_slant(lines, TerminalModes {}, each("", "--keep-time"))
      == CommandResult { exit_code: 2, stderr }
  })
}

test "the \\r that a tty adds takes its time on the line" with scenarios {
  with_tool(() => {
    sim.set_max_delay(0ms)
    start = Clock.monotonic()
    _ = play_slant(`newline \r\n`, TerminalModes {}, "--baud 10 {each("", "--keep-time")}")
    expect 6s <= Clock.monotonic() - start < 6050ms
  })
}

// Plays a.anim on an ordinary tty, over a line so fast that each frame arrives as it falls due.
// Returns the process, and what the terminal gets for each frame, and then after the last.
fn play_through_tty(frame_count: Int, frames_per_second: Int = 10) -> (HostProcess, List<Text>) {
  sim.set_max_delay(0ms)
  set_tty(TerminalModes {})
  start = Clock.monotonic()
  playing = start_command("play a.anim a.term --drop-colors --baud 1000000000", has_terminal: true)
  var arrivals = List<Text>(), seen = 0
  for index in 0..=frame_count {
    _ = tasks.sleep(start + 500ms * (2 * index + 1) / frames_per_second - Clock.monotonic())
    written = playing.stdout()
    arrivals.push(written[seen..].replace("\n", "\r\n"))
    seen = written.size
  }

  (playing, arrivals)
}

test "on an ordinary tty, any terminal shows each of any script's frames, or is sent none" (
  seed: u64,
  margin: Margin,
) with scenarios {
  var trial = Trial.accepted(seed, margin) else return

  // It has some of the commands, and its line feed is cheap enough to be tempting.
  edit rng = trial.rng
  edit lengths = trial.machine.lengths
  richness = 2 + rng.below(8)
  lengths.retain((command, _) => command.starts_with("color") or rng.below(10) < richness)
  if rng.below(2) == 0 { lengths[`carriage_return \r`] = 1 }
  lengths[`linefeed \n`] = 1 + rng.below(2)

  var without_linefeed = copy trial.machine
  without_linefeed.lengths.swap_remove(`linefeed \n`)
  trial.run(() => {
    write_file("without.term", without_linefeed.file())
    needs_linefeed = run_command("compile a.anim without.term --drop-colors").exit_code != 0
    compiled = run_command("compile a.anim a.term --drop-colors")

    (played, arrivals) = play_through_tty(trial.shots.size)
    if compiled.exit_code != 0 {
      expect played.exit_code() == 1
        and played.stdout() == ""
        and played.stderr() == compiled.stderr
    } else if needs_linefeed and played.exit_code() == 2 {
      expect played.stdout() == "" and played.stderr().contains("`stty -opost`")
    } else {
      expect played.exit_code() == 0
      var viewer = trial.viewer()
      for index, arrived in arrivals {
        viewer.receive(arrived)
        expect viewer.shows(trial.screen_at(min(index, trial.shots.size - 1)))
      }
    }
  })
}

const bundled_terminals = embed "../../terminals/"
const bundled_examples = embed "../../examples/"

test "on an ordinary tty, each bundled terminal shows every frame of each example" with scenarios {
  terminal_text = bundled_terminals[each(0..bundled_terminals.size)].1.utf8_lossy()
  text = bundled_examples[each(0..bundled_examples.size)].1.utf8_lossy()
  described = description.parse(terminal_text)
  var banner = script.parse(text)
  palette.keep_colors(edit banner, color => described.has_color(color))
  var frames = Animation(banner), pictures = List<Frame>()
  while frames.next() is some(picture) { pictures.push(picture.padded(80, 24)) }

  with_tool(() => {
    write_inputs(text, terminal_text)
    (played, arrivals) = play_through_tty(pictures.size, banner.frames_per_second)
    expect played.exit_code() == 0

    var shown = Screen(described)
    for index, arrived in arrivals {
      shown = shown.played(described, arrived) else panic("it's sent only declared commands")
      expect shown.shows(pictures[min(index, pictures.size - 1)])
    }

    expect shown.cursor == screen.cursor_at(min(banner.height, 23), 0)
  })
}
