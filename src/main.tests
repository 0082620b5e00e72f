// Runs the whole command on a simulated machine, which end_to_end/ does a topic at a time.
import exec { TerminalModes }
import random
import shlex
import sim
import system
import tasks
import server/scenarios {
  CommandResult, HostProcess, read_file, read_file_bytes, run_command, start_command, write_file,
}
import ./description
import ./frame { Frame }
import ./palette
import ./screen { Screen }
import ./script
import ./script_model
import ./terminal { Margin }
import ./end_to_end/trial { Trial, listed_frames }

pub const hello = "size 4 1; sprite hi;   |hi; place hi 1 1; wait 1; place hi 2 1"
pub const tiny = `size 4 2; baud 1200; margin stay; clear \eZ; newline \n`

// A terminal of one row, whose line carries three bytes a frame.
pub const strip = `size 12 1; baud 300; margin stay; clear \x1a; carriage_return \r; fill \0`

// A terminal can have these added.
pub const red_commands = `color default \e0; color red \e1`

pub const xterm: [u8] = embed "../terminals/xterm.term"

// Runs a test's commands on a machine where a.anim is `hello` and a.term is `tiny`.
pub fn with_tool(scene: fn()) {
  (script_text, terminal_text) = (in_lines(hello), in_lines(tiny))
  files = [("a.anim", script_text.bytes), ("a.term", terminal_text.bytes)]
  scenarios.run(main, autostart: false, files: files, scene)
}

// These replace a.anim and a.term. A test may write "; " between a file's lines.
pub fn write_script(lines: Str) { write_file("a.anim", in_lines(lines)) }
pub fn write_terminal(lines: Str) { write_file("a.term", in_lines(lines)) }

pub fn write_inputs(script_lines: Str, terminal_lines: Str) {
  write_script(script_lines)
  write_terminal(terminal_lines)
}

fn in_lines(lines: Str) -> Text { lines.replace("; ", "\n") }

test "frames prints each frame" with scenarios {
  with_tool(() => {
    expect run_command("frames a.anim")
      == CommandResult { stdout: "frame 1\n|hi  |\nframe 2\n| hi |\n" }
  })
}

test "frames prints nothing if a later statement is refused" with scenarios {
  with_tool(() => {
    write_script("size 5 1; sprite a; |hi; place a 1 1; wait 2; hide a; move a by 1 0")
    expect run_command("frames a.anim") == CommandResult {
      exit_code: 1,
      stderr: "marquee: a.anim:7: a sprite has to be placed before it can move\n",
    }
  })
}

test "frames prints all of any script's frames, or else nothing" (seed: u64) with scenarios {
  var rng = random.new(seed)
  (text, frames) = script_model.random_script(edit rng)
  pictures = frames else []
  sketches = List.filled_by(pictures.size, index => "frame {index + 1}\n{pictures[index].sketch()}")
  with_tool(() => {
    write_script(text)
    result = run_command("frames a.anim")
    expect result.exit_code == Int(frames is none) and result.stdout == sketches.join("")
  })
}

const hello_stream = "\u{1b}Zhi\u{1b}Z hi\n"

test "compile prints the stream, or saves it" with scenarios {
  with_tool(() => {
    expect run_command("compile a.anim a.term").stdout == hello_stream
    expect run_command("compile a.anim a.term -o out").stdout == ""
    expect read_file("out") == hello_stream
  })
}

test "heavy frames are flagged, and the stream is still written" with scenarios {
  with_tool(() => {
    expect run_command("compile a.anim a.term").stderr.ends_with("no frame is too heavy.\n")
    stderr = """
      frame 2: 5 bytes, too heavy by 1
      2 frames in 9 bytes. Redrawing each would take 9.
      400 baud carries 4 bytes a frame, so 1 frame is too heavy. All would fit at 500 baud.

      """
    expect run_command("compile a.anim a.term --baud 400")
      == CommandResult { stdout: hello_stream, stderr }
    expect run_command("compile a.anim a.term --baud 0").exit_code == 2
  })
}

// Compiles one row of text at a position, and returns the stream and the report's first line.
fn compile_text(text: Str, column: Int, row: Int, terminal_lines: Str) -> (Text, Text) {
  write_inputs("size 5 {row}; sprite a; |{text}; place a {column} {row}", terminal_lines)
  result = run_command("compile a.anim a.term --verbose")
  expect result.exit_code == 0
  (result.stdout.replace("\u{1b}", "^"), result.stderr.lines()[0])
}

test "a frame and its redraw begin with the wipe that's shortest in the end" with scenarios {
  ansi = `size 80 24; baud 300; margin deferred; clear \e[H\e[2J; erase_all \e[2J; `
    + `goto \e[{row};{column}H; carriage_return \r; linefeed \n`
  wrapping = `size 5 1; baud 300; margin wrap; home \x1e; `
    + `erase_all \e[2J; erase_below \e[J; erase_right \e[K`
  colored = `size 80 24; baud 9600; margin deferred; home \e[H; newline \eE; erase_all \e[2J; `
    + `erase_below \e[J; color default \e[m`
  with_tool(() => {
    expect compile_text("hi", 1, 1, ansi)
      == ("^[H^[2Jhi\r\n", "frame 1: 9 bytes (a redraw takes 9), too heavy by 6")
    expect compile_text("hi", 1, 20, ansi)
      == ("^[2J^[20;1Hhi\r\n", "frame 1: 13 bytes (a redraw takes 13), too heavy by 10")
    expect compile_text("##", 2, 1, wrapping).1
      == "frame 1: 7 bytes (a redraw takes 7), too heavy by 4"
    expect compile_text("hi", 1, 1, colored).1 == "frame 1: 11 bytes (a redraw takes 11)"
    expect compile_text("hi", 1, 1, xterm.utf8_lossy()).1 == "frame 1: 11 bytes (a redraw takes 11)"
  })
}

test "a terminal may find its first cell by setting the row and the column apart" with scenarios {
  (lines, stream, size) = each(
    (
      `size 80 24; goto_row \e[{row}d; goto_column \e[{column}G; erase_all \e[2J`,
      "^[2J^[1d^[1Ghi^[1G^[2d",
      14,
    ),
    (
      `size 80 24; goto \e[{row};{column}H; goto_row \e{row}d; carriage_return \r; erase_below \eJ`,
      "^1d\r^Jhi\r^2d",
      8,
    ),
    (`size 5 1; carriage_return \r`, "\rhi   \r", 6),
  )

  with_tool(() => {
    expect compile_text("hi", 1, 1, "baud 9600; margin stay; {lines}")
      == (stream, "frame 1: {size} bytes (a redraw takes {size})")
  })
}

test "a slow command is padded, and a one-byte field has its number added" with scenarios {
  lines = `size 12 4; baud 300; margin stay; clear \x1a length 3; fill \0; `
    + `goto \e={row+31:byte}{column+31:byte}`
  with_tool(() => {
    write_inputs("size 10 3; sprite s; |hi; place s 9 3", lines)
    result = run_command("compile a.anim a.term --verbose")
    expect result.exit_code == 0 and result.stdout == "\u{1a}\u{0}\u{0}\u{1b}=\"(hi\u{1b}=# "
    expect result.stderr.starts_with("frame 1: 9 bytes (a redraw takes 17), too heavy by 6\n")
  })
}

test "a banner that moves up is scrolled by a newline in the last row" with scenarios {
  lines = `size 5 2; baud 9600; margin stay; clear \x1a; newline \n; carriage_return \r`
  with_tool(() => {
    write_inputs(
      "size 4 2; sprite s; |aaaa; |bbbb; |cccc; place s 1 1; wait 1; move s by 0 -1",
      lines,
    )
    expect run_command("play a.anim a.term") == CommandResult { stdout: "\u{1a}aaaa\nbbbb\ncccc\r" }
  })
}

test "--pace fills out each frame's time, if the terminal has a byte for that" with scenarios {
  with_tool(() => {
    expect run_command("compile a.anim a.term --pace") == CommandResult {
      exit_code: 1,
      stderr: "marquee: --pace needs a terminal that has `fill`\n",
    }

    write_terminal("{tiny}; fill \\x7f")
    expect run_command("compile a.anim a.term --pace --baud 600").stdout
      == "\u{1b}Zhi\u{7f}\u{7f}\u{1b}Z hi\u{7f}\n"
  })
}

test "a banner that can't be shown is refused for that, before --pace is" with scenarios {
  reason = "can't show frame 1: writing in the bottom right corner would scroll the screen"
  with_tool(() => {
    write_inputs(
      "size 2 1; sprite s; |ab; place s 1 1",
      "size 2 1; baud 300; margin wrap; clear \\x1a",
    )
    expect run_command("compile a.anim a.term --pace")
      == CommandResult { exit_code: 1, stderr: "marquee: {reason}\n" }
  })
}

test "play takes a frame's time for each frame, or longer on a slow line" with scenarios {
  (baud, expected) = each((1200, 200ms), (10, 9s))
  with_tool(() => {
    start = Clock.monotonic()
    expect run_command("play a.anim a.term --baud {baud}") == CommandResult { stdout: hello_stream }
    expect expected <= Clock.monotonic() - start < expected + 50ms
  })
}

test "nothing is written if a later frame can't be shown" with scenarios {
  with_tool(() => {
    write_script("{hello}; color hi red")
    write_file("out", "old")
    stderr = "marquee: can't show frame 2: the terminal has no `color red` (try --drop-colors)\n"
    expect run_command("compile a.anim a.term") == CommandResult { exit_code: 1, stderr }
    expect run_command("compile a.anim a.term -o out") == CommandResult { exit_code: 1, stderr }
    expect read_file("out") == "old"
  })
}

test "a banner that a terminal can't show is refused with the reason" with scenarios {
  (art, lines, reason) = each(
    ("ab", `size 1 1; margin stay`, "it's 2 by 1, and the screen is 1 by 1"),
    ("é", `size 2 1; margin stay; clear \eZ`, "the terminal only shows ASCII, and not `U+00E9`"),
    ("ab", `size 2 1; margin stay`, "the terminal's commands aren't enough to redraw its screen"),
    (
      "ab",
      `size 2 1; margin wrap; clear \eZ`,
      "writing in the bottom right corner would scroll the screen",
    ),
  )

  with_tool(() => {
    write_inputs("size 2 1; sprite a; |{art}; place a 1 1", "baud 300; {lines}")
    expect run_command("{each("compile", "play")} a.anim a.term")
      == CommandResult { exit_code: 1, stderr: "marquee: can't show frame 1: {reason}\n" }
  })
}

test "--drop-colors drops only the colors that the terminal lacks" with scenarios {
  with_tool(() => {
    write_inputs(
      "size 1 1; sprite x blue; |x; place x 1 1; wait 1; color x red; wait 1; color x cyan",
      "{tiny}; {red_commands}",
    )
    expect run_command("{each("compile", "play")} a.anim a.term --drop-colors").stdout
        .replace("\u{1b}", "^")
      == "^0^Zx^Z^1x^Z^0x\n"
  })
}

test "--drop-colors leaves a sprite in the color that the terminal has" with scenarios {
  with_tool(() => {
    write_inputs(
      "size 2 1; sprite a blue; |a; sprite b red; |b; place a 1 1; place b 2 1",
      "{strip}; {red_commands}",
    )
    result = run_command("compile a.anim a.term --drop-colors")
    expect result.exit_code == 0 and result.stdout == "\u{1b}0\u{1a}a\u{1b}1b\u{1b}0\r"
    expect result.stderr.contains("1 frame in 7 bytes")
  })
}

test "the stream never overwrites an input" with scenarios {
  with_tool(() => {
    out = each("a.anim", "./a.anim", "./a.term")
    expect run_command("compile a.anim a.term -o {out}")
      == CommandResult { exit_code: 1, stderr: "marquee: --out would overwrite an input\n" }
  })
}

test "a mistake is reported with its file and line, and can't reach the terminal raw"
    with scenarios {
  with_tool(() => {
    write_script("size 1 1; \u{1b}c")
    expect run_command("frames a.anim")
      == CommandResult { exit_code: 1, stderr: "marquee: a.anim:2: `\\x1bc` isn't a statement\n" }
  })
}

test "a refusal gives a character beyond ASCII by its code" with scenarios {
  with_tool(() => {
    write_inputs("size 5 1; Û2J", strip)
    expect run_command("play a.anim a.term")
      == CommandResult { exit_code: 1, stderr: "marquee: a.anim:2: `U+00DB2J` isn't a statement\n" }

    write_script(`size 11 1; sprite s; |Ú {name}; place s 1 1`)
    expect run_command("compile a.anim a.term --name Ada") == CommandResult {
      exit_code: 1,
      stderr: "marquee: can't show frame 1: the terminal only shows ASCII, and not `U+00DA`\n",
    }
  })
}

// Has a message quote the word, from each place that one can come from.
fn messages_about(word: Str) -> List<Text> {
  write_file("word.anim", word)
  write_file("color.anim", "sprite a {word}")
  write_file("word.term", word)
  argument = system.decode_file_name(word)  // That's how a scene takes an argument's bytes.
  write_file(argument, "jump")
  command_lines: List<List<Text>> = [
    ["frames", "word.anim"],
    ["frames", "color.anim"],
    ["play", "a.anim", "word.term"],
    ["frames", argument],
    ["frames", "{argument}.anim"],
    ["compile", "a.anim", "a.term", "-o", "no/{argument}"],
    ["frames", "--{argument}"],
    [argument],
  ]

  command_lines.map(words => run_command(shlex.join(words)).stderr)
}

fn expect_printable_messages(char: Char) {
  for text in messages_about("x{char}x") {
    expect text.strip_suffix("\n") is some(line) and line.bytes.all(byte => byte is ' '..='~')
    if Int(char) > 0x7f { expect text.contains("xU+{Int(char).hex(4).upper_ascii()}x") }
  }
}

test "every message is a line of printable ASCII, with the code of any character beyond it" (
  char: Char,
) with scenarios {
  if char is '\u{0}' | '/' { return }  // No file's name can hold one.

  with_tool(() => expect_printable_messages(char))
}

test "that goes for the characters that the libraries escape in their own way" with scenarios {
  char: Char = each('\t', '\n', '\u{1b}', '\u{7f}', '\u{9b}', '\u{202e}', '\u{10fee9}', '\\')
  with_tool(() => expect_printable_messages(char))
}

const placed = "size 5 1; sprite a; |hi; place a 1 1"

const too_long = CommandResult {
  exit_code: 1,
  stderr: "marquee: a.anim: a script may have at most 100,000 frames\n",
}

test "a script of over 100,000 frames is refused" with scenarios {
  with_tool(() => {
    statements =
      each("wait 100001", "wait 60000; hold 40001", "repeat 1000; wait 100; end; move a by 1 0")
    write_inputs("{placed}; {statements}", strip)
    write_file("out", "old")
    expect run_command("compile a.anim a.term -o out") == too_long
    expect read_file("out") == "old"
  })
}

test "every command refuses an endless script, however large its screen" with scenarios {
  shaking = "move a by 1 1; wait 1; move a by -1 -1; wait 1"
  statements = each(
    "wait 1000000000",
    "move a to 3 1 over 1000000000",
    "repeat 1000000000; repeat 1000000000; {shaking}; end; end",
  )

  command = each("compile a.anim a.term", "play a.anim a.term", "frames a.anim")
  with_tool(() => {
    write_inputs(
      "size 1000 1000; sprite a; |hi; place a 1 1; {statements}",
      xterm.utf8_lossy().replace("size 80 24", "size 1000 1000"),
    )
    expect run_command(command) == too_long
  })
}

test "a script of just 100,000 frames is compiled" with scenarios {
  with_tool(() => {
    write_inputs("{placed}; wait 100000", strip)
    result = run_command("compile a.anim a.term")
    expect result.exit_code == 0 and result.stdout == "\u{1a}hi\r"
    expect result.stderr.starts_with("100,000 frames in 3 bytes")
  })
}

test "a long move that's cut short counts only for the frames that were shown" with scenarios {
  with_tool(() => {
    write_inputs("{placed}; move a to 1000000 1 over 1000000000; wait 2; place a 3 1", strip)
    expect run_command("frames a.anim")
      == CommandResult { stdout: "frame 1\n|hi   |\nframe 2\n|hi   |\nframe 3\n|  hi |\n" }
  })
}

test "a wrong option exits with 2" with scenarios {
  with_tool(() => {
    expect run_command("frames --é") == CommandResult {
      exit_code: 2,
      stderr: "marquee: unknown option \"--U+00E9\" (see --help)\n",
    }
  })
}

test "a missing file exits with 2" with scenarios {
  with_tool(() => {
    expect run_command("frames x")
      == CommandResult { exit_code: 2, stderr: "marquee: \"x\": no such file or folder\n" }
    expect run_command("play a.anim Û.term") == CommandResult {
      exit_code: 2,
      stderr: "marquee: \"U+00DB.term\": no such file or folder\n",
    }
  })
}

test "any script's saved stream shows its frames in an emulator, on time unless they're flagged" (
  seed: u64,
  margin: Margin,
  is_paced: Bool,
) with scenarios {
  trial = Trial(seed, margin)
  trial.run(() => {
    pacing = if is_paced { " --pace" } else { "" }
    result = run_command("compile a.anim a.term -o out --verbose --drop-colors{pacing}")
    if trial.shots.is_empty() {
      expect result.exit_code == 1 and result.stderr.contains("has to be placed before it can move")
      expect read_file_bytes("out") is none
      return
    }

    sent = read_file_bytes("out") else panic("it's saved")
    listed = listed_frames(result.stderr)
    expect result.exit_code == 0 and listed.size == trial.shots.size

    var viewer = trial.viewer(), at = 0
    for index, (size, is_flagged) in listed {
      expect is_flagged == (size > trial.budget())
      end = at + if is_paced { max(size, trial.budget()) } else { size }
      for part in [sent[at..at + size], sent[at + size..end]] {
        viewer.receive(part)
        expect viewer.shows(trial.screen_at(index))
      }

      at = end
    }

    trial.expect_ending(viewer, sent[at..])
  })
}

// Gives the next command's tty these settings. A scene has no Conn for it, so a pipe stands in.
fn set_tty(modes: TerminalModes) {
  :ok(stand_in, _) = Exec.pipe() else panic("a fake has pipes to spare")
  Exec.standard_stream.answer_next(:ok(stand_in.id()))
  Exec.modes.answer_next(:ok(modes))
}

// Plays a.anim on an ordinary tty, over a line so fast that each frame arrives as it falls due.
// Returns the process, and what the terminal gets for each frame, and then after the last.
fn play_through_tty(frame_count: Int, frames_per_second: Int = 10) -> (HostProcess, List<Text>) {
  sim.set_max_delay(0ms)
  set_tty(TerminalModes {})
  start = Clock.monotonic()
  playing = start_command("play a.anim a.term --drop-colors --baud 1000000000", has_terminal: true)
  var arrivals = List<Text>(), seen = 0
  for index in 0..=frame_count {
    _ = tasks.sleep(start + 500ms * (2 * index + 1) / frames_per_second - Clock.monotonic())
    written = playing.stdout()
    arrivals.push(written[seen..].replace("\n", "\r\n"))
    seen = written.size
  }

  (playing, arrivals)
}

test "on an ordinary tty, any terminal shows each of any script's frames, or is sent none" (
  seed: u64,
  margin: Margin,
) with scenarios {
  var trial = Trial.accepted(seed, margin) else return

  // It has some of the commands, and its line feed is cheap enough to be tempting.
  edit rng = trial.rng
  edit lengths = trial.machine.lengths
  richness = 2 + rng.below(8)
  lengths.retain((command, _) => command.starts_with("color") or rng.below(10) < richness)
  if rng.below(2) == 0 { lengths[`carriage_return \r`] = 1 }
  lengths[`linefeed \n`] = 1 + rng.below(2)

  var without_linefeed = copy trial.machine
  without_linefeed.lengths.swap_remove(`linefeed \n`)
  trial.run(() => {
    write_file("without.term", without_linefeed.file())
    needs_linefeed = run_command("compile a.anim without.term --drop-colors").exit_code != 0
    compiled = run_command("compile a.anim a.term --drop-colors")

    (played, arrivals) = play_through_tty(trial.shots.size)
    if compiled.exit_code != 0 {
      expect played.exit_code() == 1
        and played.stdout() == ""
        and played.stderr() == compiled.stderr
    } else if needs_linefeed and played.exit_code() == 2 {
      expect played.stdout() == "" and played.stderr().contains("`stty -opost`")
    } else {
      expect played.exit_code() == 0
      var viewer = trial.viewer()
      for index, arrived in arrivals {
        viewer.receive(arrived)
        expect viewer.shows(trial.screen_at(min(index, trial.shots.size - 1)))
      }
    }
  })
}

const bundled_terminals = embed "../terminals/"
const bundled_examples = embed "../examples/"

test "on an ordinary tty, each bundled terminal shows every frame of each example" with scenarios {
  terminal_text = bundled_terminals[each(0..bundled_terminals.size)].1.utf8_lossy()
  text = bundled_examples[each(0..bundled_examples.size)].1.utf8_lossy()
  described = description.parse(terminal_text)
  var banner = script.parse(text)
  palette.keep_colors(edit banner, color => described.has_color(color))
  var frames = Animation(banner), pictures = List<Frame>()
  while frames.next() is some(picture) { pictures.push(picture.padded(80, 24)) }

  with_tool(() => {
    write_inputs(text, terminal_text)
    (played, arrivals) = play_through_tty(pictures.size, banner.frames_per_second)
    expect played.exit_code() == 0

    var shown = Screen(described)
    for index, arrived in arrivals {
      shown = shown.played(described, arrived) else panic("it's sent only declared commands")
      expect shown.shows(pictures[min(index, pictures.size - 1)])
    }

    expect shown.cursor == screen.cursor_at(min(banner.height, 23), 0)
  })
}

// Plays two letters on a slant, on a terminal that has these commands, through such a tty.
fn play_slant(commands_declared: Str, modes: TerminalModes, options: Str = "") -> CommandResult {
  write_script("size 2 2; sprite s; |a; | b; place s 1 1")
  lines = "size 12 12; baud 9600; margin stay; clear \\x1a; {commands_declared}"
  write_terminal(lines)
  set_tty(modes)
  run_command("play a.anim a.term {options}", has_terminal: true)
}

test "play leaves it to the tty to add the \\r before each \\n" with scenarios {
  lines = each(`carriage_return \r; linefeed \n`, `carriage_return \r; newline \n`, `newline \r\n`)
  with_tool(() => {
    expect play_slant(lines, TerminalModes {}) == CommandResult { stdout: "\u{1a}a\n b\n" }
  })
}

test "play sends the usual stream to a pipe, or to a tty that doesn't change \\n" with scenarios {
  var modes = TerminalModes {}
  modes.set([each(:opost, :onlcr)], false)
  with_tool(() => {
    expect play_slant(`carriage_return \r; linefeed \n`, modes).stdout == "\u{1a}a\nb\r\n"
    expect run_command("play a.anim a.term") == CommandResult { stdout: "\u{1a}a\nb\r\n" }
  })
}

test "a one-byte field is used on an ordinary tty only if it's needed and isn't \\n"
    with scenarios {
  goto = `goto \x10{row-1:byte}{column-1:byte}`
  with_tool(() => {
    expect play_slant("{goto}; newline \\eEEEE", TerminalModes {}).stdout
      == "\u{1a}a\u{1b}EEEE b\u{1b}EEEE"
    expect play_slant(goto, TerminalModes {}).stdout == "\u{1a}a\u{10}\u{1}\u{1}b\u{10}\u{2}\u{0}"
  })
}

test "play sends nothing to a terminal that can't do without a bare \\n" with scenarios {
  lines = each(
    `newline \n`,
    `carriage_return \r length 3; linefeed \n; fill \0`,
    `goto \x10{row+8:byte}{column+31:byte}`,
    `newline \eE; color default \e\n`,
    `newline \eE length 3; fill \n`,
  )

  stderr =
    `marquee: this tty turns \n into \r\n, which would garble the banner (try ` + "`stty -opost`)\n"
  with_tool(() => {
    expect play_slant(lines, TerminalModes {}, each("", "--keep-time"))
      == CommandResult { exit_code: 2, stderr }
  })
}

test "the \\r that a tty adds takes its time on the line" with scenarios {
  with_tool(() => {
    sim.set_max_delay(0ms)
    start = Clock.monotonic()
    _ = play_slant(`newline \r\n`, TerminalModes {}, "--baud 10 {each("", "--keep-time")}")
    expect 6s <= Clock.monotonic() - start < 6050ms
  })
}

// A thorough run damages these files, so they have every part of both formats.
const busy_script = """
  size 8 3  # a comment
  fps 5
  sprite a red
    | é█
    |a b c d
  place a 1 1
  repeat 2
    move a by 1 1 over 2
    wait 2
    color a default
  end
  move a to -1 0
  hold 1
  hide a
  """

const busy_terminal = [
  `size 8 3`,
  `baud 300`,
  `margin wrap`,
  `charset utf8`,
  `goto \e={row+31:byte}{column+31:byte}`,
  `right \e[{count-1}C`,
  `left \b`,
  `linefeed \n`,
  `clear \x1a length 3`,
  `fill \0`,
  `insert_chars \eI`,
  `repeat \e[{count}b`,
  `color default \e0`,
  `color red \e1`,
]

test "every part of both formats works together" with scenarios {
  files = [("a.anim", busy_script), ("a.term", busy_terminal.join("\n")[..])]
  scenarios.run(main, autostart: false, files: files.map(x => (x.0, x.1.bytes)), () => {
    result = run_command("compile a.anim a.term --pace")
    expect result.exit_code == 0 and result.stderr.contains("6 frames in ")

    timed = run_command("compile a.anim a.term --pace --keep-time")
    expect timed.exit_code == 0 and timed.stderr.contains(" of 6 frames, and ends ")
  })
}
