// Runs the whole command on a simulated machine, which end_to_end/ does a topic at a time.
import server/scenarios { run_command, write_file }

pub const hello = "size 4 1; sprite hi;   |hi; place hi 1 1; wait 1; place hi 2 1"
pub const tiny = `size 4 2; baud 1200; margin stay; clear \eZ; newline \n`

// A terminal of one row, whose line carries three bytes a frame.
pub const strip = `size 12 1; baud 300; margin stay; clear \x1a; carriage_return \r; fill \0`

// A terminal can have these added.
pub const red_commands = `color default \e0; color red \e1`

pub const xterm: [u8] = embed "../terminals/xterm.term"

// Runs a test's commands on a machine where a.anim is `hello` and a.term is `tiny`.
pub fn with_tool(scene: fn()) {
  (script_text, terminal_text) = (in_lines(hello), in_lines(tiny))
  files = [("a.anim", script_text.bytes), ("a.term", terminal_text.bytes)]
  scenarios.run(main, autostart: false, files: files, scene)
}

// These replace a.anim and a.term. A test may write "; " between a file's lines.
pub fn write_script(lines: Str) { write_file("a.anim", in_lines(lines)) }
pub fn write_terminal(lines: Str) { write_file("a.term", in_lines(lines)) }

pub fn write_inputs(script_lines: Str, terminal_lines: Str) {
  write_script(script_lines)
  write_terminal(terminal_lines)
}

fn in_lines(lines: Str) -> Text { lines.replace("; ", "\n") }

// A thorough run damages these files, so they have every part of both formats.
const busy_script = """
  size 8 3  # a comment
  fps 5
  sprite a red
    | é█
    |a b c d
  place a 1 1
  repeat 2
    move a by 1 1 over 2
    wait 2
    color a default
  end
  move a to -1 0
  hold 1
  hide a
  """

const busy_terminal = [
  `size 8 3`,
  `baud 300`,
  `margin wrap`,
  `charset utf8`,
  `goto \e={row+31:byte}{column+31:byte}`,
  `right \e[{count-1}C`,
  `left \b`,
  `linefeed \n`,
  `clear \x1a length 3`,
  `fill \0`,
  `insert_chars \eI`,
  `repeat \e[{count}b`,
  `color default \e0`,
  `color red \e1`,
]

test "every part of both formats works together" with scenarios {
  files = [("a.anim", busy_script), ("a.term", busy_terminal.join("\n")[..])]
  scenarios.run(main, autostart: false, files: files.map(x => (x.0, x.1.bytes)), () => {
    result = run_command("compile a.anim a.term --pace")
    expect result.exit_code == 0 and result.stderr.contains("6 frames in ")

    timed = run_command("compile a.anim a.term --pace --keep-time")
    expect timed.exit_code == 0 and timed.stderr.contains(" of 6 frames, and ends ")
  })
}
