// --name, in every command.
import random
import shlex
import system
import server/scenarios { CommandResult, run_command }
import ../main { strip, with_tool, write_script, write_terminal, write_inputs }
import ../script_model
import ../terminal { Charset, Margin }
import ./trial { Trial }

fn run_with_name(command: Str, name: Str) -> CommandResult {
  run_command("{command} --name {shlex.join([name])}")
}

// Returns what `frames` prints for a script and a name.
fn frames_for(name: Str, lines: Str) -> Text {
  write_script(lines)
  result = run_with_name("frames a.anim", name)
  expect result.exit_code == 0 and result.stderr == ""
  result.stdout
}

const hi_name = `size 10 1; sprite s;   |Hi {name}!; place s 1 1`

test "--name fills in a row, which is otherwise shown as it's written" with scenarios {
  with_tool(() => {
    expect frames_for("Ada", hi_name) == "frame 1\n|Hi Ada!   |\n"
    expect run_command("frames a.anim") == CommandResult { stdout: "frame 1\n|Hi \{name}!|\n" }
  })
}

test "a name is only text, and so is every other use of braces" with scenarios {
  lines = `size 24 3; sprite {name}; |{name}+{name}.; |{Name} {user} {nam; |{{name}}; `
    + `place {name} 1 1`
  with_tool(() => {
    expect frames_for(`# |{name}`, lines).lines() == [
      "frame 1",
      `|# |{name}+# |{name}.    |`,
      `|{Name} {user} {nam      |`,
      `|{# |{name}}             |`,
    ]

    expect frames_for("name", `size 6 1; sprite s; |{{name}}; place s 1 1`)
      == "frame 1\n|\{name}|\n"
  })
}

test "the see-through spaces are those at the ends of a row once the name is in it" with scenarios {
  lines = `size 6 3; sprite dots; |......; |......; |......; `
    + `sprite s; |{name} hi; |{name}; |a {name} b; place dots 1 1; place s 1 1`
  with_tool(() => {
    expect frames_for("", lines) == "frame 1\n|.hi...|\n|......|\n|a  b..|\n"
    expect frames_for(" x ", lines) == "frame 1\n|.x  hi|\n|.x....|\n|a  x  |\n"
  })
}

test "a row with a name is cut off at the banner's edges" with scenarios {
  lines = `size 8 1; sprite s; |<{name}>; place s 1 1; wait 1; move s by -4 0`
  with_tool(() => {
    expect frames_for("José María", lines) == "frame 1\n|<José Ma|\nframe 2\n|é María>|\n"
  })
}

test "a name may look like an option" with scenarios {
  name = each("-h", "--help", "--", "-", "--name", "-o x")
  with_tool(() => {
    expect frames_for(name, hi_name) == "frame 1\n|{"Hi {name}!".pad_end(10)}|\n"
    write_terminal(strip)
    expect run_with_name("{each("compile", "play")} a.anim a.term", name).stdout
      == "\u{1a}Hi {name}!\r"
  })
}

test "compile sends the name, and counts it in the report" with scenarios {
  with_tool(() => {
    write_inputs(hi_name, strip)
    result = run_with_name("compile a.anim a.term", "Bo")
    expect result.exit_code == 0 and result.stdout == "\u{1a}Hi Bo!\r"
    expect result.stderr.starts_with("frame 1: 7 bytes, too heavy by 4\n")
    expect run_command("{each("compile", "play")} a.anim a.term").stdout == "\u{1a}Hi \{name}!\r"
  })
}

test "--keep-time skips the frames that the name leaves no time for" with scenarios {
  with_tool(() => {
    write_script(
      `size 10 1; sprite s; |Hi {name}; sprite dot; |.; `
        + `place s 1 1; wait 1; place dot 7 1; wait 1; hide dot; wait 1`
    )
    write_terminal(strip)
    expect run_with_name("play a.anim a.term --keep-time", "Ada")
      == CommandResult { stdout: "\u{1a}Hi Ada\r" }
    expect run_with_name("play a.anim a.term --keep-time", "A").stdout.contains(".")
  })
}

test "a name's ?s are cut off like the rest of it" with scenarios {
  command = "{each("compile", "play")} a.anim a.term"
  with_tool(() => {
    write_inputs(hi_name, strip)
    expect run_with_name(command, "José").stdout == "\u{1a}Hi Jos?!\r"
    expect run_with_name(command, "Ana María").stdout == "\u{1a}Hi Ana Mar\r"
  })
}

const wide_hi_name = `size 11 1; sprite s; |Hi {name}!; place s 1 1`

test "a name has a ? for each character that the terminal can't show" with scenarios {
  with_tool(() => {
    write_inputs(wide_hi_name, strip)
    on_ascii = run_with_name("compile a.anim a.term", "José李")
    expect on_ascii.exit_code == 0 and on_ascii.stdout == "\u{1a}Hi Jos??!\r"
    expect on_ascii.stderr.starts_with("frame 1: 10 bytes")
    expect run_with_name("play a.anim a.term --keep-time", "O’Brien")
      == CommandResult { stdout: "\u{1a}Hi O?Brien!\r" }

    write_terminal("{strip}; charset utf8")
    on_utf8 = run_with_name("compile a.anim a.term", "José李")
    expect on_utf8.exit_code == 0 and on_utf8.stdout == "\u{1a}Hi José?!\r"
    expect on_utf8.stderr.starts_with("frame 1: 11 bytes")
  })
}

test "frames shows a name as a UTF-8 terminal would" with scenarios {
  over_dots = `size 8 1; sprite dots; |........; sprite s; |{name}; place dots 1 1; place s 2 1`
  with_tool(() => {
    expect frames_for("é\u{1b}[2J\r", wide_hi_name) == "frame 1\n|Hi é?[2J?! |\n"
    expect frames_for("\te\u{301}😀\n ", over_dots) == "frame 1\n|.?e???..|\n"
  })
}

const commands = ["frames a.anim", "compile a.anim a.term", "play a.anim a.term"]

test "a script's own characters are still refused, in a row that has the name" with scenarios {
  with_tool(() => {
    write_inputs(`size 10 1; sprite s; |李 {name}; place s 1 1`, "{strip}; charset utf8")
    expect run_with_name(each(commands), "李") == CommandResult {
      exit_code: 1,
      stderr: "marquee: a.anim:3: the character U+674E doesn't fill one cell\n",
    }
  })
}

// What a name can be made of, and how each piece is shown. None runs into the next.
table NamePiece | bytes: [u8]        | on_utf8: Str | on_ascii: Str {
  letter        | "a"                | "a"          | "a"
  space         | " "                | " "          | " "
  tilde         | "~"                | "~"          | "~"
  accented      | "é"                | "é"          | "?"
  no_break      | "\u{a0}"           | "\u{a0}"     | "?"
  private_use   | "\u{e0b0}"         | "\u{e0b0}"   | "?"
  replacement   | "\u{fffd}"         | "\u{fffd}"   | "?"
  tab           | "\t"               | "?"          | "?"
  line_feed     | "\n"               | "?"          | "?"
  lone_return   | "\r"               | "?"          | "?"
  line_end      | "\r\n"             | "??"         | "??"
  escape        | "\u{1b}"           | "?"          | "?"
  delete        | "\u{7f}"           | "?"          | "?"
  high_control  | "\u{9b}"           | "?"          | "?"
  direction     | "\u{202e}"         | "?"          | "?"
  combining     | "\u{301}"          | "?"          | "?"
  wide          | "李😀"             | "??"         | "??"
  unassigned    | "\u{378}"          | "?"          | "?"
  like_bad_byte | "\u{10fee9}"       | "?"          | "?"
  latin1        | [0xe9]             | "?"          | "?"
  stray         | ['a', 0x80]        | "a?"         | "a?"
  cut_off       | [0xf0, 0x9f, 0x98] | "???"        | "???"
  surrogate     | [0xed, 0xa0, 0x80] | "???"        | "???"
  overlong      | [0xc0, 0xaf]       | "??"         | "??"
}

// Chooses each piece, both alone and beside text that it could turn into a command or a statement.
// Returns the name, and how a UTF-8 terminal shows it.
fn each_odd_name() -> (Text, Text) {
  piece = each(NamePiece.all)
  (before, after) = each(("", ""), ("Ada", ""), ("", "[2J"), ("Ada", "wait 5"))
  (system.decode_file_name(concat([before, piece.bytes, after])), "{before}{piece.on_utf8}{after}")
}

test "a name that art can't hold works as if it had been given with its ?s" with scenarios {
  (name, shown) = each_odd_name()
  with_tool(() => {
    write_inputs(hi_name, "{strip}; charset utf8")
    for command in commands {
      result = run_with_name(command, name)
      expect result.exit_code == 0 and result == run_with_name(command, shown)
    }
  })
}

test "a script that doesn't ask for the name is shown as it is, whatever the name" with scenarios {
  (name, _) = each_odd_name()
  with_tool(() => {
    write_inputs(`size 10 1; sprite s  # no {name} here; |hi; place s 1 1`, strip)
    expect run_with_name("compile a.anim a.term", name).stdout == "\u{1a}hi\r"
    for command in commands { expect run_with_name(command, name) == run_command(command) }
  })
}

type NamePieces = List<NamePiece> where it.size <= 4

test "any name gets the banner and the report of a script that has it written in, with its ?s" (
  pieces: NamePieces,
  charset: Charset,
) with scenarios {
  name = system.decode_file_name(pieces.flat_map(piece => copy piece.bytes))
  lines = `size 12 1; sprite s; |<{name}>; place s 1 1; wait 1; move s by -2 0 over 2`
  with_tool(() => {
    write_terminal("{strip}; charset {charset.name}")
    for command in commands[..] + ["compile a.anim a.term --keep-time --pace --verbose"] {
      is_utf8 = charset == :utf8 or command.starts_with("frames")
      shown = pieces.map(piece => if is_utf8 { piece.on_utf8 } else { piece.on_ascii }).join("")
      write_script(lines.replace(`{name}`, shown))
      expected = run_command(command)
      write_script(lines)
      expect expected.exit_code == 0 and run_with_name(command, name) == expected
    }
  })
}

test "any name is shown in its own row, a cell for each character, and with no control" (name: Text)
    with scenarios {
  if name.contains("\u{0}") { return }  // No argument can hold one.

  given = "<{name}{" ".repeat(9)}".char_list()[..10]
  with_tool(() => {
    printed = frames_for(
      system.decode_file_name(name),
      `size 10 2; sprite s; |<{name}; |second; place s 1 1`,
    )
    shown = printed.trim_prefix("frame 1\n|").trim_suffix("|\n|second    |\n").char_list()
    expect shown.size == given.size
    for at, char in shown {
      expect not char.is_unsafe_to_print()
      expect char == given[at] or (char == '?' and given[at] is not ' '..='~')
    }
  })
}

test "with a name, any script has the frames that the plain model gives" (seed: u64)
    with scenarios {
  var rng = random.new(seed)
  name = script_model.random_name(edit rng)
  (text, shots) = script_model.random_script_with_holds(edit rng, name)
  pictures = (shots else []).map(shot => shot.picture)
  sketches = List.filled_by(pictures.size, index => "frame {index + 1}\n{pictures[index].sketch()}")
  with_tool(() => {
    write_script(text)
    result = run_with_name("frames a.anim", name)
    expect result.exit_code == Int(shots is none) and result.stdout == sketches.join("")
  })
}

test "with any other options, a name gives just what a copy of the script for that viewer would" (
  seed: u64,
  margin: Margin,
) with scenarios {
  trial = Trial(seed, margin)
  var rng = copy trial.rng
  name = script_model.random_name(edit rng)
  for_play: List<Text> = ["--drop-colors", "--keep-time", "--baud 450"]
  for_compile = for_play + ["--pace", "--verbose"]
  trial.run(() => {
    for (verb, options) in [("compile", for_compile), ("play", for_play)] {
      var command = "{verb} a.anim a.term"
      for option in options {
        if rng.below(3) > 0 { command.add(" {option}") }
      }

      write_script(trial.text)
      result = run_with_name(command, name)
      write_script(trial.text.replace(`{name}`, name))
      expect result == run_command(command)
    }
  })
}
