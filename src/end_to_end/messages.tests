// What's said on standard error when something is wrong.
import shlex
import system
import server/scenarios { CommandResult, run_command, write_file }
import ../main { strip, with_tool, write_script, write_inputs }

test "a wrong option exits with 2" with scenarios {
  with_tool(() => {
    expect run_command("frames --é") == CommandResult {
      exit_code: 2,
      stderr: "marquee: unknown option \"--U+00E9\" (see --help)\n",
    }
  })
}

test "a missing file exits with 2" with scenarios {
  with_tool(() => {
    expect run_command("frames x")
      == CommandResult { exit_code: 2, stderr: "marquee: \"x\": no such file or folder\n" }
    expect run_command("play a.anim Û.term") == CommandResult {
      exit_code: 2,
      stderr: "marquee: \"U+00DB.term\": no such file or folder\n",
    }
  })
}

test "a mistake is reported with its file and line, and can't reach the terminal raw"
    with scenarios {
  with_tool(() => {
    write_script("size 1 1; \u{1b}c")
    expect run_command("frames a.anim")
      == CommandResult { exit_code: 1, stderr: "marquee: a.anim:2: `\\x1bc` isn't a statement\n" }
  })
}

test "a refusal gives a character beyond ASCII by its code" with scenarios {
  with_tool(() => {
    write_inputs("size 5 1; Û2J", strip)
    expect run_command("play a.anim a.term")
      == CommandResult { exit_code: 1, stderr: "marquee: a.anim:2: `U+00DB2J` isn't a statement\n" }

    write_script(`size 11 1; sprite s; |Ú {name}; place s 1 1`)
    expect run_command("compile a.anim a.term --name Ada") == CommandResult {
      exit_code: 1,
      stderr: "marquee: can't show frame 1: the terminal only shows ASCII, and not `U+00DA`\n",
    }
  })
}

// Has a message quote the word, from each place that one can come from.
fn messages_about(word: Str) -> List<Text> {
  write_file("word.anim", word)
  write_file("color.anim", "sprite a {word}")
  write_file("word.term", word)
  argument = system.decode_file_name(word)  // That's how a scene takes an argument's bytes.
  write_file(argument, "jump")
  command_lines: List<List<Text>> = [
    ["frames", "word.anim"],
    ["frames", "color.anim"],
    ["play", "a.anim", "word.term"],
    ["frames", argument],
    ["frames", "{argument}.anim"],
    ["compile", "a.anim", "a.term", "-o", "no/{argument}"],
    ["frames", "--{argument}"],
    [argument],
  ]

  command_lines.map(words => run_command(shlex.join(words)).stderr)
}

fn expect_printable_messages(char: Char) {
  for text in messages_about("x{char}x") {
    expect text.strip_suffix("\n") is some(line) and line.bytes.all(byte => byte is ' '..='~')
    if Int(char) > 0x7f { expect text.contains("xU+{Int(char).hex(4).upper_ascii()}x") }
  }
}

test "every message is a line of printable ASCII, with the code of any character beyond it" (
  char: Char,
) with scenarios {
  if char is '\u{0}' | '/' { return }  // No file's name can hold one.

  with_tool(() => expect_printable_messages(char))
}

test "that goes for the characters that the libraries escape in their own way" with scenarios {
  char: Char = each('\t', '\n', '\u{1b}', '\u{7f}', '\u{9b}', '\u{202e}', '\u{10fee9}', '\\')
  with_tool(() => expect_printable_messages(char))
}
