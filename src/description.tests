// Returns what's wrong with a file that has these lines after its three settings.
fn complaint(lines: Str) -> Text {
  _ = parse("size 240 24\nbaud 300\nmargin stay\n{lines.replace("; ", "\n")}") catch mistake {
    return "{mistake.line else 0}: {mistake.message}"
  }

  "nothing"
}

test complaint {
  `left \b; left \e[{count}D; clear \x9b length 9; fill \0` => "nothing"
  `beep \x07`                            => "4: `beep` isn't a setting or a command"
  `baud 1200`                            => "4: `baud` was already given"
  `charset ebcdic`                       => "4: a charset is ascii or utf8"
  `home`                                 => "4: expected the command's bytes"
  `up \e{count}`                         => "4: a decimal field has to be followed by a byte that isn't a digit"
  `home ~H`                              => "4: a command has to begin with a control byte, or it would be shown as text"
  `up {count}A`                          => "4: a command has to begin with a control byte, or it would be shown as text"
  `margin soft`                          => "4: a margin is stay, wrap or deferred"
  `home \x9b; charset utf8`              => "4: a command has to begin with a control byte, or it would be shown as text"
  `home \e{row}H`                        => "4: `home` takes no fields"
  `goto \e{row};{row}H`                  => "4: `goto` takes \{row} and \{column}"
  `erase_chars \eX`                      => "4: `erase_chars` takes \{count}"
  `goto \e{row+31:byte}{column+31:byte}` => "4: this can't spell each column from 1 to 240"
  `up \e{count-2}A`                      => "4: this can't spell each count from 1 to 24"
  `fill \0\0`                            => "4: `fill` has to be one byte"
  `clear \x1a length 9`                  => "4: `length` needs a `fill` to pad with"
  `color red \eR`                        => "4: a terminal with colors needs `color default`"
}

test "commands that a terminal couldn't tell apart are refused" {
  expect complaint(`home \e[H; clear \e[H\e[J`)
    .starts_with("5: a terminal couldn't tell this from the command on line 4")
}

test "the settings are required" {
  expect parse("size 1 1\nbaud 300") fails missing("margin")
  expect parse("size 1 1\nmargin wrap") fails missing("baud")
  expect parse("baud 300\nmargin wrap") fails missing("size")
}

const bundled = embed "../terminals/"

test "the bundled terminals are valid" {
  for (_, text) in bundled { expect parse(text.utf8_lossy()).width == 80 }
}
