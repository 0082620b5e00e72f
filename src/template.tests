fn spelled(text: Str, arguments: Arguments) -> Text { parse(text).spell(arguments).utf8_lossy() }

test spelled {
  `\e[{row};{column}H`, Arguments { row: 0, column: 79 }               => "\u{1b}[1;80H"
  `\eY{row+31:byte}{column+31:byte}`, Arguments { row: 0, column: 33 } => "\u{1b}Y A"
  `\e{count-1}x`, Arguments { count: 10 }                              => "\u{1b}9x"
  `\r\n\b\0\\\{\x41`, Arguments {}                                     => "\r\n\u{8}\u{0}\\\{A"
}

test "a malformed template is refused" {
  expect parse(each(`\`, `\q`, `\x4`, `\xgg`)) fails Problem.bad_escape
  expect parse(each(`{row`, `{}`, `{line}x`, `{row+}x`, `{row+256}x`)) fails Problem.bad_field
  expect parse(each(`{row}`, `{row}1`, `{row}{column}H`)) fails Problem.endless_field
}

type Place = Int where 0 <= it < 200

test "a spelling has the expected length, and reads back" (row: Place, column: Place, rest: [u8]) {
  template = parse(each(`\e[{row};{column-1}H`, `\e={row+31:byte}{column:byte}`))
  arguments = Arguments { row, column }
  bytes = template.spell(arguments)
  expect template.length(arguments) == bytes.size
  expect template.read(concat([bytes, rest])) == (arguments, bytes.size)
}

test "other bytes aren't read as the command" {
  bytes = each("x", "\u{1b}[C", "\u{1b}[1D", "\u{1b}[01C", "\u{1b}[99999999999999999999C")
  expect parse(`\e[{count}C`).read(bytes) fails :different
}

test "a command that's cut off isn't read yet" {
  expect parse(`\e[{count}C`).read(each("", "\u{1b}", "\u{1b}[", "\u{1b}[1")) fails :cut_off
}

fn clash(a: Str, b: Str) -> Bool {
  answer = parse(a).clashes_with(parse(b))
  expect parse(b).clashes_with(parse(a)) == answer
  answer
}

test clash {
  `\e[H`, `\e[H\e[J`                  => true
  `\e[H`, `\e[J`                      => false
  `\e[D`, `\e[{count}D`               => false
  `\e[12D`, `\e[{count}D`             => true
  `\e[{count}A`, `\e[{row};{column}H` => false
  `\e[1;31m`, `\e[{row};{column}H`    => false
  `\e[1;31H`, `\e[{row};{column}H`    => true
  `\eA`, `\e{row:byte}`               => true
}
