import system

test printable {
  "a `b` \\x"                        => "a `b` \\x"
  "Û2J 李😀"                         => "U+00DB2J U+674EU+1F600"
  "\t\n\u{1b}\u{7f}\u{9b}"           => `\x09\x0a\x1b\x7fU+009B`
  ['a', 0xe9, 0xe2, 0x80, 'b', 0xff] => `a\x{e9}\x{e2}\x{80}b\x{ff}`
}

test "a library's escapes give way to codes, and what only looks like one stays" {
  name = system.decode_file_name(concat(["\u{9b}\u{1b}\\xc3\\x9b", [u8(0xe9)]]))
  line: LogLine = "no {name}"
  expect printable(unescaped(line)) == `no "U+009B\x1b\x5cxc3\x5cx9b\x{e9}"`
}
