import ./description

const sample = """
  size 80 24
  baud 300
  margin stay
  left \\b
  left \\e[\{count}D
  clear \\x1a length 4
  fill \\0
  """

fn spelled(op: Op) -> Text {
  described = description.parse(sample)
  bytes = described.spell([op])
  expect described.cost(op) == bytes.size
  bytes.utf8_lossy()
}

test spelled {
  Op.print('x')     => "x"
  counted(:left, 3) => "\u{8}\u{8}\u{8}"
  counted(:left, 5) => "\u{1b}[5D"
  plain(:clear)     => "\u{1a}\u{0}\u{0}\u{0}"
}

test "what a terminal doesn't declare has no cost, and can't be read" {
  described = description.parse(sample)
  expect described.cost(each(plain(:home), colored(:red), Op.print('é'))) is none
  expect described.read(each("\u{1b}[H", "\n", "é")) is none
}

test "bytes are read as text or as commands" {
  described = description.parse("{sample}\ncharset utf8")
  expect described.read("éa") == (:print('é'), 2)
  expect described.read("\u{1b}[12Da") == (counted(:left, 12), 5)
}

test "a slow command is read only with all of its padding" {
  described = description.parse(sample)
  expect described.read("\u{1a}\u{0}\u{0}\u{0}\u{0}") == (plain(:clear), 4)
  expect described.read(
    each("\u{1a}", "\u{1a}\u{0}\u{0}", "\u{1a}abc", "\u{1a}\u{0}\u{0}\u{8}\u{0}")
  ) is none
}

test "a slow command is padded each time it's sent, by what its fields leave over" {
  described = description.parse("{sample}\nup \\x0b length 2\nright \\e\{count}C length 4")
  expect described.spell([counted(:up, 2)]) == "\u{b}\u{0}\u{b}\u{0}".bytes
  expect described.read("\u{1b}9C\u{0}x") == (counted(:right, 9), 4)
  expect described.read("\u{1b}10Cx") == (counted(:right, 10), 4)
  expect described.read("\u{1b}9Cx") is none
}

// The parser refuses such a pair, but the model doesn't rely on that.
test "a command isn't read while the bytes could still become another" {
  long = description.parse("{sample}\nhome \\eHH")
  short = description.parse("{sample}\nerase_all \\eH")
  both = Terminal { ..long, forms: long.forms + short.forms }
  expect both.read("\u{1b}H") is none
  expect both.read("\u{1b}HH") == (plain(:home), 3)
  expect both.read("\u{1b}Hx") == (plain(:erase_all), 2)
}

// There are few of these, so that two spellings often look alike.
table Part | text: Str {
  digit    | "1"
  letter   | "A"
  fill     | `\0`
  decimal  | `{count}`
  byte     | `{count-1:byte}`
  as_digit | `{count+47:byte}`
}

type Parts = List<Part> where it.size <= 3
type Distance = Int where 1 <= it <= 20
type Length = Int where 1 <= it <= 6

test "commands that the parser accepts are never mistaken for one another" (
  first: Parts,
  second: Parts,
  length: Length,
  distance: Distance,
  rest: [u8],
) {
  (left, right) = (first.map(part => part.text).join(""), second.map(part => part.text).join(""))
  lines = "left \\e{left} length {length}\nright \\e{right}\nfill \\0"
  described = description.parse("size 20 1\nbaud 300\nmargin stay\n{lines}") catch _ { return }
  for form in described.forms[..2] {
    op = counted(form.action, if form.has_count { distance } else { 1 })
    bytes = described.spell([op])
    expect described.cost(op) == bytes.size
    expect described.read(concat([bytes, rest])) == (op, bytes.size)
  }
}
