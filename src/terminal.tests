import ./description

const sample = """
  size 80 24
  baud 300
  margin stay
  left \\b
  left \\e[\{count}D
  clear \\x1a length 4
  fill \\0
  """

fn spelled(op: Op) -> Text {
  described = description.parse(sample)
  bytes = described.spell([op])
  expect described.cost(op) == bytes.size
  bytes.utf8_lossy()
}

test spelled {
  Op.print('x')     => "x"
  counted(:left, 3) => "\u{8}\u{8}\u{8}"
  counted(:left, 5) => "\u{1b}[5D"
  plain(:clear)     => "\u{1a}\u{0}\u{0}\u{0}"
}

test "what a terminal doesn't declare has no cost, and can't be read" {
  described = description.parse(sample)
  expect described.cost(each(plain(:home), colored(:red), Op.print('é'))) is none
  expect described.read(each("\u{1b}[H", "\n", "é")) is none
}

test "bytes are read as text or as commands" {
  described = description.parse("{sample}\ncharset utf8")
  expect described.read("éa") == (:print('é'), 2)
  expect described.read("\u{1b}[12Da") == (counted(:left, 12), 5)
}
