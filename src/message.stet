// Spells messages in printable ASCII. They can quote anyone's file, and go to any kind of terminal,
// where even a byte of an ordinary letter could be taken for a command.

pub spec fn is_printable(text: [u8]) -> Bool {
  every byte in text { ' ' <= byte <= '~' }
}

pub spec fn is_printable_lines(text: [u8]) -> Bool {
  every byte in text { ' ' <= byte <= '~' or byte == '\n' }
}

// Gives a character beyond ASCII as U+00DB, a control as \x1b, and a byte of bad UTF-8 as \x{e9}.
pub fn printable(bytes: [u8]) -> Text {
  claim is_printable(result)

  var text = "", at = 0
  while at < bytes.size {
    (spelling, size) = match bytes.decode_char(at) {
      some((char, size)) if size > 1 => (code(char), size)
      some(_) if bytes[at] is ' '..='~' => ("{Char(bytes[at])}", 1)
      some(_) => ("\\x{bytes[at].hex(2)}", 1)
      none => ("\\x\{{bytes[at].hex(2)}}", 1)
    }

    text.add(spelling)
    at += size
  }

  text
}

pub fn code(char: Char) -> Text { "U+{Int(char).hex(4).upper_ascii()}" }

// Returns a library's message, with the bytes beyond ASCII that it has escaped put back. It escapes
// backslashes too, so nothing that it quotes can pass for one of these.
pub fn unescaped(line: Str) -> List<u8> {
  var bytes = copy line.bytes
  for byte in u8(0x80)..=0xff {
    bytes = bytes.replace("\\x{byte.hex(2)}", [byte]).replace("\\x\{{byte.hex(2)}}", [byte])
  }

  bytes
}
