// Gets a stream through a tty that turns \n into \r\n. A stream is always what the terminal
// receives, so it's compiled to have no \n but in \r\n, and those \r are left for the tty to add.
import ./stream { Stream, Update }
import ./template
import ./terminal { Form, Terminal, plain }

// What happens to a \n on its way to the terminal.
pub type Newlines = unchanged | get_returns

// What the terminal receives if these bytes are written.
pub spec fn Newlines.received(self, written: [u8]) -> [u8] {
  match self {
    :unchanged => written
    :get_returns => written.flat_map(byte => if byte == '\n' { ['\r', '\n'] } else { [byte] })
  }
}

// Returns what to write for the terminal to receive these bytes, or none if nothing would do.
pub fn Newlines.written_for(self, bytes: [u8]) -> List<u8>? {
  claim if result is some(written) { @received(written) == bytes }

  if self == :unchanged { return copy bytes }

  var written = List<u8>(), at = 0
  while at < bytes.size {
    if bytes[at] == '\n' { return none }
    if bytes[at..].starts_with("\r\n") { at += 1 }
    written.push(bytes[at])
    at += 1
  }

  written
}

// A frame that's skipped counts too, as it does for any other refusal.
pub fn Newlines.can_carry(self, stream: Stream) -> Bool {
  if self == :unchanged { return true }

  @can_carry_frames(stream.updates)
    and (not stream.keeps_time() or @can_carry_frames(stream.unskipped()))
}

fn Newlines.can_carry_frames(self, updates: [Update]) -> Bool {
  updates.all(update => {
    @written_for(update.bytes) is not none and @written_for(update.ending) is not none
  })
}

// Returns the same terminal, but steers the search away from commands that the tty would change.
// That only proposes a stream, and `can_carry` decides.
pub fn Newlines.fit(self, described: Terminal) -> Terminal {
  claim identical(result, Terminal { ..described, forms_by_action: result.forms_by_action })
  claim if self == :unchanged { identical(result, described) }

  if self == :unchanged { return described }

  // A color has no substitute, and the search counts on having every one that's declared.
  var usable = described.forms.filter(
    form => form.action == :color or not form.template.can_have_bare_newline()
  )
  if described.read("\r") == (plain(:carriage_return), 1) {
    usable.extend(described.forms.filter_map(form => after_return(form)))
  }

  Terminal { ..described, forms_by_action: terminal.by_action(usable) }
}

// A carriage return and a line feed do just what a `newline` does.
fn after_return(form: Form) -> Form? {
  is_line_feed = form.action is :linefeed | :newline and form.template == bare_newline
  if not is_line_feed { return none }
  Form { ..form, action: :newline, template: return_and_newline, min_length: form.min_length + 1 }
}

const bare_newline = template.parse(`\n`)
const return_and_newline = template.parse(`\r\n`)
