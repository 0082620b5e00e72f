// Keeps a tty from echoing what's typed, which would land in the banner or inside a command.
import exec { TerminalFlag }
import net
import unix

// `echoes` are the kinds of echo that were on when it was found.
pub type Tty { line: net.ConnId, echoes: List<TerminalFlag> }

// Returns none unless standard output is a tty.
pub fn Tty.find() -> Tty? {
  if not Terminal.is_terminal(:output) { return none }
  :ok(line) = Exec.standard_stream(:output) else return none
  :ok(modes) = Exec.modes(line) else return none
  Tty { line, echoes: [TerminalFlag.echo, :echonl].filter(flag => modes.has(flag)) }
}

pub fn Tty.hide_typing(self) { @set_echoes(false) }
pub fn Tty.restore(self) { @set_echoes(true) }

fn Tty.set_echoes(self, are_on: Bool) {
  // A background job gets no keys, and would be stopped if it changed a setting.
  if not (Exec.foreground(@line) is :ok(group) and group == Process.identity().process_group) {
    return
  }

  // These only fail if the tty has hung up, and the next write reports that.
  :ok(found) = Exec.modes(@line) else return
  var modes = copy found
  modes.set(@echoes, are_on)
  _ = Exec.set_modes(@line, modes)
}
