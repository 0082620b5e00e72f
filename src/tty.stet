// Finds what a tty does to a stream, and keeps it from echoing what's typed, which would land in
// the banner or inside a command.
import exec { TerminalFlag, TerminalModes }
import net
import unix
import ./newlines { Newlines }

// Line editing goes off with the echo. Otherwise the runtime would take what's typed ahead for a
// password, and throw it away when the echo came back on.
const typing_flags = [TerminalFlag.echo, :icanon]

// Standard output's tty, with the settings that it had when it was found.
pub type Tty { line: net.ConnId, modes: TerminalModes }

// Returns none unless standard output is a tty.
pub fn Tty.find() -> Tty? {
  if not Terminal.is_terminal(:output) { return none }
  :ok(line) = Exec.standard_stream(:output) else return none
  :ok(modes) = Exec.modes(line) else return none
  Tty { line, modes }
}

pub fn Tty.newlines(self) -> Newlines {
  if @modes.has(:opost) and @modes.has(:onlcr) { :get_returns } else { :unchanged }
}

// `flags` are the typing flags that were on when the tty was found.
pub type Keyboard { line: net.ConnId, flags: List<TerminalFlag> }

// Returns none unless the tty echoes, and its settings are ours to change.
pub fn Tty.keyboard(self) -> Keyboard? {
  if not @modes.has(:echo) or not is_login_job() { return none }
  Keyboard { line: @line, flags: typing_flags.filter(flag => @modes.has(flag)) }
}

// A shell takes the tty back as soon as the process that it started ends or stops. If that's a
// script, the settings couldn't be restored in time. Leading a job isn't enough, since a script
// that has `set -m` starts jobs too. So this has to be the login shell's job, or take its place.
fn is_login_job() -> Bool {
  (pid, identity) = (Process.pid(), Process.identity())
  identity.process_group == pid and [pid, identity.parent].has(identity.session)
}

pub fn Keyboard.hide_typing(self) { @set_flags(false) }
pub fn Keyboard.restore(self) { @set_flags(true) }

fn Keyboard.set_flags(self, are_on: Bool) {
  // A background job gets no keys, and would be stopped if it changed a setting.
  if not (Exec.foreground(@line) is :ok(group) and group == Process.identity().process_group) {
    return
  }

  // These only fail if the tty has hung up, and the next write reports that.
  :ok(found) = Exec.modes(@line) else return
  var modes = copy found
  modes.set(@flags, are_on)
  _ = Exec.set_modes(@line, modes)
}
