// Lets work finish tidily after Ctrl-C or SIGTERM, and then ends the program by that signal.
import io
import sockets { SignalQueue }
import tasks
import unix { SignalKind }
import ./tty { Tty }

// These cancel the work.
const interrupts = [SignalKind.int, :term]

// These end the program at once, and are only caught so that the tty can be restored first.
const stops = [SignalKind.hup, :quit, :xcpu]

// A signal cancels the work, which can then take as long as it needs. A second Ctrl-C stops it.
// The tty doesn't echo meanwhile.
pub fn allow(work: concurrent fn() fails io.Error) {
  keyboard = Tty.find()
  caught = heeded(interrupts) + if keyboard is none { [] } else { heeded(stops) }
  (failure, signal) = sockets.receive_signals(caught, signals => {
    keyboard?.hide_typing()
    (first, failed) = tasks.race(() => watch(signals, keyboard), () => failure_of(work))
    keyboard?.restore()
    (failed, first else signals.next(wait: 0s))
  })

  if failure is some(error) {
    // Ctrl-C also ends the rest of a pipeline, so a closed pipe isn't worth a message.
    if signal is some(kind) { end_by(kind) }
    fail error
  }

  if signal is some(kind) { Signals.exit_with_signal(kind) }
}

fn failure_of(work: fn() fails io.Error) -> io.Error? {
  work() catch error { return error }
  none
}

// Runs until the work is over, and returns the signal that interrupted it.
fn watch(signals: SignalQueue, keyboard: Tty?) -> SignalKind? {
  var first: SignalKind? = none
  while next_signal(signals, keyboard) is some(signal) {
    if first is none and interrupts.has(signal) {
      first = signal
      tasks.cancel_siblings()
    } else if signal != :term {
      keyboard?.restore()
      if signal == :int { abandon_work() }
      end_by(signal)
    }
  }

  first
}

fn next_signal(signals: SignalQueue, keyboard: Tty?) -> SignalKind? {
  found = keyboard else return signals.next()
  tasks.race(() => follow_job_control(found), () => signals.next()).1
}

// Gives the shell its echo back at Ctrl-Z, and turns it off again after `fg`.
fn follow_job_control(keyboard: Tty) {
  while sockets.receive_signals([:tstp, :cont], signals => signals.next()) is some(signal) {
    if signal == :tstp {
      keyboard.restore()

      // Nothing catches it here. The program stops during the sleep, unless Ctrl-Z is being
      // ignored.
      if raise(:tstp) { _ = tasks.sleep(100ms) }
    }

    keyboard.hide_typing()
  }
}

// Leaves out those that were ignored at the start, as Ctrl-C is after a shell script's `&`.
fn heeded(signals: [SignalKind]) -> List<SignalKind> {
  :held(level, caught) = Signals.catch(signals, false, 0) else return signals
  if Signals.release(level, false) is some(signal) { end_by(signal) }
  caught
}

// A quit would wait for stalled output, and then complain of it. But the runtime ends a program
// quietly at a repeated Ctrl-C. That takes 200ms, in which work that isn't stalled can still
// finish, as it should if a parent has only passed the first Ctrl-C on.
fn abandon_work() {
  _ = sockets.until_signal([:int], forever, () => tasks.uncanceled(forever, () => {
    while raise(:int) and tasks.sleep(10ms) is :woke {}
  }))
}

// Returns false if it can't, as when this is a container's first process.
fn raise(signal: SignalKind) -> Bool {
  pid = Process.pid()
  pid > 1 and ProcessControl.signal(pid, signal) is :done
}

fn end_by(signal: SignalKind) -> never {
  Signals.exit_with_signal(signal)
  tasks.quit(signal.exit_code())
}
