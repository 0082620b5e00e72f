// Lets work finish tidily after Ctrl-C or SIGTERM, and then ends the program by that signal.
import io
import sockets { SignalQueue }
import tasks
import unix { SignalKind }

// A parent may pass on a Ctrl-C that has already arrived. This is long enough for the work to
// finish before that stops it, unless its output is stalled.
const last_chance = 50ms

// A signal cancels the work, which can then take as long as it needs. A second Ctrl-C stops it.
pub fn allow(work: fn() fails io.Error) {
  (failure, signal) = sockets.receive_signals(heeded([:int, :term]), signals => {
    (failed, first) = tasks.race(() => failure_of(work), () => watch(signals))
    (failed, first else signals.next(wait: 0s))
  })

  if signal is some(kind) { Signals.exit_with_signal(kind) }
  if failure is some(error) {
    // Ctrl-C also ends the rest of a pipeline, so a closed pipe isn't worth a message.
    if signal is some(kind) { end_by(kind) }
    fail error
  }
}

fn failure_of(work: fn() fails io.Error) -> io.Error? {
  work() catch error { return error }
  none
}

// Runs until the work is over, and returns the signal that interrupted it.
fn watch(signals: SignalQueue) -> SignalKind? {
  first = try signals.next()
  tasks.cancel_siblings()
  while signals.next() is some(signal) {
    if signal == :int and tasks.sleep(last_chance) is :woke { end_by(signal) }
  }

  first
}

// Leaves out those that were ignored at the start, as Ctrl-C is after a shell script's `&`.
fn heeded(signals: [SignalKind]) -> List<SignalKind> {
  :held(level, caught) = Signals.catch(signals, false, 0) else return signals
  if Signals.release(level, false) is some(signal) { end_by(signal) }
  caught
}

fn end_by(signal: SignalKind) -> never {
  Signals.exit_with_signal(signal)
  tasks.quit(signal.exit_code())
}
