// Lets work finish tidily after Ctrl-C or SIGTERM, and then ends the program by that signal.
// Ctrl-\ ends it without that.
import io
import sockets { SignalQueue }
import tasks
import unix { SignalKind }
import ./player { Quitting }
import ./tty { Keyboard }

type Outcome = finished | cut_short | failed(io.Error)

// A signal cancels the work, which can then take as long as it needs. A second Ctrl-C stops it.
// The tty doesn't echo meanwhile. The work returns false if it stopped early.
pub fn allow(keyboard: Keyboard?, work: concurrent fn() -> Bool fails io.Error) {
  others = if keyboard is none { [] } else { other_signals() }
  (outcome, signal) = sockets.receive_signals(heeded([:int, :term]), signals => {
    keyboard?.hide_typing()
    (first, ended) = tasks.race(() => watch(signals, keyboard, others), () => outcome_of(work))
    keyboard?.restore()
    (ended, first else signals.next(wait: 0s))
  })

  match (outcome, signal) {
    (:finished, none) => {}
    (:finished | :cut_short, some(kind)) => Signals.exit_with_signal(kind)
    (:cut_short, none) => panic("only a signal cancels the work")
    (:failed(error), none) => fail error
    // Ctrl-C also ends the rest of a pipeline, so a closed pipe isn't worth a message.
    (:failed(_), some(kind)) => end_by(kind)
  }
}

// The program is to end by SIGQUIT, once main returns.
pub data Quit {}

// Ctrl-\ stops the work, unless it was ignored at the start. Left to itself, the runtime would
// print its stacks in either case. The work has to wait often, or compute on another thread.
pub fn allow_quit<E>(keyboard: Keyboard?, work: fn() fails E) {
  is_heeded = heeded([:quit]).has(:quit)
  sockets.receive_signals([:quit], signals => tasks.cancel_when(work, () => {
    while signals.next() is some(signal) {
      if not is_heeded { continue }

      Quitting.begin()
      tasks.cancel_siblings()

      // Quitting is only for stalled work, since it sometimes exits with 131 and not by the signal.
      if tasks.sleep(200ms) is :woke {
        keyboard?.restore()
        end_by(signal)
      }
    }
  })) catch failure {
    quit_if_asked()
    fail failure
  }

  quit_if_asked()
}

fn quit_if_asked() {
  if not Quitting.has_begun() { return }
  Signals.exit_with_signal(:quit)
  fail Quit {}
}

fn outcome_of(work: fn() -> Bool fails io.Error) -> Outcome {
  _ = tasks.sleep(0s)  // The watcher has to begin first.
  is_finished = work() catch error { return :failed(error) }
  if is_finished { :finished } else { :cut_short }
}

// Runs until the work is over, and returns the signal that interrupted it.
fn watch(signals: SignalQueue, keyboard: Keyboard?, others: [SignalKind]) -> SignalKind? {
  first = try next_signal(signals, keyboard, others)
  tasks.cancel_siblings()
  while next_signal(signals, keyboard, others) is some(signal) {
    if signal == :int {
      keyboard?.restore()
      abandon_work()
    }
  }

  first
}

fn next_signal(signals: SignalQueue, keyboard: Keyboard?, others: [SignalKind]) -> SignalKind? {
  found = keyboard else return signals.next()
  tasks.race(() => pass_on(others, found), () => signals.next()).1
}

// Restores the tty before a signal suspends or ends the program, and hides typing again after `fg`.
fn pass_on(others: [SignalKind], keyboard: Keyboard) {
  while sockets.receive_signals(others, signals => signals.next()) is some(signal) {
    if signal != :cont {
      keyboard.restore()
      if signal == :hup { end_by(signal) }  // The runtime drops a repeated hangup.

      // Nothing catches it here, so it has its usual effect during the sleep.
      if raise(signal) { _ = tasks.sleep(100ms) }
    }

    keyboard.hide_typing()
  }
}

// Returns those to pass on. One that would do nothing is left out, or echo would come on for it.
fn other_signals() -> List<SignalKind> {
  heeded([:hup, :xcpu]) + if can_be_suspended() { [SignalKind.tstp, :cont] } else { [:cont] }
}

// Ctrl-Z does nothing to a session's first process, since no shell could resume it. The runtime
// doesn't say whether it's ignored, but Linux does.
fn can_be_suspended() -> Bool {
  if Process.identity().session == Process.pid() { return false }

  status = io.read_text("/proc/self/status") catch _ { return true }
  mask = status.cut_text("\nSigIgn:").1?.words().first() else return true
  ignored = mask.last_bytes(8).parse_digits(16) else return true
  (ignored >> (SignalKind.tstp.number - 1)) & 1 == 0
}

// Leaves out those that were ignored at the start, as Ctrl-C is after a shell script's `&`.
fn heeded(signals: [SignalKind]) -> List<SignalKind> {
  :held(level, caught) = Signals.catch(signals, false, 0) else return signals
  if Signals.release(level, false) is some(signal) { end_by(signal) }
  caught
}

// A quit would wait for stalled output, and then complain of it. But the runtime ends a program
// quietly at a repeated Ctrl-C. That takes 200ms, in which work that isn't stalled can still
// finish, as it should if a parent has only passed the first Ctrl-C on.
fn abandon_work() -> never {
  _ = sockets.until_signal([:int], forever, () => tasks.uncanceled(forever, () => {
    while raise(:int) and tasks.sleep(10ms) is :woke {}
  }))

  end_by(:int)
}

// Returns false if it can't, as when this is a container's first process.
fn raise(signal: SignalKind) -> Bool {
  pid = Process.pid()
  pid > 1 and ProcessControl.signal(pid, signal) is :done
}

fn end_by(signal: SignalKind) -> never {
  Signals.exit_with_signal(signal)
  tasks.quit(signal.exit_code())
}
