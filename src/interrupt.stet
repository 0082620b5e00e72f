// Decides how a signal ends `play`. There are two ways, and both begin by canceling the work.
//
// - Ctrl-C and SIGTERM let it finish tidily. Under `finish_on_interrupt`, the player sends the rest
//   of its frame and an ending, and returns.
// - Ctrl-\ stops it where it is. Under `stop_on_quit`, the player's next `fail_if_quitting` fails
//   with Quit, which passes up to main.
//
// Either way, the program ends by that signal once main returns. `end_now` is for when it can't
// wait for that, as when output is stalled.
import io
import sockets { SignalQueue }
import tasks
import unix { SignalKind }
import ./tty { Keyboard }

// After Ctrl-\, work that hasn't stopped in this long is taken to be stalled.
const time_to_stop = 200ms

// A signal that the program sends itself has had its effect after this long.
const time_to_deliver = 100ms

// While work is being abandoned, the program sends itself a Ctrl-C this often.
const repeat_interval = 10ms

// Ctrl-\ has stopped the work.
pub data Quit {}

// A cancel doesn't say which signal it's for, so this remembers a Ctrl-\.
shared port Quitting = Latch { begin, has_begun }
default Quitting = Latch {}

type Latch { is_set: Bool = false }

fn Latch.begin(edit self) { @is_set = true }
fn Latch.has_begun(self) -> Bool { @is_set }

pub fn fail_if_quitting() {
  if Quitting.has_begun() { fail Quit {} }
}

// Runs the work, and fails with Quit if Ctrl-\ comes, unless that was ignored at the start. Left to
// itself, the runtime would print its stacks in either case. The work has to wait often, or compute
// on another thread.
pub fn stop_on_quit<E>(keyboard: Keyboard?, work: fn() fails E) {
  is_ignored = catch_briefly([:quit]).is_empty()
  sockets.receive_signals(
    [:quit],
    signals => tasks.cancel_when(work, () => watch_for_quit(signals, is_ignored, keyboard)),
  ) catch failure {
    fail_if_quitting()  // The cancel may have made the work fail in some other way.
    fail failure
  }

  fail_if_quitting()
}

fn watch_for_quit(signals: SignalQueue, is_ignored: Bool, keyboard: Keyboard?) {
  while signals.next() is some(signal) {
    if is_ignored { continue }

    Quitting.begin()
    tasks.cancel_siblings()

    // Only stalled work is ended from here, since that sometimes exits with 131 and not by the
    // signal.
    if tasks.sleep(time_to_stop) is :woke {
      keyboard?.restore()
      end_now(signal)
    }
  }
}

type Outcome = finished | cut_short | quit | failed(io.Error)

// Ctrl-C or SIGTERM cancels the work, which can then take as long as it needs. A second Ctrl-C
// stops it. The tty doesn't echo meanwhile. The work returns false if it stopped early.
pub fn finish_on_interrupt(
  keyboard: Keyboard?,
  work: concurrent fn() -> Bool fails io.Error | Quit,
) {
  others = if keyboard is none { [] } else { other_signals() }
  not_ignored = catch_briefly([:int, :term])
  (outcome, signal) = sockets.receive_signals(not_ignored, signals => {
    keyboard?.hide_typing()
    (first, ended) =
      tasks.race(() => watch_for_interrupt(signals, keyboard, others), () => outcome_of(work))
    keyboard?.restore()
    (ended, first else signals.next(wait: 0s))
  })

  match (outcome, signal) {
    (:finished, none) => {}
    (:finished | :cut_short, some(kind)) => Signals.exit_with_signal(kind)
    (:cut_short, none) => panic("only a signal cancels the work")
    (:quit, none) => fail Quit {}
    (:failed(error), none) => fail error
    // Ctrl-C also ends the rest of a pipeline, so a closed pipe isn't worth a message.
    (:quit | :failed(_), some(kind)) => end_now(kind)
  }
}

fn outcome_of(work: fn() -> Bool fails io.Error | Quit) -> Outcome {
  _ = tasks.sleep(0s)  // The watcher has to begin first.
  is_finished = work() catch failure {
    return match failure {
      Quit(_) => :quit
      io.Error(error) => :failed(error)
    }
  }

  if is_finished { :finished } else { :cut_short }
}

// Runs until the work is over, and returns the signal that interrupted it.
fn watch_for_interrupt(
  signals: SignalQueue,
  keyboard: Keyboard?,
  others: [SignalKind],
) -> SignalKind? {
  first = try next_signal(signals, keyboard, others)
  tasks.cancel_siblings()
  while next_signal(signals, keyboard, others) is some(signal) {
    if signal == :int {
      keyboard?.restore()
      abandon_work()
    }
  }

  first
}

fn next_signal(signals: SignalQueue, keyboard: Keyboard?, others: [SignalKind]) -> SignalKind? {
  found = keyboard else return signals.next()
  tasks.race(() => pass_on(others, found), () => signals.next()).1
}

// Restores the tty before a signal suspends or ends the program, and hides typing again after `fg`.
fn pass_on(others: [SignalKind], keyboard: Keyboard) {
  while sockets.receive_signals(others, signals => signals.next()) is some(signal) {
    if signal != :cont {
      keyboard.restore()
      if signal == :hup { end_now(signal) }  // The runtime drops a repeated hangup.

      // Nothing catches it here, so it has its usual effect during the sleep.
      if raise(signal) { _ = tasks.sleep(time_to_deliver) }
    }

    keyboard.hide_typing()
  }
}

// Returns those to pass on. One that would do nothing is left out, or echo would come on for it.
fn other_signals() -> List<SignalKind> {
  not_ignored = catch_briefly([:hup, :xcpu])
  not_ignored + if can_be_suspended() { [SignalKind.tstp, :cont] } else { [:cont] }
}

// Ctrl-Z does nothing to a session's first process, since no shell could resume it. The runtime
// doesn't say whether it's ignored, but Linux does.
fn can_be_suspended() -> Bool {
  if Process.identity().session == Process.pid() { return false }

  status = io.read_text("/proc/self/status") catch _ { return true }
  mask = status.cut_text("\nSigIgn:").1?.words().first() else return true
  ignored = mask.last_bytes(8).parse_digits(16) else return true
  (ignored >> (SignalKind.tstp.number - 1)) & 1 == 0
}

// Catches these signals for a moment, and returns those that it could. That leaves out any that
// were ignored at the start, as Ctrl-C is after a shell script's `&`. One that comes in that moment
// ends the program, as it would have if it hadn't been caught.
fn catch_briefly(signals: [SignalKind]) -> List<SignalKind> {
  :held(level, caught) = Signals.catch(signals, false, 0) else return signals
  if Signals.release(level, false) is some(signal) { end_now(signal) }
  caught
}

// A quit would wait for stalled output, and then complain of it. But the runtime ends a program
// quietly at a repeated Ctrl-C. That takes 200ms, in which work that isn't stalled can still
// finish, as it should if a parent has only passed the first Ctrl-C on.
fn abandon_work() -> never {
  _ = sockets.until_signal([:int], forever, () => tasks.uncanceled(forever, () => {
    while raise(:int) and tasks.sleep(repeat_interval) is :woke {}
  }))

  end_now(:int)
}

// Returns false if it can't, as when this is a container's first process.
fn raise(signal: SignalKind) -> Bool {
  pid = Process.pid()
  pid > 1 and ProcessControl.signal(pid, signal) is :done
}

// Has the program end by this signal once main returns, and gives the code for main to return.
pub fn end_after_main(signal: SignalKind) -> u8 {
  Signals.exit_with_signal(signal)
  signal.exit_code()
}

fn end_now(signal: SignalKind) -> never { tasks.quit(end_after_main(signal)) }
