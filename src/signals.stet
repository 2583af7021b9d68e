// Catches the signals that end the program, so that it can clean up and report first.
//
// The system keeps a stack of the code that's catching signals, and gives each catcher the number
// of its place there, which it calls a level. Every level that lists a signal gets it.
import sockets
import tasks
import unix { SignalKind }

const interrupting: List<SignalKind> = [:int, :term, :hup]

// Tells which signal has come. `level` is none if they couldn't be caught.
pub type Interrupts { level: Int? }

// Calls `work`, and cancels it if one of those signals comes. The program then ends by that signal,
// once main has returned. There's no time limit, since a report on work that was cut short takes as
// long as reading the folder does.
pub fn until_interrupted<T>(work: fn(Interrupts) -> T) -> T {
  (outcome, received) = sockets.until_signal(interrupting, forever, () => with_interrupts(work))
  if received is some(signal) { Signals.exit_with_signal(signal) }
  outcome
}

// A cancel doesn't say which signal brought it, so this catches them at a level of its own as well.
fn with_interrupts<T>(work: fn(Interrupts) -> T) -> T {
  caught = Signals.catch(interrupting, mutes: false, ms: forever.ms())
  :held(level, _) = caught else return work(Interrupts { level: none })
  outcome = work(Interrupts { level })
  _ = Signals.release(level, failed: false)
  outcome
}

// Returns the signal that has interrupted the program. A cancel without one counts as SIGTERM.
pub fn Interrupts.received(self) -> SignalKind? {
  is_canceled = tasks.is_canceled()
  if @level is some(level)
      and tasks.uncanceled(forever, () => Signals.received(level, ms: 0)) is :ok(signal) {
    return signal
  }

  if is_canceled { :term } else { none }
}
