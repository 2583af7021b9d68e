// What the user asks of the program by signals.
import sockets
import tasks
import unix { SignalKind }

// These end the program, once it has cleaned up and reported.
pub const interrupting: List<SignalKind> = [:int, :term, :hup]

// The cancel that one of those brings doesn't say which it was, so this catches them as well.
pub type Interrupts { level: Int? }

pub fn with_interrupts<T>(work: fn(Interrupts) -> T) -> T {
  caught = Signals.catch(interrupting, false, forever.ms())
  :held(level, _) = caught else return work(Interrupts { level: none })
  outcome = work(Interrupts { level })
  _ = Signals.release(level, false)
  outcome
}

// Returns the signal that has interrupted the program. A cancel without one counts as SIGTERM.
pub fn Interrupts.received(self) -> SignalKind? {
  is_canceled = tasks.is_canceled()
  if @level is some(level)
      and tasks.uncanceled(forever, () => Signals.received(level, 0)) is :ok(signal) {
    return signal
  }

  if is_canceled { :term } else { none }
}
