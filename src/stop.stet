// Stops long work at Ctrl-C, SIGTERM or a time limit, without losing what it has found.
import sockets
import tasks
import unix

const stop_signals: List<unix.SignalKind> = [:int, :term]

// After a signal, the current step has this long to end. A second Ctrl-C doesn't wait.
const stop_grace = 1m

pub type Stopper { start: MonotonicTime, time_limit: Duration? }

// After a signal, the command may take as long as its reader does to print what it has. Then the
// program ends by that signal. A second Ctrl-C doesn't wait.
pub fn with_signal_deferred(command: fn() -> u8) -> u8 {
  (exit_code, received) = sockets.until_signal(stop_signals, forever, () => {
    code = command()
    _ = Stdout.flush()  // Any output that was lost is reported at exit.
    code
  })

  if received is some(signal) { Signals.exit_with_signal(signal) }
  exit_code
}

// Runs work that asks between its steps whether to stop, and returns what it has either way.
pub fn until_stopped<R>(time_limit: Duration?, work: fn(Stopper) -> R) -> R {
  // Nothing waits for a reader while the grace period may be running, since its end would lose it.
  claim never uses Stdout
  claim never uses Console

  stopper = Stopper { start: Clock.monotonic(), time_limit }
  sockets.until_signal(stop_signals, stop_grace, () => work(stopper)).0
}

pub fn Stopper.should_stop(self) -> Bool {
  is_interrupted = not tasks.yield_now()  // A signal is only noticed at a wait.
  is_interrupted or (@time_limit is some(limit) and Clock.monotonic() - @start >= limit)
}
