// The signals that ask the program to stop: SIGINT, SIGTERM, SIGHUP and SIGQUIT.
//
// None of them ends the program by itself, since that could be in the middle of keeping the work.
// From a signal to the exit:
// 1. The signal cancels every wait, such as for a key or for a hung terminal, so the view ends.
// 2. main.stet keeps any unsaved work, which no signal cancels, and then closes the screen.
// 3. Once main returns, the program ends by that signal, as a shell expects.
import sockets { SignalQueue }
import tasks
import unix { SignalKind }

// `sockets.until_signal` ends the program at a second SIGINT, so those go to a queue instead. The
// others can't, or `kill` wouldn't end a job that's stopped in the background.
const unqueued: List<SignalKind> = [:term, :hup, :quit]

// `taken_early` is woken if `cancel_now_if_pending` takes one from the queue.
pub type Sigints { queue: read SignalQueue, taken_early: tasks.Notify }

// Runs `f` to its end, however long that takes after a signal, and returns its exit code.
pub fn run(f: fn(Sigints) -> u8) -> u8 {
  sockets.receive_signals(unless_ignored(:int), queue => {
    sigints = Sigints { queue, taken_early: tasks.Notify.new() }
    ((exit_code, was_canceled), received) =
      sockets.until_signal(unqueued, grace: forever, () => sigints.cancel_at_first(f))

    if received is some(signal) {
      Signals.exit_with_signal(signal)
    } else if was_canceled {
      Signals.exit_with_signal(:int)
    }

    exit_code
  })
}

// A signal that was ignored at startup, as after a script's `&`, has to stay so, but a queue would
// catch it. Only `Signals.catch` says which those are, so this catches the signal for a moment.
// It's muted meanwhile, so it can't start a timer that would end the program.
fn unless_ignored(signal: SignalKind) -> List<SignalKind> {
  :held(level, not_ignored) = Signals.catch([signal], mutes: true, ms: 0) else return [signal]
  _ = Signals.release(level, failed: false)
  not_ignored
}

// Runs `f`, and cancels it at the first SIGINT. Also returns whether any signal has canceled it.
fn Sigints.cancel_at_first(self, f: fn(Sigints) -> u8) -> (u8, Bool) {
  tasks.cancel_when(
    // The task below never sees a SIGINT that `f` has taken, so that one has to cancel it too.
    () => tasks.cancel_on_wake(@taken_early, () => (f(self), tasks.is_canceled())),
    () => { _ = @queue.next() },
  )
}

// A SIGINT only cancels the work at its next wait. This is for code that has to know sooner, and
// returns true if there was one.
pub fn Sigints.cancel_now_if_pending(self) -> Bool {
  if @queue.next(wait: 0s) is none { return false }
  @taken_early.wake_all()
  true
}
