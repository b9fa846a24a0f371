// The terminal, for a program that has to keep its work however it's stopped.
//
// This stands in for `terminal.full_screen`, which blocks the whole program if the terminal hangs
// while it opens, suspends or closes the screen, and lets a signal end it in the middle of a write.
// Here output is queued, and a signal only cancels waits, such as for the terminal to take it.
import colors
import screen_io { ScreenIo }
import sockets { SignalQueue }
import tasks
import terminal { NoTerminal }
import unix { SignalKind }
import ./output { Output }

// How long a hung terminal has to recover after a signal such as SIGTERM.
const time_to_stop = 5s

// In the normal mode, Ctrl-C discards any output that the terminal hasn't read yet. The key may
// still be held after an interruption, so the last lines get this long before that mode is set.
const time_to_show = 100ms

// `interrupted` is woken once a SIGINT has been taken from `sigints`.
pub type Tty { redraws: read SignalQueue, sigints: read SignalQueue, interrupted: tasks.Notify }

// Runs `f`, and only then waits for the terminal and puts it back. A signal cancels `f`, but none
// ends the program before `f` does. It exits by that signal once main has returned.
pub fn run(f: fn(Tty) -> u8) -> u8 {
  sockets.receive_signals([:winch, :cont], redraws => queue_sigints(sigints => {
    tty = Tty { redraws, sigints, interrupted: tasks.Notify.new() }
    (code, received) = tty.until_signal(() => {
      exit_code = f(tty)
      restore(lingers: exit_code != 0)
      exit_code
    })

    if received is some(signal) { Signals.exit_with_signal(signal) }
    code
  }))
}

// A SIGINT that was ignored at startup stays ignored.
fn queue_sigints(f: fn(SignalQueue) -> u8) -> u8 {
  :held(level, caught) =
    Signals.catch([:int], true, 0) else return sockets.receive_signals([:int], f)

  _ = Signals.release(level, false)
  sockets.receive_signals(caught, f)
}

// `sockets.until_signal` would end the program at a second SIGINT, so those are queued instead. The
// other signals can't be, or `kill` wouldn't end a job that's stopped in the background.
fn Tty.until_signal(self, f: fn() -> u8) -> (u8, SignalKind?) {
  ((code, was_canceled), received) = sockets.until_signal([:term, :hup, :quit], forever, () => {
    tasks.cancel_when(
      () => tasks.cancel_on_wake(@interrupted, () => (f(), tasks.is_canceled())),
      () => { _ = @sigints.next() },
    )
  })

  (code, if was_canceled and received is none { :int } else { received })
}

fn restore(lingers: Bool) {
  Output.leave_full_screen()
  if not output.send() { _ = tasks.uncanceled(time_to_stop, output.send) }
  if lingers {
    _ = tasks.uncanceled(forever, () => tasks.sleep(time_to_show))
  }

  _ = Terminal.set_input_mode(:normal)  // This fails if the terminal has gone.
}

// Takes the keyboard and the whole screen.
pub fn Tty.open(self) {
  if not Terminal.is_terminal(:output) { fail NoTerminal {} }
  if Terminal.set_input_mode(:full_screen) is :failed(reason) { fail reason }
  Output.enter_full_screen()
}

// Opens the screen again once the program has been resumed. Returns false if it's being killed.
fn Tty.reopen(self) -> Bool {
  if @sigints.next(wait: 0s) is not none {
    @interrupted.wake_all()
    return false
  }

  @open() catch _ { return false }
  true
}

pub Tty is ScreenIo {
  fn size(self) -> (Int, Int) {
    match Terminal.size(:output) {
      :ok(columns, rows) => (columns, rows)
      :unknown => (80, 24)
    }
  }

  fn palette(self) -> colors.ColorSupport { terminal.palette(:output) }
  fn is_full_screen(self) -> Bool { true }
  fn hold(self) {}
  fn release(self) {}
  fn write(self, text: Str) { Output.draw(text) }

  fn draw(self, text: Str) -> ScreenIo.draw {
    Output.draw(text)
    _ = output.send()
    :done
  }

  fn read(self, max_bytes: Size) -> ScreenIo.read {
    match Stdin.read(max_bytes) {
      :ok(bytes) => :bytes(bytes)
      :closed | :failed(_) | :malformed => :closed
      :canceled | :timed_out => :canceled
    }
  }

  fn wait_for_resize(self) -> ScreenIo.wait_for_resize {
    signal = @redraws.next() else return :canceled
    if signal is :cont and not @reopen() { return :canceled }
    :resized
  }

  fn suspend(self) -> ScreenIo.suspend {
    Output.leave_full_screen()
    if not output.send() { return :canceled }
    has_stopped = Terminal.set_input_mode(:stopped) is :done(_)
    while @redraws.next(wait: 0s) is not none {}  // It's about to be redrawn anyway.
    if not @reopen() { return :canceled }
    if has_stopped { :resumed } else { :unavailable }
  }
}
