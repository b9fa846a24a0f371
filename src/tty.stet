// The screen and the keyboard, for a program that has to keep its work however it's stopped.
//
// This stands in for `terminal.full_screen`, which blocks the whole program if the terminal hangs
// while it opens, suspends or closes the screen, and lets a signal end it in the middle of a write.
// output.stet sees to the first of those, and stop_signals.stet to the second.
import colors
import screen_io { ScreenIo }
import sockets { SignalQueue }
import tasks
import terminal { NoTerminal }
import ./output { Output }
import ./stop_signals { Sigints }

// How long a hung terminal has to recover after a signal such as SIGTERM.
const time_to_recover = 5s

// How long the terminal has to read the last of the output after an interruption.
const time_to_read = 100ms

// `redraws` has a signal for each time that the terminal is resized or the program is resumed.
pub type Tty { redraws: read SignalQueue, sigints: Sigints }

// Runs `f`, which opens and closes the screen, and returns its exit code. A signal cancels its
// waits, but doesn't end the program before it returns.
pub fn run(f: fn(Tty) -> u8) -> u8 {
  sockets.receive_signals([:winch, :cont], redraws => {
    stop_signals.run(sigints => f(Tty { redraws, sigints }))
  })
}

// Takes the keyboard and the whole screen. If this fails, there's nothing to close.
pub fn Tty.open(self) {
  if not Terminal.is_terminal(:output) { fail NoTerminal {} }
  if Terminal.set_input_mode(:full_screen) is :failed(reason) { fail reason }
  Output.enter_full_screen()
}

// Sends the last of the output, and gives the terminal back.
pub fn Tty.close(self, was_interrupted: Bool) {
  Output.leave_full_screen()

  // A signal ends the first wait. The second lets a slow terminal finish, but not a hung one keep
  // the program from ending.
  if not output.send() { _ = tasks.uncanceled(time_to_recover, output.send) }

  // Ctrl-C may still be held, and in the normal mode it discards any output that the terminal
  // hasn't read yet, such as the line that names the kept work.
  if was_interrupted {
    _ = tasks.uncanceled(forever, () => tasks.sleep(time_to_read))
  }

  _ = Terminal.set_input_mode(:normal)  // This fails if the terminal has gone.
}

// Opens the screen again once the program has been resumed. Returns false if it's being killed.
fn Tty.reopen(self) -> Bool {
  // A job that's killed is resumed in the background, where opening would stop it again.
  if @sigints.cancel_now_if_pending() { return false }
  @open() catch _ { return false }
  true
}

pub Tty is ScreenIo {
  fn size(self) -> (Int, Int) {
    match Terminal.size(:output) {
      :ok(columns, rows) => (columns, rows)
      :unknown => (80, 24)
    }
  }

  fn palette(self) -> colors.ColorSupport { terminal.palette(:output) }
  fn is_full_screen(self) -> Bool { true }

  // These are for a prompt that has the terminal only while it asks. The editor has it throughout.
  fn hold(self) {}
  fn release(self) {}

  // This is meant to block until the text is taken, but it's only queued, in case of a hang.
  fn write(self, text: Str) { Output.draw(text) }

  fn draw(self, text: Str) -> ScreenIo.draw {
    Output.draw(text)
    _ = output.send()
    :done
  }

  fn read(self, max_bytes: Size) -> ScreenIo.read {
    match Stdin.read(max_bytes) {
      :ok(bytes) => :bytes(bytes)
      :closed | :failed(_) | :malformed => :closed
      :canceled | :timed_out => :canceled
    }
  }

  fn wait_for_resize(self) -> ScreenIo.wait_for_resize {
    signal = @redraws.next() else return :canceled
    if signal is :cont and not @reopen() { return :canceled }
    :resized
  }

  fn suspend(self) -> ScreenIo.suspend {
    Output.leave_full_screen()
    if not output.send() { return :canceled }
    has_stopped = Terminal.set_input_mode(:stopped) is :done(_)
    while @redraws.next(wait: 0s) is not none {}  // It's about to be redrawn anyway.
    if not @reopen() { return :canceled }
    if has_stopped { :resumed } else { :unavailable }
  }
}
