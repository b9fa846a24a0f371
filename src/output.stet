// All that the editor writes to the terminal. It's queued, and then sent in a way that a signal can
// cut short, since a plain print would block the whole program if the terminal had hung.

// The alternate screen, with no wrapping and no cursor.
const to_full_screen = "\x1b[?1049h\x1b[?7l\x1b[?25l"

// This first ends any frame or style that was cut off.
const to_normal_screen = "\x1b[?2026l\x1b[0m\x1b[?7h\x1b[?25h\x1b[?1049l"

// What the terminal hasn't taken yet, and which screen it will be on once it has.
pub shared port Output = Unsent { enter_full_screen, leave_full_screen, draw, add, peek, drop }
default Output = Unsent {}

pub type Unsent { bytes: List<u8> = [], is_full_screen: Bool = false }

// This is sent again even if it seems to be in force, since a shell has the terminal after SIGSTOP.
fn Unsent.enter_full_screen(edit self) {
  @add(to_full_screen)
  @is_full_screen = true
}

fn Unsent.leave_full_screen(edit self) {
  if @is_full_screen { @add(to_normal_screen) }
  @is_full_screen = false
}

// Nothing is drawn over the shell, as it would be if the program were killed while suspended.
fn Unsent.draw(edit self, text: Str) {
  if @is_full_screen { @add(text) }
}

fn Unsent.add(edit self, text: Str) { @bytes.extend(text) }
fn Unsent.peek(self) -> List<u8> { @bytes }
fn Unsent.drop(edit self, count: Size) { @bytes.remove_range(0, count) }

// Returns false if the wait was cut short. Whatever isn't sent goes with the next output.
pub fn send() -> Bool {
  bytes = Output.peek()
  if bytes.is_empty() { return true }
  outcome = Stdout.write_unbuffered(bytes, more_ms: 0)
  if outcome is :done { Output.drop(bytes.size) }
  if outcome is :torn(count) { Output.drop(count) }
  outcome is not :torn(_) | :canceled | :timed_out
}

// Leaves a line for the user to read once the screen has closed. Nothing more is drawn.
pub fn print(line: Str) {
  Output.leave_full_screen()
  Output.add("{line}\r\n")
}

// Like `print`, for standard error.
pub fn log(line: LogLine) {
  if Terminal.is_terminal(:error) { print("{line}") } else { Log.line(line) }
}
