"""Runs the built program, $PROGRAM, on a pseudo-terminal. The scripts beside this use it."""
import fcntl
import os
import pty
import select
import signal
import struct
import subprocess
import tempfile
import termios

import pieces

CTRL_C, CTRL_Z = "\x03", "\x1a"
DOWN, RIGHT, LEFT, HOME = "\x1b[B", "\x1b[C", "\x1b[D", "\x1b[H"
FULL_SCREEN, NORMAL_SCREEN = "\x1b[?1049h", "\x1b[?1049l"

# The program would inherit these as ignored from a test run that's in the background.
for stop in [signal.SIGHUP, signal.SIGINT, signal.SIGQUIT]:
    signal.signal(stop, signal.SIG_DFL)


class Terminal:
    """A terminal of 80 by 24, and the command that runs on it."""

    def __init__(self, command, folder, stderr=None):
        self.folder = folder
        self.keyboard, terminal = pty.openpty()
        self.terminal_path = os.ttyname(terminal)
        fcntl.ioctl(terminal, termios.TIOCSWINSZ, struct.pack("4H", 24, 80, 0, 0))

        # As the session's own terminal, it turns Ctrl-C and a hangup into signals.
        command = ["setsid", "--ctty", *command]
        self.process = subprocess.Popen(
            command, stdin=terminal, stdout=terminal, stderr=stderr or terminal, cwd=folder
        )
        os.close(terminal)

    def read(self):
        """Returns the next output, or nothing once the program has closed the terminal."""
        if not select.select([self.keyboard], [], [], 60)[0]:
            self.process.kill()
            raise TimeoutError("the program has stopped drawing")
        try:
            return os.read(self.keyboard, 65536)
        except OSError:
            return b""

    def wait_for(self, text):
        """Returns all that was read on the way."""
        output = b""
        while text.encode() not in output:
            more = self.read()
            assert more, f"it ended without showing {text}: {output}"
            output += more
        return output.decode(errors="replace")

    def type(self, keys):
        os.write(self.keyboard, keys.encode())

    def wait_for_editor(self):
        self.wait_for("q quit")

    def enter_eight_notes(self):
        """Enters pieces.EIGHT_NOTES, and waits until they're drawn."""
        self.type("eefggfed")
        self.wait_for("D4")

    def set_output(self, action):
        """Suspends the terminal's output with termios.TCOOFF, or resumes it with TCOON."""
        terminal = os.open(self.terminal_path, os.O_RDWR | os.O_NOCTTY)
        termios.tcflow(terminal, action)
        os.close(terminal)

    def read_to_end(self):
        return b"".join(iter(self.read, b"")).decode(errors="replace")

    def wait_for_exit(self):
        self.read_to_end()
        return self.process.wait()

    def wait_without_reading(self, seconds):
        try:
            return self.process.wait(seconds)
        finally:
            self.process.kill()

    def pieces(self):
        """Returns the pitches in each file of its folder, hidden ones included."""
        return {
            name: pieces.pitches_of(pieces.read(os.path.join(self.folder, name))["notes"])
            for name in os.listdir(self.folder)
        }


class Program(Terminal):
    """The editor, once it has drawn its first screen."""

    def __init__(self, piece, folder=".", stderr=None):
        super().__init__([os.environ["PROGRAM"], piece], folder, stderr)
        self.wait_for_editor()


def empty_folder():
    return tempfile.mkdtemp(dir=".")


def with_eight_notes():
    """Opens ode.json in an empty folder, and enters eight notes."""
    program = Program("ode.json", empty_folder())
    program.enter_eight_notes()
    return program
