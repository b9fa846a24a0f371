"""Runs the built program, $PROGRAM, on a pseudo-terminal. The scripts beside this use it."""
import fcntl
import json
import os
import pty
import select
import signal
import struct
import subprocess
import tempfile
import termios

CTRL_C, CTRL_Z = "\x03", "\x1a"
EIGHT_NOTES = [64, 64, 65, 67, 67, 65, 64, 62]

# The program would inherit these as ignored from a test run that's in the background.
for stop in [signal.SIGHUP, signal.SIGINT]:
    signal.signal(stop, signal.SIG_DFL)


class Program:
    def __init__(self, *arguments, folder="."):
        self.start([os.environ["PROGRAM"], *arguments], folder)
        self.wait_for("q quit")

    def start(self, command, folder):
        self.folder = folder
        self.keyboard, terminal = pty.openpty()
        self.terminal_path = os.ttyname(terminal)
        fcntl.ioctl(terminal, termios.TIOCSWINSZ, struct.pack("4H", 24, 80, 0, 0))

        # As the session's own terminal, it turns Ctrl-C and a hangup into signals.
        command = ["setsid", "--ctty", *command]
        self.process = subprocess.Popen(
            command, stdin=terminal, stdout=terminal, stderr=terminal, cwd=folder
        )
        os.close(terminal)

    def read(self):
        """Returns the next output, or nothing once the program has closed the terminal."""
        if not select.select([self.keyboard], [], [], 60)[0]:
            self.process.kill()
            raise TimeoutError("the program has stopped drawing")
        try:
            return os.read(self.keyboard, 65536)
        except OSError:
            return b""

    def wait_for(self, text):
        """Returns all that was read on the way."""
        output = b""
        while text.encode() not in output:
            more = self.read()
            assert more, f"it ended without showing {text}: {output}"
            output += more
        return output.decode(errors="replace")

    def type(self, keys):
        os.write(self.keyboard, keys.encode())

    def set_output(self, action):
        """Suspends the terminal's output with termios.TCOOFF, or resumes it with TCOON."""
        terminal = os.open(self.terminal_path, os.O_RDWR | os.O_NOCTTY)
        termios.tcflow(terminal, action)
        os.close(terminal)

    def wait_for_exit(self):
        while self.read():
            pass
        return self.process.wait()

    def wait_without_reading(self, seconds):
        try:
            return self.process.wait(seconds)
        finally:
            self.process.kill()

    def pieces(self):
        """Returns the pitches in each file of its folder, hidden ones included."""
        found = {}
        for name in os.listdir(self.folder):
            with open(os.path.join(self.folder, name)) as file:
                found[name] = [note["pitch"] for note in json.load(file)["notes"]]
        return found


def with_eight_notes():
    """Opens ode.json in an empty folder, enters EIGHT_NOTES, and waits until they're drawn."""
    program = Program("ode.json", folder=tempfile.mkdtemp(dir="."))
    program.type("eefggfed")
    program.wait_for("D4")
    return program
