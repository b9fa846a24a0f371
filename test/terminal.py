"""Runs the built program, $PROGRAM, on a pseudo-terminal. The scripts beside this use it."""
import fcntl
import os
import pty
import select
import struct
import subprocess
import termios


class Program:
    def __init__(self, *arguments):
        self.keyboard, terminal = pty.openpty()
        fcntl.ioctl(terminal, termios.TIOCSWINSZ, struct.pack("4H", 24, 80, 0, 0))
        command = [os.environ["PROGRAM"], *arguments]
        self.process = subprocess.Popen(command, stdin=terminal, stdout=terminal)
        os.close(terminal)
        self.wait_for("q quit")

    def read(self):
        """Returns the next output, or nothing once the program has closed the terminal."""
        if not select.select([self.keyboard], [], [], 60)[0]:
            self.process.kill()
            raise TimeoutError("the program has stopped drawing")
        try:
            return os.read(self.keyboard, 65536)
        except OSError:
            return b""

    def wait_for(self, text):
        output = b""
        while text.encode() not in output:
            more = self.read()
            assert more, f"it ended without showing {text}: {output}"
            output += more

    def type(self, keys):
        os.write(self.keyboard, keys.encode())

    def wait_for_exit(self):
        while self.read():
            pass
        return self.process.wait()
