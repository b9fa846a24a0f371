#!/usr/bin/env python3
"""Suspends, resumes and kills the program under a real shell, which has to get its terminal back."""
import os
import signal
import tempfile
import termios
import time

from terminal import CTRL_C, CTRL_Z, EIGHT_NOTES, Program, with_eight_notes

FULL_SCREEN, NORMAL_SCREEN = "\x1b[?1049h", "\x1b[?1049l"
WHERE = "your unsaved changes are in ./ode.unsaved-1.json"


def wait_until(test):
    deadline = time.monotonic() + 30
    while not test():
        assert time.monotonic() < deadline
        time.sleep(0.02)


class Job(Program):
    """The editor, with eight unsaved notes, as a job of a shell that doesn't touch the modes."""

    def __init__(self):
        self.start(["sh", "-i"], tempfile.mkdtemp(dir="."))
        self.modes = termios.tcgetattr(self.keyboard)
        self.type('"$PROGRAM" ode.json\n')
        self.wait_for("q quit")
        self.pid = os.tcgetpgrp(self.keyboard)
        self.type("eefggfed")
        self.wait_for("D4")

    def state(self):
        try:
            with open(f"/proc/{self.pid}/stat") as file:
                return file.read().rpartition(")")[2].split()[0]
        except (FileNotFoundError, ProcessLookupError):
            return "Z"

    def suspend(self):
        self.type(CTRL_Z)
        assert NORMAL_SCREEN in self.wait_for("Stopped")
        assert termios.tcgetattr(self.keyboard) == self.modes

    def expect_kept(self):
        """Returns what the program wrote on its way out."""
        output = self.wait_for(WHERE)
        wait_until(lambda: self.state() == "Z")
        assert termios.tcgetattr(self.keyboard) == self.modes
        assert self.pieces() == {"ode.unsaved-1.json": EIGHT_NOTES}
        os.close(self.keyboard)
        self.process.wait()
        return output


job = Job()
job.suspend()
job.type("fg\n")
assert FULL_SCREEN in job.wait_for("D4")
job.type(CTRL_C)
assert NORMAL_SCREEN in job.expect_kept()

job = Job()
os.kill(job.pid, signal.SIGSTOP)
job.wait_for("Stopped")
job.type("fg\n")
assert FULL_SCREEN in job.wait_for("D4")
job.type(CTRL_C)
assert NORMAL_SCREEN in job.expect_kept()

# In the background, it stops again as it asks for the terminal.
for stop, is_in_background in [
    (signal.SIGTERM, False),
    (signal.SIGTERM, True),
    (signal.SIGHUP, True),
    (signal.SIGINT, False),
]:
    job = Job()
    job.suspend()
    if is_in_background:
        job.type("bg; echo went $?\n")
        job.wait_for("went 0")
        wait_until(lambda: job.state() == "T")
    os.kill(job.pid, stop)
    os.kill(job.pid, signal.SIGCONT)
    assert "\x1b" not in job.expect_kept(), "it drew over the shell"

# A signal that's ignored at startup, as under nohup or a script's &, stays ignored.
for ignored in [signal.SIGHUP, signal.SIGINT]:
    signal.signal(ignored, signal.SIG_IGN)
    program = with_eight_notes()
    program.process.send_signal(ignored)
    time.sleep(0.5)
    program.type("qn")
    assert program.wait_for_exit() == 0 and program.pieces() == {}
