#!/usr/bin/env python3
"""Suspends, resumes and kills the program under a real shell, which has to get its terminal back."""
import os
import signal
import termios
import time

from pieces import KEPT, KEPT_MESSAGE
from terminal import (
    CTRL_C, CTRL_Z, FULL_SCREEN, NORMAL_SCREEN, Terminal, empty_folder, with_eight_notes,
)


def wait_until(test):
    deadline = time.monotonic() + 30
    while not test():
        assert time.monotonic() < deadline
        time.sleep(0.02)


class Job(Terminal):
    """The editor, with eight unsaved notes, as a job of a shell that doesn't touch the modes."""

    def __init__(self):
        super().__init__(["sh", "-i"], empty_folder())
        self.modes = termios.tcgetattr(self.keyboard)
        self.type('"$PROGRAM" ode.json\n')
        self.wait_for_editor()
        self.pid = os.tcgetpgrp(self.keyboard)
        self.enter_eight_notes()

    def state(self):
        try:
            with open(f"/proc/{self.pid}/stat") as file:
                return file.read().rpartition(")")[2].split()[0]
        except (FileNotFoundError, ProcessLookupError):
            return "Z"

    def suspend(self):
        self.type(CTRL_Z)
        assert NORMAL_SCREEN in self.wait_for("Stopped")
        assert termios.tcgetattr(self.keyboard) == self.modes

    def expect_kept(self):
        """Returns what the program wrote on its way out."""
        output = self.wait_for(KEPT_MESSAGE)
        wait_until(lambda: self.state() == "Z")
        assert termios.tcgetattr(self.keyboard) == self.modes
        assert self.pieces() == KEPT
        os.close(self.keyboard)
        self.process.wait()
        return output


job = Job()
job.suspend()
job.type("fg\n")
assert FULL_SCREEN in job.wait_for("D4")
job.type(CTRL_C)
assert NORMAL_SCREEN in job.expect_kept()

job = Job()
os.kill(job.pid, signal.SIGSTOP)
job.wait_for("Stopped")
job.type("fg\n")
assert FULL_SCREEN in job.wait_for("D4")
job.type(CTRL_C)
assert NORMAL_SCREEN in job.expect_kept()

# In the background, it stops again as it asks for the terminal.
for stop, is_in_background in [
    (signal.SIGTERM, False),
    (signal.SIGTERM, True),
    (signal.SIGHUP, True),
    (signal.SIGINT, False),
]:
    job = Job()
    job.suspend()
    if is_in_background:
        job.type("bg; echo went $?\n")
        job.wait_for("went 0")
        wait_until(lambda: job.state() == "T")
    os.kill(job.pid, stop)
    os.kill(job.pid, signal.SIGCONT)
    assert "\x1b" not in job.expect_kept(), "it drew over the shell"

# A signal that's ignored at startup, as under nohup or a script's &, stays ignored.
for ignored in [signal.SIGHUP, signal.SIGINT]:
    signal.signal(ignored, signal.SIG_IGN)
    program = with_eight_notes()
    program.process.send_signal(ignored)
    time.sleep(0.5)
    program.type("qn")
    assert program.wait_for_exit() == 0 and program.pieces() == {}
