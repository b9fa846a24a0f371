#!/usr/bin/env python3
"""Checks where the line that names kept work goes: to the terminal, or to standard error's file."""
import os
import resource
import signal

from pieces import KEPT, KEPT_MESSAGE
from terminal import CTRL_C, Program, empty_folder, with_eight_notes

# SIGQUIT would otherwise leave a core file beside the work, on a machine that keeps those.
resource.setrlimit(resource.RLIMIT_CORE, (0, 0))

program = with_eight_notes()
program.process.send_signal(signal.SIGQUIT)
program.wait_for(KEPT_MESSAGE)
assert program.wait_for_exit() == -signal.SIGQUIT
assert program.pieces() == KEPT

errors = os.path.join(empty_folder(), "errors")
with open(errors, "w") as file:
    program = Program("ode.json", empty_folder(), stderr=file)
program.type(f"c{CTRL_C}")
assert "unsaved changes" not in program.read_to_end()
assert program.wait_for_exit() == 130
assert program.pieces() == {"ode.unsaved-1.json": [60]}
with open(errors) as file:
    assert file.read() == f"{KEPT_MESSAGE}\n"
