#!/usr/bin/env python3
"""Interrupts the program again while it's keeping the work, with a real terminal's timing."""
import os
import time

from pieces import KEPT, KEPT_MESSAGE
from terminal import CTRL_C, with_eight_notes

for _ in range(30):
    program = with_eight_notes()
    for _ in range(50):
        program.type(CTRL_C)
        time.sleep(0.0005)
    program.wait_for(KEPT_MESSAGE)
    program.wait_for_exit()
    assert program.pieces() == KEPT

for quarter_ms in range(21):
    program = with_eight_notes()
    program.type(CTRL_C)
    time.sleep(quarter_ms / 4000)
    os.close(program.keyboard)
    program.wait_without_reading(30)
    assert program.pieces() == KEPT
