#!/usr/bin/env python3
"""Stops the program while its terminal takes no output, which a simulated one always does."""
import termios
import time
from concurrent.futures import ThreadPoolExecutor
from signal import SIGHUP, SIGINT, SIGTERM

from terminal import EIGHT_NOTES, with_eight_notes

SECONDS_TO_END = 10


def output_is_suspended(stop, is_saved):
    program = with_eight_notes()
    if is_saved:
        program.type("s")
        program.wait_for("Saved")
    program.set_output(termios.TCOOFF)
    program.process.send_signal(stop)
    code = program.wait_without_reading(SECONDS_TO_END)
    assert program.pieces() == {"ode.json" if is_saved else "ode.unsaved-1.json": EIGHT_NOTES}
    assert code == -stop


def nobody_reads():
    program = with_eight_notes()
    program.type("eefggfed" * 4)
    time.sleep(1)
    program.process.send_signal(SIGTERM)
    assert program.wait_without_reading(SECONDS_TO_END) == -SIGTERM
    [(name, kept)] = program.pieces().items()
    assert name == "ode.unsaved-1.json" and len(kept) >= 8
    assert kept == (EIGHT_NOTES * 5)[: len(kept)]


# Each case waits for seconds, so they run side by side.
with ThreadPoolExecutor(max_workers=100) as pool:
    cases = [pool.submit(nobody_reads)]
    for stop in [SIGTERM, SIGHUP, SIGINT]:
        cases += [pool.submit(output_is_suspended, stop, is_saved) for is_saved in [False, True]]
for case in cases:
    case.result()
