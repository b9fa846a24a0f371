#!/usr/bin/env python3
"""Stops the program while its terminal takes no output, which a simulated one always does."""
import os
import select
import termios
import time
from concurrent.futures import ThreadPoolExecutor
from signal import SIGCONT, SIGHUP, SIGINT, SIGTERM

from pieces import EIGHT_NOTES, KEPT, KEPT_MESSAGE
from terminal import CTRL_C, CTRL_Z, LEFT, NORMAL_SCREEN, with_eight_notes

SECONDS_TO_END = 10
QUESTION = "Save your changes first?"
END_OF_FRAME = "\x1b[?2026l"


def output_is_suspended(stop, is_saved):
    program = with_eight_notes()
    if is_saved:
        program.type("s")
        program.wait_for("Saved")
    program.set_output(termios.TCOOFF)
    program.process.send_signal(stop)
    code = program.wait_without_reading(SECONDS_TO_END)
    assert program.pieces() == {"ode.json" if is_saved else "ode.unsaved-1.json": EIGHT_NOTES}
    assert code == -stop


def nobody_reads():
    program = with_eight_notes()
    program.type("eefggfed" * 4)
    time.sleep(1)
    program.process.send_signal(SIGTERM)
    assert program.wait_without_reading(SECONDS_TO_END) == -SIGTERM
    [(name, kept)] = program.pieces().items()
    assert name == "ode.unsaved-1.json" and len(kept) >= 8
    assert kept == (EIGHT_NOTES * 5)[: len(kept)]


def suspend_output(program):
    program.set_output(termios.TCOOFF)


def fill_output(program):
    """Leaves the terminal unread, and has it drawn on until it's full, perhaps in mid-frame."""
    terminal = os.open(program.terminal_path, os.O_RDWR | os.O_NOCTTY)
    times_full = 0
    while times_full < 10:
        assert program.process.poll() is None
        program.process.send_signal(SIGCONT)
        time.sleep(0.02)
        times_full = 0 if select.select([], [terminal], [], 0)[1] else times_full + 1
    os.close(terminal)


# Each way to make the program write to the terminal, or to keep it from its keys. None is an edit.
ACTIONS = {
    "nothing": lambda program: None,
    "a key": lambda program: program.type(LEFT),
    "a question": lambda program: program.type("q"),
    "Ctrl-C": lambda program: program.type(CTRL_C),
    "Ctrl-Z": lambda program: program.type(CTRL_Z),
    "a resize": lambda program: termios.tcsetwinsize(program.keyboard, (30, 100)),
    "SIGCONT": lambda program: program.process.send_signal(SIGCONT),
    "an endless paste": lambda program: program.type("\x1b[200~abc"),
}


def hangs_and_is_stopped(hang, action, stop):
    program = with_eight_notes()
    hang(program)
    ACTIONS[action](program)
    time.sleep(0.5)
    if stop == "close":
        os.close(program.keyboard)
    else:
        program.process.send_signal(stop)
    code = program.wait_without_reading(SECONDS_TO_END)
    assert program.pieces() == KEPT, (hang.__name__, action, stop)
    assert code == -(SIGHUP if stop == "close" else stop), (hang.__name__, action, stop, code)


def hangs_and_recovers():
    program = with_eight_notes()
    suspend_output(program)
    program.type(CTRL_C)
    time.sleep(SECONDS_TO_END)
    assert program.pieces() == KEPT
    program.set_output(termios.TCOON)
    program.wait_for(f"{NORMAL_SCREEN}{KEPT_MESSAGE}\r\n")
    assert program.wait_for_exit() == 130


def hangs_before_no_to_saving():
    program = with_eight_notes()
    program.type("q")
    # Keys wait behind a frame that's half sent, and a signal doesn't wait for them.
    if END_OF_FRAME not in program.wait_for(QUESTION).partition(QUESTION)[2]:
        program.wait_for(END_OF_FRAME)
    suspend_output(program)
    program.type("n")
    time.sleep(3)
    program.process.send_signal(SIGTERM)
    assert program.wait_without_reading(SECONDS_TO_END) == -SIGTERM
    assert program.pieces() == {}


# Each case waits for seconds, so they run side by side.
with ThreadPoolExecutor(max_workers=100) as pool:
    cases = [
        pool.submit(case) for case in [nobody_reads, hangs_and_recovers, hangs_before_no_to_saving]
    ]
    for stop in [SIGTERM, SIGHUP, SIGINT]:
        cases += [pool.submit(output_is_suspended, stop, is_saved) for is_saved in [False, True]]
    for stop in [SIGTERM, SIGHUP, SIGINT, "close"]:
        for hang in [suspend_output, fill_output]:
            cases += [pool.submit(hangs_and_is_stopped, hang, action, stop) for action in ACTIONS]
for case in cases:
    case.result()
