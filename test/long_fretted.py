#!/usr/bin/env python3
"""Avoids open strings in a piece of 20,000 notes, and allows them again after it's reopened."""
import random

import pieces
from terminal import Program

LOW_E = 40

random.seed(1)
notes = pieces.write_long("fretted.json", lambda _: {"pitch": random.randint(LOW_E, 80)})


def export_after(keys):
    program = Program("fretted.json")
    program.type(keys)
    assert program.wait_for_exit() == 0
    return pieces.read_export("fretted.tab.txt")


original = export_after("wq")

fretted = export_after("oswyq")
assert fretted[1] == "Open strings: avoided"
fingers = pieces.marks_in(fretted, "finger")
assert [finger == "0" for finger in fingers] == [note["pitch"] == LOW_E for note in notes]

assert export_after("oswyq") == original
