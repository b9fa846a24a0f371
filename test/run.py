#!/usr/bin/env python3
"""Follows the README's example, in a piece that's in another folder, and then opens it again."""
import os

import pieces
from terminal import CTRL_C, DOWN, LEFT, Program

os.mkdir("work")
os.chdir("work")

program = Program("../ode.json")
program.type(f"eefggfed{LEFT}{DOWN}swq")
assert program.wait_for_exit() == 0

notes = pieces.read("../ode.json")["notes"]
assert pieces.pitches_of(notes) == pieces.EIGHT_NOTES, notes
assert [note.get("lock") for note in notes] == [None] * 6 + [{"string": 2, "fret": 5}, None], notes

tablature = pieces.read_export("ode.tab.txt")
assert "   B3 |---------6-----------6---5---3---|" in tablature, tablature

# Tuning down breaks the lock. K keeps it on its string, and Ctrl-C keeps the unsaved work.
program = Program("../ode.json")
program.type("t6\r")
program.wait_for("CONFLICT")
program.type(f"K{CTRL_C}")
assert program.wait_for_exit() == 130

kept = pieces.read("ode.unsaved-1.json")["notes"][6]
assert kept == {"pitch": 64, "lock": {"string": 2, "fret": 6}, "length": "q"}
