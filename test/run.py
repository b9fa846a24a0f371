#!/usr/bin/env python3
"""Follows the README's example, in a piece that's in another folder, and then opens it again."""
import json
import os

from terminal import Program

LEFT, DOWN = "\x1b[D", "\x1b[B"

os.mkdir("work")
os.chdir("work")

program = Program("../ode.json")
program.type(f"eefggfed{LEFT}{DOWN}swq")
assert program.wait_for_exit() == 0

with open("../ode.json") as file:
    notes = json.load(file)["notes"]
assert [note["pitch"] for note in notes] == [64, 64, 65, 67, 67, 65, 64, 62], notes
assert [note.get("lock") for note in notes] == [None] * 6 + [{"string": 2, "fret": 5}, None], notes

with open("ode.tab.txt") as file:
    tablature = file.read()
assert "B3 |---------6-----------6---5---3---|" in tablature, tablature

# Tuning down breaks the lock. K keeps it on its string, and Ctrl-C keeps the unsaved work.
program = Program("../ode.json")
program.type("t6\r")
program.wait_for("CONFLICT")
program.type("K\x03")
assert program.wait_for_exit() == 130

with open("ode.unsaved-1.json") as file:
    kept = json.load(file)["notes"][6]
assert kept == {"pitch": 64, "lock": {"string": 2, "fret": 6}, "length": "q"}
