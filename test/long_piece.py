#!/usr/bin/env python3
"""Opens, edits, retunes, saves and exports a piece of 20,000 notes, which is over an hour long."""
import random

import pieces
from terminal import Program

random.seed(1)
notes = pieces.write_long("long.json", lambda _: {"pitch": random.randint(45, 80)})
pitches = pieces.pitches_of(notes)

program = Program("long.json")
program.type(" t6\rKcuswq")
assert program.wait_for_exit() == 0

piece = pieces.read("long.json")
assert pieces.pitches_of(piece["notes"]) == pitches

# The program survives a panic by dropping that key, so check that each edit was made.
assert piece["tuning"]["strings"] == [39, 44, 49, 54, 58, 63]
lock = piece["notes"][-1]["lock"]
assert piece["tuning"]["strings"][6 - lock["string"]] + lock["fret"] == pitches[-1]

assert len(pieces.marks_in(pieces.read_export("long.tab.txt"), "finger")) == len(pitches)
