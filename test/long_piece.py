#!/usr/bin/env python3
"""Opens, edits, retunes, saves and exports a piece of 20,000 notes, which is over an hour long."""
import json
import random

from terminal import Program

random.seed(1)
pitches = [random.randint(45, 80) for _ in range(20_000)]
with open("long.json", "w") as file:
    json.dump({"notes": [{"pitch": pitch} for pitch in pitches]}, file)

program = Program("long.json")
program.type(" t6\rKcuswq")
assert program.wait_for_exit() == 0

with open("long.json") as file:
    piece = json.load(file)
assert [note["pitch"] for note in piece["notes"]] == pitches

# The program survives a panic by dropping that key, so check that each edit was made.
assert piece["tuning"]["strings"] == [39, 44, 49, 54, 58, 63]
lock = piece["notes"][-1]["lock"]
assert piece["tuning"]["strings"][6 - lock["string"]] + lock["fret"] == pitches[-1]

with open("long.tab.txt") as file:
    assert sum(len(line.split()) - 1 for line in file if line.startswith("finger")) == len(pitches)
