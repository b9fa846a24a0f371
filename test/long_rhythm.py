#!/usr/bin/env python3
"""Edits, saves and exports 20,000 notes and rests of every length, a quarter of them in one silence."""
import random

import pieces
from terminal import HOME, RIGHT, Program


def note_at(at):
    is_rest = 5_000 <= at < 10_000 or random.random() < 0.1
    length = random.choice("whqes") + random.choice(["", ".", "3"])
    sound = {"rest": True} if is_rest else {"pitch": random.randint(45, 80)}
    return {**sound, "length": length}


random.seed(1)
notes = pieces.write_long("rhythm.json", note_at)

program = Program("rhythm.json")
program.type(f"mm{HOME}z8{RIGHT}pswq")
assert program.wait_for_exit() == 0

notes.insert(0, {"rest": True, "length": "e"})
piece = pieces.read("rhythm.json")
assert piece["notes"] == notes and piece["meter"] == {"signature": "3/4", "pickup": 12}

lines = pieces.read_export("rhythm.tab.txt")
assert lines[1] == "Time: 3/4" and max(map(len, lines)) <= 80
marks = pieces.marks_in(lines, "length")
assert [mark.rstrip("~") for mark in marks] == [note["length"] for note in notes]
