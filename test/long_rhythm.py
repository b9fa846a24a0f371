#!/usr/bin/env python3
"""Edits, saves and exports 20,000 notes and rests of every length, a quarter of them in one silence."""
import json
import random

from terminal import Program

random.seed(1)
notes = []
for at in range(20_000):
    is_rest = 5_000 <= at < 10_000 or random.random() < 0.1
    length = random.choice("whqes") + random.choice(["", ".", "3"])
    sound = {"rest": True} if is_rest else {"pitch": random.randint(45, 80)}
    notes.append({**sound, "length": length})
with open("rhythm.json", "w") as file:
    json.dump({"notes": notes}, file)

HOME, RIGHT = "\x1b[H", "\x1b[C"
program = Program("rhythm.json")
program.type(f"mm{HOME}z8{RIGHT}pswq")
assert program.wait_for_exit() == 0

notes.insert(0, {"rest": True, "length": "e"})
with open("rhythm.json") as file:
    piece = json.load(file)
assert piece["notes"] == notes and piece["meter"] == {"signature": "3/4", "pickup": 12}

with open("rhythm.tab.txt") as file:
    lines = file.read().splitlines()
assert lines[1] == "Time: 3/4" and max(map(len, lines)) <= 80
marks = [mark for line in lines if line.startswith("length") for mark in line.split()[1:]]
assert [mark.rstrip("~") for mark in marks] == [note["length"] for note in notes]
