#!/usr/bin/env python3
"""Avoids open strings in a piece of 20,000 notes, and allows them again after it's reopened."""
import json
import random

from terminal import Program

LOW_E = 40

random.seed(1)
pitches = [random.randint(LOW_E, 80) for _ in range(20_000)]
with open("fretted.json", "w") as file:
    json.dump({"notes": [{"pitch": pitch} for pitch in pitches]}, file)


def export_after(keys):
    program = Program("fretted.json")
    program.type(keys)
    assert program.wait_for_exit() == 0
    with open("fretted.tab.txt") as file:
        return file.read().splitlines()


original = export_after("wq")

fretted = export_after("oswyq")
assert fretted[1] == "Open strings: avoided"
fingers = [mark for line in fretted if line.startswith("finger") for mark in line.split()[1:]]
assert [finger == "0" for finger in fingers] == [pitch == LOW_E for pitch in pitches]

assert export_after("oswyq") == original
