#!/usr/bin/env python3
"""Stops the program by a signal while it's minutes behind the keyboard, as after a held key.

Computing takes no time in a simulation, so only the built program can fall behind.
"""
import json
import signal
import time

from terminal import Program

pitches = [60] * 20_000
for stop in [signal.SIGHUP, signal.SIGTERM, signal.SIGINT]:
    with open(f"{stop.name}.json", "w") as file:
        json.dump({"notes": [{"pitch": pitch} for pitch in pitches]}, file)

    program = Program(f"{stop.name}.json")
    program.type("d")
    program.wait_for("unsaved")
    program.type("c" * 1000)
    time.sleep(0.5)
    program.process.send_signal(stop)
    assert program.wait_for_exit() == -stop

    with open(f"{stop.name}.unsaved-1.json") as file:
        kept = [note["pitch"] for note in json.load(file)["notes"]]
    assert kept == pitches + [62] + [60] * (len(kept) - len(pitches) - 1)
