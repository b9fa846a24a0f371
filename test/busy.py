#!/usr/bin/env python3
"""Stops the program by a signal while it's minutes behind the keyboard, as after a held key.

Computing takes no time in a simulation, so only the built program can fall behind.
"""
import signal
import time

import pieces
from terminal import Program

for stop in [signal.SIGHUP, signal.SIGTERM, signal.SIGINT]:
    pitches = pieces.pitches_of(pieces.write_long(f"{stop.name}.json", lambda _: {"pitch": 60}))

    program = Program(f"{stop.name}.json")
    program.type("d")
    program.wait_for("unsaved")
    program.type("c" * 1000)
    time.sleep(0.5)
    program.process.send_signal(stop)
    assert program.wait_for_exit() == -stop

    kept = pieces.pitches_of(pieces.read(f"{stop.name}.unsaved-1.json")["notes"])
    assert kept == pitches + [62] + [60] * (len(kept) - len(pitches) - 1)
