#!/usr/bin/env python3
"""Pauses a flooded server across the end of a break. A join that was typed in time has to count, even at
the end of a weaver's whole burst."""
import signal
import time

from crowd import NAMES, Hall
from harness import serving

with serving() as server:
    hall = Hall()
    ann, bob = hall.seat_two("match")
    crowd = [hall.enter(name) for name in NAMES[:498]]
    hall.flood(crowd[:250], "join", "leave")
    hall.flood(crowd[250:400], "say x")
    hall.flood(crowd[400:], "who")
    hall.run(2)

    verdict = hall.reach_break(ann, bob)
    hall.run(verdict + 29.5 - time.monotonic())
    server.send_signal(signal.SIGSTOP)
    bob.send(*["say hi"] * 29, "join")
    hall.run(2)
    server.send_signal(signal.SIGCONT)
    hall.expect(ann, "\nPanel 2 of 2.\n", seconds=5)
