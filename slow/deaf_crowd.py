#!/usr/bin/env python3
"""Floods a hall in which 455 clients have stopped reading. A weaver's late join has to count, and those
clients are still dropped. It takes two minutes: PROGRAM=tmp/main PORT=7000 slow/deaf_crowd.py"""
import os
import sys

sys.path.insert(0, os.path.join(os.path.dirname(__file__), "..", "test"))
from crowd import NAMES, Hall
from harness import enter, serving

with serving():
    hall = Hall()
    ann, bob = hall.seat_two("match")
    deaf = [enter(name) for name in NAMES[:455]]
    typists = [hall.enter(name) for name in NAMES[455:493]]
    hall.flood(typists[:24], "join", "leave")
    hall.flood(typists[24:34], "say x")
    hall.flood(typists[34:], "say " + "x" * 200)
    hall.run(40)

    hall.reach_break(ann, bob)
    hall.run(27)
    hall.ask(bob, ["say hi"] * 20 + ["join"], "bob is number ", seconds=1)
    hall.expect(ann, "\nPanel 2 of 2.\n", seconds=5)

    # By now they've accepted nothing for a minute, so their names are free.
    hall.run(50)
    for client in deaf:
        hall.enter(client.name)
