#!/usr/bin/env python3
"""Floods the built server's full hall during a match's break. Nobody who reads each second may be cut off,
a weaver's late join has to count, and the break has to end on time."""
import re
import time

from harness import enter, expect_clean_shutdown, serving

LONGEST = "x" * 252

with serving() as server:
    names = ["ann", "bob"] + [f"p{number}" for number in range(498)]
    ann, bob, *crowd = [enter(name, read_size=1 << 20) for name in names]
    for client, lines, reply in [
        (ann, ["join"], "ann is number 1"),
        (bob, ["join"], "bob is number 2"),
        (ann, ["match", "leave"], "ann leaves"),
        (bob, ["leave"], "The next panel begins"),
    ]:
        client.send(*lines)
        client.read_until(reply)
    start = time.monotonic()
    ann.send("join")

    # The shortest lines cost the most time, and the longest cost the most bytes.
    for client in crowd[:80]:
        client.send(*["say x"] * 300)
    for second in range(1, 29):
        time.sleep(max(0, start + second - time.monotonic()))
        for client in crowd + [ann, bob]:
            client.catch_up()
        if second == 20:
            for client in crowd[80:]:
                client.send(*["join", "leave"] * 2, *[f"say {LONGEST}"] * 10)
        if second == 27:
            bob.seen.clear()
            bob.send("say brb", "join")
            bob.read_until("bob is number ")

    ann.read_until("Panel 2 of 2.", "the match by default")
    elapsed = time.monotonic() - start
    assert ann.has_seen("\nPanel 2 of 2.\n") and 30 <= elapsed <= 31, (elapsed, ann.seen[-200:])
    talk = re.search(r"^(\w+ says: )(xx+)\n\1(x+)\n\1(x+)\n\1(x+)\n", ann.seen.decode(), re.M)
    assert "".join(talk.groups()[1:]) == LONGEST
    for client in crowd:
        client.catch_up()

    expect_clean_shutdown(server)
