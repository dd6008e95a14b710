#!/usr/bin/env python3
"""Fills the built server with 500 clients, and checks the verdict of each panel that three of them weave,
and the standings of a match."""
import itertools
import re

from harness import Client, enter, expect_clean_shutdown, serving

WARP = "ABCDEFGHIJKL"


def check_verdict(text):
    """Judges the printed cloth again, and returns whether it holds."""
    rows = [row.replace(" ", "") for row in re.findall(r"row \d  ([#. ]{23})", text)]
    assert len(rows) == 6, text
    threads = list(WARP + "123456")
    above = {thread: {thread} for thread in threads}
    for number, row in zip("123456", rows):
        for warp, mark in zip(WARP, row):
            upper, lower = (warp, number) if mark == "#" else (number, warp)
            above[lower].add(upper)
    for middle, thread in itertools.product(threads, threads):
        if middle in above[thread]:
            above[thread] |= above[middle]

    holds = all(len(group) == len(threads) for group in above.values())
    assert holds == ("THE CLOTH HOLDS." in text), text
    if not holds:
        layer = set(re.search(r"Lifts away: (.*)", text)[1].split()) & set(threads)
        assert 0 < len(layer) < len(threads) and all(above[each] <= layer for each in layer), text

    scores = re.findall(r"scores (-?\d+): \w+ \((...)/(...)\).*, (\d+) snag", text)
    assert len(scores) == 3, text
    for points, top, bottom, snags in scores:
        found = sum(
            first[at:at + 3] == top and second[at:at + 3] == bottom
            for first, second in zip(rows, rows[1:])
            for at in range(10)
        )
        assert int(points) == 5 * found * holds - int(snags), text
    return holds


def play_panel(clients, starter="p0", command="start"):
    clients[starter].send(command)
    while True:
        for client in clients.values():
            text = client.take_through("It's ", "Type start for", "The next panel")
        turn = re.search(r"It's (\w+)'s turn: (\w+)", text)
        if not turn:
            return text
        name, verb = turn.groups()
        holder = "" if verb == "take" else f"  {name}"
        card = re.search(rf"^ +(\d+)  [#. ]{{23}}{holder}$", text, re.M)[1]
        clients[name].send(f"{verb} {card}")


def play_match(clients, rounds):
    """Plays a match of three weavers, and adds up its standings again."""
    points, starter, command = {}, "p0", f"match {rounds}"
    for number in range(1, 3 * rounds + 1):
        text = play_panel(clients, starter, command)
        check_verdict(text)
        for name, score in re.findall(r"(\w+) scores (-?\d+):", text):
            points[name] = points.get(name, 0) + int(score)
        order = sorted(points, key=lambda name: -points[name])
        standings = ", ".join(f"{name} {points[name]}" for name in order)
        assert f"\nMatch after {number} of {3 * rounds} panels: {standings}.\n" in text, text
        starter, command = order[0], "start"

    winners = [name for name in order if points[name] == points[order[0]]]
    assert f"\n{' and '.join(winners)} {'share' if winners[1:] else 'wins'} the match.\n" in text, text


with serving() as server:
    # A client reads only when the script needs its next line, and then at most 8 KB.
    clients = {f"p{number}": enter(f"p{number}", read_size=1 << 13) for number in range(500)}
    Client("late").take_through("The hall is full.")

    for client in clients.values():
        client.send("join")
    for _ in clients:
        clients["p0"].take_through("p")

    print(sum(check_verdict(play_panel(clients)) for _ in range(15)), "of 15 panels held")
    play_match(clients, 1)

    # The longest match needs a line of three, and the rest of the hall watches.
    for name in list(clients)[3:]:
        clients[name].send("leave")
    for _ in range(497):
        clients["p0"].take_through("p")
    play_match(clients, 3)

    expect_clean_shutdown(server)
