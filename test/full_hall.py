#!/usr/bin/env python3
"""Fills the built server with 500 clients, and checks the verdict of each panel that three of them weave."""
import itertools
import os
import re
import socket
import subprocess

PORT = int(os.environ["PORT"])
WARP = "ABCDEFGHIJKL"


class Client:
    def __init__(self, name):
        self.socket = socket.create_connection(("127.0.0.1", PORT), timeout=30)
        self.input = self.socket.makefile()
        self.send(name)

    def send(self, line):
        self.socket.sendall(f"{line}\r\n".encode())

    def read_through(self, *starts):
        text = ""
        while True:
            line = self.input.readline()
            assert line, f"closed after {text!r}"
            text += line
            if line.startswith(starts):
                return text


def check_verdict(text):
    """Judges the printed cloth again, and returns whether it holds."""
    rows = [row.replace(" ", "") for row in re.findall(r"row \d  ([#. ]{23})", text)]
    assert len(rows) == 6, text
    threads = list(WARP + "123456")
    above = {thread: {thread} for thread in threads}
    for number, row in zip("123456", rows):
        for warp, mark in zip(WARP, row):
            upper, lower = (warp, number) if mark == "#" else (number, warp)
            above[lower].add(upper)
    for middle, thread in itertools.product(threads, threads):
        if middle in above[thread]:
            above[thread] |= above[middle]

    holds = all(len(group) == len(threads) for group in above.values())
    assert holds == ("THE CLOTH HOLDS." in text), text
    if not holds:
        layer = set(re.search(r"Lifts away: (.*)", text)[1].split()) & set(threads)
        assert 0 < len(layer) < len(threads) and all(above[each] <= layer for each in layer), text

    scores = re.findall(r"scores (-?\d+): \w+ \((...)/(...)\).*, (\d+) snag", text)
    assert len(scores) == 3, text
    for points, top, bottom, snags in scores:
        found = sum(
            first[at:at + 3] == top and second[at:at + 3] == bottom
            for first, second in zip(rows, rows[1:])
            for at in range(10)
        )
        assert int(points) == 5 * found * holds - int(snags), text
    return holds


def play_panel(clients):
    clients["p0"].send("start")
    while True:
        for client in clients.values():
            text = client.read_through("It's ", "Type start for")
        turn = re.search(r"It's (\w+)'s turn: (\w+)", text)
        if not turn:
            return text
        name, verb = turn.groups()
        holder = "" if verb == "take" else f"  {name}"
        card = re.search(rf"^ +(\d+)  [#. ]{{23}}{holder}$", text, re.M)[1]
        clients[name].send(f"{verb} {card}")


server = subprocess.Popen([os.environ["PROGRAM"], "--listen", f"127.0.0.1:{PORT}"], stdout=subprocess.PIPE)
try:
    assert server.stdout.readline().startswith(b"listening on")
    clients = {}
    for name in (f"p{number}" for number in range(500)):
        clients[name] = Client(name)
        clients[name].read_through("  help, quit")
    Client("late").read_through("The hall is full.")

    for client in clients.values():
        client.send("join")
    for _ in clients:
        clients["p0"].read_through("p")

    print(sum(check_verdict(play_panel(clients)) for _ in range(15)), "of 15 panels held")
    server.terminate()
    assert server.wait(10) == 0
finally:
    server.kill()
