#!/usr/bin/env python3
"""Floods the built server's full hall during a match's break. Nobody who reads each second may be cut off,
a weaver's late join has to count, and the break has to end on time."""
import os
import re
import socket
import subprocess
import time

PORT = int(os.environ["PORT"])
LONGEST = "x" * 252


class Client:
    def __init__(self, name):
        self.socket = socket.create_connection(("127.0.0.1", PORT), timeout=30)
        self.seen = ""
        self.ask(name, "  help, quit\n")

    def send(self, *lines):
        self.socket.sendall("".join(f"{line}\r\n" for line in lines).encode())

    def read(self):
        text = self.socket.recv(1 << 20).decode()
        assert text, f"closed after {self.seen[-200:]!r}"
        self.seen += text

    def ask(self, line, reply):
        self.send(line)
        while reply not in self.seen:
            self.read()

    def catch_up(self):
        self.socket.setblocking(False)
        try:
            while True:
                self.read()
        except BlockingIOError:
            self.socket.settimeout(30)


server = subprocess.Popen([os.environ["PROGRAM"], "--listen", f"127.0.0.1:{PORT}"], stdout=subprocess.PIPE)
try:
    assert server.stdout.readline().startswith(b"listening on")
    ann, bob = Client("ann"), Client("bob")
    crowd = [Client(f"p{number}") for number in range(498)]
    ann.ask("join", "ann is number 1")
    bob.ask("join", "bob is number 2")
    ann.ask("match\nleave", "ann leaves")
    bob.ask("leave", "The next panel begins")
    start = time.monotonic()
    ann.send("join")

    # The shortest lines cost the most time, and the longest cost the most bytes.
    for client in crowd[:80]:
        client.send(*["say x"] * 300)
    for second in range(1, 29):
        time.sleep(max(0, start + second - time.monotonic()))
        for client in crowd + [ann, bob]:
            client.catch_up()
        if second == 20:
            for client in crowd[80:]:
                client.send(*["join", "leave"] * 2, *[f"say {LONGEST}"] * 10)
        if second == 27:
            bob.seen = ""
            bob.ask("say brb\njoin", "bob is number ")

    while "Panel 2 of 2." not in ann.seen and "the match by default" not in ann.seen:
        ann.read()
    elapsed = time.monotonic() - start
    assert "\nPanel 2 of 2.\n" in ann.seen and 30 <= elapsed <= 31, (elapsed, ann.seen[-200:])
    talk = re.search(r"^(\w+ says: )(xx+)\n\1(x+)\n\1(x+)\n\1(x+)\n", ann.seen, re.M)
    assert "".join(talk.groups()[1:]) == LONGEST
    for client in crowd:
        client.catch_up()

    server.terminate()
    assert server.wait(10) == 0
finally:
    server.kill()
