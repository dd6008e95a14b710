"""A hall whose clients read without pause, while some of them flood it at the fastest pace that's allowed."""
import itertools
import selectors
import string
import time

import harness

NAMES = ["".join(pair) for pair in itertools.product(string.ascii_lowercase, repeat=2)]

# A client forgets all but this many of the latest bytes, so that a search of them stays quick.
KEPT_SIZE = 1 << 17


class Hall:
    def __init__(self):
        self.readers = selectors.DefaultSelector()
        self.typists = []
        self.typed_at = 0

    def enter(self, name):
        """Returns a client that reads everything, whenever the hall is running."""
        client = harness.enter(name)
        self.readers.register(client.socket, selectors.EVENT_READ, client)
        return client

    def flood(self, clients, *lines):
        """Has each client type these lines in turn: 30 at once, and then 10 a second."""
        for client in clients:
            typing = itertools.cycle(lines)
            client.send(*itertools.islice(typing, 30))
            self.typists.append((client, typing))
        self.typed_at = time.monotonic()

    def run(self, seconds, is_done=lambda: False):
        end = time.monotonic() + seconds
        while time.monotonic() < end and not is_done():
            if self.typists and time.monotonic() >= self.typed_at + 0.1:
                self.typed_at += 0.1
                for client, typing in self.typists:
                    client.send(next(typing))
            for key, _ in self.readers.select(0.005):
                del key.data.seen[:-KEPT_SIZE]
                key.data.read()

    def expect(self, client, text, seconds=30):
        self.run(seconds, lambda: client.has_seen(text))
        assert client.has_seen(text), f"{client.name} didn't get {text!r} in {seconds} s"

    def ask(self, client, lines, reply, seconds=30):
        client.seen.clear()
        client.send(*lines)
        self.expect(client, reply, seconds)

    def seat_two(self, command):
        """Returns ann and bob, who have begun a panel or a match."""
        ann, bob = self.enter("ann"), self.enter("bob")
        self.ask(ann, ["join"], "ann is number 1")
        self.ask(bob, ["join"], "bob is number 2")
        self.ask(ann, [command], "It's ann's turn")
        return ann, bob

    def reach_break(self, ann, bob):
        """Ends their match's first panel, and returns when ann was told of the break. Only she joins again."""
        self.ask(bob, ["leave"], "bob leaves")
        self.ask(ann, ["leave", "join"], "The next panel begins")
        return time.monotonic()
