"""What the scripts that flood the built server share: the server, and clients that read without pause."""
import contextlib
import itertools
import os
import selectors
import socket
import string
import subprocess
import time

PORT = int(os.environ["PORT"])
NAMES = ["".join(pair) for pair in itertools.product(string.ascii_lowercase, repeat=2)]


@contextlib.contextmanager
def serving():
    server = subprocess.Popen([os.environ["PROGRAM"], "--listen", f"127.0.0.1:{PORT}"], stdout=subprocess.PIPE)
    try:
        assert server.stdout.readline().startswith(b"listening on")
        yield Hall(server)
    finally:
        server.kill()


class Client:
    def __init__(self, name):
        self.name = name
        self.socket = socket.create_connection(("127.0.0.1", PORT), timeout=30)
        self.seen = bytearray()
        self.send(name)
        while b"  help, quit\n" not in self.seen:
            self.read()

    def send(self, *lines):
        self.socket.sendall("".join(f"{line}\r\n" for line in lines).encode())

    def read(self):
        text = self.socket.recv(1 << 16)
        assert text, f"{self.name} was disconnected after {bytes(self.seen[-100:])}"
        del self.seen[:-(1 << 17)]
        self.seen += text


class Hall:
    def __init__(self, server):
        self.server = server
        self.readers = selectors.DefaultSelector()
        self.typists = []
        self.typed_at = 0

    def enter(self, name):
        """Returns a client that reads everything, whenever the hall is running."""
        client = Client(name)
        self.readers.register(client.socket, selectors.EVENT_READ, client)
        return client

    def flood(self, clients, *lines):
        """Has each client type these lines in turn: 30 at once, and then 10 a second."""
        for client in clients:
            typing = itertools.cycle(lines)
            client.send(*itertools.islice(typing, 30))
            self.typists.append((client, typing))
        self.typed_at = time.monotonic()

    def run(self, seconds, is_done=lambda: False):
        end = time.monotonic() + seconds
        while time.monotonic() < end and not is_done():
            if self.typists and time.monotonic() >= self.typed_at + 0.1:
                self.typed_at += 0.1
                for client, typing in self.typists:
                    client.send(next(typing))
            for key, _ in self.readers.select(0.005):
                key.data.read()

    def expect(self, client, text, seconds=30):
        self.run(seconds, lambda: text.encode() in client.seen)
        assert text.encode() in client.seen, f"{client.name} didn't get {text!r} in {seconds} s"

    def ask(self, client, lines, reply, seconds=30):
        client.seen.clear()
        client.send(*lines)
        self.expect(client, reply, seconds)

    def seat_two(self, command):
        """Returns ann and bob, who have begun a panel or a match."""
        ann, bob = self.enter("ann"), self.enter("bob")
        self.ask(ann, ["join"], "ann is number 1")
        self.ask(bob, ["join"], "bob is number 2")
        self.ask(ann, [command], "It's ann's turn")
        return ann, bob

    def reach_break(self, ann, bob):
        """Ends their match's first panel, and returns when ann was told of the break. Only she joins again."""
        self.ask(bob, ["leave"], "bob leaves")
        self.ask(ann, ["leave", "join"], "The next panel begins")
        return time.monotonic()
