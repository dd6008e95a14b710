"""What every script shares: the built server, and a client that reads only when it's asked to."""
import contextlib
import os
import socket
import subprocess

PORT = int(os.environ["PORT"])
TIMEOUT = 30


@contextlib.contextmanager
def serving():
    server = subprocess.Popen([os.environ["PROGRAM"], "--listen", f"127.0.0.1:{PORT}"], stdout=subprocess.PIPE)
    try:
        assert server.stdout.readline().startswith(b"listening on")
        yield server
    finally:
        server.kill()


def expect_clean_shutdown(server):
    server.terminate()
    assert server.wait(10) == 0


class Client:
    """Connects and gives a name. Each read adds at most `read_size` bytes to `seen`."""

    def __init__(self, name, read_size=1 << 16):
        self.name = name
        self.read_size = read_size
        self.seen = bytearray()
        self.socket = socket.create_connection(("127.0.0.1", PORT), timeout=TIMEOUT)
        self.send(name)

    def send(self, *lines):
        self.socket.sendall("".join(f"{line}\r\n" for line in lines).encode())

    def has_seen(self, text):
        return text.encode() in self.seen

    def read(self):
        text = self.socket.recv(self.read_size)
        assert text, f"{self.name} was disconnected after {bytes(self.seen[-200:])}"
        assert text.isascii(), text
        self.seen += text

    def read_until(self, *texts):
        """Reads until any of these texts has been seen."""
        while not any(self.has_seen(text) for text in texts):
            self.read()

    def catch_up(self):
        """Reads all that has arrived, and waits for no more."""
        self.socket.setblocking(False)
        try:
            while True:
                self.read()
        except BlockingIOError:
            self.socket.settimeout(TIMEOUT)

    def take_through(self, *starts):
        """Takes lines out of `seen`, through the first that has one of these starts, and returns them."""
        text = ""
        while True:
            while b"\n" not in self.seen:
                self.read()
            end = self.seen.index(b"\n") + 1
            line = self.seen[:end].decode()
            del self.seen[:end]
            text += line
            if line.startswith(starts):
                return text


def enter(name, **options):
    """Returns a client that has been welcomed."""
    client = Client(name, **options)
    client.take_through("  help, quit\n")
    return client
