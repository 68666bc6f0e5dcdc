"""What the scripts share: the built server, a client for it, and times.

The server is the one that PROGRAM names, and it listens on PORT. Times are in seconds from START.
"""
import os
import socket
import subprocess
from contextlib import contextmanager
from datetime import datetime, timedelta, timezone

PORT = int(os.environ["PORT"])
START = datetime(2026, 9, 1, tzinfo=timezone.utc)
HOUR = 3600
LARGEST_REPORT = 5_000
SITES = {"cape": "38.93 -74.96", "pond": "39.02 -74.96", "bay": "37.9 -75.4"}
MOVING = [-65, -75, -85, -95]  # A moving bird's signals, in turn.


def stamp(seconds):
    """The time, as the server prints it."""
    time = START + timedelta(seconds=seconds)
    return time.isoformat(timespec="milliseconds").replace("+00:00", "Z")


def token_of(name):
    return f"a-long-token-for-{name}"


@contextmanager
def running_server(receivers, folder="."):
    """Runs the server in the folder, and kills it afterward. Ann and the receivers have tokens."""
    tokens = {
        "RESEARCHERS": f"ann:{token_of('ann')}",
        "RECEIVERS": ",".join(f"{name}:{token_of(name)}" for name in receivers),
    }
    os.makedirs(folder, exist_ok=True)
    command = [os.environ["PROGRAM"], "--listen", f"127.0.0.1:{PORT}"]
    server = subprocess.Popen(command, cwd=folder, env={**os.environ, **tokens}, stdout=subprocess.PIPE)
    try:
        assert server.stdout.readline().startswith(b"listening")
        yield server
    finally:
        server.kill()
        server.wait()


class Client:
    """A connection that's signed in. It waits up to `timeout` seconds for a reply."""

    def __init__(self, role, name, timeout=120):
        self.stream = socket.create_connection(("127.0.0.1", PORT), timeout=timeout).makefile("rw")
        self.tell(f"LOGIN {role} {token_of(name)}")

    def ask(self, *lines):
        """Returns the first line of the reply."""
        self.stream.write("\n".join(lines) + "\n")
        self.stream.flush()
        return self.stream.readline().rstrip()

    def tell(self, *lines):
        reply = self.ask(*lines)
        assert reply == "OK", (lines[-1], reply)

    def lines(self, question):
        """Returns the lines of a listing."""
        reply = self.ask(question)
        assert reply.startswith("OK "), (question, reply)
        return [self.stream.readline().rstrip() for _ in range(int(reply.removeprefix("OK ")))]

    def rows(self, question):
        """Returns each line of a listing as a dict, with its first word under "name"."""
        lines = [line.split() for line in self.lines(question)]
        return [dict([("name", name)] + [word.split("=") for word in rest]) for name, *rest in lines]


def add_receivers(ann, receivers):
    """Registers each receiver and its site, from a dict of the two."""
    for receiver, site in receivers.items():
        ann.tell(f"SITE {site} {SITES[site]}")
        ann.tell(f"RECEIVER {receiver} {site}")
