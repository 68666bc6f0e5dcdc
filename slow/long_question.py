#!/usr/bin/env python3
"""Asks the built server a question that takes over a minute, while a receiver reports.

There are 200 tags on one code, and a million detections. Run it from an empty folder, as in
`PROGRAM=…/tmp/main PORT=7000 …/slow/long_question.py`.
"""
import os
import random
import socket
import subprocess
import time
from concurrent.futures import ThreadPoolExecutor
from datetime import datetime, timedelta, timezone

PORT = int(os.environ["PORT"])
TAGS = 200
LARGEST_REPORT = 5_000
START = datetime(2026, 9, 1, tzinfo=timezone.utc)
HOUR = 3_600_000
MOVING = [-65, -75, -85, -95]


def stamp(ms):
    return (START + timedelta(milliseconds=ms)).isoformat(timespec="milliseconds")


LISTENED = f"LISTENED {stamp(0)} {stamp(2_700 * HOUR)}"
WINDOW = f"{stamp(0)} {stamp(4_000 * HOUR)}"


class Client:
    def __init__(self, role, name):
        self.stream = socket.create_connection(("127.0.0.1", PORT), timeout=1_800).makefile("rw")
        self.tell(f"LOGIN {role} a-long-token-for-{name}")

    def ask(self, *lines):
        self.stream.write("\n".join(lines) + "\n")
        self.stream.flush()
        return self.stream.readline().rstrip()

    def tell(self, *lines):
        reply = self.ask(*lines)
        assert reply == "OK", reply

    def lines(self, question):
        reply = self.ask(question)
        assert reply.startswith("OK "), reply
        return [self.stream.readline().rstrip() for _ in range(int(reply.removeprefix("OK ")))]


def play_season(ann, dune):
    """Each bird stays for 24 hours, 12 after the one before, and 70% of its pulses are heard."""
    random.seed(1)
    heard = []
    for k in range(TAGS):
        interval = 4_700 + 100 * k
        ann.tell(f"TAG t{k} SWTH 1 {interval} {WINDOW}")
        sent = range(12 * k * HOUR, (12 * k + 24) * HOUR + 1, interval)
        heard += [(at, MOVING[i % 4]) for i, at in enumerate(sent) if random.random() < 0.7]
    hits = [f"HIT {stamp(at)} 1 {signal} 90" for at, signal in sorted(heard)]
    for first in range(0, len(hits), LARGEST_REPORT):
        dune.tell(*hits[first : first + LARGEST_REPORT], LISTENED)


def ask_while_reporting(ann, dune, question):
    """Dune reports another code each second, which is enough for the store to rewrite its files."""
    with ThreadPoolExecutor(1) as pool:
        answer, reported = pool.submit(ann.lines, question), 0
        while not answer.done():
            hits = [f"HIT {stamp(reported + i)} 2 -90 90" for i in range(LARGEST_REPORT)]
            reported += LARGEST_REPORT
            sent = time.monotonic()
            dune.tell(*hits, LISTENED)
            assert time.monotonic() - sent < 10
            time.sleep(1)
    return answer.result()


tokens = {"RESEARCHERS": "ann:a-long-token-for-ann", "RECEIVERS": "dune:a-long-token-for-dune"}
command = [os.environ["PROGRAM"], "--listen", f"127.0.0.1:{PORT}"]
server = subprocess.Popen(command, env={**os.environ, **tokens}, stdout=subprocess.PIPE)
try:
    assert server.stdout.readline().startswith(b"listening")
    ann, dune = Client("researcher", "ann"), Client("receiver", "dune")
    ann.tell("SITE cape 38.93 -74.96")
    ann.tell("RECEIVER dune cape")
    play_season(ann, dune)

    [line] = ask_while_reporting(ann, dune, f"SEASON {WINDOW}")
    expected = "SWTH site=cape passed=0 stopped=200 unknown=0 median_least=24.00 median_most=24.00"
    assert line.partition(" headings=")[0] == expected, line
    assert len(ann.lines("TAGS")) == TAGS
finally:
    server.kill()
    server.wait()
