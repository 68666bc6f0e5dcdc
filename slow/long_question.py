#!/usr/bin/env python3
"""Asks the built server a question that takes over a minute, while a receiver reports.

There are 200 tags on one code, and a million detections. Run it from an empty folder, as in
`PROGRAM=…/tmp/main PORT=7000 …/slow/long_question.py`.
"""
import random
import sys
import time
from concurrent.futures import ThreadPoolExecutor
from pathlib import Path

sys.path.insert(0, str(Path(__file__).resolve().parent.parent / "test"))
from station import HOUR, LARGEST_REPORT, MOVING, Client, add_receivers, running_server, stamp

RECEIVERS = {"dune": "cape"}
TAGS = 200
HOUR_MS = 1_000 * HOUR
LISTENED = f"LISTENED {stamp(0)} {stamp(2_700 * HOUR)}"
WINDOW = f"{stamp(0)} {stamp(4_000 * HOUR)}"


def play_season(ann, dune):
    """Each bird stays for 24 hours, 12 after the one before, and 70% of its pulses are heard."""
    random.seed(1)
    heard = []
    for k in range(TAGS):
        interval = 4_700 + 100 * k
        ann.tell(f"TAG t{k} SWTH 1 {interval} {WINDOW}")
        sent = range(12 * k * HOUR_MS, (12 * k + 24) * HOUR_MS + 1, interval)
        heard += [(ms / 1_000, MOVING[i % 4]) for i, ms in enumerate(sent) if random.random() < 0.7]
    hits = [f"HIT {stamp(at)} 1 {signal} 90" for at, signal in sorted(heard)]
    for first in range(0, len(hits), LARGEST_REPORT):
        dune.tell(*hits[first : first + LARGEST_REPORT], LISTENED)


def ask_while_reporting(ann, dune, question):
    """Dune reports another code each second, which is enough for the store to rewrite its files."""
    with ThreadPoolExecutor(1) as pool:
        answer, reported = pool.submit(ann.lines, question), 0
        while not answer.done():
            hits = [f"HIT {stamp((reported + i) / 1_000)} 2 -90 90" for i in range(LARGEST_REPORT)]
            reported += LARGEST_REPORT
            sent = time.monotonic()
            dune.tell(*hits, LISTENED)
            assert time.monotonic() - sent < 10
            time.sleep(1)
    return answer.result()


with running_server(RECEIVERS):
    ann = Client("researcher", "ann", timeout=1_800)
    dune = Client("receiver", "dune", timeout=1_800)
    add_receivers(ann, RECEIVERS)
    play_season(ann, dune)

    [line] = ask_while_reporting(ann, dune, f"SEASON {WINDOW}")
    expected = "SWTH site=cape passed=0 stopped=200 unknown=0 median_least=24.00 median_most=24.00"
    assert line.partition(" headings=")[0] == expected, line
    assert len(ann.lines("TAGS")) == TAGS
