#!/usr/bin/env python3
"""Asks the built server for the season's report on as many tags as it can hold, while a receiver reports.

Each tag has its own code and the longest name. Half of them are heard.
"""
import time
from concurrent.futures import ThreadPoolExecutor

from station import HOUR, LARGEST_REPORT, Client, add_receivers, running_server, stamp

RECEIVERS = {"dune": "cape"}
TAGS = 100_000
WINDOW = f"{stamp(0)} {stamp(400 * HOUR)}"


def name_of(code):
    return f"{code:064}"


def register(codes):
    client = Client("researcher", "ann")
    for code in codes:
        client.tell(f"TAG {name_of(code)} SWTH {code} 10000 {WINDOW}")


def last_pulse(code):
    """The birds that are heard stay for 1, 2, 3, 4 and 5 hours in turn."""
    return (1 + code // 2 % 5) * HOUR


def upload(dune):
    hits = [
        f"HIT {stamp(start + 10 * beat)} {code} -80 90"
        for code in range(0, TAGS, 2)
        for start in (0, last_pulse(code) - 30)
        for beat in range(4)
    ]
    for first in range(0, len(hits), LARGEST_REPORT):
        dune.tell(*hits[first : first + LARGEST_REPORT], f"LISTENED {WINDOW}")


def expected_stay(code):
    if code % 2 == 1:
        return f"{name_of(code)} species=SWTH stopovers=0"
    last = last_pulse(code)
    return (
        f"{name_of(code)} species=SWTH site=cape stopovers=1 first={stamp(0)} last={stamp(last)}"
        f" least={last / HOUR:.2f} most={last / HOUR:.2f}"
    )


def ask_while_reporting(ann, dune, question):
    """Returns the answer and the seconds that it took. No report may wait for most of them."""
    began, longest_wait = time.monotonic(), 0
    with ThreadPoolExecutor(1) as pool:
        answer = pool.submit(ann.lines, question)
        while not answer.done():
            sent = time.monotonic()
            dune.tell(f"LISTENED {WINDOW}")
            longest_wait = max(longest_wait, time.monotonic() - sent)
            time.sleep(0.02)
    took = time.monotonic() - began
    assert longest_wait < took / 2, (question, longest_wait, took)
    return answer.result(), took


with running_server(RECEIVERS):
    ann, dune = Client("researcher", "ann"), Client("receiver", "dune")
    add_receivers(ann, RECEIVERS)
    with ThreadPoolExecutor(50) as pool:
        list(pool.map(register, [range(first, TAGS, 50) for first in range(50)]))
    upload(dune)

    fallen, fallen_took = ask_while_reporting(ann, dune, "FALLEN")
    stays, stays_took = ask_while_reporting(ann, dune, f"STAYS {WINDOW}")
    season, season_took = ask_while_reporting(ann, dune, f"SEASON {WINDOW}")
    assert fallen == []
    assert stays == [expected_stay(code) for code in range(TAGS)], stays[:3]
    assert season == [
        "SWTH site=cape passed=0 stopped=50000 unknown=0 median_least=3.00 median_most=3.00",
        "SWTH unheard=50000",
    ], season

    # The machine may be busy with other tests, so this only catches a cost of another order.
    assert max(stays_took, season_took) < 10 * fallen_took, (fallen_took, stays_took, season_took)
