#!/usr/bin/env python3
"""Plays ten noisy days to the built server, kills it, and compares its answers with the truth.

Every bird has the same code. The server gets about a million detections.
"""
import random
from concurrent.futures import ThreadPoolExecutor
from datetime import datetime, timedelta

from station import HOUR, LARGEST_REPORT, START, Client, add_receivers, running_server, stamp

RECEIVERS = {"dune": "cape", "pier": "cape", "marsh": "bay"}
END = 240 * HOUR


def is_near(text, hour, slack_minutes):
    time = datetime.fromisoformat(text.replace("Z", "+00:00"))
    return abs(time - START - timedelta(hours=hour)) <= timedelta(minutes=slack_minutes)


def pulses(interval, from_hour, to_hour, swing=8, level=-80, antennas=(0, 90, 180, 270)):
    """A tag's pulses, with three in ten missed and the rest up to 2 ms off their beat."""
    for beat in range(int(from_hour * HOUR / interval) + 1, int(to_hour * HOUR / interval)):
        if random.random() < 0.7:
            time = beat * interval + random.uniform(-0.002, 0.002)
            yield time, round(random.gauss(level, swing)), random.choice(antennas)


def noise(spacing, from_hour, to_hour):
    for _ in range(int((to_hour - from_hour) * HOUR / spacing)):
        yield random.uniform(from_hour, to_hour) * HOUR, random.randint(-105, -85), "-"


def upload(receiver, listened, sources):
    """Sends what the receiver heard in each span of hours, in the largest reports allowed."""
    client = Client("receiver", receiver)
    heard = sorted(hit for source in sources for hit in source)
    for from_hour, to_hour in listened:
        start, end = from_hour * HOUR, to_hour * HOUR
        hits = [hit for hit in heard if start <= hit[0] <= end]
        for first in range(0, len(hits), LARGEST_REPORT):
            rest = first + LARGEST_REPORT
            until = hits[rest][0] if rest < len(hits) else end
            lines = [f"HIT {stamp(time)} 42 {signal} {antenna}" for time, signal, antenna in hits[first:rest]]
            client.tell(*lines, f"LISTENED {stamp(start)} {stamp(until)}")
            start = until


def register(ann):
    add_receivers(ann, RECEIVERS)
    intervals = {"thrush": 5300, "warbler": 9700, "vireo": 12700, "sparrow": 7100, "absent": 10600}
    for name, ms in intervals.items():
        ann.tell(f"TAG {name} - 42 {ms} {stamp(0)} {stamp(9 * END)}")


def play_season():
    random.seed(1)
    heard = {
        "dune": [
            pulses(5.3, 2, 50),  # The thrush flies on to the bay.
            pulses(9.7, 10, 39.95),  # The warbler fades to the west.
            pulses(9.7, 39.95, 40, swing=1, level=-98, antennas=[270]),
            pulses(12.7, 20, 60),  # The vireo's tag falls off.
            pulses(12.7, 60, 240, swing=1.5, antennas=[90]),
            noise(20, 0, 240),
        ],
        "pier": [pulses(5.3, 5, 45), pulses(7.1, 100, 130), noise(20, 0, 240)],  # The sparrow.
        "marsh": [pulses(5.3, 53, 240), noise(2, 0, 240), noise(0.05, 100, 104)],
    }
    heard = {receiver: [list(source) for source in sources] for receiver, sources in heard.items()}
    listened = {"dune": [(0, 240)], "pier": [(0, 120), (170, 240)], "marsh": [(0, 240)]}
    with ThreadPoolExecutor() as pool:
        list(pool.map(lambda name: upload(name, listened[name], heard[name]), RECEIVERS))


def check_answers(ann):
    def check(stopover, site, first, last, **expected):
        assert stopover["site"] == site and expected.items() <= stopover.items(), stopover
        assert is_near(stopover["first"], first, 2) and is_near(stopover["last"], last, 2), stopover

    cape, bay = ann.rows("STOPOVERS thrush")
    check(cape, "cape", 2, 50, ending="left", heading="S", to="bay")
    check(bay, "bay", 53, 240, ending="open")

    [warbler] = ann.rows("STOPOVERS warbler")
    check(warbler, "cape", 10, 40, ending="left", heading="W")

    [sparrow] = ann.rows("STOPOVERS sparrow")  # It left while its receiver was down.
    check(sparrow, "cape", 100, 120, ending="gone")
    assert is_near(sparrow["by"], 170, 0) and "heading" not in sparrow, sparrow

    [fallen] = ann.rows("FALLEN")
    assert fallen["name"] == "vireo" and is_near(fallen["since"], 60, 60), fallen

    stays = ann.rows(f"STAYS {stamp(0)} {stamp(END)}")
    assert [(row["name"], row.get("site"), row.get("why")) for row in stays] == [
        ("absent", None, None),
        ("sparrow", "cape", None),
        ("thrush", "bay", "waiting"),
        ("thrush", "cape", None),
        ("vireo", "cape", "fallen"),
        ("warbler", "cape", None),
    ], stays

    # At the cape they stayed for 20 to 70 hours, 48, at least 40, and 30.
    bay, cape, unheard = ann.rows(f"SEASON {stamp(0)} {stamp(END)}")
    assert bay["median_most"] == "unknown" and unheard["unheard"] == "1", (bay, unheard)
    assert (cape["stopped"], cape["unknown"], cape["headings"]) == ("4", "1", "S:1,W:1"), cape
    assert abs(float(cape["median_least"]) - 35) <= 0.5 and abs(float(cape["median_most"]) - 59) <= 0.1, cape

    # Every other pulse of the thrush's fits this tag.
    assert ann.rows("VISITS absent") == []


def check_ignoring(ann):
    """Ignores the storm at the bay, and then the first 5 s of each of the 500 minutes after it."""
    before = ann.rows("STOPOVERS thrush")
    ann.tell(f"IGNORE marsh {stamp(100 * HOUR)} {stamp(104 * HOUR)}")
    for start in range(105 * HOUR, 105 * HOUR + 500 * 60, 60):
        ann.tell(f"IGNORE marsh {stamp(start)} {stamp(start + 5)}")
    assert len(ann.rows("IGNORED marsh")) == 501

    _, bay = ann.rows("STOPOVERS thrush")
    assert (bay["offline"], bay["ending"]) == (f"{4 + 500 * 5 / HOUR:.2f}", "open"), bay

    ann.tell(f"UNIGNORE marsh {stamp(0)} {stamp(END)}")
    assert ann.rows("STOPOVERS thrush") == before


def check_report_limit():
    client = Client("receiver", "dune")
    assert client.ask(*[f"HIT {stamp(0)} 7 -80 -"] * (LARGEST_REPORT + 1)).startswith("ERR many")


with running_server(RECEIVERS):
    register(Client("researcher", "ann"))
    play_season()
    check_report_limit()

with running_server(RECEIVERS) as server:
    check_answers(Client("researcher", "ann"))
    check_ignoring(Client("researcher", "ann"))
    server.terminate()
    assert server.wait(10) == 0
