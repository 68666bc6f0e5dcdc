#!/usr/bin/env python3
"""Plays what can happen to a dropped tag to the built server, at a real tag's pace.

Each case gets a fresh server. Times are in hours.
"""
from contextlib import contextmanager

from station import HOUR, MOVING, Client, add_receivers, running_server, stamp

RECEIVERS = {"dune": "cape", "reed": "pond", "marsh": "bay"}


def heard(receiver, from_hour, to_hour, signals, every=10):
    times = range(int(from_hour * HOUR), int(to_hour * HOUR), every)
    return [(receiver, time, signals[i % len(signals)]) for i, time in enumerate(times)]


BASE = heard("dune", 0, 48, MOVING) + heard("dune", 48, 192, [-80])


def upload(receiver, hits):
    """Reports hours 0 to 400, four at a time."""
    client = Client("receiver", receiver)
    reports = [[] for _ in range(100)]
    for name, time, signal in hits:
        if name == receiver:
            reports[time // (4 * HOUR)].append(f"HIT {stamp(time)} 42 {signal} 90")
    for i, lines in enumerate(reports):
        client.tell(*lines, f"LISTENED {stamp(4 * HOUR * i)} {stamp(4 * HOUR * (i + 1))}")


@contextmanager
def server_with(folder, hits):
    with running_server(RECEIVERS, folder):
        ann = Client("researcher", "ann")
        ann.tell("TAG t SWTH 42 10000 2026-09-01T00:00:00Z 2026-12-01T00:00:00Z")
        add_receivers(ann, RECEIVERS)
        for receiver in RECEIVERS:
            upload(receiver, hits)
        yield ann


def check(row, **expected):
    assert expected.items() <= row.items(), row


def check_fallen(ann, hour, sites=("cape",)):
    """Each site has one stopover, which the same fall cuts short. Returns the line of FALLEN."""
    stopovers, fallen = ann.rows("STOPOVERS t"), ann.rows("FALLEN")
    assert sorted(row["site"] for row in stopovers) == list(sites) and len(fallen) == 1, (stopovers, fallen)
    [fall] = fallen
    check(fall, site="cape", receiver="dune")
    assert stamp((hour - 1) * HOUR) <= fall["since"] <= stamp((hour + 1) * HOUR), fall
    for row in stopovers:
        check(row, ending="fallen", since=fall["since"])
        assert abs(float(row["hours"]) - hour) <= 1 and "heading" not in row, row
    return fall


def check_left(ann, hours):
    [stopover] = ann.rows("STOPOVERS t")
    check(stopover, hours=hours, ending="left")
    assert ann.rows("FALLEN") == []


CASES = []


def case(hits):
    return lambda check_answers: CASES.append((hits, check_answers))


@case(BASE + heard("dune", 192, 196, [-88]) + heard("dune", 196, 300, [-80]))
def rain(ann):
    check_fallen(ann, 48)


@case(BASE + heard("dune", 192, 196, [-88]))
def fading_battery(ann):
    check_fallen(ann, 48)


@case(BASE + heard("dune", 222, 242, [-80]))
def heard_again(ann):
    check(check_fallen(ann, 48), last="2026-09-11T01:59:50.000Z")
    check(ann.rows("STOPOVERS t")[0], last="2026-09-08T23:59:50.000Z")
    assert len(ann.rows("VISITS t")) == 2


@case(BASE + heard("reed", 0, 192, [-98], every=40))
def heard_faintly_nearby(ann):
    check_fallen(ann, 48, sites=("cape", "pond"))


@case(BASE + heard("dune", 192, 196, MOVING))
def moves_again(ann):
    check_left(ann, "196.00")


@case(BASE + heard("dune", 192, 196, MOVING) + heard("dune", 196, 300, [-80]) + heard("dune", 300, 304, [-88]))
def falls_again(ann):
    check_fallen(ann, 196)


@case(BASE + heard("marsh", 195, 196, MOVING))
def flies_away(ann):
    cape, bay = ann.rows("STOPOVERS t")
    check(cape, site="cape", hours="192.00", ending="left", heading="S", bearing="199", to="bay")
    check(bay, site="bay", hours="1.00", ending="left")
    assert ann.rows("FALLEN") == []


@case(heard("dune", 0, 48, MOVING) + heard("dune", 48, 95, [-80]) + heard("dune", 95, 99, [-88]))
def an_hour_short(ann):
    check_left(ann, "99.00")


@case(BASE + [("dune", time + offset, -90) for time in range(120 * HOUR, 170 * HOUR, 10) for offset in (3, 6)])
def drowned_by_a_fence(ann):
    check_fallen(ann, 48)


ROOST = heard("dune", 0, 36, MOVING) + heard("dune", 36, 48, [-80])


@case(ROOST + heard("dune", 48, 49.5, MOVING) + heard("dune", 49.5, 192, [-80]))
def dropped_soon_after_a_roost(ann):
    check_fallen(ann, 36)


@case(ROOST + heard("dune", 48, 51, MOVING) + heard("dune", 51, 192, [-80]))
def dropped_three_hours_after_a_roost(ann):
    check_fallen(ann, 51)


failures = []
for hits, check_answers in CASES:
    with server_with(check_answers.__name__, hits) as ann:
        try:
            check_answers(ann)
        except AssertionError as error:
            failures.append(f"{check_answers.__name__}: {error}")
assert not failures, "\n" + "\n".join(failures)
