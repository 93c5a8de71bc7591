#!/usr/bin/env python3
"""Runs the built program, $PROGRAM, on basins of 24 zones and 52 weeks whose margin is out of
reach, which takes the longest. Checks the time, that each printed margin is true, and that any
bookings are kept."""
import itertools
import json
import os
import random
import re
import resource
import subprocess

ZONES, WEEKS = 24, 52
symbols = [chr(ord("A") + index) for index in range(ZONES)]


def plan(basin):
    with open("basin.json", "w") as file:
        json.dump(basin, file)
    command = [os.environ["PROGRAM"], "plan", "basin.json"]
    return subprocess.run(command, check=True, capture_output=True, encoding="utf-8").stdout


# Processor time, so that other work on the machine doesn't count.
def seconds_used():
    usage = resource.getrusage(resource.RUSAGE_CHILDREN)
    return usage.ru_utime + usage.ru_stime


doubted = set()
for crews, bookings in itertools.product([1, 2, 4], [0, 12]):
    rng = random.Random(crews)
    rates = [rng.randint(130, 230) * crews for _ in symbols]  # In hundredths.
    zones = [
        {
            "symbol": symbol,
            "name": f"Z{symbol}",
            "threshold": rng.randint(68, 88),
            "weeks_since_cleaning": rng.randint(0, 12 // crews),
            "fouling_rate": rate / 100,
        }
        for symbol, rate in zip(symbols, rates)
    ]
    basin = {
        "weeks": WEEKS,
        "crews_per_week": crews,
        "crew_changes": [{"week": week, "crews": 0} for week in rng.sample(range(1, WEEKS), 3)],
        "margin": 100,
        "zones": zones,
        "grid": ["".join(symbol * 5 for symbol in symbols)] * 8,
    }
    staffed = sorted(set(range(1, WEEKS + 1)) - {change["week"] for change in basin["crew_changes"]})
    booked = {(week, rng.choice(zones)["name"]) for week in rng.sample(staffed, bookings)}
    basin["zones"] = [
        {**zone, "booked_weeks": [week for week, name in sorted(booked) if name == zone["name"]]}
        for zone in zones
    ]

    start = seconds_used()
    printed = plan(basin)
    assert seconds_used() - start < 10
    assert "No zone falls below its threshold." in printed and "Margin: 100% was asked" in printed
    if "less. A better plan wasn't ruled out." in printed:
        doubted.add(bookings)

    # With no crews, and every zone clean today, a zone's first due week is how long it lasts.
    margins = [int(margin) for margin in re.findall(r" (\d+)%$", printed, re.M)]
    faster = [
        {**zone, "fouling_rate": -(-rate * (100 + margin) // 100) / 100, "weeks_since_cleaning": 0}
        for zone, rate, margin in zip(zones, rates, margins)
    ]
    neglected = plan({"weeks": 520, "crews_per_week": 0, "zones": faster, "grid": basin["grid"]})
    lifetimes = [int(week) for week in re.findall(r"% +week (\d+)", neglected)]
    assert len(lifetimes) == ZONES and max(margins) > 0

    rows = re.findall(r"^ *(\d+) +\d+ of \d+ +(.*)$", printed, re.M)
    marked = {(int(week), name) for week, names in rows for name in re.findall(r"(\w+) \(booked\)", names)}
    assert marked == booked
    drained = {int(week): names.replace(" (booked)", "").split(", ") for week, names in rows}
    for zone, lifetime in zip(zones, lifetimes):
        age = zone["weeks_since_cleaning"]
        for week in range(1, WEEKS + 1):
            age = 0 if zone["name"] in drained.get(week, []) else age + 1
            assert age < lifetime, (crews, zone["name"], week)

# Otherwise no search used up its budget, and these weren't the slow kind of basin.
assert doubted == {0, 12}
