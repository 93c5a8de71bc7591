#!/usr/bin/env python3
"""Runs the built program, $PROGRAM, on a basin far larger than a real one, with too few crews
and some bookings, and checks the printed plan and a map against the spec's rules."""
import collections
import json
import os
import re
import subprocess
import xml.etree.ElementTree as xml

ZONES_ACROSS, ZONE_SIDE, WEEKS, CREWS, HOLIDAY = 20, 25, 520, 20, 100
symbols = [chr(0x4E00 + index) for index in range(ZONES_ACROSS**2)]
side = ZONES_ACROSS * ZONE_SIDE


def zone_at(row, column):
    return row // ZONE_SIDE * ZONES_ACROSS + column // ZONE_SIDE


def run(*arguments):
    command = [os.environ["PROGRAM"], *arguments]
    return subprocess.run(command, check=True, capture_output=True, encoding="utf-8").stdout


thresholds = [65 + index % 26 for index in range(len(symbols))]
bookings = [list(range(101 + index, WEEKS + 1, 37)) if index % 5 == 0 else [] for index in range(len(symbols))]
with open("basin.json", "w") as file:
    json.dump({
        "weeks": WEEKS,
        "fouling_rate": 4,
        "crews_per_week": CREWS,
        "crew_changes": [{"week": HOLIDAY, "crews": 0}],
        "zones": [
            {"symbol": symbol, "name": f"Z{index}", "threshold": thresholds[index], "booked_weeks": bookings[index]}
            for index, symbol in enumerate(symbols)
        ],
        "grid": ["".join(symbols[zone_at(row, column)] for column in range(side)) for row in range(side)],
    }, file)

plan = run("plan", "basin.json")
assert "WARNING: the crews cannot keep up." in plan
unsavable = {int(zone) for zone in re.findall(r"^Unsavable: Z(\d+) ", plan, re.M)}
assert 0 < len(unsavable) < len(symbols) / 2

cleanings, marked = collections.defaultdict(list), [[] for _ in symbols]
for week, names in re.findall(r"^ *(\d+) +\d+ of \d+ +(.*)$", plan, re.M):
    drained = [int(name[1:]) for name in names.replace(" (booked)", "").split(", ")]
    assert len(drained) <= (0 if int(week) == HOLIDAY else CREWS), week
    for zone in drained:
        cleanings[zone].append(int(week))
    for zone in re.findall(r"Z(\d+) \(booked\)", names):
        marked[int(zone)].append(int(week))

assert marked == bookings

# Every zone starts clean, so its first due week is also the longest that it lasts.
lifetimes = [int(week) for week in re.findall(r"% +week (\d+)", plan)]
assert len(lifetimes) == len(symbols)
for zone, lifetime in enumerate(lifetimes):
    weeks = [0, *cleanings[zone], WEEKS + 1]
    is_late = any(later - earlier > lifetime for earlier, later in zip(weeks, weeks[1:]))
    assert is_late == (zone in unsavable), zone

losses = collections.defaultdict(list)
picture = xml.fromstring(run("map", "basin.json", "--week", str(HOLIDAY)))
for disc in picture.iter("{http://www.w3.org/2000/svg}circle"):
    tenths = int(re.fullmatch(r"(\d+\.\d)%", disc[0].text)[1].replace(".", ""))
    assert 0 <= tenths <= 1000
    losses[zone_at(int(float(disc.get("cy"))), int(float(disc.get("cx"))))].append(tenths)

for zone, threshold in enumerate(thresholds):
    assert len(losses[zone]) == ZONE_SIDE**2
    is_below = sum(losses[zone]) > (1000 - 10 * threshold) * ZONE_SIDE**2
    age = HOLIDAY - max(week for week in [0, *cleanings[zone]] if week <= HOLIDAY)
    assert is_below == (age >= lifetimes[zone]), zone

# A zone is 36 pixels square, which has room for a name of up to three characters.
tags = [text for text in picture.iter("{http://www.w3.org/2000/svg}text") if "tag" in text.get("class", "").split()]
assert [tag.text for tag in tags] == [f"Z{zone}" if zone < 100 else symbol for zone, symbol in enumerate(symbols)]
cell = 720 / side
for zone, tag in enumerate(tags):
    x, y, width = (float(tag.get(name)) for name in ["x", "y", "textLength"])
    for corner_x, corner_y in [(x, y - 13), (x + width, y + 4)]:
        assert zone_at(int(corner_y / cell), int(corner_x / cell)) == zone
