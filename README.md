# Diffuser Fouling Map

A command that forecasts how the diffusers of a wastewater aeration basin foul, draws their loss of oxygen transfer as SVG, and plans which zone to drain in which week so that none falls below its threshold.

    stet release -o out/fouling-map
    out/fouling-map plan examples/north-basin.json
    out/fouling-map map examples/north-basin.json --week 16 --out out/week-16.svg
    out/fouling-map map examples/north-basin.json --week 16 --no-cleaning > out/neglected.svg

`plan` lists the cleanings. If the crews can't keep up, it warns you, and names each unsavable zone with the weeks in which it's below its threshold. Such a zone is still kept above for as long as it can be, earlier weeks first. Week 0 is today, and crews start in week 1.

**A late shutdown can make a zone fall well before it,** since the zones that can be kept above to the end get the crews first. To see whether that's the cause, end the plan before the shutdown: lower `weeks`, and take out any crew changes and bookings that come after it.

`map` colors each diffuser by its loss, and charts each zone's transfer below that, beside its whole name. A zone is labeled with its name if there's room for that anywhere on it, and otherwise with its symbol. If there's room for neither, its chart says where its first diffuser is, reading row by row and counting from 1, as in `from row 3, column 1`.

`plan` also looks at the 26 weeks after the last, each with `crews_per_week` crews. If more zones fall due by one of them than those crews could clean, and no zone is below its threshold in the last week, it says so under its verdict:

    Note: 4 zones fall due by week 27, but the crews can clean only 1. Plan more weeks.

A plan of 520 weeks can't be made longer, so its note leaves off the advice. The note counts only each zone's next cleaning, so a plan without one may still leave the crews short later on.

The exit code is 0 when a plan or a map was made, even with a warning, 2 for a mistake in the options or the basin file, 3 if the output couldn't be written, and 102 if memory ran out.

## The basin file
```json
{
  "fouling_rate": 10,
  "crews_per_week": 1,
  "zones": [
    { "symbol": "A", "name": "Inlet", "threshold": 80, "weeks_since_cleaning": 2 },
    { "symbol": "B", "name": "Outlet", "threshold": 72.5 }
  ],
  "grid": ["AAABBB", "AAABB."]
}
```

| Field | Meaning |
|-|-|
| `grid` | Rows of equal width. Each character is a diffuser, written as its zone's `symbol`, or a `.` for bare floor. |
| `threshold` | The lowest transfer that the zone may have, as a percent of clean, to one decimal place. One above 0 and below 1 is refused, since 0.8 is likely meant as 80. A zone's transfer is the mean of its diffusers'. |
| `weeks_since_cleaning` | How long the zone has been fouling already. The default is 0. |
| `fouling_rate` | The percent of its transfer that a typical diffuser loses each week once a colony has reached it, to two decimal places. Colonies also spread faster at a higher rate. It's from 0 to 100. The basin's serves each zone that gives no rate or `reading` of its own, and may be left out if there are none. |
| `reading` | A zone's measured transfer, from which its rate is worked out. See below. |
| `booked_weeks` | The weeks in which a zone is already booked to be drained, in any order. The default is none. See below. |
| `margin` | How much faster the zones might foul, as a whole percent from 0 to 100. The default is 0. See below. |
| `crews_per_week` | How many zones can be cleaned in one week. |
| `crew_changes` | Optional weeks with another number of crews, as in `[{ "week": 13, "crews": 0 }]`. |
| `weeks` | How far ahead to look, from 1 to 520. The default is 26. |
| `seed` | Chooses where the colonies start and how they spread. The default is 0. |
| `name` | An optional title. |

The pattern is generated, and not measured. Try several seeds to see how much a plan depends on it.

## Booked cleanings
If a zone is to be drained in certain weeks anyway, as for an inspection, list them:

```json
{ "symbol": "A", "name": "Inlet", "threshold": 80, "booked_weeks": [12, 3] }
```

The zone is drained in each, whether or not it needs it, and even if another zone falls below as a result. Each takes a crew, and counts as any other cleaning does. The other cleanings are planned around them, and the zone still gets any more that it needs. The `Drain` list marks the booked ones, as in `Inlet (booked), Outlet`. `First due` and `--no-cleaning` still show what happens with no cleaning at all.

In that list, a name is put in double quotes if it contains a comma or `(booked)`, or begins with a double quote. Any quotes inside it are doubled, and the mark stays outside, as in `"Pass 1, north" (booked), 9" discs`. Names are bare everywhere else.

A week has to be a whole number from 1 to the last week, and a zone can't list it twice. A week with more bookings than crews is refused too, so if extra hands are coming, give them in `crew_changes`.

## A zone's own rate
A zone may give its own `fouling_rate`, or a `reading`, but not both. It then fouls just as if the whole basin had that rate, and the zone table gains a `Rate` column.

```json
{
  "weeks": 8,
  "crews_per_week": 2,
  "margin": 20,
  "zones": [
    { "symbol": "A", "name": "Inlet", "threshold": 80,
      "reading": { "transfer": 85, "weeks_after_cleaning": 6 } },
    { "symbol": "B", "name": "Middle", "threshold": 80, "weeks_since_cleaning": 4,
      "reading": { "transfer": 88.5 } },
    { "symbol": "C", "name": "Outlet", "threshold": 80, "fouling_rate": 4.25 }
  ],
  "grid": ["AAABBBCCC"]
}
```

A reading's `transfer` is a percent of clean, from 1 to 99.9, to one decimal place. It was measured `weeks_after_cleaning` weeks after a cleaning, which defaults to the zone's `weeks_since_cleaning`, and has to be at least 1. The zone gets the lowest rate at which its predicted transfer at that age is at or below the reading. A reading that no rate up to 100 fits is refused.

A reading only sets the rate, and rates go in hundredths, so `Today` can be lower than a reading that was taken today. If that puts the zone below a threshold that the reading meets, the plan stays on the safe side, and says why:

    Unsavable: Inlet is below 80.0% today. Its reading today is 80.2%, but its rate is rounded up.

**Take the reading late in the zone's cycle.** An early one says little: the zone has lost so little by then that a small error in the reading makes a large one in the rate.

## A margin
A zone *holds at 20%* if the cleanings keep it above its threshold from week 1 to the end, even if its rate, before and after today, is 20% higher. With a `margin`, cleanings are brought forward or added so that the zones hold at it. The file above gives:

    Basin: 3 zones, 9 diffusers, 8 weeks
    No zone falls below its threshold.
    Margin: every zone holds if fouling is 20% faster.

    Week  Crews   Drain
       2  1 of 2  Middle
       6  1 of 2  Inlet
       7  1 of 2  Outlet
       8  1 of 2  Middle

    Zone    Threshold   Rate   Today  Lowest  First due  Cleanings  Margin
    Inlet       80.0%  6.77%  100.0%   89.7%     week 7          1     20%
    Middle      80.0%  3.69%   88.5%   84.7%     week 3          2     20%
    Outlet      80.0%  4.25%  100.0%   87.1%          -          1     20%

`Margin` is the most at which the zone holds, up to the one asked, or `-` if it doesn't hold even at 0%. All the other figures, and the map, are for these cleanings at the unraised rates.

The margins rise together, 1% at a time, in the order listed, and a zone stops when the crews can't give it more. The line then says `Margin: 20% was asked, but 2 zones have less.` If a search for more was cut short, it adds "A better plan wasn't ruled out", as it often does for a basin of a dozen zones or more whose margin is out of reach. If the plan without a margin has a zone below its threshold after today, a margin moves no cleaning.

## What's proved, and what's only tested
The proofs hold for any basin file that's accepted, and any run that finishes. They're about what the program works out. **Printing and drawing it is only tested,** apart from the warning and the names of the unsavable zones.

Proved of the basin and its forecast:
- The basin has the zones, thresholds, crews, rates, readings, bookings, margin and seed that were decoded from the file.
- It has at most 520 weeks, no crew in week 0, no threshold above 0 and below 1, and no week with more bookings than crews.
- No two zones have the same symbol, or names that read the same. Working out how a name reads is only tested.
- Each diffuser in the grid belongs to exactly one zone, the one with its symbol. No zone has any other diffusers.
- Each zone is forecast at its own rate, or at the basin's if it gives no rate or reading.
- A reading gives the lowest rate that fits it, so at the reading's age the predicted transfer is never above it. The forecast only refuses a reading that no rate up to 100 fits.
- Loss never shrinks without a cleaning, and is 0 after one.

Proved of the plan:
- Both commands make the same plan, for the basin that was read. `--no-cleaning` drains nothing, even if it's booked.
- Every zone is cleaned in or before the week it would first fall below its threshold, or is unsavable.
- A zone is unsavable exactly if its predicted transfer, counting its cleanings, is below its threshold in some week.
- The printed plan names every unsavable zone. It says that the crews cannot keep up if any zone is below its threshold after today.
- No week holds more cleanings than it has crews, with or without a margin, and only the basin's own zones are drained.
- No zone is below its threshold in a week when a crew is idle, or when a crew that was idle earlier could have prevented it.
- Every plan has each booked cleaning in its booked week, whatever the margin.
- A margin moves no cleaning if the plan without it has a zone below after today.

Proved of what's worked out for the tables, the note and the map:
- A cleaning gets `(booked)` after its zone's name exactly when the file books it. Quoting the name, so that the list reads only one way, is only tested.
- Each zone's margin is true: under the plan's cleanings the zone holds at it, and at no higher one up to the one asked.
- The note's week is the first, of the 26 after the plan, by which more zones have fallen due than the crews could clean. None is found only if there's no such week, or a zone is below in the plan's last week. Counting the zones that are due is only tested.
- For any week, the map works out the same transfer for each zone as the plan does, and finds it drained, or below its threshold, exactly when it is.
- A block of cells that's found for a label has only that zone's diffusers. That the label fits in the block, and that a block is found if there is one, are only tested.

Checked at run time:
- A loss is a whole tenth of a percent from 0 to 1000. That's checked wherever it isn't proved.
- A margin never makes a zone fall below. That's checked on every run, and it's proved that no such plan gets past the check. It's only tested that the check never stops a run.

Only tested, which is where the proofs stop:
- **Reading the file:** decoding the JSON, its defaults, that a valid file is accepted, that a week that's booked twice is refused, and the wording of each refusal.
- **The fouling model:** how much a diffuser loses at a given rate and margin, and that colonies spread from seeded spots, in patches. The proofs take that model as given.
- **Printing and drawing:** the tables, the weeks that a zone is listed as below, the remark about today's reading, that the note is printed, the `Margin:` line, and all of the SVG, including its colors and that it shows the week asked for. On small generated basins, the plan's tables are compared with the maps of every week, and the maps with the file. One map is compared with a saved copy. On generated shapes and names, each label is measured against its zone, and each chart's name against what's around it. Those measurements assume that the viewer honors SVG's `textLength`, as browsers do, and that a name has no tall stack of accents.
- **How good the plan is.** The proofs would let it give up on a zone that could be saved, or let one fall early, as long as the crews were busy. On small basins, tests try every roster to check which zones give way, that none could be saved along with those that are, and that none falls sooner than it must. They also check that a saved zone has no cleaning that could be dropped or put off, apart from its booked ones.
- **How much margin the zones get.** The proofs would let a margin move nothing. On small basins, tests try every roster at each step of the margin, and check that no cleaning that isn't booked could be dropped or put off.
- **Larger plans.** Basins of up to 24 zones and 52 weeks are checked where a roster is known to exist, and three whose margin is out of reach are timed against ten seconds. These tests, and those of how good the plan and its margins are, run with and without bookings.
- **That the plan says when it may not be the best.** The search has a budget, which a tight schedule can use up. If a zone is left unsavable after that, "A better plan wasn't ruled out" appears beside the zone and in the warning, which the map repeats. If a margin is left short, it appears in the `Margin:` line.
- **The run itself:** that it finishes without a crash, its exit code, and that the basin file isn't overwritten.
