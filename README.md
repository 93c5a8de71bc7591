# Diffuser Fouling Map

The diffusers in a wastewater aeration basin transfer less oxygen as they clog, and cleaning them means draining a zone. This command is for the plant engineer who has to schedule that. It forecasts the fouling, and plans which zone to drain in which week so that none falls below its transfer threshold. It warns you if the crews can't keep up, and it can draw the basin in any week as an SVG map.

## A first plan
Save this as `basin.json`. It describes a basin of two zones, with one cleaning crew, over the next eight weeks. Each letter in the grid is a diffuser in the zone that has that symbol.

```json
{
  "weeks": 8,
  "fouling_rate": 10,
  "crews_per_week": 1,
  "zones": [
    { "symbol": "A", "name": "Inlet", "threshold": 80 },
    { "symbol": "B", "name": "Outlet", "threshold": 70 }
  ],
  "grid": ["AAABBB", "AAABB."]
}
```

Build the program, and ask it for a plan:

    stet release -o out/fouling-map
    out/fouling-map plan basin.json

It prints this:

```text
Basin: 2 zones, 11 diffusers, 8 weeks
No zone falls below its threshold.

Week  Crews   Drain
   4  1 of 1  Inlet
   7  1 of 1  Outlet
   8  1 of 1  Inlet

Zone    Threshold   Today  Lowest  First due  Cleanings
Inlet       80.0%  100.0%   81.1%     week 4          2
Outlet      70.0%  100.0%   74.0%     week 7          1
```

The second line is the verdict. The first table lists the zones to drain in each week, and how many of that week's crews it takes. Week 0 is today, and the crews start in week 1.

The second table has a row for each zone. A zone's *transfer* is the mean oxygen transfer of its diffusers, as a percent of what they give when they're clean.

| Column | Meaning |
|-|-|
| `Threshold` | This is the lowest transfer that you allow the zone. |
| `Today` | This is its predicted transfer in week 0. |
| `Lowest` | This is the lowest that its transfer gets under this plan, from today through the last week. |
| `First due` | This is the week in which it would first be below its threshold if it were never cleaned. It reads `overdue` if the zone is below today, and `-` if it would stay above through the last week. |
| `Cleanings` | This is how many times the plan drains it. |

The fouling pattern is generated, and not measured. Try several values of `seed` to see how much a plan depends on it.

## The basin file
The file is JSON, and examples/north-basin.json is a larger one. A basin has these fields:

| Field | Meaning |
|-|-|
| `grid` | It lists the rows of the floor, which have to be equally wide. Each character is a diffuser, written as its zone's `symbol`, or a `.` for bare floor. |
| `zones` | It lists the zones, whose fields are below. |
| `fouling_rate` | This is the percent of its transfer that a typical diffuser loses each week once a colony of fouling has reached it. It's from 0 to 100, to two decimal places. Colonies also spread faster at a higher rate. It serves each zone that has no rate or reading of its own, and you may leave it out if there are none. |
| `crews_per_week` | This is how many zones can be cleaned in one week. |
| `crew_changes` | It lists any weeks that have another number of crews, as in `[{ "week": 13, "crews": 0 }]`. |
| `weeks` | This is how far ahead to plan, from 1 to 520. The default is 26. |
| `margin` | This is [how much faster the zones might foul](#a-margin), as a whole percent from 0 to 100. The default is 0. |
| `seed` | It chooses where the colonies start and how they spread. The default is 0. |
| `name` | It gives the plan and the map a title, in place of "Basin". |

A zone needs the first three of these fields:

| Field | Meaning |
|-|-|
| `symbol` | This is the character that stands for its diffusers in the grid. |
| `name` | This is what the plan and the map call it. |
| `threshold` | This is the lowest transfer that it may have, as a percent, to one decimal place. One above 0 and below 1 is refused, since 0.8 is likely meant as 80. |
| `weeks_since_cleaning` | This is how long it has been fouling already. The default is 0. |
| `fouling_rate` or `reading` | Either one gives it [a rate of its own](#a-zones-own-rate). |
| `booked_weeks` | It lists any weeks in which the zone is [already booked to be drained](#booked-cleanings), in any order. |

## The map
The first of these commands saves a map of week 4 under the plan. The second prints one of the same week if nothing is cleaned.

    out/fouling-map map basin.json --week 4 --out out/week-4.svg
    out/fouling-map map basin.json --week 4 --no-cleaning > out/neglected.svg

The map colors each diffuser by how much of its transfer it has lost. Below that, it charts each zone's transfer week by week, beside the zone's whole name.

A zone is labeled with its name if there's room for that anywhere on it, and otherwise with its symbol. If there's room for neither, its chart says where its first diffuser is, reading row by row and counting from 1, as in `from row 3, column 1`.

## When the crews can't keep up
A zone is *unsavable* if it's below its threshold in some week, even with the planned cleanings. The verdict is then a warning, and the plan names each such zone with the weeks in which it's below. Such a zone is still kept above for as long as it can be, earlier weeks first.

**A late shutdown can make a zone fall well before it,** since the zones that can be kept above to the end get the crews first. To see whether that's the cause, end the plan before the shutdown: lower `weeks`, and take out any crew changes and bookings that come after it.

The search for a plan has a budget, which a tight schedule can use up. If a zone is left unsavable after that, "A better plan wasn't ruled out" appears beside the zone and in the warning, which the map repeats.

`plan` also looks at the 26 weeks after the last, each with `crews_per_week` crews. If more zones fall due by one of them than those crews could clean, and no zone is below its threshold in the last week, it says so under its verdict:

    Note: 4 zones fall due by week 27, but the crews can clean only 1. Plan more weeks.

A plan of 520 weeks can't be made longer, so its note leaves off the advice. The note counts only each zone's next cleaning, so a plan without one may still leave the crews short later on.

## Booked cleanings
If a zone is to be drained in certain weeks anyway, as for an inspection, list them:

```json
{ "symbol": "A", "name": "Inlet", "threshold": 80, "booked_weeks": [12, 3] }
```

The zone is drained in each, whether or not it needs it, and even if another zone falls below as a result. Each takes a crew, and counts as any other cleaning does. The other cleanings are planned around them, and the zone still gets any more that it needs. The `Drain` list marks the booked ones, as in `Inlet (booked), Outlet`. `First due` and `--no-cleaning` still show what happens with no cleaning at all.

In that list, a name is put in double quotes if it contains a comma or `(booked)`, or begins with a double quote. Any quotes inside it are doubled, and the mark stays outside, as in `"Pass 1, north" (booked), 9" discs`. Names are bare everywhere else.

A week has to be a whole number from 1 to the last week, and a zone can't list it twice. A week with more bookings than crews is refused too, so if extra hands are coming, give them in `crew_changes`.

## A zone's own rate
A zone may give its own `fouling_rate`, or a `reading`, but not both. It then fouls just as if the whole basin had that rate, and the zone table gains a `Rate` column. A reading is a transfer that you measured, from which the rate is worked out.

```json
{
  "weeks": 8,
  "crews_per_week": 2,
  "margin": 20,
  "zones": [
    { "symbol": "A", "name": "Inlet", "threshold": 80,
      "reading": { "transfer": 85, "weeks_after_cleaning": 6 } },
    { "symbol": "B", "name": "Middle", "threshold": 80, "weeks_since_cleaning": 4,
      "reading": { "transfer": 88.5 } },
    { "symbol": "C", "name": "Outlet", "threshold": 80, "fouling_rate": 4.25 }
  ],
  "grid": ["AAABBBCCC"]
}
```

A reading's `transfer` is a percent of clean, from 1 to 99.9, to one decimal place. It was measured `weeks_after_cleaning` weeks after a cleaning, which defaults to the zone's `weeks_since_cleaning`, and has to be at least 1. The zone gets the lowest rate at which its predicted transfer at that age is at or below the reading. A reading that no rate up to 100 fits is refused.

A reading only sets the rate, and rates go in hundredths, so `Today` can be lower than a reading that was taken today. If that puts the zone below a threshold that the reading meets, the plan stays on the safe side, and says why:

    Unsavable: Inlet is below 80.0% today. Its reading today is 80.2%, but its rate is rounded up.

**Take the reading late in the zone's cycle.** An early one says little: the zone has lost so little by then that a small error in the reading makes a large one in the rate.

## A margin
A zone *holds at 20%* if the cleanings keep it above its threshold from week 1 to the end, even if its rate, before and after today, is 20% higher. With a `margin`, cleanings are brought forward or added so that the zones hold at it. The file above asks for a margin of 20, and gives this plan:

```text
Basin: 3 zones, 9 diffusers, 8 weeks
No zone falls below its threshold.
Margin: every zone holds if fouling is 20% faster.

Week  Crews   Drain
   2  1 of 2  Middle
   6  1 of 2  Inlet
   7  1 of 2  Outlet
   8  1 of 2  Middle

Zone    Threshold   Rate   Today  Lowest  First due  Cleanings  Margin
Inlet       80.0%  6.77%  100.0%   89.7%     week 7          1     20%
Middle      80.0%  3.69%   88.5%   84.7%     week 3          2     20%
Outlet      80.0%  4.25%  100.0%   87.1%          -          1     20%
```

`Margin` is the most at which the zone holds, up to the one asked, or `-` if it doesn't hold even at 0%. All the other figures, and the map, are for these cleanings at the unraised rates.

The margins rise together, 1% at a time, in the order listed, and a zone stops when the crews can't give it more. The line then says `Margin: 20% was asked, but 2 zones have less.` If a search for more was cut short, it adds "A better plan wasn't ruled out", as it often does for a basin of a dozen zones or more whose margin is out of reach. If the plan without a margin has a zone below its threshold after today, a margin moves no cleaning.

## Exit codes
The exit code is 0 when a plan or a map was made, even with a warning. It's 2 for a mistake in the options or the basin file, 3 if the output couldn't be written, and 102 if memory ran out.

## What's proved, and what's only tested
Stet's compiler proves some of this program's rules, and `stet prove` checks those proofs. They hold for any basin file that's accepted, and any run that finishes. The rest is tried on examples and on generated basins, by `stet test --scripts`.

The proofs are about what the program works out. **Printing and drawing it is only tested,** apart from the warning and the names of the unsavable zones. The proofs also take the fouling model as given, and they don't say that a plan is the best one.

### What's proved
**The plan keeps its promise.** Every zone is cleaned in or before the week it would first fall below its threshold, or else it's unsavable. A zone is unsavable exactly if its predicted transfer, counting its cleanings, is below its threshold in some week. The printed plan names every such zone, and says that the crews cannot keep up if any zone is below after today.

**The crews are neither overworked nor idle when they could help.** No week holds more cleanings than it has crews, with or without a margin, and only the basin's own zones are drained. No zone is below its threshold in a week when a crew is idle, or when a crew that was idle earlier could have prevented it.

**Bookings are kept.** Every plan has each booked cleaning in its booked week, whatever the margin. The words that are worked out for the `Drain` list put `(booked)` after a zone's name exactly when the file books that cleaning.

**The margins are true.** Under the plan's cleanings, each zone holds at the margin that's worked out for it, and at no higher one up to the one asked. A margin moves no cleaning if the plan without it has a zone below after today.

**The note's week is the right one.** It's the first of the 26 after the plan by which more zones have fallen due than the crews could clean. None is found only if there's no such week, or a zone is below in the plan's last week. Counting the zones that are due is only tested.

**The map agrees with the plan.** Both commands make the same plan for the basin that was read, except that `--no-cleaning` drains nothing, even if it's booked. For any week, the map works out the same transfer for each zone as the plan does, and finds it drained, or below its threshold, exactly when it is. A block of cells that's found for a label has only that zone's diffusers.

**The basin is the one in the file.** It has the zones, thresholds, crews, rates, readings, bookings, margin and seed that were decoded from the file. Each diffuser in the grid belongs to exactly one zone, the one with its symbol, and no zone has any others. A basin has at most 520 weeks, no crew in week 0, no threshold above 0 and below 1, and no week with more bookings than crews. No two of its zones have the same symbol, or names that read the same, though working out how a name reads is only tested.

**The forecast uses the right rates.** Each zone is forecast at its own rate, or at the basin's if it gives no rate or reading. A reading gives the lowest rate that fits it, so at the reading's age the predicted transfer is never above it. The forecast only refuses a reading that no rate up to 100 fits. A diffuser's loss never shrinks without a cleaning, and is 0 after one.

### What's checked as it runs
A loss is a whole tenth of a percent from 0 to 1000, which is checked wherever it isn't proved.

Every run also checks that a margin makes no zone fall below. It's proved that no such plan gets past that check, but it's only tested that the check never stops a run.

### What's only tested
**How good the plan is.** The proofs would let it give up on a zone that could be saved, or let one fall early, as long as the crews were busy. On small basins, tests try every roster to check which zones give way, that no other could be saved along with those that are, and that none falls sooner than it must. They also check that a saved zone has no cleaning that could be dropped or put off, apart from its booked ones. Other tests check that the plan says "A better plan wasn't ruled out" when a search was cut short.

**How much margin the zones get.** The proofs would let a margin move nothing. On small basins, tests try every roster at each step of the margin, and check that no cleaning that isn't booked could be dropped or put off.

**Larger plans.** Basins of up to 24 zones and 52 weeks are checked where a roster is known to exist, and three whose margin is out of reach are timed against ten seconds. These tests, and those of how good the plan and its margins are, run with and without bookings.

**The fouling model.** Tests check how much a diffuser loses at a given rate and margin, and that colonies spread in patches from seeded spots.

**Reading the file.** Tests cover decoding the JSON, its defaults and the wording of each refusal. They also check that a valid file is accepted, and that a week that's booked twice is refused.

**The printed plan.** Tests cover the tables, the weeks that a zone is listed as below, the remark about today's reading, the `Margin:` line, and that the note is printed. They check that names are quoted so that a `Drain` list reads only one way. On small generated basins, the plan's tables are compared with the maps of every week.

**The picture.** All of the SVG is only tested, including its colors, that it shows the week asked for, that a label fits its block, and that a block is found if there is one. The maps of small generated basins are compared with their files, and two maps with saved copies. On generated shapes and names, each label is measured against its zone, and each chart's name against what's around it. Those measurements assume that the viewer honors SVG's `textLength`, as browsers do, and that a name has no tall stack of accents.

**The run itself.** Tests check that it finishes without a crash, that its exit code is right, and that the basin file isn't overwritten.
