# Reviews
The bug and questions 1 to 8 below are all settled. README.md and NOTES.md say what holds now.

## 2027-01-07, after booked cleanings (367855e)
**No bug found.**

### What was tried
- 6,000 drawn basins of up to 5 zones and 15 weeks, with bookings, crew changes, overdue zones and margins, against a separate model that tries every roster. The zones that are saved, the week that each other one falls, and the margins all matched.
- On those, and on 1,500 basins of 8 to 24 zones and up to 52 weeks: the crew limit, the `(booked)` marks, the unsavable zones, the printed margins and the note were right, and no cleaning could be dropped or put off. The slowest took 3.4 s.
- 2,400 basins built from a known roster, with some of its cleanings booked. All but one were saved (see 6 below).
- The maps of every week of 300 basins, with and without `--no-cleaning`, against their plans. One map was looked at in a browser.
- 25 odd values of `booked_weeks`, markup and odd Unicode in names, thresholds of 0 and 100, and ages and crews of 2^56.
- A file that's cut short, doubled, in UTF-16, piped in or reached by a link, and `--out` naming the basin file through a soft or a hard link.
- 520 weeks: up to 100 zones took at most 4.3 s. 1,000 zones, or a million diffusers, with a 100% margin asked, took 8 to 10 s.

### For the owner to decide
README.md or NOTES.md already names each of these, but each could hurt a user. Thresholds are 80, and there's one crew, unless it says otherwise.

1. **A zone that was measured above its threshold today can be called unsavable.** With the grid `AAA`, `"weeks_since_cleaning": 52` and `"reading": { "transfer": 80.2 }`, the plan shows `Today` as 79.8%, and says "Unsavable: Inlet is below 80.0% today." Rates go in hundredths, which is coarse for a slow zone. Should a reading that was taken today decide that?
2. **A zone that gives way may never be drained.** With the grid `AAABBBCCC`, a rate of 30 and 12 weeks, A and C are drained six times each, and B never, so it falls to 0.0%. The plan warns of it. Should a zone that low get a crew at another's cost?
3. **A plan with no note can end shortly before the crews fall behind.** With that grid, rates of 2, 15 and 30, and 20 weeks, there's no warning and no note. With 26 weeks, C is unsavable, in weeks 24-25. Should the note count more than each zone's next cleaning?
4. **A booking in a week with no crew is refused,** even by `map --no-cleaning`: "week 3 is booked for Inlet, but has 0 crews". An agreed outage may well fall in such a week. This is the open question in NOTES.md.
5. **A name can pass for a booking.** If zones are named `Mid (booked)` and `Mid`, and only the second is booked, in week 3, that week's row can read `Mid (booked), Mid (booked)`. Likewise, `Pass 1, north` reads as two zones. Should such names be refused or quoted?
6. **A search that's cut short can give up a zone that could be saved.** One basin of 23 zones and 520 weeks that has a roster got a plan with a zone below for 103 weeks. It did say "A better plan wasn't ruled out". This never happened in the 2,000 such basins of up to 52 weeks.

## 2027-01-07, a second look at the same code (a32b61c)
**One bug found,** in the map's labels. No plan was found to be wrong.

### The bug: on a long basin, a zone's name can be drawn on another zone
The input is a basin of 150 by 12 diffusers, in which Middle runs along one wall for a single row before it widens:

    python3 -c 'import json; print(json.dumps({"fouling_rate": 4, "crews_per_week": 1,
      "zones": [{"symbol": s, "name": n, "threshold": 80} for s, n in zip("ABC", ["Inlet", "Middle", "Outlet"])],
      "grid": ["A"*50 + "B"*100] + ["A"*50 + "C"*50 + "B"*50] * 11}))' > basin.json
    tmp/main map basin.json --week 0 --out map.svg

- **The right answer:** each name is on its own zone, and can be read. NOTES.md only leaves a zone unnamed "if it's nowhere wide enough", and Middle has a block of 50 by 12. The names are all that ties the picture to the plan.
- **What it did,** seen in a browser: "Middle" is drawn in Outlet's corner, and "Outlet" is drawn over it, so it can hardly be read. Middle's own block, a third of the basin, has no name.
- **Plain strips do it too.** Take four zones, `Pass 1` to `Pass 4`, with the grid `[s*300 for s in "AABBCCDD"]`. `Pass 1` is drawn on the second pass, `Pass 2` on the third, `Pass 3` on the fourth, and `Pass 4` outside the basin. The first three overlap, and can't be read. At 200 columns, each name straddles its zone's lower border.

### What else was tried
- 5,900 tight basins of 5 to 8 zones and 26 to 260 weeks, with shutdowns, bookings, overdue zones and margins, against a separate exact solver. The saved zones, the week that each other one falls, and the margins matched in all but two, and those two said that a better plan wasn't ruled out. Another 535 were too large for the solver. No unsavable zone had a cleaning that could be dropped or put off.
- 4,700 tight basins of 24 zones and 52 weeks, with 1 to 8 crews and a 100% margin, took at most 1.6 s. 2,900 of up to 200 zones and 520 weeks took at most 3.7 s. None crashed.
- 1,000 basins with a reading in every zone, against the same basin at the printed rate and at 0.01 less (rules 9 and 10). All matched, apart from nine that were refused as fitting no rate.
- Every Unicode character in a name: each is refused, or gives well-formed SVG and a plan with its lines intact. Long and right-to-left names were looked at in a browser.
- Numbers with exponents, extra zeros or quotes, a byte order mark, CRLF, a repeated field, and a million nested brackets.
- `--out` as a folder, a named pipe, a dangling link, or the basin file by way of `/dev/stdin` or `/dev/stdout`. A write that fails partway leaves the old map whole.

### For the owner to decide
These are in addition to the six above.

7. **A shutdown late in the plan can make a zone fall months before it.** Rule 7 allows this, since the zones that can be kept to the end come first. One basin of 24 zones and one crew has no zone below in 52 weeks. With no crew from week 36 on, one of its zones is below in weeks 5-52, and the plan doesn't say that the shutdown is why. For a small case, take the grid `AAABBBCCCDDD`, thresholds of 80, one crew, rates of 3, 12, 15 and 10, and no crew in weeks 24-26: C falls in week 22. A zone fell before the shutdown in 402 of 2,945 tight basins. A separate search of 257 of those found no roster that keeps the first to fall above for longer under rule 7. Should a loss next month outweigh one at the end of the year?
8. **Two long names can read the same on the map.** `Aeration basin 2, north train, pass 1` and `… pass 2` are both charted as `Aeration basin 2, north train…`. Their symbols differ, but the plan prints no symbols, so it takes the basin file to tell which is which. Should the map keep the end of a name?
