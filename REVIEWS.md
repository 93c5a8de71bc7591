# Reviews

## 2027-01-07, after booked cleanings (367855e)
**No bug found.**

### What was tried
- 6,000 drawn basins of up to 5 zones and 15 weeks, with bookings, crew changes, overdue zones and margins, against a separate model that tries every roster. The zones that are saved, the week that each other one falls, and the margins all matched.
- On those, and on 1,500 basins of 8 to 24 zones and up to 52 weeks: the crew limit, the `(booked)` marks, the unsavable zones, the printed margins and the note were right, and no cleaning could be dropped or put off. The slowest took 3.4 s.
- 2,400 basins built from a known roster, with some of its cleanings booked. All but one were saved (see 6 below).
- The maps of every week of 300 basins, with and without `--no-cleaning`, against their plans. One map was looked at in a browser.
- 25 odd values of `booked_weeks`, markup and odd Unicode in names, thresholds of 0 and 100, and ages and crews of 2^56.
- A file that's cut short, doubled, in UTF-16, piped in or reached by a link, and `--out` naming the basin file through a soft or a hard link.
- 520 weeks: up to 100 zones took at most 4.3 s. 1,000 zones, or a million diffusers, with a 100% margin asked, took 8 to 10 s.

### For the owner to decide
README.md or NOTES.md already names each of these, but each could hurt a user. Thresholds are 80, and there's one crew, unless it says otherwise.

1. **A zone that was measured above its threshold today can be called unsavable.** With the grid `AAA`, `"weeks_since_cleaning": 52` and `"reading": { "transfer": 80.2 }`, the plan shows `Today` as 79.8%, and says "Unsavable: Inlet is below 80.0% today." Rates go in hundredths, which is coarse for a slow zone. Should a reading that was taken today decide that?
2. **A zone that gives way may never be drained.** With the grid `AAABBBCCC`, a rate of 30 and 12 weeks, A and C are drained six times each, and B never, so it falls to 0.0%. The plan warns of it. Should a zone that low get a crew at another's cost?
3. **A plan with no note can end shortly before the crews fall behind.** With that grid, rates of 2, 15 and 30, and 20 weeks, there's no warning and no note. With 26 weeks, C is unsavable, in weeks 24-25. Should the note count more than each zone's next cleaning?
4. **A booking in a week with no crew is refused,** even by `map --no-cleaning`: "week 3 is booked for Inlet, but has 0 crews". An agreed outage may well fall in such a week. This is the open question in NOTES.md.
5. **A name can pass for a booking.** If zones are named `Mid (booked)` and `Mid`, and only the second is booked, in week 3, that week's row can read `Mid (booked), Mid (booked)`. Likewise, `Pass 1, north` reads as two zones. Should such names be refused or quoted?
6. **A search that's cut short can give up a zone that could be saved.** One basin of 23 zones and 520 weeks that has a roster got a plan with a zone below for 103 weeks. It did say "A better plan wasn't ruled out". This never happened in the 2,000 such basins of up to 52 weeks.
