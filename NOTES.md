# Notes

## Rules that must always hold
1. Every zone is cleaned in or before each week in which its transfer would fall below its threshold, or the plan reports it as unsavable. A zone is only called unsavable if it really falls below, and it's never left below in a week when a crew is idle.
2. No week holds more cleanings than there are crews in that week.
3. Transfer loss is a whole tenth of a percent from 0 to 1000, and it never shrinks without a cleaning.
4. Each diffuser belongs to exactly one zone.
5. The same basin file always gives the same plan and the same map, and the two agree.
6. No zone first falls below its threshold sooner than it must, counting from week 1, unless the plan says that a better one wasn't ruled out. The zones that are chosen to be kept above to the end stay so. Any other first falls in a week only if keeping it above through that week would cost one of those, or make another zone fall sooner than it does, in or before that week. Where only some can be kept through a week, those that are overdue today come first, longest first, and then the one listed first.
7. `plan` prints its note exactly when no zone is below in the last week, and by one of the next 26 weeks more zones have fallen due than `crews_per_week` crews a week could clean. It names the first such week, and changes no cleaning, no verdict and no map.
8. A zone fouls, in the plan and on the map, just as if the whole basin had its rate. With a reading, that's the lowest rate, to two decimals, at which its predicted transfer at the reading's age is at or below the reading. If that puts it below its threshold today, though the reading was taken today and meets the threshold, its `Unsavable:` line says so, before any doubt about the plan.
9. A margin changes nothing but the cleanings, and never makes a zone fall below. It moves none if the plan without it has a zone below after today. Otherwise the zones' margins rise together, 1% at a time, in the order listed. A zone stops for good when no roster holds it at the next step along with the others as they then stand, and only stops sooner if the margin's line says that a better plan wasn't ruled out. Its printed margin is the most, up to the one asked, at which the printed cleanings keep it above from week 1 to the end. That's with its rate, before and after today, that much higher, rounded up to two decimals.
10. Every plan has each booked cleaning in its booked week, whatever the margin, and even if another zone falls below as a result. It takes a crew, and counts as any other cleaning does. The rules above only choose among rosters that have all the booked cleanings.
11. A `Drain` list reads only one way, and marks a cleaning as booked exactly when the file books it. Whether a name is quoted goes by how it reads, so a space before an opening quote, or an invisible character inside `(booked)`, doesn't leave it bare.
12. A label on the map is one level line in a fixed-width font, and lies wholly on its own zone, so on no other label. It's the zone's name if there's room for that anywhere in the zone, and otherwise its symbol. There's room where the zone has a block 19 pixels high and 8 wide for each character, plus 8, and a wide character, such as 池, counts as two. The label goes in the first such block, reading row by row. A zone with room for neither has no label, and its chart gives the row and column of its first diffuser.
13. Each zone's whole name is beside its chart, at its full size, clear of everything else and on the page. It's wrapped at 30 characters, at its spaces where it can be, and the map grows taller to hold it.

## Other rules
- The fouling model isn't fitted to any plant's measurements. There's one seeded spot for each 70 diffusers, rounded up. Ahead of a colony, a diffuser fouls at 15% of the rate, so the basin as a whole loses less than the rate. Each diffuser is up to 30% faster or slower than the typical one.
- A cleaned zone fouls again in the same pattern. Cleaning one zone doesn't slow the colonies in its neighbors.
- One crew cleans one zone in one week, and the zone counts as 100% in that week. The aeration that's lost while it's drained isn't counted.
- A zone that's exactly at its threshold isn't below it. Its transfer is rounded down to a tenth, so rounding never hides a shortfall.
- Zones are drained as late and as seldom as they can be, with or without a margin: no cleaning can be dropped or put off while the other zones keep theirs, and the zone keeps the margin that it reached. That doesn't apply to booked cleanings, and needn't give the fewest cleanings of any roster. Nothing after the last week is planned for.
- When the crews can't keep up, the zones that need the most cleanings, on top of their booked ones, give way. Of two that need as many, the one that's listed first is saved first. That saves more zones, but needn't save the most that could be.
- A zone that's already below its threshold today is unsavable, and waits behind the zones that can still be saved. Such zones are then taken longest overdue first, and each gets all that it needs if it can be drained in week 1 and kept above its threshold from then on.
- The other unsavable zones are kept above for as long as rule 6 allows, even if that adds to their weeks below later on. Once one has fallen, it gets only its booked cleanings and the crews that are left over, longest overdue first. So it may be drained two weeks running, or never, and can fall to 0% while the others stay above.
- A name has to be one line that isn't blank, and a symbol one visible character that isn't a dot. Two names count as one if they differ only in the amount of spacing, in invisible characters or in how an accent was typed. A blank Braille cell (U+2800) counts as a space.
- Besides what README.md rules out, a basin file is refused if it has an unknown field, a zone with no diffusers, two zones with one name or symbol, a crew change that's repeated or after the last week, or a `null` for a rate, a reading or `booked_weeks`. Both commands refuse the same files, even with `--no-cleaning`, and even if the only fault is a booking in a week with no crew. The message names the zone if the fault is in its rate, its reading or its booked weeks. A `weeks`, a crew change's `week`, a booked week or a `weeks_after_cleaning` of 0 or less is told to be at least 1.
- A map with `--no-cleaning` shows when each zone is below its threshold, but calls none unsavable.
- `map` refuses a week after the last one, and won't save over the basin file.
- Nothing limits the size of a basin, apart from memory. A margin shouldn't make one of 24 zones and 52 weeks take over ten seconds.
