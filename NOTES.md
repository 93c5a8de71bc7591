# Notes

## Open questions about the spec
None.

## Rules that must always hold
1. Every zone is cleaned in or before the week its transfer would first fall below its threshold, or the plan reports it as unsavable. The same goes for every later time that it would fall below.
2. No week holds more cleanings than there are crews in that week.
3. A zone is only called unsavable if it really falls below its threshold, and it's never left below in a week when a crew is idle.
4. Transfer loss is a whole tenth of a percent from 0 to 1000, and it never shrinks without a cleaning.
5. Each diffuser belongs to exactly one zone.
6. The same basin file always gives the same plan and the same map, and the two agree.
7. No zone first falls below its threshold sooner than it must, counting from week 1, unless the plan says that a better one wasn't ruled out. The zones that are chosen to be kept above to the end stay so. Any other first falls in a week only if keeping it above through that week would cost one of those, or make another zone fall sooner than it does, in or before that week. Where only some can be kept through a week, those that are overdue today come first, longest first, and then the one listed first.
8. `plan` prints its note exactly when no zone is below in the last week, and by one of the next 26 weeks more zones have fallen due than `crews_per_week` crews a week could clean. It names the first such week, and changes no cleaning, no verdict and no map. On a plan of 520 weeks, it leaves off "Plan more weeks."
9. A zone with a reading has the lowest rate, to two decimals, at which its predicted transfer at the reading's age is at or below the reading. So at that age, the prediction is never above the reading.
10. A zone fouls, in the plan and on the map, just as if the whole basin had its rate.
11. A printed margin is true: under the printed cleanings, the zone stays above from week 1 to the end when its rate, before and after today, is that much higher, rounded up to two decimals. It's the most at which that's so, up to the one asked.
12. A margin never makes a zone fall below, or a week hold more cleanings than its crews. It changes nothing but the cleanings, and not even those if the plan without it has a zone below after today.
13. Otherwise the zones' margins rise together, 1% at a time, in the order listed. A zone stops for good when no roster holds it at the next step along with the others as they then stand. It only stops sooner if the margin's line says that a better plan wasn't ruled out.
14. Every plan has each booked cleaning in its booked week, whatever the margin, and even if another zone falls below as a result. It takes a crew, and counts as any other cleaning does. The rules above only choose among rosters that have all the booked cleanings.
15. A cleaning is marked as booked exactly when the file books it.
16. A label on the map lies wholly on its own zone, and so on no other label. It's the zone's name if there's room for that anywhere in the zone, and otherwise its symbol. A zone with room for neither has no label, and its chart gives the row and column of its first diffuser.
17. Each zone's whole name is beside its chart, at its full size, clear of everything else and on the page.
18. A `Drain` list reads only one way: which zones, and which of them are booked.
19. If a zone is predicted below its threshold today, and its reading was taken today and is at or above the threshold, its `Unsavable:` line says so, before any doubt about the plan.

## Other rules
- The fouling rate is the percent of its transfer that a typical diffuser loses each week once a colony has reached it. The basin as a whole loses less. The model isn't fitted to any plant's measurements.
- A zone's transfer is 100% less the mean loss of its diffusers, where 100% is a clean diffuser. The lowest single diffuser doesn't count by itself.
- One crew cleans one zone in one week, and the zone counts as 100% in that week. The aeration that's lost while it's drained isn't counted.
- When the crews can't keep up, the zones that need the most cleanings give way, so that more zones are saved. What counts is how many a zone needs on top of its booked ones. A zone that gives way may never be drained unless it's booked, and can fall to 0% while the others stay above.
- A zone that's exactly at its threshold isn't below it. Its transfer is rounded down to a tenth, so rounding never hides a shortfall.
- Zones are drained as late and as seldom as they can be, with or without a margin: no cleaning can be dropped or put off while the other zones keep theirs, and the zone keeps the margin that it reached. That doesn't apply to booked cleanings, and needn't give the fewest cleanings of any roster. Nothing after the last week is planned for.
- Of two zones that need as many cleanings, the one that's listed first is saved first. The plan doesn't promise the largest possible number of saved zones.
- A zone that's already below its threshold today is unsavable, and waits behind the zones that can still be saved. Such zones are then taken longest overdue first, and each gets all that it needs if it can be drained in week 1 and kept above its threshold from then on.
- The other unsavable zones are kept above for as long as rule 7 allows, even if that adds to their weeks below later on. Once one has fallen, it gets only its booked cleanings and the crews that are left over, longest overdue first. So it may be drained two weeks running, or never.
- A cleaned zone fouls again in the same pattern. Cleaning one zone doesn't slow the colonies in its neighbors.
- Ahead of a colony, a diffuser fouls at 15% of the rate. Each diffuser is up to 30% faster or slower than the typical one. There's one spot for each 70 diffusers, rounded up.
- A basin file is refused if it has an unknown field, a zone with no diffusers, two zones with one name or symbol, or a crew change that's repeated or after the last week. A name has to be one line that isn't blank, and a symbol one visible character that isn't a dot. Two names count as one if they differ only in the amount of spacing, in invisible characters or in how an accent was typed. A blank Braille cell (U+2800) counts as a space.
- A basin file is also refused if a zone has both a rate and a reading, or neither and the basin has no rate, or a reading that no rate up to 100 fits. A `null` rate or reading is refused, and isn't taken as left out. The message names the zone if the fault is in its rate or reading.
- A basin file is also refused, with the zone's name, if a booked week isn't a whole number from 1 to the last week, if the zone lists it twice, or if `booked_weeks` is `null`.
- Both commands refuse a week with more bookings than crews, even with `--no-cleaning`. That includes a booking in a week with no crew.
- A `weeks`, a crew change's `week`, a booked week or a `weeks_after_cleaning` of 0 or less is told to be at least 1.
- Whether a name is quoted in the `Drain` list goes by how it reads, so a space before an opening quote, or an invisible character inside `(booked)`, doesn't leave it bare.
- A margin shouldn't make a basin of 24 zones and 52 weeks take over ten seconds.
- A label is one level line in a fixed-width font. It has room where the zone has a block 19 pixels high and 8 wide for each character, plus 8. A wide character, such as 池, counts as two. It goes in the first such block, reading row by row.
- Beside its chart, a name is wrapped at 30 characters, at its spaces where it can be, and the map grows taller to hold it.
- `First due` and `--no-cleaning` leave out the booked cleanings too.
- A map with `--no-cleaning` shows when each zone is below its threshold, but calls none unsavable.
- `map` refuses a week after the last one, and won't save over the basin file.
- Nothing limits the size of a basin, apart from memory.
