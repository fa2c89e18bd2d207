# Reviews
Both bugs below have since been mended, and the owner has settled the questions.

## 2027-01-09, of f0c2157
One bug was found, in a trace's paths.

### Bug: a path can show a route that almost none of its air took, and miss the smoke on the real one
**Input.** A grid with south 28, west 76.7, and 9 rows and 1 column of 0.2°. The monitor is at 28.9, 76.8,
in row 4. `east` is 0 everywhere, and on 2021-11-01 `north` is:

| Hour | Rows 0 to 4 | Rows 5 to 8 |
|-|-|-|
| 06:00Z | -2.47 | -2.47 |
| 05:00Z | 12.36 | -12.36 |
| 04:00Z | -12.37 | 12.36 |
| 03:00Z | 12.36 | -12.36 |

Two fires are seen at 04:00Z: South at 28.5, 76.8 (row 2), and North at 29.5, 76.8 (row 7). Trace 06:00Z
with `hours_back=4`. Its `steps` are right, and show that the air took three routes:

| Rows, from the hour of arrival back | Air | Fire met |
|-|-|-|
| 4, 4, 2, 4, 2 | 599,798 | South |
| 4, 5, 7, 5, 7 | 399,000 | North |
| 4, 4, 2, 5, 7 | 1,202 | South |

**The right answer.** The second path, which ends in row 7, goes by 4, 5, 7, 5, 7 and has the North fire.
SPEC.md asks for "likely approach paths" and the smoke along them, and rule 5 of NOTES.md says that "no
way that the air came is left out for a smaller one".

**What the program did.** The second path has a `share` of 400202, but goes by 4, 4, 2, 5, 7, and has the
South fire. The route of 40% of the air is left out for one of 0.12%. Both paths have the South fire, so
it seems that all of the air passed it. The North fire, which met 40%, is on no path, though `smoke` has
it. With -12.36 in place of -12.37, the second path is right.

**It happens under smooth winds too.** Load the grid, monitor and winds of slow/year.py, and trace its
hour 28 with `hours_back=120`. The second path has a `share` of 76038, and 77 hours back it's at [55, 56].
Of the air that ends near that path's end, about 0.01% was then within two squares of there. The most was
at [55, 46], 250 km west. Of 53 hours tried under those winds, 16 had a path with a waypoint that under 1%
of its air came within two squares of. None did at 48 hours back, but 3 of 20 other smooth random winds did.

### For the owner to decide
README.md or NOTES.md names all but the last of these, so they aren't counted as bugs. Each was tried.
The first three use the 3 by 3 grid, monitor and regions of the percents ticket, with `east` 0 unless given.

1. **Should a small gap still be able to give a perfect score, now with a low `chance` beside it?** Twenty
   days had the same winds: calm, but for a `north` of -0.31 at 06:00Z. On the ten clean days (4, 5, 8, 9,
   13 to 17, and 20), row 2 was null at 05:00Z. With `hours_back=6` those days lost about 1% of their air, so
   they were compared. North and its square [2, 1] both scored 1.0, with a `chance` of 0.05, on 2 minutes
   against 0.
2. **May lost air seem to come back in a chart?** With `north` -6.71 at 06:00Z, and `north` 6 and `east` 2
   at 05:00Z, `left_map` is 86000 at steps 1 and 2, but its percent goes from 9 to 8.
3. **May a leaflet say 100% when it isn't all?** With `north` -0.03, step 1 has 4,000 parts in North, and
   shows Home 100 and North 0.
4. **Should a region that the air flew over show 0?** On the bug's grid, with the monitor in row 0 and
   `north` -12.36, all of the air passes over row 1 between two hours. A region there shows 0 at every step.
5. **Should five paths be enough?** Under smooth random winds, they covered as little as 56% of the air at
   48 hours back, and 42% at 120.
6. **Should reports from far away be able to stop a trace?** A trace with a million reports answered in
   3 seconds. With a million more from off the map, it got 507.
7. **Should a misspelled query name be refused?** `hoursback=3` gets 200 and 48 hours, and `badabove=6` gets
   200 and the line of 60. Neither reply says what it used. A misspelled name in a body gets 400.

### What else was tried, and held
- Twenty random grids, with gaps, skipped days, regions, and reports on the edges of squares and hours,
  against a separate model in Python. Some 10,000 traces agreed in their shares, percents and smoke, and
  each grid's comparison in its days, minutes, scores and chances.
- Odd names, notes, numbers, ids and times, from 1970 to 2200. Paging through equal times.
- A stranger, a campaigner and another volunteer changing what isn't theirs. One idempotency key sent 32
  times at once, by another account, with another body, and after its report was removed.
- 32 writers at once, 16 comparisons at once, and traces while regions came and went. A `kill -9` among
  3,200 reports that were retried with their keys lost none and doubled none.
- Traces with air in nearly every square, with 100 regions or a million reports, eight at once. Outlines
  of 1,000 places that cross themselves. The scripts in slow/ weren't run.

## 2027-01-09, of aed06a2
A second look at the same code, where the review above didn't go. One more bug was found. It's the
smaller of the two, and the one above is still in.

### Bug: a speck of air stands still in a steady wind, and meets smoke from days before
**Input.** A grid with south 28.5, west 76.5, and 3 rows and 3 columns of 0.2°. The monitor is at 28.8, 76.8,
in [1, 1]. For the 48 hours up to and including 06:00Z on 2025-11-01, `east` is 0 and `north` is -3 in
every square. One fire is seen at 28.8, 76.8 at 06:00Z on 2025-10-30. Trace 06:00Z on 2025-11-01, with the
default 48 hours back.

**The right answer.** `smoke` is empty, `smoke_count` is 0, and there's one path, which leaves the map.
The wind blows 518 km in those two days, over a map 67 km long. Each hour, 51.5% of the monitor's square's
air stays in it, so 48 hours back it holds about 0.00000001 of a part per million, which is 0 in whole
parts. SPEC.md says that "smoke counts only if reported when the air was there", and so does rule 3 of
NOTES.md. Rule 5 says that a path is one that some of the air really took.

**What the program did.** `smoke_count` is 1, and `smoke` lists the fire with a `share` of 1. A second path,
with a `share` of 2, stays in [1, 1] for all 49 waypoints and has the fire's id. From step 26 on, [1, 1]
and [2, 1] each hold 1 part, and never lose it. With 120 hours of that wind, they still meet fires from
five days before. With `north` -3.1, the answer is right.

The shares are tiny, but `smoke_count` counts each report in full. With a report at the monitor in each
of the 49 hours, it's 49, where 22 of those hours had at least half a part there.

**It happens under ordinary winds too.** On a 48 by 48 grid of 0.25°, with `east` 3 and `north` -1, a trace
of 120 hours met all 121 of the hourly reports at the monitor. Under slow/year.py's winds, 1% of the
squares listed in `steps` had an exact share under 0.001 of a part at 48 hours back, and 4% did at 120.
No share there was out by more than about 7 parts.

### For the owner to decide
README.md or NOTES.md names both of these, so they aren't counted as bugs. Each was tried.

1. **Should the map's edge be able to give a perfect score, with no warning?** Take the bug's grid, but with
   south 28.7, so that the monitor is in [0, 1]. On each of twenty days, one hour's air had been over
   [0, 2], and the other hours were calm. On the ten clean days (as in question 1 above), it had come from
   there by way of the square south of the monitor, which is off the map. With `hours_back=6`, [0, 2] scored
   1.0, with a `chance` of 0.05. With one more row to the south, no square was ranked. A clean day showed a
   `missing_data` of 0, and a comparison doesn't say how much air left the map.
2. **Should one volunteer be able to multiply a region's smoke?** One sent the same report, with the same
   place and time and no idempotency key, 1,000 times. The region's `bad_smoke` went from 25,000 for one
   to 25,000,000. A comparison doesn't show how many reports or people are behind that figure, and an
   analyst can only remove them one at a time.

### What else was tried, and held
- Two copies of the server on one database: a key retried on the other copy with a 330 KB reply, a key
  reused on another path or query, 16 new tokens for one account at once, and 1,100 reports at once
  against the quota. A replaced token stopped working on the other copy straight away.
- A database set to Kathmandu's time, and to other formats for dates and bytes. Readings a microsecond
  either side of 00:30, times with nanoseconds or odd offsets, winds with NaN, a repeated field or a body
  cut short, repeated query names, and one list's `next` given to another.
- Database connections cut during comparisons: each gave the same answer as before, or 503. Forty
  comparisons at once all agreed, and a trace still took 0.1 s. Those whose caller left stopped working.
- 16 volunteers each sending batches of 20,000 readings at once, and removing a million readings.
- A year on the largest grid, 120 hours back, under gusty winds, took 84 seconds. The longest trace took
  under a second with gaps scattered over 1% or 5% of the squares. The scripts in slow/ weren't run.
- Smoke seen later in the hour of arrival, trails of different hours sharing a path, and daily means
  stamped at midnight all behave as the owner settled in the ticket on gaps.
