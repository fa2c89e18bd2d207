# Notes

## Rules that must always hold
1. At every step back, the shares of air add up exactly to the whole, including what left the map or
   met missing data. Its percents add up to exactly 100, and each is less than one away from the exact
   figure, so a region that holds none of the air shows 0.
2. Air is only followed to the squares that were upwind an hour earlier. A missing wind is never
   guessed at, or taken for a calm.
3. Rounding never keeps holding air back, or hurrying it on. The same winds, at the same hours of
   another date, give the same shares and routes.
4. Smoke counts only if it was seen in a square during an hour when the air was there, so every report
   that a trace lists is one that the air met. None is left out for one that met less air.
5. A path that is shown is one that some of the air really took. No way that the air came is left out
   for a smaller one, and no other route to a path's end holds more of its own air, but for rounding.
6. No square is ranked, and no region is scored, on too few days. Five bad days and five clean ones must
   have been compared, and the air must have spent a minute there on five of them. Many hours of one day
   are still one day, and a day that's short of readings or winds never counts.
7. Which hours have a reading never changes which squares a day's air crossed.
8. `chance` is never under 1/n, for n compared days. Among squares, or among regions, a score farther
   from 0 never has a greater `chance`.
9. No square is ever in two regions of a grid, so no air or smoke counts twice.
10. Adding or removing a region never changes a trace's paths, its smoke or its squares' shares.
11. Nobody but an analyst can change the winds, or another volunteer's readings and reports.
12. No account can add a report that it already has, even by sending many at once.
13. A request with a query name that its route doesn't take changes nothing.

## Other rules
These are the ones that neither SPEC.md nor README.md gives.

### Accounts and requests
- Any analyst can make a token for any account, including the first. That one works beside
  ADMIN_TOKEN, and changing either doesn't end the other. An account's role can't be changed.
- A caller whose role may not use a route gets 403, whatever the query.
- A query's value with no name, as in `?=1`, gets 400 with no `field`. A name that takes one value and
  is given twice gets 400, with that name in `field`.
- An account can have 1,000 monitors and 1,000 reports that it added in the last 24 hours, and a
  monitor can have a million readings. Past that, a write gets 409. What's removed no longer counts.

### Grids, winds and regions
- Places are kept to a millionth of a degree, and one on a border is in the square to its north or east.
- A grid can't be changed or removed.
- An hour is the sixty minutes from a whole hour of UTC. Its wind is what brought the air to each
  square from where it was in the hour before.
- Speeds are kept to 0.01 m/s, and can't exceed 150 each way. A square with only one of its two speeds
  has no wind. Uploading an hour again replaces all of it.
- A square is in a region if a line due east from its center crosses an odd number of the outline's
  edges. An edge includes its southern end but not its northern, and one through the center isn't
  crossed. An outline may cross itself. Only its squares are kept, and a region can't be changed.
- A region's name has 1 to 100 characters, and is compared exactly, so "North" and "north" differ.
  An outline with no square gets 400 even if its name is taken.

### Readings and reports
- A neighborhood is the square that holds one monitor. Readings from two monitors are never mixed,
  even in one square.
- Readings are kept to 0.01 µg/m³, from 0 to 5,000. One that's sent again for the same moment replaces
  the first. One bad reading refuses its whole batch. Removing a monitor removes its readings.
- A reading or a report can't be from more than five minutes in the future.
- Readings and reports are listed by their time, and reports of the same moment by id. A period
  includes `from` and leaves out `until`.
- Every account sees the exact place of each report, and the id of who added it.
- Smoke counts by when it was seen, and not when it was reported, and for that hour alone. A fire that
  burns for hours needs a report for each.
- A report is in a region exactly when its square is, whichever side of the outline its place is on.

### Traces
- A share of under 10,000 parts is rounded up or down by a fixed pattern, which depends on how many
  hours back it is. A larger one is cut at the nearest part.
- Trails are grouped by where and why they end: the largest takes all those within two squares of it,
  and so on. The five groups with the most air get a path, which leads to the group's largest ending.
- A path's `smoke_report_ids` are in the same order as `smoke`.
- A step's percents are rounded down, and the points that are left go to those that lost the most by
  it, one each. Ties go to the region with the lowest id, then `elsewhere`, `left_map` and
  `missing_data`.
- A trace reads its winds and regions at one moment, and all of its reports at a slightly later one.

### Comparisons
- A day's PM2.5 is the mean of the means of its hours that have readings. Each mean is rounded to
  0.01 µg/m³ before the day is judged bad or clean.
- A square whose score is exactly 0 isn't ranked. Ties go to the square that was crossed on more days,
  and then to the south and the west.
- Regions are ordered by `score` as it's shown, so two that round alike go by id. A region whose score
  is 0 is still scored, with a `chance` of 1.
- For `chance`, a day that wasn't compared takes no place in the order, and a square with enough days
  counts in every shift, even if its real score is 0 or it's past `top`.
- A comparison reads its regions once, at the start. It reads its winds and reports a day at a time, so
  one that changes meanwhile may be seen for only some days. It gives up after ten minutes.
