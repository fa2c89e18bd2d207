# Where the Air Came From

This service helps campaigners in Delhi gather evidence about where their worst air has traveled. It
answers two questions about a neighborhood that has an air monitor:

- A **trace** says where the air of one hour had been, and which reports of smoke it passed.
- A **comparison** says which places the air passed over more on bad days than on clean ones, and how
  easily luck could explain the difference.

Analysts upload hourly winds for a grid of squares, and give names to regions of it. Volunteers add
their monitors' readings of fine particles (PM2.5), and report the smoke that they see. Campaigners ask
the questions.

To answer them, the service follows the winds backward, an hour at a time. It slides each square back
against its wind for an hour, and divides its air among the squares that it then covers, by area. A
*share* of the air is counted in whole parts per million, so 1,000,000 is all of it.

The answers show where the air has been, and don't prove who is to blame. The service hasn't been tried
on real winds, or compared with a model such as HYSPLIT.

## Running it
It's an HTTP service that keeps its data in Postgres. These commands build it, and start it on a
development database of its own:

```sh
stet build
export ADMIN_TOKEN=$(openssl rand -hex 16)
kit/bin/with-database tmp/main &
```

It prints `ready 8080` once it's listening on 127.0.0.1:8080, and ADMIN_TOKEN signs in the first analyst.

To use your own database, start it with `DATABASE_URL=postgres://air@localhost/air tmp/main` instead. It
needs Postgres 14 or later, and makes its own tables. Set HOST and PORT to listen somewhere else. Behind a
proxy, set HOSTS to its public names.

## An example
Run these commands in the same shell, on an empty database. They need `curl` and `jq`.

### Load three weeks of data
First add a grid of nine squares, a region called North that covers its top row, a monitor in its middle
square, and one report of a fire in North.

```sh
api() { curl -sS -H "Authorization: Bearer $ADMIN_TOKEN" "127.0.0.1:8080$@"; }

api /grids --json '{"name": "around Delhi", "layout": {"south": 28, "west": 76.5,
  "square_degrees": 0.5, "row_count": 3, "column_count": 3}}'
api /grids/1/regions --json '{"name": "North", "outline": [
  {"latitude": 29, "longitude": 76.5}, {"latitude": 29, "longitude": 78},
  {"latitude": 29.5, "longitude": 78}, {"latitude": 29.5, "longitude": 76.5}]}'
api /monitors --json '{"name": "Punjabi Bagh", "place": {"latitude": 28.674, "longitude": 77.131}}'
api /smoke-reports --json '{"place": {"latitude": 29.3, "longitude": 77.2},
  "seen_at": "2025-11-02T04:20:00Z", "note": "stubble fire"}'
```

Then make up the first 21 days of November 2025, with 24 hours of winds and one reading for each. On some
days the wind blows from the north at 6 m/s, and PM2.5 is 300 µg/m³. On the others it blows gently from
the south, and PM2.5 is 90.

```sh
add_day() {
  row="[$2, $2, $2]"
  api "/grids/1/winds/2025-11-${1}T[00-23]:00:00Z" -X PUT --json "{
    \"east\": [[0, 0, 0], [0, 0, 0], [0, 0, 0]], \"north\": [$row, $row, $row]}"
  api /monitors/1/readings --json "{
    \"readings\": [{\"taken_at\": \"2025-11-${1}T12:00:00+05:30\", \"pm25\": $3}]}"
}

for day in 01 02 03 04 07 08 11 12 13 19 20; do add_day $day -6 300; done
for day in 05 06 09 10 14 15 16 17 18 21; do add_day $day 1 90; done
```

### Trace one hour
This asks where the air of 06:00 UTC on 2 November had been in the two hours before. `jq` picks out the
likeliest path, the first report of smoke, and the last step back.

```sh
api '/trace?grid=1&monitor=1&at=2025-11-02T06:00:00Z&hours_back=2' | jq '{
  path: (.paths[0] | {share, ends, rows: [.waypoints[].square.row], smoke_report_ids}),
  smoke: (.smoke[0] | {note: .report.note, met}),
  percents: .steps[2].percents}'
```

```json
{
  "path": {"share": 849456, "ends": "hours_ran_out", "rows": [1, 1, 2], "smoke_report_ids": [1]},
  "smoke": {"note": "stubble fire",
            "met": {"hours_back": 2, "square": {"row": 2, "column": 1}, "share": 474912}},
  "percents": {"regions": [{"id": 1, "percent": 48}], "elsewhere": 37, "left_map": 15, "missing_data": 0}
}
```

Rows count from 0 in the south. So going back in time, the path stays in the monitor's row for an hour, and
then reaches North, where it passes the fire. It stands for 85% of the air, which was followed for as many
hours as we asked. About 47% of all the air was in the fire's square in the hour when the fire was seen.
Two hours before it arrived, 48% of the air was over North, 37% was elsewhere on the map, and 15% was
beyond the map's edge.

### Compare the bad days with the clean ones
This compares 2 to 21 November. It calls a day bad if its PM2.5 is over 150, and it lets a day count with
only one reading.

```sh
period='first_day=2025-11-02&last_day=2025-11-21'
api "/comparison?grid=1&monitor=1&$period&hours_back=2&bad_above=150&min_hours=1" |
  jq '{bad_days, clean_days, regions}'
```

```json
{
  "bad_days": 10,
  "clean_days": 10,
  "regions": [{"id": 1, "name": "North", "bad_days": 10, "clean_days": 4,
               "bad_minutes": 47, "clean_minutes": 4, "bad_smoke": 3595, "clean_smoke": 0,
               "score": 1.0000, "chance": 0.0500}]
}
```

Ten bad days were compared with ten clean ones. The air spent at least a minute over North on all of the bad
days, and on four of the clean ones. On average it spent 47 minutes there on a bad day and 4 on a clean one,
and only the bad days' air met smoke there. The `score` is 1, which is the highest, because every bad day had
more minutes there than every clean day. The `chance` says that luck gives a score as strong one time in
twenty, which is the least that twenty days can show.

test/season.py makes up a larger season, with a source of smoke in Punjab.

## Routes
Every route but `GET /healthz` needs a bearer token, and any account may use every GET. A volunteer
changes only what they added, and an analyst can change anyone's.

| Route | Who writes | Takes |
|-|-|-|
| `POST /accounts` | Analyst | `name`, and a `role` of `campaigner`, `volunteer` or `analyst` |
| `POST /accounts/:id/token` | Analyst | Nothing. It returns a new token, and ends the last one |
| `POST /grids`, `GET /grids` | Analyst | `name` and `layout`, with up to 120 squares a side, each of 0.01° to 2° |
| `PUT /grids/:id/winds/:hour` | Analyst | `east` and `north` (a model's u and v), which say where the air is going in m/s, for a whole hour of UTC. **Rows run from south to north,** and null is a gap |
| `GET /grids/:id/links` | | `hour`, `row` and `column`. It shows where that square's air was an hour earlier |
| `POST` and `GET /grids/:id/regions`, `DELETE /regions/:id` | Analyst | `name`, and an `outline` of 3 to 1,000 places, which may leave the grid. The region is the squares whose centers are inside. A grid can have 100, and no two share a square or a name |
| `POST /monitors`, `GET /monitors`, `DELETE /monitors/:id` | Volunteer | `name` and `place` |
| `POST`, `GET` and `DELETE /monitors/:id/readings` | Its volunteer | Up to 1 MiB of `readings`, with PM2.5 in µg/m³. GET and DELETE take `from` and `until` |
| `POST /smoke-reports`, `GET /smoke-reports`, `DELETE /smoke-reports/:id` | Volunteer | `place`, `seen_at` and an optional `note`. GET takes `from` and `until` |
| `GET /trace` | | `grid`, `monitor`, `at`, and `hours_back` (48 by default, up to 120) |
| `GET /comparison` | | `grid`, `monitor`, `first_day` and `last_day` (up to 366 days), `hours_back`, `bad_above` (60), `min_days` (5 or more), `min_hours` (16, from 1 to 24), `max_missing` (20,000, from 0 to 500,000) and `top` (20) |

A list comes in pages. It takes a `limit`, and to get the next page, you pass its `next` as `after`. In
a query, write a time's `+05:30` as `%2B05:30`.

A query name that a route doesn't take gets 400, with that name in `field`, and nothing is changed. Names
are compared exactly, after percent-decoding. Only `GET /healthz` ignores its query.

### For volunteers
**Every account can see your monitor's exact place,** and the id of your account. If the monitor is at
your home, they can see where you live.

An account can't add the same report twice. It gets 409 if it already has one with the same place, to a
millionth of a degree, and the same moment in `seen_at`, whatever its note. A report that was removed can
be sent again. To retry a report safely, send it with an `idempotency-key` header, and the retry gets the
first reply.

Reports from another account, place or moment all count, and so do repeats that an older version saved.
So if two volunteers report one fire, it counts twice.

## Reading a trace
### Steps
`steps` has one step for the hour when the air arrived, and one for each hour back. A step gives the share
of the air in each square. It also gives the share that has been followed off the map so far, as
`left_map`, and the share that has met a gap in the winds, as `missing_data`. Air that's lost in either
way is followed no further.

Each step has `percents` too, which says where the air was by region, for a chart. The trace's `regions`
has the `id` and `name` of every region of the grid, by id, and each step lists them in that order.
`elsewhere` is the air that's on the map and in no region.

A step's percents are whole numbers that add up to exactly 100. Each is less than one away from the exact
figure, but isn't always the nearest, so three equal thirds show as 34, 33 and 33. A 0 can mean under 1%,
and a 100 can mean over 99%. Adding or removing a region can move the other percents by one. `left_map` or
`missing_data` can also show one less than it did a step before, though lost air never comes back.

### Paths
A trace has up to five `paths`, which needn't cover all of the air. Each has its `waypoints`, the ids of
all of the smoke reports along it, and the reason that it `ends`, which is `hours_ran_out`, `left_map` or
`missing_data`.

A path's `share` is all of the air whose trail ends within two squares of the path's end, for the same
reason, and that isn't in another path's share. That air may have come by any route, and its trail may end
at any hour. So the share is usually more than the air that followed those very waypoints.

The waypoints follow the path's *own air*, which is the air whose trail ends exactly where the path's does:
in the same square and hour, and for the same reason. Of the routes that some air took to that end, the
path is the one whose waypoints hold the most of that air, summed over its hours.

### Smoke
`smoke` lists the first 10,000 reports that any of the air met, each with the share that was there. Those
that met the most air come first, then the earliest seen, and then the lowest id. `smoke_count` says how
many the air met in all, and a path has the ids of those that aren't listed too.

A share of a few parts may be only rounding. Over the hours, the smallest share moves with the wind as a
large one does, but in any one hour it can be a few squares ahead or behind. So don't rest a case on smoke
that met only a few parts, though `smoke_count` counts it in full.

## Reading a comparison
### Days
A comparison traces all 24 hours of every day that has a reading, and lists those days in `days`. Each has
its `minutes` in every region, and a `worst_hour` that you can trace.

Days are Delhi's (UTC+05:30), and an hour of UTC belongs to the day that it begins in. So a day runs from
00:30 to 00:30, and a reading that's stamped at midnight is in the day before. If you only have daily
means, stamp them at noon and ask for `min_hours=1`.

A day is bad if its mean PM2.5 is over `bad_above`, and every other day is clean. The default line is
60 µg/m³, which is India's 24-hour standard. **A Delhi winter may have no clean days at that line,** and
then nothing is scored. In that case, raise `bad_above` until there are at least five days on each side of it.

A day is only compared if it has readings in at least `min_hours` of its hours, and at most `max_missing`
parts per million of its air met missing data. The default for that is less than one lost hour's air. A day
that falls short is still listed, with `is_compared` false. Nothing is ranked or scored unless five bad days
and five clean days were compared, and no caller can lower that.

### Squares
A day's air *crossed* a square if it spent at least a minute there, on average. A square's `score` is the
fraction of bad days whose air crossed it, less the fraction of clean days, so it runs from -1 to 1.
`dirty_squares` has the highest scores, and `clean_squares` has the lowest. A square is only ranked if it
was crossed on `min_days` days. You can ask for more than five, but never for fewer.

### Regions
`regions` lists every region of the grid, with the highest `score` first.

- `bad_days` and `clean_days` count the compared days whose air spent at least a minute there.
- The minutes and the smoke are means over all of the compared days of that kind, rounded down. They're null
  if there are no such days. A smoke of 1,000,000 is like all of the air always passing one fire.
- `score` pairs every bad day with every clean one. It's the fraction of the pairs where the bad day has more
  minutes, less the fraction where it has fewer. A region needs as many days as a square does, or its `score`
  and `chance` are null.

A region's score and its mean minutes can point opposite ways, since a few long stays move a mean. Say that
the air spent 500 minutes there on one bad day, 1 minute on each of four others, and 2 minutes on each of
five clean days. Then `bad_minutes` is 100 and `clean_minutes` is 2, but the score is -0.6. When they
disagree, look at each day's `minutes`.

### Chance
`chance` says how easily luck gives a score as strong, so lower is more convincing. To work it out, the
service puts the n compared days in date order, moves the labels "bad" and "clean" on by 0 to n − 1 places,
wrapping round, and scores each shift again. A square's `chance` is the fraction of those shifts in which
*any* square with enough days scores at least as far from 0 as this one really did, rounded up. So it allows
for having looked at many squares, and for bad days coming in spells.

A region's `chance` is the same among the regions, so adding a region can raise the others'. No `chance` is
under 1/n, so it takes at least 20 days to reach 0.05.

## What can mislead you
### Association isn't blame
Neither a high score nor a low `chance` proves blame. Squares on the same route score alike, so one that's
upwind of a source can come first, and a region on the way to a source can score as well as the source. A
season's trend can earn a low `chance` too, as when the winds turn and the air worsens in the same weeks.
Always look at a score's `chance`, and at how many days it rests on.

### Lost air
No setting makes gaps in the winds harmless. Air that meets a gap seems to have avoided every square from
then on. Gaps under `max_missing` can still move a score, and raising it lets more of them in, so look at
each day's `missing_data`.

The map's edge can also make or hide a score, because air that leaves the map is never followed back onto
it. Each day's `left_map` is the share of its air that had left by the last step back. Like `missing_data`,
it's a mean over the day's 24 hours, rounded up, but it isn't used to choose the days that are compared, or
to adjust any score. If bad days and clean days lose different amounts, try a wider grid.

### A simple model of the air
The winds are one layer, with no rain or vertical mixing.

Air is only placed once an hour. A square that it passes over in between isn't crossed, and the smoke there
isn't listed. So use squares that are about as wide as an hour's wind, which is 0.25° for 7 m/s.

## How much it can handle
A trace has been tried with 1,000,000 reports, which all met the air and had the longest notes. The longest
trace then took 4 seconds, and held up other requests for part of one. With 2,000,000 reports, a trace got
507. Every report from a trace's hours counts toward that, wherever it was seen.

On the largest grid, comparing a year took 8 seconds at 48 hours back, and a minute and a half at 120. With
100 regions and a million reports, that became two minutes.

## What's proved
The proofs are about the calculations, and don't rule out a request failing. These rules all rely on some
jobs that are only tested:

- Starting from the monitor's square, and fetching the right winds, regions, readings and reports.
- Working out where a square's center is, and how far a wind moves the air in an hour.
- Writing the answer as JSON.

Given those, everything in the three lists below is proved.

### About a trace
- **The shares add up.** At every step of a trace, the squares' shares, what left the map and what
  met missing data come to exactly 1,000,000. The reply has each step's true hour and shares.
- **A step's percents add up to exactly 100, and each is less than one away from the exact figure.** A
  region's is of the air in its squares, so one that holds none shows 0. The trace and each of its steps
  list every region of its grid, in the same order. The other rules for a trace hold whatever its
  regions are.
- **Air is only followed upwind.** A trace starts with all of the air in one square. At every step, each
  square's air is divided among the squares that it came from, by area, to within one part per million.
  None is given to a square downwind.
- **Air is only lost for the reason given.** `missing_data` grows by exactly the air whose square has
  no wind that hour, and `left_map` by exactly the air that came from beyond an edge. The form that
  winds are saved in keeps every speed and every gap.
- **A trace counts a report exactly when** some of the air was in its square during the hour when the
  smoke was seen. It lists the first 10,000 of those, in the order above, each with the share that was
  there, so none is left out for one that met less air. A path has a report's id exactly when it was
  seen in one of the path's waypoints, during that waypoint's hour.
- **A path is one that some of the air took.** It starts where the trace does, some of the air in each
  waypoint came from the next, and some of the air in the last can't be followed, for the reason in `ends`.
- **No other route to a path's end holds more of its own air,** but for rounding. The proof weighs routes
  by all of the air that reaches the end's square in that hour, of which the path's own air is a fixed
  fraction. It rounds each waypoint's amount down, by under a thousandth of a part.
- **There are one to five paths.** Their shares never exceed the whole, and equal it if there are under
  five. If trails end in a square, either a path ends within two squares of it, for the same reason, or
  every path's share is at least the air that ends there. How much air ends in each square, and which of
  it is in each path's share, are only tested.

### About a comparison
- **A day's air crossed a square exactly when** the traces of all 24 of its hours spent a minute
  there, on average, whichever of them have readings. Its `left_map` and `missing_data` are the
  means of the same 24, rounded up.
- **No square is ranked unless five bad days and five clean days were compared,** and it was crossed
  on five days, and on `min_days`. No date counts twice.
- **A day that's short of readings or winds never counts.** A listed day counts exactly when its
  `hours_measured` is at least `min_hours` and its `missing_data` is at most `max_missing`, and no other
  day does. It's bad exactly when its `mean_pm25` is over `bad_above`. That `hours_measured` and
  `mean_pm25` match the day's readings is only tested.
- **A square's counts and score are the true ones** among those days. A dirty square was crossed on a
  greater fraction of the bad days than of the clean ones, and a clean square the reverse. One that
  qualifies is only left out if `top` others score at least as far from 0. A list has no square twice, and
  no more than `top`.
- **A day's minutes and smoke in a region are the true ones** over the traces of its 24 hours. A report
  counts only in its own square and hour. That every report is counted, and just once, is only tested.
- **Every region is listed, in order, with its true counts, means and score** among the compared days.
  It has a score and a chance exactly when five bad days and five clean days were compared, and the air
  spent a minute there on five days, and on `min_days`.
- **Every `chance` is the true fraction of shifts, rounded up,** and is never under 1/n. Among squares,
  or among regions, a score farther from 0 never has a greater one.

### About the rest
- **An outline gives exactly the squares whose centers are inside it,** in order. Saving them is
  only tested.
- **Every route but `GET /healthz`** is declared to need a signed-in caller. Checking a token is only
  tested.

## What's only tested
- Plain models check how much air ends in each square, which of it is in each path's share, and that the
  five largest groups of trails get a path when they end in several squares. They also check that rounding
  doesn't change a path's route but in a near tie, the order of ranked squares in a reply, which percents
  are rounded up, and how ties are broken.
- Drawn winds that blow steadily, or in one hour of every few, check that a share of a few parts keeps
  within four squares of the middle of a large one. Winds that kept time with the rounding's own pattern
  could part them further. One example checks that the date makes no difference.
- A comparison is checked against the traces of the same hours, through the server. That shows that it lists
  every day that has a reading, follows its air from the monitor's square, and holds the right winds and
  reports as it moves from day to day. It also shows that a day's minutes in all regions never exceed the
  time traced.
- Examples check the size of a square on the ground, how far a wind slides it, and a day's worst hour.
- Tests through the server, on Postgres, check all of the SQL, putting an uploaded wind in the right square,
  the mean of an hour's readings, and writing the replies as JSON. They check who may change what, which
  query names each route takes, quotas, retries, and writes at the same time. They also check that a trace
  has the regions of one moment, by id, and that the rest of it is exactly the same with them as without.
- The scripts in test/ run the built program on the example above, on a made-up season with a known source,
  and on the largest inputs. That includes the memory for a trace among 200,000 reports. Two more are run by
  hand. slow/year.py has the longest comparison, with 100 regions and a million reports, and a monitor's quota
  of readings, and slow/million.py has the most reports. The scripts need `psql`.

## What's checked as it runs
The ranges of numbers, places and times are checked as each request is read. A saved wind that's too
short or out of range fails the request that reads it. A trace reads its listed reports a second time,
for their notes, and checks that they're the ones that it chose. A comparison checks that its days are
in date order before it shifts their labels.

**No square is in two regions of a grid,** since the database has a key that refuses it. Tests send
many requests for one square at once, and each trace and comparison checks it again of the regions that
it reads.

**No account adds a report that it already has,** since the database checks each new one before it
commits. Tests send many copies at once.

NOTES.md lists the rules that must always hold, and the smaller ones that this page leaves out.
