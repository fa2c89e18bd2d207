# Where the Air Came From

An HTTP service on Postgres that follows hourly winds backward from a Delhi neighborhood, and
compares the places that its dirty and clean air passed over. Analysts upload winds, volunteers add
monitor readings and reports of smoke, and campaigners ask where the air has been.

Each square is linked to the squares upwind: slide it back against its wind for an hour, and its air
is divided among the squares that it then covers, by area. Shares are whole parts per million.

## Running it
`stet build` writes tmp/main. It needs Postgres 14 or later, and makes its own tables.

    export ADMIN_TOKEN=$(openssl rand -hex 16)
    DATABASE_URL=postgres://air@localhost/air tmp/main &

To try it on a development database, run `kit/bin/with-database tmp/main &` in place of the second
line. It listens on 127.0.0.1:8080, unless HOST and PORT say otherwise. Behind a proxy, set HOSTS to
its public names. ADMIN_TOKEN signs in the first analyst.

This follows the air of one hour back to a fire:

    api() { curl -s -H "Authorization: Bearer $ADMIN_TOKEN" "127.0.0.1:8080$@"; echo; }
    api /grids --json '{"name": "demo", "layout": {"south": 28.5, "west": 76.5,
      "square_degrees": 0.25, "row_count": 2, "column_count": 3}}'
    api /grids/1/winds/2026-11-05T06:00:00Z -X PUT --json '{
      "east": [[4, 4, 4], [4, 4, null]], "north": [[-5, -5, -5], [-5, -5, null]]}'
    api /monitors --json '{"name": "Punjabi Bagh", "place": {"latitude": 28.674, "longitude": 77.131}}'
    api /monitors/1/readings --json '{"readings": [{"taken_at": "2026-11-05T12:00:00+05:30", "pm25": 312}]}'
    api /smoke-reports --json '{"place": {"latitude": 28.9, "longitude": 76.8},
      "seen_at": "2026-11-05T05:20:00Z", "note": "stubble fire"}'
    api /grids/1/regions --json '{"name": "Northwest", "outline": [{"latitude": 28.75, "longitude": 76},
      {"latitude": 28.75, "longitude": 77}, {"latitude": 30.5, "longitude": 77}]}'
    api '/trace?grid=1&monitor=1&at=2026-11-05T06:30:00Z&hours_back=1'
    api '/comparison?grid=1&monitor=1&first_day=2026-11-01&last_day=2026-11-30&hours_back=1'

That comparison ranks nothing, since it has only one day. test/season.py loads a whole season.

## Routes
Every route but `GET /healthz` needs a bearer token, and any account may use every GET. A volunteer
changes only what they added, and an analyst can change anyone's. A list comes in pages: pass its
`next` as `after`. Send an `idempotency-key` header to retry a report and get its first reply.

**A query name that a route doesn't take gets 400,** with that name in `field`, and nothing is changed.
Names are compared exactly, after percent-decoding. A list also takes `limit` and `after`, and only
`GET /healthz` ignores its query.

| Route | Who writes | Takes |
|-|-|-|
| `POST /accounts` | Analyst | `name`, and a `role` of `campaigner`, `volunteer` or `analyst` |
| `POST /accounts/:id/token` | Analyst | Nothing. It returns a new token, and ends the last one |
| `POST /grids`, `GET /grids` | Analyst | `name` and `layout`, with up to 120 squares a side, each of 0.01° to 2° |
| `PUT /grids/:id/winds/:hour` | Analyst | `east` and `north` (a model's u and v) in m/s, for a whole hour of UTC. **Rows run from south to north**, and null is a gap |
| `GET /grids/:id/links` | | `hour`, `row` and `column`. It shows where that square's air was an hour earlier |
| `POST` and `GET /grids/:id/regions`, `DELETE /regions/:id` | Analyst | `name`, and an `outline` of 3 to 1,000 places, which may leave the grid. The region is the squares whose centers are inside. A grid can have 100, and no two share a square or a name |
| `POST /monitors`, `GET /monitors`, `DELETE /monitors/:id` | Volunteer | `name` and `place` |
| `POST`, `GET` and `DELETE /monitors/:id/readings` | Its volunteer | Up to 1 MiB of `readings`, with PM2.5 in µg/m³. GET and DELETE take `from` and `until` |
| `POST /smoke-reports`, `GET /smoke-reports`, `DELETE /smoke-reports/:id` | Volunteer | `place`, `seen_at` and an optional `note`. GET takes `from` and `until` |
| `GET /trace` | | `grid`, `monitor`, `at`, and `hours_back` (48 by default, up to 120) |
| `GET /comparison` | | `grid`, `monitor`, `first_day` and `last_day` (up to 366 days), `hours_back`, `bad_above` (60), `min_days` (5 or more), `min_hours` (16, from 1 to 24), `max_missing` (20,000, from 0 to 500,000) and `top` (20) |

**An account can't add the same report twice.** It gets 409 if it already has one with the same place, to
a millionth of a degree, and the same moment in `seen_at`, whatever its note. A retry with its
`idempotency-key` still gets the first reply, and a removed report can be sent again. **Reports from
another account, place or moment all still count,** and so do repeats that an older version saved.

**Volunteers: every account can see your monitor's exact place,** and the id of your account. If it's
at your home, they can see where you live.

**A trace** has up to five `paths`, each with its waypoints, why it ends, and the ids of all of the
smoke reports along it. `steps` has, for each hour back, the share in every square, and what has
`left_map` or met `missing_data` so far. A path's `share` is of all the air whose trail ends near the
path's, at any hour and by any route. In a query, write a time's `+05:30` as `%2B05:30`.

**A path keeps to the thick of its own air,** which is the air whose trail ends exactly where the path's
does: in the same square and hour, for the same reason. Of the routes that some air took to that end, it's
the one whose waypoints hold the most of that air, summed over its hours.

**A share of a few parts may be only rounding.** Over the hours, the smallest share moves with the wind
as a large one does, but in any one hour it can be a few squares ahead or behind. So don't rest a case on
smoke that met only a few parts, though `smoke_count` counts it in full.

**Each step has `percents`,** which says where the air was by region, for a chart. The trace's `regions`
has the `id` and `name` of every region of the grid, by id, and each step lists them in that order. If
North is region 1 and Home is 2, a step might have:

    "percents": {"regions": [{"id": 1, "percent": 50}, {"id": 2, "percent": 25}],
                 "elsewhere": 0, "left_map": 25, "missing_data": 0}

That says: in that hour, half of the air was over North and a quarter over Home, and the rest had been
followed off the map. `elsewhere` is the air that's on the map and in no region.

**A step's percents are whole numbers that add up to exactly 100.** Each is less than one away from the
exact figure, but isn't always the nearest: three equal thirds show as 34, 33 and 33. So 0 can mean under
1%, and 100 over 99%. Adding or removing a region can move the other percents by one, and `left_map` or
`missing_data` can show one less than it did a step before, though lost air never comes back.

**`smoke` lists the first 10,000 reports** that any of the air met, with the share that was there.
Those that met the most air come first, then the earliest seen, then the lowest id. `smoke_count` says
how many it met in all, and a path has the ids of those that aren't listed too.

**A trace has been tried with 1,000,000 reports,** all met and with the longest notes. The longest
trace then took 4 seconds, and held up other requests for part of one. With 2,000,000 a trace got 507.
Every report from a trace's hours counts toward that, wherever it was seen.

**A comparison** traces all 24 hours of every day that has a reading. A square's `score` is the
fraction of bad days whose air crossed it, less the fraction of clean days. `dirty_squares` has the
highest scores and `clean_squares` the lowest. `days` lists each day, with a `worst_hour` to trace. On
the largest grid, a year took 8 seconds at 48 hours back, and a minute and a half at 120, or two minutes
with 100 regions and a million reports.

**A comparison lists every region of the grid,** highest `score` first, and each day has its `minutes`
in each. With five bad days and five clean ones, a region might be:

    {"id": 1, "name": "North", "bad_days": 5, "clean_days": 5, "bad_minutes": 7, "clean_minutes": 3,
     "bad_smoke": 16666, "clean_smoke": 4166, "score": 1.0000, "chance": 0.2000}

That says: on bad days our air spent 7 minutes over North, against 3 on clean days, and met four times
as much smoke there. Every bad day had more minutes than every clean one, but ten days are too few to
rule out luck.

- `bad_days` and `clean_days` count the compared days with at least a minute there.
- The minutes and the smoke are means over all compared days of that kind, rounded down, and null if
  there are none. A smoke of 1,000,000 is like all of the air always passing one fire. Every report
  counts, so two volunteers who report one fire count it twice.
- `score` pairs every bad day with every clean one. It's the fraction of pairs where the bad day has
  more minutes, less the fraction where it has fewer. A region needs as many days as a square does, or
  its `score` and `chance` are null.

**`chance` says how easily luck gives a score as strong.** Put the n compared days in date order, move
the labels "bad" and "clean" on by 0 to n − 1 places, wrapping round, and score again. A square's
`chance` is the fraction of those shifts in which *any* square with enough days scores at least as far
from 0 as it really did, rounded up. So it allows for having looked at many squares, and for bad days
coming in spells. A region's is the same among the regions, so adding a region can raise the others'.
It's never under 1/n, so it takes at least 20 days to reach 0.05.

**A low `chance` doesn't prove blame.** A region on the way to a source can earn it too, and so can a
season's trend, as when the winds turn and the air worsens in the same weeks.

**A day is only compared** if it has readings in at least `min_hours` of its hours, and at most
`max_missing` parts per million of its air met missing data. The default is less than one lost hour's
air. A day that falls short is still listed, with `is_compared` false. **Both lists are empty unless
five bad days and five clean days were compared,** and no caller can lower that.

**A day runs from 00:30 to 00:30** in Delhi, so a reading stamped at midnight is in the day before. If
you only have daily means, stamp them at noon and ask for `min_hours=1`.

**A high score shows association, and doesn't prove blame.** Squares on the same route score alike,
so one that's upwind of a source can come first. The winds are one layer, with no rain or vertical
mixing. Look at each score's `chance`, and at how many days it rests on.

**No line makes gaps in the winds harmless.** Those under `max_missing` can still move a score, and
raising it lets more in. So look at each day's `missing_data`.

**The map's edge can make or hide a score.** Air that leaves the map is never followed back onto it, so
it seems to have avoided every square from then on. Each day's `left_map` is the share of its air that
had left by the last step back, as a mean over its 24 hours, rounded up. It doesn't affect which days
are compared, or any score. If bad days and clean days lose different amounts, try a wider grid.

**Air is only placed once an hour.** A square that it passes over in between isn't crossed, and its
smoke isn't listed. So use squares about as wide as an hour's wind, which is 0.25° for 7 m/s.

## What's proved
The proofs are about the calculations, and don't rule out a request failing. These rules all rely on some
jobs that are only tested:

- Starting from the monitor's square, and fetching the right winds, regions, readings and reports.
- Working out where a square's center is, and how far a wind moves the air in an hour.
- Writing the answer as JSON.

Given those, this is proved:

- **The shares add up.** At every step of a trace, the squares' shares, what left the map and what
  met missing data come to exactly 1,000,000. The reply has each step's true hour and shares.
- **A step's percents add up to exactly 100, and each is less than one away from the exact figure.** A
  region's is of the air in its squares, so one that holds none shows 0. The trace and each of its steps
  list every region of its grid, in the same order. The other rules for a trace hold whatever its
  regions are.
- **Air is only followed upwind.** A trace starts with all of the air in one square. At every step, each
  square's air is divided among the squares that it came from, by area, to within one part per million.
  None is given to a square downwind.
- **Air is only lost for the reason given.** `missing_data` grows by exactly the air whose square has
  no wind that hour, and `left_map` by exactly the air that came from beyond an edge. The form that
  winds are saved in keeps every speed and every gap.
- **A trace counts a report exactly when** some of the air was in its square during the hour when the
  smoke was seen. It lists the first 10,000 of those, in the order above, each with the share that was
  there, so none is left out for one that met less air. A path has a report's id exactly when it was
  seen in one of the path's waypoints, during that waypoint's hour.
- **A path is one that some of the air took.** It starts where the trace does, some of the air in each
  waypoint came from the next, and some of the air in the last can't be followed, for the reason in `ends`.
- **No other route to a path's end holds more of its own air,** but for rounding. The proof weighs routes
  by all of the air that reaches the end's square in that hour, of which the path's own air is a fixed
  fraction. It rounds each waypoint's amount down, by under a thousandth of a part.
- **There are one to five paths.** Their shares never exceed the whole, and equal it if there are under
  five. If trails end in a square, either a path ends within two squares of it, for the same reason, or
  every path's share is at least the air that ends there. How much air ends in each square, and which of
  it is in each path's share, are only tested.
- **A day's air crossed a square exactly when** the traces of all 24 of its hours spent a minute
  there, on average, whichever of them have readings. Its `left_map` and `missing_data` are the
  means of the same 24, rounded up.
- **No square is ranked unless five bad days and five clean days were compared,** and it was crossed
  on five days, and on `min_days`. No date counts twice.
- **A day that's short of readings or winds never counts.** A listed day counts exactly when its
  `hours_measured` is at least `min_hours` and its `missing_data` is at most `max_missing`, and no other
  day does. It's bad exactly when its `mean_pm25` is over `bad_above`. That `hours_measured` and
  `mean_pm25` match the day's readings is only tested.
- **A square's counts and score are the true ones** among those days. A dirty square was crossed on a
  greater fraction of the bad days than of the clean ones, and a clean square the reverse. One that
  qualifies is only left out if `top` others score at least as far from 0. A list has no square twice, and
  no more than `top`.
- **An outline gives exactly the squares whose centers are inside it,** in order. Saving them is
  only tested.
- **A day's minutes and smoke in a region are the true ones** over the traces of its 24 hours. A report
  counts only in its own square and hour. That every report is counted, and just once, is only tested.
- **Every region is listed, in order, with its true counts, means and score** among the compared days.
  It has a score and a chance exactly when five bad days and five clean days were compared, and the air
  spent a minute there on five days, and on `min_days`.
- **Every `chance` is the true fraction of shifts, rounded up,** and is never under 1/n. Among squares,
  or among regions, a score farther from 0 never has a greater one.
- **Every route but `GET /healthz`** is declared to need a signed-in caller. Checking a token is only
  tested.

## What's only tested
- Against plain models: how much air ends in each square, which of it is in each path's share, that
  the five largest groups of trails get a path when they end in several squares, that rounding doesn't
  change a path's route but in a near tie, the order of ranked squares in a reply, which percents are
  rounded up, and how ties are broken.
- Under drawn winds that blow steadily, or in one hour of every few: that a share of a few parts keeps
  within four squares of the middle of a large one. Winds that kept time with the rounding's own pattern
  could part them further. That the date makes no difference is tested on one example.
- Against the traces of the same hours, through the server: that a comparison lists every day that
  has a reading, follows its air from the monitor's square, and holds the right winds and reports as it
  moves from day to day. Also that a day's minutes in all regions never exceed the time traced.
- By examples: the size of a square on the ground and how far a wind slides it, and a day's worst hour.
- Through the server, on Postgres: all of the SQL, putting an uploaded wind in the right square, the
  mean of an hour's readings, writing the replies as JSON, who may change what, which query names
  each route takes, quotas, retries, and writes at the same time. Also that a trace has the regions of
  one moment, by id, and that the rest of it is exactly the same with them as without.
- Through the built program: a made-up season with a known source, and the largest inputs (test/).
  That includes the memory for a trace among 200,000 reports. Two scripts are run by hand: slow/year.py
  has the longest comparison, with 100 regions and a million reports, and a monitor's quota of readings.
  slow/million.py has the most reports. The scripts need `psql`.

It hasn't been tried on real winds, or compared with a model such as HYSPLIT.

## What's checked as it runs
The ranges of numbers, places and times are checked as each request is read. A saved wind that's too
short or out of range fails the request that reads it. A trace reads its listed reports a second time,
for their notes, and checks that they're the ones that it chose. A comparison checks that its days are
in date order before it shifts their labels.

**No square is in two regions of a grid,** since the database has a key that refuses it. Tests send
many requests for one square at once, and a trace checks it again of the regions that it reads.

**No account adds a report that it already has,** since the database checks each new one before it
commits. Tests send many copies at once.

NOTES.md lists the rules that must always hold, and the smaller ones that this page leaves out.
