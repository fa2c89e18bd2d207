// These tests run the real server. scene.tests has their helpers.
import json
import sql
import tasks
import url
import server/access_test { Customer }
import server/db { Schema }
import server/scenarios { Reply, TestClient, anonymous, wait }
import server/test_db
import ./server_tests/helpers/atlas { Morning, add_region, at_monitor, expect_no_ranking, run_of }
import ./server_tests/helpers/scene {
  add_account, add_grid, add_monitor, add_readings, admin, before_six, november, six,
  get_comparison, get_trace, lines_of, report_smoke, small_layout, upload_winds, Layout, Speeds,
  Winds,
}

with scenarios
with Keys, KeyChecks = scene.test_keys()

// The database has had `migrations` and then `inserts`, and the server does the rest as it starts.
pub fn with_server(migrations: [db.Step] = all_migrations, inserts: [Sql] = [], steps: fn()) {
  test_db.run(main, migrations, inserts: inserts, steps)
}

pub const all_migrations: List<db.Step> = database.Migrations.steps

// The migrations of the last version that didn't have this table, index or rule.
pub fn migrations_before(name: Str) -> List<db.Step> {
  first = all_migrations.find_where(step => step.statement().with_placeholders().contains(name))
    else panic("no migration has that name in it")

  copy all_migrations[..first]
}

// ## Regions

fn region_names(query: Str = "") -> List<Text> {
  reply = admin().get("/grids/1/regions{query}")
  List.filled_by(reply.int_at("items.size"), i => reply.text_at("items.{i}.name"))
}

test "a region has the squares inside its outline, and only an analyst adds or removes one" {
  with_server(() => {
    atlas.add_map()
    north = `{"id":1,"name":"North","squares":[{"row":2,"column":0},{"row":2,"column":1},{"row":2,"column":2}]}`
    home = `{"id":2,"name":"Home","squares":[{"row":1,"column":1}]}`
    corner = `{"id":3,"name":"Corner","squares":[{"row":0,"column":0}]}`
    expect atlas.add_regions().map(reply => reply.body) == [north, home, corner]

    cy = add_account("cy", "campaigner")
    for client in [add_account("ann", "volunteer"), cy] {
      expect add_region("East", atlas.southeast, client: client).status() == 403
      expect client.delete("/regions/1").status() == 403
    }

    expect cy.get("/grids/1/regions").json_at("items") == "[{north},{home},{corner}]"
    next = cy.get("/grids/1/regions?limit=2").text_at("next")
    expect region_names("?limit=2") == ["North", "Home"]
    expect cy.get("/grids/1/regions?after={next}").json_at("items") == "[{corner}]"

    expect admin().delete("/regions/2").status() == 204
    expect admin().delete("/regions/2").status() == 404
    expect region_names() == ["North", "Corner"]
  })
}

test "a region needs a grid, 3 to 1,000 places on the globe, and a square" {
  with_server(() => {
    expect add_region("Home", atlas.home).status() == 404
    expect admin().get("/grids/1/regions").status() == 404
    atlas.add_map()
    padded = atlas.home + List.filled(996, atlas.home[0])
    expect add_region("Home", atlas.home[..2]).status() == 400
    expect add_region("Home", padded + [atlas.home[0]]).status() == 400
    expect add_region("Home", [(28.5, 76.5), (28.5, 76.55), (28.55, 76.5)]).status() == 400
    expect add_region("Home", atlas.home + [(91.0, 76.8)]).text_at("field") == "outline[4]"
    expect add_region("", atlas.home).status() == 400
    expect region_names().is_empty()
    expect add_region("Home", padded).json_at("squares") == `[{"row":1,"column":1}]`
  })
}

test "a region can't share a square or a name with another of its grid's" {
  with_server(() => {
    atlas.add_map()
    _ = atlas.add_regions()
    expect add_region("Other", atlas.home).status() == 409
    expect add_region("North", atlas.southeast).status() == 409

    // This has two free squares and Corner's. Once it's refused, its name and those two are free.
    expect add_region("South", [(28.5, 76.5), (28.5, 77.1), (28.7, 77.1), (28.7, 76.5)]).status()
      == 409
    expect add_region("South", atlas.southeast).status() == 201

    _ = add_grid(admin(), "another", atlas.layout)
    expect add_region("Home", atlas.home, grid_id: 2).status() == 201
    expect region_names() == ["North", "Home", "Corner", "South"]
  })
}

test "of ten requests at once for a square that was freed, exactly one gets it" {
  with_server(() => {
    atlas.add_map()
    _ = atlas.add_regions()
    expect admin().delete("/regions/2").status() == 204
    statuses = tasks.map_index(10, i => add_region("Home {i}", atlas.home).status())
    expect statuses.sorted() == [201] + List.filled(9, 409)
    expect region_names().size == 3
  })
}

test "two requests at once can't both take a name, or a grid's hundredth region" {
  with_server(() => {
    layout = Layout { south: 0.0, west: 0.0, square_degrees: 0.5, row_count: 1, column_count: 120 }
    _ = add_grid(admin(), "strip", layout)
    expect tasks.map_index(2, i => add_column("first", i)).sorted() == [201, 409]
    for column in 2..100 { expect add_column("{column}", column) == 201 }
    expect tasks.map_index(2, i => add_column("last {i}", 100 + i)).sorted() == [201, 409]
    expect region_names().size == 100

    _ = add_grid(admin(), "another", atlas.layout)
    expect add_region("Home", atlas.home, grid_id: 2).status() == 201
    expect admin().delete("/regions/50").status() == 204 and add_column("spare", 119) == 201
  })
}

fn add_column(name: Str, column: Int) -> Int {
  west = F64(column) / 2.0
  add_region(name, [(0.0, west), (0.0, west + 0.5), (1.0, west + 0.25)]).status()
}

// ## Query names

fn expect_refused_name(reply: Reply, name: Str) {
  expect reply.status() == 400 and reply.text_at("field") == name
}

test "a mistyped query name is refused, and not taken for one that was left out" {
  with_server(() => {
    atlas.add_map()
    atlas.add_twenty_days()
    compare = "/comparison?grid=1&monitor=1&first_day=2025-11-01&last_day=2025-11-30&hours_back=6"
    trace = "/trace?grid=1&monitor=1&at=2025-11-01T06:00:00Z"
    for (target, name) in [
      ("{compare}&badabove=250", "badabove"),
      ("{compare}&bad_above=250&badabove=250", "badabove"),
      ("{trace}&hoursback=3", "hoursback"),
      ("{trace}&Hours_back=3", "Hours_back"),
      ("/smoke-reports?form=2025-11-01T00:00:00Z", "form"),
    ] {
      expect_refused_name(admin().get(target), name)
      expect anonymous().get(target).status() == 401
    }

    for name in ["bad_above", "bad%5Fabove"] {
      expect_no_ranking(admin().get("{compare}&{name}=250"), 0, 20)
    }

    expect admin().get("/grids?limit=1").status() == 200
    expect anonymous().get("/healthz?probe=1").status() == 200
  })
}

test "a request to remove an hour's readings doesn't remove the monitor, if its path is cut short" {
  with_server(() => {
    atlas.add_map()
    atlas.measure(1, 20, atlas.bad)
    one_hour = "from=2025-11-05T00:00:00Z&until=2025-11-05T01:00:00Z"
    expect admin().delete("/monitors/1?{one_hour}").status() == 400
    expect admin().get("/monitors/1/readings").int_at("items.size") == 480
    expect admin().delete("/monitors/1/readings?{one_hour}").status() == 204
    expect admin().get("/monitors/1/readings").int_at("items.size") == 479
  })
}

// A request that works, with every query name that its route takes. Each `after` is empty, which
// asks for the first page.
data Sample { method: Text, path: Text, query: Text = "", body: Text = "" }

fn sample_of_each_route() -> List<Sample> {
  (page, period) = ("limit=1&after=", "from={six}&until={november(2)}")
  place = `{"latitude":28.6,"longitude":77.1}`
  outline = `[{"latitude":28.5,"longitude":76.9},{"latitude":28.5,"longitude":77.2},{"latitude":28.7,"longitude":77}]`
  of_monitor = "grid=1&monitor=1&hours_back=1"
  limits = "bad_above=9&min_days=5&min_hours=1&max_missing=0&top=1"
  [
    Sample { method: "POST", path: "/accounts", body: `{"name":"bo","role":"analyst"}` },
    Sample { method: "POST", path: "/accounts/1/token" },
    Sample {
      method: "POST",
      path: "/grids",
      body: "\{\"name\":\"new\",\"layout\":{json.encode(small_layout)}}",
    },
    Sample { method: "GET", path: "/grids", query: page },
    Sample {
      method: "PUT",
      path: "/grids/1/winds/{six}",
      body: json.encode(atlas.layout.everywhere()),
    },
    Sample { method: "GET", path: "/grids/1/links", query: "hour={six}&row=1&column=1" },
    Sample {
      method: "POST",
      path: "/grids/1/regions",
      body: "\{\"name\":\"new\",\"outline\":{outline}}",
    },
    Sample { method: "GET", path: "/grids/1/regions", query: page },
    Sample { method: "POST", path: "/monitors", body: "\{\"name\":\"new\",\"place\":{place}}" },
    Sample { method: "GET", path: "/monitors", query: page },
    Sample {
      method: "POST",
      path: "/monitors/1/readings",
      body: "\{\"readings\":[\{\"taken_at\":\"{six}\",\"pm25\":1}]}",
    },
    Sample { method: "GET", path: "/monitors/1/readings", query: "{period}&{page}" },
    Sample {
      method: "POST",
      path: "/smoke-reports",
      body: "\{\"place\":{place},\"seen_at\":\"{six}\"}",
    },
    Sample { method: "GET", path: "/smoke-reports", query: "{period}&{page}" },
    Sample { method: "GET", path: "/trace", query: "{of_monitor}&at={six}" },
    Sample {
      method: "GET",
      path: "/comparison",
      query: "{of_monitor}&first_day=2025-11-01&last_day=2025-11-30&{limits}",
    },
    Sample { method: "DELETE", path: "/regions/1" },
    Sample { method: "DELETE", path: "/smoke-reports/1" },
    Sample { method: "DELETE", path: "/monitors/1/readings", query: period },
    Sample { method: "DELETE", path: "/monitors/1" },
  ]
}

fn Sample.names(self) -> List<Text> { url.parse_query(@query).map(param => param.name) }

fn Sample.send(self, client: TestClient, more: Str = "") -> Reply {
  client.call(@method, "{@path}?{@query}{more}", @body)
}

fn all_rows() -> List<List<Text?>> {
  test_db.rows("""
    select account::text from account union all select grid::text from grid
    union all select wind::text from wind union all select region::text from region
    union all select monitor::text from monitor union all select reading::text from reading
    union all select smoke_report::text from smoke_report order by 1
    """)
}

test "every route refuses each name that it doesn't take, and changes nothing" {
  with_server(() => {
    atlas.add_map()
    _ = atlas.add_regions()
    _ = report_smoke(six)
    samples = sample_of_each_route()
    known = Set.of(samples.flat_map(sample => sample.names()))
    for sample in samples {
      own = sample.names()
      slips = own.flat_map(name => [name.upper_ascii(), "{name} ", "{name}[]", name[1..]])
      before = all_rows()
      for name in known.keys() + slips + ["id", "धुआँ", "a&b=c", "limit%"] {
        if own.has(name) { continue }
        expect_refused_name(sample.send(admin(), "&{name.percent_encode()}=1"), name)
      }

      for empty in ["&x", "&x="] { expect_refused_name(sample.send(admin(), empty), "x") }
      expect sample.send(admin(), "&=1").status() == 400
      expect sample.send(anonymous(), "&x=1").status() == 401
      expect all_rows() == before
      expect 200 <= sample.send(admin()).status() <= 204
      if sample.method == "GET" {
        head = Sample { ..sample, method: "HEAD" }
        expect head.send(admin()).status() == 200 and head.send(admin(), "&x=1").status() == 400
      }
    }
  })
}

// ## Roles

fn set_up_team(name: Str) -> Customer {
  analyst = add_account("{name} the analyst", "analyst")
  owner = add_account("{name} the owner", "volunteer")
  volunteer = add_account("{name} the volunteer", "volunteer")
  campaigner = add_account("{name} the campaigner", "campaigner")
  grid_id = add_grid(analyst, name).int_at("id")
  upload_winds(six, small_layout.everywhere(east: 1.0, north: 1.0), client: analyst)
  _ = add_region(name, atlas.home, grid_id, analyst)
  _ = campaigner.get("/grids/{grid_id}/regions")
  monitor = add_monitor(owner)
  id = monitor.int_at("id")
  for taken_at in [november(1), november(2)] {
    batch = "\{\"readings\":[\{\"taken_at\":\"{taken_at}\",\"pm25\":70}]}"
    _ = owner.post("/monitors/{id}/readings", batch)
  }

  next = owner.get("/monitors/{id}/readings?limit=1").text_at("next")
  _ = owner.get("/monitors/{id}/readings?after={next}")
  _ = owner.delete("/monitors/{id}/readings?from=2025-10-01T00:00:00Z&until={six}")
  _ = report_smoke(six, client: owner, note: "stubble")
  _ = analyst.get("/grids/1/links?hour={six}&row=1&column=4")
  _ = get_trace(1, of: "grid=1&monitor={id}", client: analyst)
  _ = analyst.get("/comparison?grid=1&monitor={id}&first_day=2025-11-01&last_day=2025-11-01")
  owner_id = monitor.int_at("added_by")
  Customer {
    people: [analyst, owner, volunteer, campaigner],
    never_changes: [
      ([owner, volunteer, campaigner], "select account::text from account"),
      ([owner, volunteer, campaigner], "select * from grid"),
      ([owner, volunteer, campaigner], "select wind::text from wind"),
      ([owner, volunteer, campaigner], "select * from region"),
      ([owner, volunteer, campaigner], "select * from region_square"),
      ([volunteer, campaigner], "select * from monitor where added_by = {owner_id}"),
      ([volunteer, campaigner], "select * from reading where monitor_id = {id}"),
      ([volunteer, campaigner], "select * from smoke_report where added_by = {owner_id}"),
    ],
    refused: [(campaigner, "POST PUT PATCH DELETE /*")],
  }
}

// This finds each route by itself, including any that's added later. Everyone may read everything.
test "no route lets a role change what isn't its own" {
  set_time_limit(5m)
  access_test.run(
    steps => with_server(steps),
    set_up_team,
    [:shared("/*")],
    read_rows: test_db.rows,
  )
}
