// Every route refuses a query name that it doesn't take.
import json
import keys
import url
import server/scenarios { Reply, TestClient, anonymous }
import server/test_db
import /src/main { with_server }
import ./helpers/atlas { expect_no_ranking }
import ./helpers/scene { add_account, admin, november, report_smoke, six, small_layout }

with scenarios
with Keys, keys.KeyChecks = scene.test_keys()

fn expect_refused_name(reply: Reply, name: Str) {
  expect reply.status() == 400 and reply.text_at("field") == name
}

test "a mistyped query name is refused, and not taken for one that was left out" {
  with_server(() => {
    atlas.add_map()
    atlas.add_twenty_days()
    compare = "/comparison?grid=1&monitor=1&first_day=2025-11-01&last_day=2025-11-30&hours_back=6"
    trace = "/trace?grid=1&monitor=1&at=2025-11-01T06:00:00Z"
    for (target, name) in [
      ("{compare}&badabove=250", "badabove"),
      ("{compare}&bad_above=250&badabove=250", "badabove"),
      ("{trace}&hoursback=3", "hoursback"),
      ("{trace}&Hours_back=3", "Hours_back"),
      ("/smoke-reports?form=2025-11-01T00:00:00Z", "form"),
    ] {
      expect_refused_name(admin().get(target), name)
      expect anonymous().get(target).status() == 401
    }

    for name in ["bad_above", "bad%5Fabove"] {
      expect_no_ranking(admin().get("{compare}&{name}=250"), 0, 20)
    }

    expect admin().get("/grids?limit=1").status() == 200
    expect anonymous().get("/healthz?probe=1").status() == 200
  })
}

test "a request to remove an hour's readings doesn't remove the monitor, if its path is cut short" {
  with_server(() => {
    atlas.add_map()
    atlas.measure(1, 20, atlas.bad)
    one_hour = "from=2025-11-05T00:00:00Z&until=2025-11-05T01:00:00Z"
    expect admin().delete("/monitors/1?{one_hour}").status() == 400
    expect admin().get("/monitors/1/readings").int_at("items.size") == 480
    expect admin().delete("/monitors/1/readings?{one_hour}").status() == 204
    expect admin().get("/monitors/1/readings").int_at("items.size") == 479
  })
}

test "a stranger and the wrong role are refused before a stray name is" {
  with_server(() => {
    atlas.add_map()
    expect anonymous().delete("/monitors/1?x=1").status() == 401
    expect add_account("cy", "campaigner").delete("/monitors/1?x=1").status() == 403
    expect_refused_name(add_account("bo", "analyst").delete("/monitors/1?x=1"), "x")
  })
}

test "a name can't be given twice" {
  with_server(() => {
    atlas.add_map()
    reply = admin().get("/trace?grid=1&monitor=1&at={six}&hours_back=1&hours_back=2")
    expect_refused_name(reply, "hours_back")
  })
}

// A request that works, with every query name that its route takes. Each `after` is empty, which
// asks for the first page.
data Sample { method: Text, path: Text, query: Text = "", body: Text = "" }

fn sample_of_each_route() -> List<Sample> {
  (page, period) = ("limit=1&after=", "from={six}&until={november(2)}")
  place = `{"latitude":28.6,"longitude":77.1}`
  outline = `[{"latitude":28.5,"longitude":76.9},{"latitude":28.5,"longitude":77.2},{"latitude":28.7,"longitude":77}]`
  of_monitor = "grid=1&monitor=1&hours_back=1"
  limits = "bad_above=9&min_days=5&min_hours=1&max_missing=0&top=1"
  [
    Sample { method: "POST", path: "/accounts", body: `{"name":"bo","role":"analyst"}` },
    Sample { method: "POST", path: "/accounts/1/token" },
    Sample {
      method: "POST",
      path: "/grids",
      body: "\{\"name\":\"new\",\"layout\":{json.encode(small_layout)}}",
    },
    Sample { method: "GET", path: "/grids", query: page },
    Sample {
      method: "PUT",
      path: "/grids/1/winds/{six}",
      body: json.encode(atlas.layout.everywhere()),
    },
    Sample { method: "GET", path: "/grids/1/links", query: "hour={six}&row=1&column=1" },
    Sample {
      method: "POST",
      path: "/grids/1/regions",
      body: "\{\"name\":\"new\",\"outline\":{outline}}",
    },
    Sample { method: "GET", path: "/grids/1/regions", query: page },
    Sample { method: "POST", path: "/monitors", body: "\{\"name\":\"new\",\"place\":{place}}" },
    Sample { method: "GET", path: "/monitors", query: page },
    Sample {
      method: "POST",
      path: "/monitors/1/readings",
      body: "\{\"readings\":[\{\"taken_at\":\"{six}\",\"pm25\":1}]}",
    },
    Sample { method: "GET", path: "/monitors/1/readings", query: "{period}&{page}" },
    Sample {
      method: "POST",
      path: "/smoke-reports",
      body: "\{\"place\":{place},\"seen_at\":\"{six}\"}",
    },
    Sample { method: "GET", path: "/smoke-reports", query: "{period}&{page}" },
    Sample { method: "GET", path: "/trace", query: "{of_monitor}&at={six}" },
    Sample {
      method: "GET",
      path: "/comparison",
      query: "{of_monitor}&first_day=2025-11-01&last_day=2025-11-30&{limits}",
    },
    Sample { method: "DELETE", path: "/regions/1" },
    Sample { method: "DELETE", path: "/smoke-reports/1" },
    Sample { method: "DELETE", path: "/monitors/1/readings", query: period },
    Sample { method: "DELETE", path: "/monitors/1" },
  ]
}

fn Sample.names(self) -> List<Text> { url.parse_query(@query).map(param => param.name) }

fn Sample.send(self, client: TestClient, more: Str = "") -> Reply {
  client.call(@method, "{@path}?{@query}{more}", @body)
}

fn all_rows() -> List<List<Text?>> {
  test_db.rows("""
    select account::text from account union all select grid::text from grid
    union all select wind::text from wind union all select region::text from region
    union all select monitor::text from monitor union all select reading::text from reading
    union all select smoke_report::text from smoke_report order by 1
    """)
}

test "every route refuses each name that it doesn't take, and changes nothing" {
  with_server(() => {
    atlas.add_map()
    _ = atlas.add_regions()
    _ = report_smoke(six)
    samples = sample_of_each_route()
    known = Set.of(samples.flat_map(sample => sample.names()))
    for sample in samples {
      own = sample.names()
      slips = own.flat_map(name => [name.upper_ascii(), "{name} ", "{name}[]", name[1..]])
      before = all_rows()
      for name in known.keys() + slips + ["id", "धुआँ", "a&b=c", "limit%"] {
        if own.has(name) { continue }
        expect_refused_name(sample.send(admin(), "&{name.percent_encode()}=1"), name)
      }

      for empty in ["&x", "&x="] { expect_refused_name(sample.send(admin(), empty), "x") }
      expect sample.send(admin(), "&=1").status() == 400
      expect sample.send(anonymous(), "&x=1").status() == 401
      expect all_rows() == before
      expect 200 <= sample.send(admin()).status() <= 204
      if sample.method == "GET" {
        head = Sample { ..sample, method: "HEAD" }
        expect head.send(admin()).status() == 200 and head.send(admin(), "&x=1").status() == 400
      }
    }
  })
}
