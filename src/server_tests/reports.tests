// Adding, listing and removing reports of smoke.
import keys
import random
import sql
import tasks
import server/scenarios { Reply, TestClient, wait }
import /src/main { migrations_before, with_server }
import ./helpers/atlas { add_region, at_monitor }
import ./helpers/scene {
  add_account, admin, get_comparison, get_trace, lines_of, november, report_smoke, six,
}

with scenarios
with Keys, keys.KeyChecks = scene.test_keys()

test "everyone sees a report, and only its volunteer or an analyst removes it" {
  with_server(() => {
    (ann, bo) = (add_account("ann", "volunteer"), add_account("bo", "volunteer"))
    cy = add_account("cy", "campaigner")
    expect report_smoke(six, client: cy).status() == 403
    expect report_smoke("2027-03-02T00:00:00Z", client: ann).text_at("field") == "seen_at"
    expect report_smoke(six, client: ann).int_at("id") == 1
    expect report_smoke("2025-11-01T05:00:00Z", client: ann).int_at("id") == 2
    expect cy.get("/smoke-reports").int_at("items.0.id") == 2
    expect cy.get("/smoke-reports?from={six}").int_at("items.size") == 1

    expect bo.delete("/smoke-reports/1").status() == 403
    expect ann.delete("/smoke-reports/1").status() == 204
    expect ann.delete("/smoke-reports/1").status() == 404
    expect admin().delete("/smoke-reports/2").status() == 204
    expect cy.get("/smoke-reports").int_at("items.size") == 0
  })
}

test "reports of one moment are paged by id, and a period leaves out its end" {
  with_server(() => {
    atlas.add_map()
    for longitude in [76.83, 76.82, 76.81] { _ = report_smoke(six, (28.8, longitude)) }
    expect report_smoke(november(1, 7), at_monitor).int_at("id") == 4

    asked = "/smoke-reports?until=2025-11-01T07:00:00Z&limit=2"
    first = admin().get(asked)
    expect lines_of(first, "items", "id") == ["1", "2"]
    second = admin().get("{asked}&after={first.text_at("next")}")
    expect lines_of(second, "items", "id") == ["3"] and not second.contains(`"next"`)
  })
}

// This runs many times, and loses a different reply inside `simulate` each time.
test "a retry doesn't report the same smoke twice, even if a reply is lost" {
  with_server(() => {
    ann = add_account("ann", "volunteer").with_header("idempotency-key", "k")
    _ = simulate(only: [:lost_reply], () => report_smoke(six, client: ann, note: "stubble"))
    expect report_smoke(six, client: ann, note: "stubble").status() == 201
    expect ann.get("/smoke-reports").int_at("items.size") == 1
  })
}

test "an account's reports are limited by the day" {
  rows: Sql = """
    insert into smoke_report (added_by, added_at, seen_at, latitude, longitude, note)
    select 1, now() - interval '22 hours 55 minutes', now(), 28, n / 10.0, ''
    from generate_series(1, 999) n
    """

  with_server(inserts: [rows], () => {
    expect tasks.map_index(2, i => report_smoke(november(1 + i)).status()).sorted() == [201, 409]
    expect report_smoke(six, client: add_account("ann", "volunteer")).status() == 201

    // Removing a report makes room for one more.
    expect admin().delete("/smoke-reports/1").status() == 204
    expect report_smoke(november(3)).status() == 201
    refused = report_smoke(november(4))
    expect refused.status() == 409 and refused.text_at("code") == "over_quota"
    wait(10m)
    expect report_smoke(november(4)).status() == 201
  })
}

// ## Repeats

fn smoke_at_home() -> Int { get_comparison(hours_back: 6).int_at("regions.0.bad_smoke") }

test "a volunteer's report counts once, however often it's sent and however it's written" {
  with_server(() => {
    atlas.add_map()
    _ = add_region("Home", atlas.home)
    atlas.add_twenty_days()
    ann = add_account("ann", "volunteer")
    replies = tasks.map_index(32, _ => report_smoke(six, at_monitor, ann))
    expect replies.map(reply => reply.status()).sorted() == [201] + List.filled(31, 409)
    expect smoke_at_home() == 29_166
    expect report_smoke(six, at_monitor, ann, note: "still burning").status() == 409
    expect report_smoke(six, (28.8000001, 76.8), ann).status() == 409
    expect report_smoke("2025-11-01T11:30:00+05:30", at_monitor, ann).status() == 409

    bo = add_account("bo", "volunteer").with_header("idempotency-key", "k")
    first = report_smoke(six, at_monitor, bo, note: "")
    retry = report_smoke(six, at_monitor, bo, note: "")
    expect first.status() == 201 and retry.status() == 201 and retry.body == first.body
    expect smoke_at_home() == 58_333

    id = replies.filter(reply => reply.status() == 201)[0].int_at("id")
    expect ann.delete("/smoke-reports/{id}").status() == 204
    expect report_smoke(six, at_monitor, ann).status() == 201
    expect report_smoke("2025-11-01T06:00:01Z", at_monitor, ann).status() == 201
  })
}

// Each field has two values, as close together as they can be kept.
data Fire { account: Int, north: Int, east: Int, later: Int }

fn Fire.report(self, clients: [TestClient], note: Str) -> Reply {
  seen_at = "2025-11-01T06:00:00.00000{@later}Z"
  place = (28.8 + F64(@north) / 1e6, 76.8 + F64(@east) / 1e6)
  report_smoke(seen_at, place, clients[@account], note)
}

test "of any reports sent at once, an account adds just those that it doesn't have" {
  var rng = random.new(each(1, 2, 3))
  with_server(() => {
    clients = [admin(), add_account("ann", "volunteer")]
    var saved = Map<Fire, Int>()
    for _ in 0..10 {
      fires = List.filled_by(8, _ => {
        Fire { account: rng.below(2), north: rng.below(2), east: rng.below(2), later: rng.below(2) }
      })

      for i, reply in tasks.map_index(fires.size, i => fires[i].report(clients, "note {i}")) {
        if reply.status() == 409 { continue }
        expect reply.status() == 201 and not saved.has(fires[i])
        saved[fires[i]] = reply.int_at("id")
      }

      expect fires.all(fire => saved.has(fire))
      expect admin().get("/smoke-reports").int_at("items.size") == saved.size
      for fire in saved.keys() {
        if rng.below(3) > 0 { continue }
        expect admin().delete("/smoke-reports/{saved[fire]}").status() == 204
        _ = saved.swap_remove(fire)
      }
    }
  })
}

test "repeats that an older version saved still count, and none can be added while one is left" {
  rows: Sql = """
    insert into smoke_report (added_by, seen_at, latitude, longitude, note)
    select 1, '2025-11-01T06:00:00Z', 28.8, 76.8, '' from generate_series(1, 3)
    """

  with_server(migrations_before("smoke_report_by_sighting"), inserts: [rows], () => {
    atlas.add_map()
    for id in 1..=3 {
      expect get_trace(1).int_at("smoke_count") == 4 - id
      expect report_smoke(six, at_monitor).status() == 409
      expect admin().delete("/smoke-reports/{id}").status() == 204
    }

    expect report_smoke(six, at_monitor).status() == 201
  })
}
