// Adding, listing and removing a monitor's readings.
import keys
import tasks
import server/scenarios
import server/test_db
import /src/main { with_server }
import ./helpers/scene { add_account, add_monitor, add_readings, admin, report_smoke, six }

with scenarios
with Keys, keys.KeyChecks = scene.test_keys()

fn saved_readings(query: Str = "") -> Text {
  admin().get("/monitors/1/readings{query}").json_at("items")
}

test "a reading that's sent again replaces the first, and a stretch can be removed" {
  with_server(() => {
    ann = add_account("ann", "volunteer")
    _ = add_monitor(ann)
    expect add_readings([(six, "900"), ("2025-11-01T07:00:00Z", "80")], ann).status() == 204
    expect add_readings([("2025-11-01T11:30:00+05:30", "90.126")], ann).status() == 204
    first = `{"taken_at":"2025-11-01T06:00:00.000Z","pm25":90.13}`
    second = `{"taken_at":"2025-11-01T07:00:00.000Z","pm25":80.00}`
    expect saved_readings() == "[{first},{second}]"
    expect saved_readings("?from=2025-11-01T07:00:00Z") == "[{second}]"

    expect ann.delete("/monitors/1/readings").status() == 400
    expect ann.delete("/monitors/1/readings?from={six}&until=2025-11-01T07:00:00Z").status() == 204
    expect saved_readings() == "[{second}]"

    expect ann.delete("/monitors/1").status() == 204
    expect test_db.rows("select * from reading").is_empty()
  })
}

test "removing a stretch leaves the readings on both sides of it" {
  with_server(() => {
    _ = add_monitor(admin())
    (before, after) = ("2025-11-01T05:59:59.999Z", "2025-11-01T07:00:00.000Z")
    _ = add_readings([(before, "1"), (six, "2"), ("2025-11-01T06:59:59Z", "3"), (after, "4")])
    expect admin().delete("/monitors/1/readings?from={six}&until={after}").status() == 204
    expect saved_readings()
      == "[\{\"taken_at\":\"{before}\",\"pm25\":1.00},\{\"taken_at\":\"{after}\",\"pm25\":4.00}]"
  })
}

test "a reading or a report may be five minutes ahead, and no more" {
  with_server(() => {
    _ = add_monitor(admin())
    (ahead, too_far) = ("{Clock.now() + 5m}", "{Clock.now() + 5m + 10s}")
    expect add_readings([(ahead, "70")]).status() == 204 and report_smoke(ahead).status() == 201
    expect add_readings([(too_far, "70")]).status() == 400 and report_smoke(too_far).status() == 400
  })
}

test "a volunteer can't change another's readings, and an analyst can" {
  with_server(() => {
    (ann, bo) = (add_account("ann", "volunteer"), add_account("bo", "volunteer"))
    _ = add_monitor(ann)
    expect add_readings([(six, "70")], admin()).status() == 204
    before = saved_readings()
    expect add_readings([(six, "1")], bo).status() == 403
    expect bo.delete("/monitors/1/readings?from={six}&until=2028-01-01T00:00:00Z").status() == 403
    expect saved_readings() == before
  })
}

test "one bad reading refuses its whole batch" {
  with_server(() => {
    expect add_readings([(six, "70")]).status() == 404
    _ = add_monitor(admin())
    for bad in [
      ("2025-11-02T06:00:00Z", "-1"),
      ("2025-11-02T06:00:00Z", "9999"),
      ("2027-03-01T10:00:00Z", "70"),
      ("1969-12-31T23:59:59Z", "70"),
      ("2025-11-01T11:30:00+05:30", "71"),
    ] {
      expect add_readings([(six, "70"), bad]).status() == 400
    }

    expect saved_readings() == "[]"
  })
}

test "two batches at once are each saved whole" {
  with_server(() => {
    _ = add_monitor(admin())
    statuses = tasks.map_index(2, i => {
      add_readings([(six, "{i}"), ("2025-11-01T07:00:00Z", "{i}")]).status()
    })

    expect statuses == [204, 204]
    saved = admin().get("/monitors/1/readings")
    expect saved.int_at("items.size") == 2
    expect saved.json_at("items.0.pm25") == saved.json_at("items.1.pm25")
  })
}
