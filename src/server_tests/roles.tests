// Every route is tried as every role.
import keys
import server/access_test { Customer }
import server/scenarios
import server/test_db
import /src/main { with_server }
import ./helpers/atlas { add_region }
import ./helpers/scene {
  add_account, add_grid, add_monitor, get_trace, november, report_smoke, six, small_layout,
  upload_winds,
}

with scenarios
with Keys, keys.KeyChecks = scene.test_keys()

fn set_up_team(name: Str) -> Customer {
  analyst = add_account("{name} the analyst", "analyst")
  owner = add_account("{name} the owner", "volunteer")
  volunteer = add_account("{name} the volunteer", "volunteer")
  campaigner = add_account("{name} the campaigner", "campaigner")
  grid_id = add_grid(analyst, name).int_at("id")
  upload_winds(six, small_layout.everywhere(east: 1.0, north: 1.0), client: analyst)
  _ = add_region(name, atlas.home, grid_id, analyst)
  _ = campaigner.get("/grids/{grid_id}/regions")
  monitor = add_monitor(owner)
  id = monitor.int_at("id")
  for taken_at in [november(1), november(2)] {
    batch = "\{\"readings\":[\{\"taken_at\":\"{taken_at}\",\"pm25\":70}]}"
    _ = owner.post("/monitors/{id}/readings", batch)
  }

  next = owner.get("/monitors/{id}/readings?limit=1").text_at("next")
  _ = owner.get("/monitors/{id}/readings?after={next}")
  _ = owner.delete("/monitors/{id}/readings?from=2025-10-01T00:00:00Z&until={six}")
  _ = report_smoke(six, client: owner, note: "stubble")
  _ = analyst.get("/grids/1/links?hour={six}&row=1&column=4")
  _ = get_trace(1, of: "grid=1&monitor={id}", client: analyst)
  _ = analyst.get("/comparison?grid=1&monitor={id}&first_day=2025-11-01&last_day=2025-11-01")
  owner_id = monitor.int_at("added_by")
  Customer {
    people: [analyst, owner, volunteer, campaigner],
    never_changes: [
      ([owner, volunteer, campaigner], "select account::text from account"),
      ([owner, volunteer, campaigner], "select * from grid"),
      ([owner, volunteer, campaigner], "select wind::text from wind"),
      ([owner, volunteer, campaigner], "select * from region"),
      ([owner, volunteer, campaigner], "select * from region_square"),
      ([volunteer, campaigner], "select * from monitor where added_by = {owner_id}"),
      ([volunteer, campaigner], "select * from reading where monitor_id = {id}"),
      ([volunteer, campaigner], "select * from smoke_report where added_by = {owner_id}"),
    ],
    refused: [(campaigner, "POST PUT PATCH DELETE /*")],
  }
}

// This finds each route by itself, including any that's added later. Everyone may read everything.
test "no route lets a role change what isn't its own" {
  set_time_limit(5m)
  access_test.run(
    steps => with_server(steps),
    set_up_team,
    [:shared("/*")],
    read_rows: test_db.rows,
  )
}
