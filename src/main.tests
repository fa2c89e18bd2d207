// These tests run the real server. scene.tests has their helpers.
import server/db { Schema }
import server/scenarios { anonymous }
import server/test_db
import ./scene { add_account, add_grid, admin, small_layout }

with scenarios
with Keys, KeyChecks = scene.test_keys()

fn with_server(steps: fn()) { test_db.run(main, database.Migrations.steps, steps) }

// ## Accounts

test "only analysts hand out tokens, and a new token ends the last one" {
  with_server(() => {
    ann = add_account("ann", "volunteer")
    expect anonymous().post("/accounts/2/token", "").status() == 401
    expect ann.post("/accounts/2/token", "").status() == 403
    expect admin().post("/accounts/2/token", "").status() == 201
    expect ann.post("/accounts/2/token", "").status() == 401
  })
}

// ## Grids

test "only an analyst adds a grid, and its name is its own" {
  with_server(() => {
    expect add_grid(add_account("ann", "volunteer")).status() == 403
    added = add_grid(add_account("bo", "analyst"))
    expect added.status() == 201 and added.int_at("layout.column_count") == 6
    expect add_grid(admin()).status() == 409
  })
}

test "a grid has to have squares, and to fit on the globe" {
  with_server(() => {
    for (good, bad) in [
      ("28.25", "84.5"),
      ("28.25", "-85.1"),
      ("76", "179"),
      ("0.25", "0"),
      (":3", ":0"),
      (":6", ":121"),
    ] {
      expect add_grid(admin(), layout: small_layout.replace(good, bad)).status() == 400
    }
  })
}
