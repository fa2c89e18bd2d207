// Adding and listing grids.
import keys
import server/scenarios
import /src/main { with_server }
import ./helpers/scene { Layout, add_account, add_grid, admin, small_layout }

with scenarios
with Keys, keys.KeyChecks = scene.test_keys()

test "only an analyst adds a grid, and its name is its own" {
  with_server(() => {
    expect add_grid(add_account("ann", "volunteer")).status() == 403
    added = add_grid(add_account("bo", "analyst"))
    expect added.status() == 201 and added.int_at("layout.column_count") == 6
    expect add_grid(admin()).status() == 409
    expect add_account("cy", "campaigner").get("/grids").text_at("items.0.name") == "plain"
  })
}

test "a grid has to have squares, and to fit on the globe" {
  with_server(() => {
    for bad in [
      Layout { ..small_layout, south: 84.5 },
      Layout { ..small_layout, south: -85.1 },
      Layout { ..small_layout, west: 179.0 },
      Layout { ..small_layout, square_degrees: 0.0 },
      Layout { ..small_layout, row_count: 0 },
      Layout { ..small_layout, column_count: 121 },
    ] {
      expect add_grid(admin(), layout: bad).status() == 400
    }
  })
}
