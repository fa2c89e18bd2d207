// Adding, listing and removing a grid's regions.
import keys
import tasks
import server/scenarios
import /src/main { with_server }
import ./helpers/atlas { add_region }
import ./helpers/scene { Layout, add_account, add_grid, admin }

with scenarios
with Keys, keys.KeyChecks = scene.test_keys()

fn region_names(query: Str = "") -> List<Text> {
  reply = admin().get("/grids/1/regions{query}")
  List.filled_by(reply.int_at("items.size"), i => reply.text_at("items.{i}.name"))
}

test "a region has the squares inside its outline, and only an analyst adds or removes one" {
  with_server(() => {
    atlas.add_map()
    north = `{"id":1,"name":"North","squares":[{"row":2,"column":0},{"row":2,"column":1},{"row":2,"column":2}]}`
    home = `{"id":2,"name":"Home","squares":[{"row":1,"column":1}]}`
    corner = `{"id":3,"name":"Corner","squares":[{"row":0,"column":0}]}`
    expect atlas.add_regions().map(reply => reply.body) == [north, home, corner]

    cy = add_account("cy", "campaigner")
    for client in [add_account("ann", "volunteer"), cy] {
      expect add_region("East", atlas.southeast, client: client).status() == 403
      expect client.delete("/regions/1").status() == 403
    }

    expect cy.get("/grids/1/regions").json_at("items") == "[{north},{home},{corner}]"
    next = cy.get("/grids/1/regions?limit=2").text_at("next")
    expect region_names("?limit=2") == ["North", "Home"]
    expect cy.get("/grids/1/regions?after={next}").json_at("items") == "[{corner}]"

    expect admin().delete("/regions/2").status() == 204
    expect admin().delete("/regions/2").status() == 404
    expect region_names() == ["North", "Corner"]
  })
}

test "a region needs a grid, 3 to 1,000 places on the globe, and a square" {
  with_server(() => {
    expect add_region("Home", atlas.home).status() == 404
    expect admin().get("/grids/1/regions").status() == 404
    atlas.add_map()
    padded = atlas.home + List.filled(996, atlas.home[0])
    expect add_region("Home", atlas.home[..2]).status() == 400
    expect add_region("Home", padded + [atlas.home[0]]).status() == 400
    expect add_region("Home", [(28.5, 76.5), (28.5, 76.55), (28.55, 76.5)]).status() == 400
    expect add_region("Home", atlas.home + [(91.0, 76.8)]).text_at("field") == "outline[4]"
    expect add_region("", atlas.home).status() == 400
    expect region_names().is_empty()
    expect add_region("Home", padded).json_at("squares") == `[{"row":1,"column":1}]`
  })
}

test "a region can't share a square or a name with another of its grid's" {
  with_server(() => {
    atlas.add_map()
    _ = atlas.add_regions()
    expect add_region("Other", atlas.home).status() == 409
    expect add_region("North", atlas.southeast).status() == 409

    // This has two free squares and Corner's. Once it's refused, its name and those two are free.
    expect add_region("South", [(28.5, 76.5), (28.5, 77.1), (28.7, 77.1), (28.7, 76.5)]).status()
      == 409
    expect add_region("South", atlas.southeast).status() == 201

    _ = add_grid(admin(), "another", atlas.layout)
    expect add_region("Home", atlas.home, grid_id: 2).status() == 201
    expect region_names() == ["North", "Home", "Corner", "South"]
  })
}

test "names are compared exactly, and an outline with no square is refused before its name" {
  with_server(() => {
    atlas.add_map()
    expect add_region("North", [(28.9, 76.5), (28.9, 77.1), (29.1, 77.1), (29.1, 76.5)]).status()
      == 201
    expect add_region("north", [(28.5, 76.5), (28.5, 77.1), (28.7, 77.1), (28.7, 76.5)]).status()
      == 201
    refused = add_region("North", [(28.5, 76.5), (28.5, 76.55), (28.55, 76.5)])
    expect refused.status() == 400 and refused.text_at("field") == "outline"
  })
}

test "of ten requests at once for a square that was freed, exactly one gets it" {
  with_server(() => {
    atlas.add_map()
    _ = atlas.add_regions()
    expect admin().delete("/regions/2").status() == 204
    statuses = tasks.map_index(10, i => add_region("Home {i}", atlas.home).status())
    expect statuses.sorted() == [201] + List.filled(9, 409)
    expect region_names().size == 3
  })
}

fn add_column(name: Str, column: Int) -> Int {
  west = F64(column) / 2.0
  add_region(name, [(0.0, west), (0.0, west + 0.5), (1.0, west + 0.25)]).status()
}

test "two requests at once can't both take a name, or a grid's hundredth region" {
  with_server(() => {
    layout = Layout { south: 0.0, west: 0.0, square_degrees: 0.5, row_count: 1, column_count: 120 }
    _ = add_grid(admin(), "strip", layout)
    expect tasks.map_index(2, i => add_column("first", i)).sorted() == [201, 409]
    for column in 2..100 { expect add_column("{column}", column) == 201 }
    expect tasks.map_index(2, i => add_column("last {i}", 100 + i)).sorted() == [201, 409]
    expect region_names().size == 100

    _ = add_grid(admin(), "another", atlas.layout)
    expect add_region("Home", atlas.home, grid_id: 2).status() == 201
    expect admin().delete("/regions/50").status() == 204 and add_column("spare", 119) == 201
  })
}
