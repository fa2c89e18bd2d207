// A grid of three squares by three, with a monitor in the middle, and three regions.
import server/scenarios { Reply, TestClient }
import ./scene { add_grid, add_monitor, admin }

pub const layout: Str =
  `{"south":28.5,"west":76.5,"square_degrees":0.2,"row_count":3,"column_count":3}`

// Each place is a latitude and a longitude.
pub type Places = List<(F64, F64)>

pub const north: Places = [(28.9, 76.5), (28.9, 77.1), (29.5, 77.1), (29.5, 76.5)]
pub const home: Places = [(28.8, 76.8), (28.8, 77.0), (29.0, 77.0), (29.0, 76.8)]
pub const corner: Places = [(28.5, 76.5), (28.5, 77.1), (28.7, 76.5)]

// None of those three has its one square.
pub const southeast: Places = [(28.5, 76.9), (28.5, 77.1), (28.7, 77.1), (28.7, 76.9)]

pub fn add_map() {
  expect add_grid(admin(), "atlas", layout).status() == 201
  expect add_monitor(admin(), `{"latitude":28.8,"longitude":76.8}`).status() == 201
}

pub fn add_region(
  name: Str,
  outline: [(F64, F64)],
  grid_id: Int = 1,
  client: TestClient = admin(),
) -> Reply {
  places =
    outline.map(((latitude, longitude)) => "\{\"latitude\":{latitude},\"longitude\":{longitude}}")
  client.post("/grids/{grid_id}/regions", "\{\"name\":\"{name}\",\"outline\":[{places.join(",")}]}")
}

pub fn add_regions() -> List<Reply> {
  replies: List<Reply> = [
    add_region("North", north),
    add_region("Home", home),
    add_region("Corner", corner),
  ]
  expect replies.all(reply => reply.status() == 201)
  replies
}
