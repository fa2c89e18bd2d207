// Helpers for the tests that run the real server beside an empty database, on a simulated network
// and clock. The clock starts on 2027-03-01, just after 09:00 UTC.
import json
import keys { FakeKeys }
import server/scenarios { Reply, TestClient, as_user }

const admin_token: Str = "the admin's token for tests"

// The test database accepts any client, so its password is empty.
pub fn test_keys() -> FakeKeys {
  FakeKeys.with_keys([("DATABASE_URL", "".bytes), ("ADMIN_TOKEN", admin_token.bytes)])
}

fn with_token(name: Str, token: Str) -> TestClient {
  as_user(name).with_header("authorization", "Bearer {token}")
}

pub fn admin() -> TestClient { with_token("admin", admin_token) }

pub fn add_account(name: Str, role: Str) -> TestClient {
  body = json.object().text("name", name).text("role", role).finish()
  id = admin().post("/accounts", body).int_at("id")
  with_token(name, admin().post("/accounts/{id}/token", "").text_at("token"))
}

// Three rows of six squares, with Delhi in row 1 and column 4.
pub const small_layout: Str =
  `{"south":28.25,"west":76,"square_degrees":0.25,"row_count":3,"column_count":6}`

pub fn add_grid(client: TestClient, name: Str = "plain", layout: Str = small_layout) -> Reply {
  client.post("/grids", "\{\"name\":\"{name}\",\"layout\":{layout}}")
}

// Gives every square of the small grid the same wind.
pub fn upload_wind(hour: Str, east: Str, north: Str, client: TestClient = admin()) -> Reply {
  client.put(
    "/grids/1/winds/{hour}",
    "\{\"east\":{everywhere(east)},\"north\":{everywhere(north)}}",
  )
}

fn everywhere(speed: Str) -> Text {
  row = "[{List.filled(6, speed).join(",")}]"
  "[{row},{row},{row}]"
}

pub fn add_monitor(
  client: TestClient,
  place: Str = `{"latitude":28.64683351,"longitude":77.125}`,
) -> Reply {
  client.post("/monitors", "\{\"name\":\"Punjabi Bagh\",\"place\":{place}}")
}

// Each reading is a time and its PM2.5.
pub fn add_readings(readings: [(Str, Str)], client: TestClient = admin()) -> Reply {
  items = readings.map(((taken_at, pm25)) => "\{\"taken_at\":\"{taken_at}\",\"pm25\":{pm25}}")
  client.post("/monitors/1/readings", "\{\"readings\":[{items.join(",")}]}")
}

// The smoke is in row 1 of the small grid.
pub fn report_smoke(seen_at: Str, longitude: F64 = 76.875, client: TestClient = admin()) -> Reply {
  place = "\{\"latitude\":28.6,\"longitude\":{longitude}}"
  client.post(
    "/smoke-reports",
    "\{\"place\":{place},\"seen_at\":\"{seen_at}\",\"note\":\"stubble\"}",
  )
}

pub fn report_fire(
  latitude: Str,
  longitude: Str,
  seen_at: Str,
  client: TestClient = admin(),
  note: Str = "",
) -> Reply {
  place = "\{\"latitude\":{latitude},\"longitude\":{longitude}}"
  client.post(
    "/smoke-reports",
    "\{\"place\":{place},\"seen_at\":\"{seen_at}\",\"note\":\"{note}\"}",
  )
}
