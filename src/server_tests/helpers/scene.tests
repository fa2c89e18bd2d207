// Helpers for the tests that run the real server beside an empty database, on a simulated network
// and clock. The clock starts on 2027-03-01, just after 09:00 UTC.
import json { Json }
import keys { FakeKeys }
import time
import server/scenarios { Reply, TestClient, as_user }

// ## Callers

const admin_token: Str = "the admin's token for tests"

// The test database accepts any client, so its password is empty.
pub fn test_keys() -> FakeKeys {
  FakeKeys.with_keys([("DATABASE_URL", "".bytes), ("ADMIN_TOKEN", admin_token.bytes)])
}

pub fn with_token(name: Str, token: Str) -> TestClient {
  as_user(name).with_header("authorization", "Bearer {token}")
}

pub fn admin() -> TestClient { with_token("admin", admin_token) }

pub fn add_account(name: Str, role: Str) -> TestClient {
  body = json.object().text("name", name).text("role", role).finish()
  id = admin().post("/accounts", body).int_at("id")
  with_token(name, admin().post("/accounts/{id}/token", "").text_at("token"))
}

// ## Times

// An hour of UTC, in November 2025. Either number may run over, so day 0 is 31 October.
pub fn november(day: Int, hour: Int = 6) -> Text {
  first = time.parse("2025-11-01T00:00:00Z") else panic("not a time")
  time.format(first + 24h * (day - 1) + 1h * hour)
}

// Most tests trace this hour.
pub const six: Str = "2025-11-01T06:00:00Z"

pub fn before_six(hours: Int) -> Text { november(1, 6 - hours) }

// ## Adding data

// Unlike the server's own Grid, this can hold a layout that should be refused.
pub data Layout is Json {
  south: F64,
  west: F64,
  square_degrees: F64,
  row_count: Size,
  column_count: Size,
}

// Delhi is in row 1 and column 4.
pub const small_layout = Layout {
  south: 28.25,
  west: 76.0,
  square_degrees: 0.25,
  row_count: 3,
  column_count: 6,
}

pub fn add_grid(client: TestClient, name: Str = "plain", layout: Layout = small_layout) -> Reply {
  client.post("/grids", json.object().put("name", name).put("layout", layout).finish())
}

// Rows run from south to north, and none is a gap.
pub type Speeds = List<List<F64?>>
pub data Winds is Json { east: Speeds, north: Speeds }

// The same wind in every square.
pub fn Layout.everywhere(self, east: F64? = 0.0, north: F64? = 0.0) -> Winds {
  Winds {
    east: List.filled(@row_count, List.filled(@column_count, east)),
    north: List.filled(@row_count, List.filled(@column_count, north)),
  }
}

pub fn upload_winds(
  hour: Str,
  winds: Winds,
  grid_id: Int = 1,
  client: TestClient = admin(),
  expected_status: Int = 204,
) {
  expect client.put("/grids/{grid_id}/winds/{hour}", json.encode(winds)).status() == expected_status
}

// A latitude and a longitude.
pub type Place = (F64, F64)

pub fn place_json(place: Place) -> Text { "\{\"latitude\":{place.0},\"longitude\":{place.1}}" }

pub fn add_monitor(client: TestClient, place: Place = (28.64683351, 77.125)) -> Reply {
  client.post("/monitors", "\{\"name\":\"Punjabi Bagh\",\"place\":{place_json(place)}}")
}

// Each reading is a time and its PM2.5.
pub fn add_readings(readings: [(Str, Str)], client: TestClient = admin()) -> Reply {
  items = readings.map(((taken_at, pm25)) => "\{\"taken_at\":\"{taken_at}\",\"pm25\":{pm25}}")
  client.post("/monitors/1/readings", "\{\"readings\":[{items.join(",")}]}")
}

pub fn report_smoke(
  seen_at: Str,
  place: Place = (28.6, 76.875),
  client: TestClient = admin(),
  note: Str? = none,
) -> Reply {
  noted = if note is some(text) { ",\"note\":\"{text}\"" } else { "" }
  client.post("/smoke-reports", "\{\"place\":{place_json(place)},\"seen_at\":\"{seen_at}\"{noted}}")
}

// ## Asking, and reading replies

pub const first_grid_and_monitor: Str = "grid=1&monitor=1"

pub fn get_trace(
  hours_back: Int,
  at: Str = six,
  of: Str = first_grid_and_monitor,
  client: TestClient = admin(),
) -> Reply {
  client.get("/trace?{of}&at={at}&hours_back={hours_back}")
}

// `more` goes on the end of the query.
pub fn get_comparison(
  more: Str = "",
  hours_back: Int = 2,
  first_day: Str = "2025-11-01",
  last_day: Str = "2025-11-30",
  of: Str = first_grid_and_monitor,
) -> Reply {
  period = "first_day={first_day}&last_day={last_day}"
  admin().get("/comparison?{of}&{period}&hours_back={hours_back}{more}")
}

// Returns a line for each item of one of the reply's lists, with these of its fields.
pub fn lines_of(reply: Reply, list: Str, fields: Str) -> List<Text> {
  List.filled_by(reply.int_at("{list}.size"), i => {
    fields.words().map(field => reply.json_at("{list}.{i}.{field}").replace(`"`, "")).join(" ")
  })
}
