// Inputs that several routes take.
import error
import json { Json }
import server/http
import /src/model/grid { Point }
import /src/model/hours { Time }

pub type Name = Text where 1 <= it.char_count() <= 100

pub data SentPlace is Json { latitude: F64, longitude: F64 }

pub fn SentPlace.checked(self, field: Str = "place") -> Point {
  error.check_field(
    field,
    Point.rounded(@latitude, @longitude),
    "must have a latitude from -90 to 90, and a longitude from -180 to 180",
  )
}

// A volunteer's clock may be a little fast.
const clock_slack = 5m

pub fn check_has_happened(field: Str, moment: Moment, now: Moment) {
  if moment > now + clock_slack {
    fail error.with_field(error.bad_request("can't be in the future"), field)
  }
}

// Narrows a list to the times from `from` up to, but not including, `until`.
pub data Period is http.Query { from: Time = hours.earliest, until: Time = hours.latest }
