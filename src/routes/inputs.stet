// Inputs that several routes take.
import error
import json { Json }
import /src/model/grid { Point }

pub type Name = Text where 1 <= it.char_count() <= 100

pub data SentPlace is Json { latitude: F64, longitude: F64 }

pub fn SentPlace.checked(self) -> Point {
  error.check_field(
    "place",
    Point.rounded(@latitude, @longitude),
    "must have a latitude from -90 to 90, and a longitude from -180 to 180",
  )
}
