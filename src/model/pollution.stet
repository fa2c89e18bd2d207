// How dirty the air was.

pub type Micrograms = Decimal(2)

// Fine particles, in micrograms per cubic meter. The limit is well above Delhi's worst hours, and
// keeps out the numbers that monitors use for a fault, such as 9999.
pub type Pm25 = Micrograms where 0 <= it <= 5000

pub fn rounded_pm25(micrograms: F64) -> Pm25? {
  Pm25.of(try Micrograms.from_float(micrograms, :half_even))
}
