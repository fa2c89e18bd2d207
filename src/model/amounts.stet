// Amounts of air that are finer than a share's whole parts. A path's own air may be a single part,
// spread over many squares. Each unit is its own type, so it can only become another by way of a
// function here.
import ./links { Share }

// These two are of one part.
pub type Trillionths = distinct Int
pub type Millionths = distinct Int

// A fraction of whatever air a square holds, in trillionths.
pub type Fraction = distinct Int

pub const all_of_it: Fraction = 1_000_000_000_000

const trillionths_per_millionth = 1_000_000

pub fn Fraction.of_share(self, share: Share) -> Trillionths { Trillionths(share * Int(self)) }

// Both of these round down.
pub fn Trillionths.out_of(self, share: Share) -> Fraction { Fraction(Int(self) / share) }

pub fn Trillionths.in_millionths(self) -> Millionths {
  Millionths(Int(self) / trillionths_per_millionth)
}

expect all_of_it.of_share(3).in_millionths() == 3_000_000
expect all_of_it.of_share(1).out_of(3).of_share(3).in_millionths() == 999_999
