// Divides the air of one step among a grid's regions.
import ./air { Air }
import ./grid { Square }

// Each region is given as its squares. `owners` has the position of the region that a square is in.
pub type Territory { pub readonly regions: List<List<Square>>, owners: Map<Square, Size> }

pub fn Territory.new(regions: [List<Square>]) -> Territory {
  var owners = Map<Square, Size>()
  for i, squares in regions {
    for square in squares {
      if owners.has(square) { panic("the database keeps a square out of a second region") }
      owners[square] = i
    }
  }

  Territory { regions: copy regions, owners }
}

// Returns the share in each region, and then the share that's on the map and in none of them.
pub fn Territory.divide(self, step: Air) -> List<Int> {
  elsewhere = @regions.size
  var shares = List.filled(elsewhere + 1, 0)
  for square, share in step.shares { shares[@owners.get(square) else elsewhere] += share }
  shares
}
