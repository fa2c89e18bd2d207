// Divides the air of one step among a grid's regions.
import ./air { Air }
import ./grid { Square }

// Each region is given as its squares. `owners` has the position of the region that a square is in.
pub type Territory { pub readonly regions: List<List<Square>>, owners: Map<Square, Size> }
  claim every _, owner in @owners { owner < @regions.size }
  claim every i, squares in @regions {
    every square: Square { squares.has(square) == (@owners.get(square) == i) }
  }

pub fn Territory.new(regions: [List<Square>]) -> Territory {
  claim result.regions == regions

  var owners = Map<Square, Size>()
  for i, squares in regions {
    invariant every _, owner in owners { owner < i }

    spec so_far = owners
    for done, square in squares {
      invariant every other: Square {
        if squares[..done].has(other) {
          not so_far.has(other) and owners.get(other) == i
        } else {
          owners.get(other) == so_far.get(other)
        }
      }

      if owners.has(square) { panic("the database keeps a square out of a second region") }
      owners[square] = i
    }
  }

  Territory { regions: copy regions, owners }
}

// How much of the air is in these squares.
pub spec fn share_inside(squares: [Square], held: [MapEntry<Square, Int>]) -> Int {
  held.sum(each => if squares.has(each.key) { each.value } else { 0 })
}

// How much of the air is on the map, and in none of these regions.
pub spec fn share_outside(regions: [List<Square>], held: [MapEntry<Square, Int>]) -> Int {
  held.sum(each => {
    if regions.any(squares => squares.has(each.key)) { 0 } else { each.value }
  })
}

// Returns the share in each region, and then the share that's on the map and in none of them.
pub fn Territory.divide(self, step: Air) -> List<Int> {
  spec held = step.shares.entry_list()
  claim result.size == @regions.size + 1 and every share in result { share >= 0 }
  claim result.sum() + step.left_map + step.missing_data == 1_000_000
  claim every i, squares in @regions { result[i] == share_inside(squares, held) }
  claim result[@regions.size] == share_outside(@regions, held)

  elsewhere = @regions.size
  var shares = List.filled(elsewhere + 1, 0)
  for square, share in step.shares {
    invariant shares.size == elsewhere + 1 and every each in shares { each >= 0 }
    invariant shares.sum() + _rest.entry_list().sum(each => each.value)
      == step.shares.values().sum()
    invariant every i, squares in @regions {
      shares[i] + share_inside(squares, _rest.entry_list()) == share_inside(squares, held)
    }

    invariant shares[elsewhere] + share_outside(@regions, _rest.entry_list())
      == share_outside(@regions, held)

    shares[@owners.get(square) else elsewhere] += share
  }

  shares
}
