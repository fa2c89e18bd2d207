// A grid's regions, and how the air of one step is divided among them.
import json { Json }
import server/row_ids { Id }
import /src/access
import ./air { Air }
import ./grid { Square }

pub type RegionId = Id<access.Regions>
pub data Region is Json { id: RegionId, name: Text, squares: List<Square> }

// All of a grid's regions, by id. `owners` has the position of the region that a square is in.
pub type Territory { pub readonly regions: List<Region>, owners: Map<Square, Size> }
  claim are_by_id(@regions)
  claim every _, owner in @owners { owner < @regions.size }
  claim every i, region in @regions {
    every square: Square { region.squares.has(square) == (@owners.get(square) == i) }
  }

// No id comes twice, or after a higher one.
spec fn are_by_id(regions: [Region]) -> Bool {
  every j in 0..regions.size {
    every i in 0..j { regions[i].id < regions[j].id }
  }
}

pub spec fn Territory.has(self, id: RegionId) -> Bool {
  any region in @regions { region.id == id }
}

pub fn Territory.new(take regions: List<Region>) -> Territory {
  require every i in 1..regions.size { regions[i - 1].id < regions[i].id }
  claim result.regions == regions

  var owners = Map<Square, Size>()
  for i, region in regions {
    invariant every _, owner in owners { owner < i }

    spec so_far = owners
    for done, square in region.squares {
      invariant every other: Square {
        if region.squares[..done].has(other) {
          not so_far.has(other) and owners.get(other) == i
        } else {
          owners.get(other) == so_far.get(other)
        }
      }

      if owners.has(square) { panic("the database keeps a square out of a second region") }
      owners[square] = i
    }
  }

  Territory { regions, owners }
}

pub data RegionShare { id: RegionId, share: Int }

// `regions` has every region, by id. `elsewhere` is the air that's on the map and in none of them.
pub data Division { regions: List<RegionShare>, elsewhere: Int }

// How much of the air is in this region.
pub spec fn Region.share_of(self, held: [MapEntry<Square, Int>]) -> Int {
  held.sum(each => if @squares.has(each.key) { each.value } else { 0 })
}

// How much of the air is on the map, and in no region.
pub spec fn Territory.share_outside(self, held: [MapEntry<Square, Int>]) -> Int {
  held.sum(each => {
    if @regions.any(region => region.squares.has(each.key)) { 0 } else { each.value }
  })
}

pub fn Territory.divide(self, step: Air) -> Division {
  spec held = step.shares.entry_list()
  claim result.regions.size == @regions.size
  claim every i, found in result.regions {
    found.id == @regions[i].id and found.share == @regions[i].share_of(held) and found.share >= 0
  }

  claim result.elsewhere == @share_outside(held) and result.elsewhere >= 0
  claim result.regions.sum(each => each.share)
      + result.elsewhere
      + step.left_map
      + step.missing_data
    == 1_000_000

  var regions = @regions.map(region => RegionShare { id: region.id, share: 0 }), elsewhere = 0
  for square, share in step.shares {
    invariant regions.size == @regions.size
    invariant every i, found in regions {
      found.id == @regions[i].id
        and found.share + @regions[i].share_of(_rest.entry_list()) == @regions[i].share_of(held)
        and found.share >= 0
    }

    invariant elsewhere + @share_outside(_rest.entry_list()) == @share_outside(held)
    invariant regions.sum(each => each.share)
        + elsewhere
        + _rest.entry_list().sum(each => each.value)
      == step.shares.values().sum()

    if @owners.get(square) is some(owner) {
      regions[owner].share += share
    } else {
      elsewhere += share
    }
  }

  Division { regions, elsewhere }
}
