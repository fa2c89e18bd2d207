// Groups the trails that end near each other, and chooses the groups that get a path.
import ./grid { Square }
import ./links { Share }
import ./trails { Ending, Reason, share_ending_in }

// Trails that end near each other, for the same reason. Their path leads to `end`.
pub type Group { pub readonly end: Ending, endings: List<Ending>, pub readonly share: Share }
  claim @share == @endings.sum(ending => ending.share) and @share > 0
  claim every ending in @endings { ending.share > 0 }

const max_paths = 5

// Trails are grouped if they end within this many squares of the largest one.
const group_reach = 2

pub spec fn are_near(a: Square, b: Square) -> Bool {
  (a.row - b.row).abs() <= 2 and (a.column - b.column).abs() <= 2
}

fn is_near(ending: Ending, other: Ending) -> Bool {
  ending.reason == other.reason
    and (ending.square.row - other.square.row).abs() <= group_reach
    and (ending.square.column - other.square.column).abs() <= group_reach
}

spec fn total(groups: [Group]) -> Int { groups.sum(group => group.share) }

// One of the groups is near the square, ends for this reason, and has at least this much air.
spec fn has_group_for(groups: [Group], square: Square, reason: Reason, share: Int) -> Bool {
  any group in groups {
    group.end.reason == reason and are_near(group.end.square, square) and group.share >= share
  }
}

// The largest ending takes all those near it, and so on until none is left.
pub fn groups_of(endings: [Ending]) -> List<Group> {
  proved require every ending in endings { ending.share > 0 }
  claim every group in result { endings.has(group.end) }
  claim total(result) == endings.sum(ending => ending.share)
  claim every reason: Reason {
    every square: Square {
      ended = share_ending_in(square, reason, endings)
      ended == 0 or has_group_for(result, square, reason, ended)
    }
  }

  var ungrouped = copy endings, groups = List<Group>()
  loop {
    invariant every ending in ungrouped { endings.has(ending) }
    invariant every group in groups { endings.has(group.end) }
    invariant total(groups) + ungrouped.sum(ending => ending.share)
      == endings.sum(ending => ending.share)
    invariant every reason: Reason {
      every square: Square {
        ended = share_ending_in(square, reason, endings)
        ended == share_ending_in(square, reason, ungrouped)
          or has_group_for(groups, square, reason, ended)
      }
    }

    end = copy (ungrouped.max_by(ending => ending.share) else return groups)
    near = ungrouped.filter(ending => is_near(ending, end))
    share = near.sum(ending => ending.share)
    prove near.has(end) and every ending in near { ending.share > 0 }
    prove share > 0
    prove share == ungrouped.sum(ending => if is_near(ending, end) { ending.share } else { 0 })
    groups.push(Group { end, share, endings: near })
    ungrouped.retain(ending => not is_near(ending, end))
  }
}

// Returns the groups that get a path, largest first. Air that trickles off the map has many small
// endings, so it takes a whole group's share to say how likely a path is.
pub fn largest_of(groups: [Group]) -> List<Group> {
  claim result.size == min(groups.size, 5)
  claim every group in result { groups.any(each => each.end == group.end) }
  claim total(result) <= total(groups) and (result.size == 5 or total(result) == total(groups))
  claim every i in 1..result.size { result[i - 1].share >= result[i].share }
  claim every group in groups {
    result.any(each => each.end == group.end) or result.all(each => each.share >= group.share)
  }

  ranked = groups.sorted_by(group => -group.share)
  count = min(max_paths, ranked.size)
  var shown = copy ranked[..count]

  // A trail that's also near a path's end isn't left out with its group.
  strays = ranked[count..].flat_map(group => group.endings)
  prove every ending in strays { ending.share > 0 }
  prove strays.sum(ending => ending.share) == total(ranked[count..])
  prove total(shown) + total(ranked[count..]) == total(groups)
  for done, ending in strays {
    invariant shown.size == count
    invariant every i, group in shown {
      group.end == ranked[i].end and group.share >= ranked[i].share
    }

    invariant 0 <= total(shown) - total(ranked[..count]) <= strays[..done].sum(each => each.share)

    near = shown.find_where(group => is_near(ending, group.end)) else continue
    shown[near].add(ending)
  }

  prove every group in ranked[count..] { shown.all(each => each.share >= group.share) }
  prove every group in ranked[..count] { shown.any(each => each.end == group.end) }
  shown.sorted_by(group => -group.share)
}

fn Group.add(edit self, ending: Ending) {
  proved require ending.share > 0

  @endings.push(ending)
  @share += ending.share
}
