// Compares the time that the air spent in each region on bad days with that on clean ones.
import ./chance { Chance }
import ./footprint { Visit }
import ./ranking { Day, Days, MinDays, Score }

// What the bad days say of a region, or the clean ones. `days` counts those with a minute there.
// `minutes` is the mean of all of the days, and `smoke` that of all of their traces. Both are
// rounded down, and are none if there's no day of that kind.
pub data Summary { days: Size, minutes: Int?, smoke: Int? }

const traces_per_day = 24

// A region without enough days has neither a score nor a chance.
pub data Standing { bad: Summary, clean: Summary, score: Score?, chance: Chance? }

// Every day has a visit to each of the regions, and the result is in the same order.
pub fn of(days: Days, region_count: Size, min_days: MinDays) -> List<Standing> {
  (all_days, labels) = (days.values(), ranking.labels_of(days))
  (bad_days, clean_days) =
    (all_days.count(day => day.is_bad), all_days.count(day => not day.is_bad))
  var found = List.filled_by(region_count, region => Standing {
    bad: summary(all_days, region, true),
    clean: summary(all_days, region, false),
    score: none,
    chance: none,
  })

  if min(bad_days, clean_days) < ranking.least_of_each_kind { return found }

  var rivals = List<Rival>()
  for region, standing in found {
    if standing.bad.days + standing.clean.days >= min_days {
      rivals.push(Rival { region, margins: margins(all_days, region) })
    }
  }

  strongest = chance.strongest_by_shift(labels, rivals, (rival, moved) => rival.lean(moved))
  for rival in rivals {
    lean = rival.lean(labels)
    found[rival.region].score = ranking.score_of(lean, bad_days, clean_days)
    found[rival.region].chance = chance.of(lean, strongest)
  }

  found
}

fn summary(days: [Day], region: Size, is_bad: Bool) -> Summary {
  visits = days.filter_map(day => if day.is_bad == is_bad { day.visits[region] } else { none })
  if visits.is_empty() { return Summary { days: 0, minutes: none, smoke: none } }
  Summary {
    days: visits.count(visit => visit.minutes >= 1),
    minutes: visits.sum(visit => visit.minutes) / visits.size,
    smoke: visits.sum(visit => visit.smoke) / (visits.size * traces_per_day),
  }
}

// A region that has enough days to be scored.
data Rival { region: Size, margins: List<Int> }

// For each day, the days with fewer minutes in the region, less those with more.
fn margins(days: [Day], region: Size) -> List<Int> {
  minutes = days.map(day => day.visits[region].minutes)
  minutes.map(own => minutes.sum(other => (own - other).sign()))
}

// The pairs of a bad day and a clean one where the bad day has more minutes, less those where it
// has fewer. A margin also counts pairs of two bad days, but what one of those gains, the other
// loses.
fn Rival.lean(self, labels: [Bool]) -> Int {
  var lean = 0
  for i, is_bad in labels {
    if is_bad { lean += @margins[i] }
  }

  lean
}
