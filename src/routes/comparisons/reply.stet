// Ranks the squares and scores the regions over the compared days, and makes the reply.
part of comparisons

data Comparison is Json {
  bad_days: Int,
  clean_days: Int,
  dirty_squares: List<RankedSquare>,
  clean_squares: List<RankedSquare>,
  regions: List<RegionView>,
  days: List<DayView>,
}

fn comparison_of(
  compared: scoring.Days,
  days: [DayView],
  layout: Grid,
  territory: Territory,
  asked: Question,
) -> Comparison {
  spec counted = compared.values()
  claim result.bad_days == counted.count(day => day.is_bad)
  claim result.clean_days == counted.count(day => not day.is_bad)
  claim result.days == days

  // Whatever the caller asks, no square is named on thin evidence.
  claim if result.bad_days < 5 or result.clean_days < 5 {
    result.dirty_squares.is_empty() and result.clean_squares.is_empty()
  }

  claim every shown in result.dirty_squares {
    shown.is_true(counted, layout, asked.min_days)
      and ranking.lean_of(counted, shown.square.on_grid()) > 0
  }

  claim every shown in result.clean_squares {
    shown.is_true(counted, layout, asked.min_days)
      and ranking.lean_of(counted, shown.square.on_grid()) < 0
  }

  claim is_within_top(result.dirty_squares, asked.top)
  claim is_within_top(result.clean_squares, asked.top)
  claim every square: Square {
    if ranking.has_enough_days(square, counted, asked.min_days) {
      lean = ranking.lean_of(counted, square)
      (lean <= 0 or is_listed_or_outranked(square, result.dirty_squares, counted, asked.top))
        and (lean >= 0 or is_listed_or_outranked(square, result.clean_squares, counted, asked.top))
    }
  }

  // Every region is listed, with its true counts, means, score and chance.
  claim result.regions.size == territory.regions.size and is_in_order(result.regions)
  claim every region in territory.regions {
    any shown in result.regions {
      shown.id == region.id
        and shown.name == region.name
        and shown.standing().is_true(region.id, counted, territory, asked.min_days)
    }
  }

  // Whatever the caller asks, no region is scored on thin evidence.
  claim every shown in result.regions {
    if shown.score is not none or shown.chance is not none {
      result.bad_days >= 5
        and result.clean_days >= 5
        and shown.bad_days + shown.clean_days >= max(asked.min_days, 5)
    }
  }

  ranked = ranking.rank(compared, asked.min_days)
  Comparison {
    bad_days: ranked.bad_days,
    clean_days: ranked.clean_days,
    dirty_squares: ranked.dirty.first_items(asked.top)
      .map(tally => square_view(tally, ranked, layout)),
    clean_squares: ranked.clean.first_items(asked.top)
      .map(tally => square_view(tally, ranked, layout)),
    regions: region_views(territory, standings.of(compared, territory, asked.min_days)),
    days,
  }
}

// ## Squares

data RankedSquare {
  square: MapSquare,
  score: scoring.Score,
  chance: Chance,
  bad_days: Int,
  clean_days: Int,
}

// Its counts and its score are the true ones, and they rest on enough days.
spec fn RankedSquare.is_true(self, days: [scoring.Day], layout: Grid, min_days: Int) -> Bool {
  square = @square.on_grid()
  (all_bad, all_clean) = (days.count(day => day.is_bad), days.count(day => not day.is_bad))
  @bad_days == ranking.bad_crossings(days, square)
    and @clean_days == ranking.clean_crossings(days, square)
    and @bad_days + @clean_days >= max(min_days, 5)
    and ranking.is_score(@score, @bad_days, all_bad, @clean_days, all_clean)
    and ranking.is_chance(@chance, square, days, min_days)
    and layout.covers(square, @square.center)
}

// It has no more than `top` squares, and none of them twice.
spec fn is_within_top(listed: [RankedSquare], top: Int) -> Bool {
  listed.size <= top and listed.all_distinct(shown => shown.square.on_grid())
}

// The list has this square, or is full of others that lean at least as far.
spec fn is_listed_or_outranked(
  square: Square,
  listed: [RankedSquare],
  days: [scoring.Day],
  top: Int,
) -> Bool {
  strength = ranking.lean_of(days, square).abs()
  listed.any(shown => shown.square.on_grid() == square)
    or (listed.size == top
      and listed.all(shown => ranking.lean_of(days, shown.square.on_grid()).abs() >= strength))
}

fn square_view(tally: Tally, ranked: Ranking, layout: Grid) -> RankedSquare {
  RankedSquare {
    square: views.of_square(layout, tally.square),
    score: ranked.score(tally),
    chance: ranked.chance(tally),
    bad_days: tally.bad_days,
    clean_days: tally.clean_days,
  }
}

// ## Regions

data RegionView {
  id: RegionId,
  name: Text,
  bad_days: Size,
  clean_days: Size,
  bad_minutes: Int?,
  clean_minutes: Int?,
  bad_smoke: Int?,
  clean_smoke: Int?,
  score: scoring.Score?,
  chance: Chance?,
}

RegionView is Json { writes_null = true }

spec fn RegionView.standing(self) -> Standing {
  Standing {
    bad: Summary { days: @bad_days, minutes: @bad_minutes, smoke: @bad_smoke },
    clean: Summary { days: @clean_days, minutes: @clean_minutes, smoke: @clean_smoke },
    score: @score,
    chance: @chance,
  }
}

spec fn RegionView.shows(self, region: Region, standing: Standing) -> Bool {
  @id == region.id and @name == region.name and @standing() == standing
}

// The highest score comes first, those without one come last, and ties go to the lowest id.
spec fn is_in_order(listed: [RegionView]) -> Bool {
  every j in 0..listed.size {
    every i in 0..j {
      (a, b) = (listed[i], listed[j])
      if a.score == b.score {
        a.id <= b.id
      } else {
        a.score is some(high) and if b.score is some(low) { high > low }
      }
    }
  }
}

fn region_views(territory: Territory, found: Map<RegionId, Standing>) -> List<RegionView> {
  require territory.regions.all(region => found.has(region.id))
  claim result.size == territory.regions.size and is_in_order(result)
  claim every region in territory.regions {
    any shown in result { shown.shows(region, found[region.id]) }
  }

  claim every shown in result {
    any region in territory.regions { shown.shows(region, found[region.id]) }
  }

  var shown = territory.regions.map(region => region_view(region, found[region.id]))
  shown.sort_by(region => (region.score is none, -(region.score?.units else 0), region.id))
  shown
}

fn region_view(region: Region, standing: Standing) -> RegionView {
  RegionView {
    id: region.id,
    name: region.name,
    bad_days: standing.bad.days,
    clean_days: standing.clean.days,
    bad_minutes: standing.bad.minutes,
    clean_minutes: standing.clean.minutes,
    bad_smoke: standing.bad.smoke,
    clean_smoke: standing.clean.smoke,
    score: standing.score,
    chance: standing.chance,
  }
}
