// Turns the best fit into a density and a number of animals, each with a 95% interval.
import ./curve { Curve }
import ./habitat { Habitat }
import ./homes { Homes }
import ./model { Model }
import ./search
import ./survey { Survey, seen_in_two_places }

// A normal variable is within this many standard deviations of its mean 95% of the time.
const z95 = 1.959_963_984_540_054

pub data Interval { low: F64, best: F64, high: F64 }

// An interval that's symmetric in the log, so that it stays above 0.
fn Interval.around(best: F64, log_variance: F64) -> Interval {
  claim if best > 0.0 and not result.high.is_nan() { result.high >= 0.0 and result.best == best }
  claim if best > 0.0 and result.high.is_finite() { result.low >= 0.0 }

  // The factor is never under 1 anyway, but the prover can't see into `exp`.
  factor = max((z95 * log_variance.sqrt()).exp(), 1.0)
  Interval { low: best / factor, best, high: best * factor }
}

pub data Estimate {
  density: Interval,  // animals per 100 km² of habitat
  animals: Interval,  // those whose homes are on the grid, seen or not
  rate: Interval,
  range: Interval,
  effective_km2: F64,
  homes: Homes,  // the expected number in each cell of the habitat grid
}

pub table Declined | reason: Str {
  no_movement      | "no animal was seen at two cameras in different places"
  no_peak          | "the sightings don't settle how detection fades with distance"
  too_coarse       | "the detection range is under half a cell, which this grid can't resolve"
}

spec fn leaves_room(animals: Interval, seen: F64) -> Bool {
  animals.low >= seen and animals.best >= seen and animals.high >= seen
}

// The animals that were seen are certain, so only the number of the others is in doubt.
fn population(seen: F64, seen_share: F64, share_log_variance: F64) -> Interval {
  claim if result.high.is_finite() { leaves_room(result, seen) }

  total = seen / seen_share
  unseen = total - seen
  if not unseen > 0.0 { return Interval { low: seen, best: seen, high: seen } }

  // The first term is the luck of which animals were seen, and the second is the fit's.
  variance = total * unseen / seen + total * total * share_log_variance
  others = Interval.around(unseen, (variance / (unseen * unseen)).log1p())

  // A count is whole. Without rounding down, the interval could never hold that none was missed.
  fewest = others.low.floor()
  prove if others.low >= 0.0 { fewest >= 0.0 }
  Interval { low: seen + fewest, best: seen + others.best, high: seen + others.high }
}

pub fn Estimate.of(survey: Survey, habitat: Habitat) -> Estimate fails Declined {
  // It declines for this reason exactly when no animal was seen in two places.
  claim (fails :no_movement)
    == not any _, history in survey.animals { seen_in_two_places(history, survey.cameras) }

  // It never says that there are fewer animals than were seen.
  claim if succeeds { leaves_room(result.animals, F64(survey.animals.size)) }

  if survey.moved_count() == 0 { fail :no_movement }
  model = Model.of(survey, habitat)

  // allow(slow-guard): it looks at each animal once, and this runs once.
  best = search.best(model) else fail :no_peak

  // Such a peak comes from where the cells' centers happen to fall, and can be many times too
  // dense. It's what happens if animals only "moved" between the two cameras of one station.
  if best.detection.range < habitat.cell_size / 2.0 { fail :too_coarse }

  seen = F64(survey.animals.size)
  effective_cells = best.evaluation.effective_cells
  effective_km2 = effective_cells.value * habitat.cell_km2()
  area_log_variance = best.variance_of(effective_cells.ln())
  estimate = Estimate {
    // The number seen is Poisson, so its log has a variance of 1 / seen.
    density: Interval.around(100.0 * seen / effective_km2, 1.0 / seen + area_log_variance),
    animals: population(seen, effective_km2 / habitat.area_km2(), area_log_variance),
    rate: Interval.around(best.detection.rate, best.variance_of(Curve {
      value: 0.0,
      by_rate: 1.0,
    })),
    range: Interval.around(best.detection.range, best.variance_of(Curve {
      value: 0.0,
      by_range: 1.0,
    })),
    effective_km2,
    homes: Homes.of(model, best.detection, best.evaluation),
  }

  // A peak can be so flat that an interval has no end.
  intervals = [estimate.density, estimate.animals, estimate.rate, estimate.range]
  if not intervals.all(interval => interval.high.is_finite()) { fail :no_peak }
  estimate
}
