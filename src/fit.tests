import random
import ./plain
import ./samples

const truth = Detection { rate: 0.03, range: 2500.0 }

test "a large survey gives back the detection that made it" {
  var rng = random.new(1)
  habitat = samples.open_country(32, 32)
  cameras = samples.camera_square(habitat, 5)
  survey = samples.simulated_survey(edit rng, habitat, cameras, 1000, truth)
  fit = best(Model.of(survey, habitat), habitat.cell_size) else panic("it has a peak")
  expect fit.detection.rate.is_near(truth.rate, 0.1 * truth.rate)
  expect fit.detection.range.is_near(truth.range, 0.04 * truth.range)
}

test "by the plain likelihood, no detection near or far is better than the fit" (seed: u32) {
  var rng = random.new(seed)
  habitat = samples.open_country(20, 20)
  cameras = samples.camera_square(habitat, 3)
  survey = samples.simulated_survey(edit rng, habitat, cameras, 25, truth)
  if survey.moved_count() < 3 { return }
  fit = best(Model.of(survey, habitat), habitat.cell_size) else panic("it has a peak")
  top = plain.survey_log_likelihood(survey, habitat, fit.detection)
  for size in [1e-3, 1.0] {
    for (by_rate, by_range) in [
      (size, 0.0),
      (-size, 0.0),
      (0.0, size),
      (0.0, -size),
      (size, -size),
    ] {
      other = samples.nudged(fit.detection, by_rate, by_range)
      expect plain.survey_log_likelihood(survey, habitat, other) < top
    }
  }
}

test "sightings that don't fade with distance have no fit" {
  habitat = samples.open_country(12, 12)
  cameras = samples.camera_square(habitat, 3)
  everywhere = Map.of(cameras.keys(), name => (name, 2))
  survey = samples.survey_of(cameras, [everywhere, everywhere])
  expect best(Model.of(survey, habitat), habitat.cell_size) is none
}

test "variances come from the inverse of the information" {
  // The inverse of [[2, 1], [1, 3]] is [[3, -1], [-1, 2]] / 5.
  peak = Curve { value: 0.0, by_rate_twice: -2.0, by_both: -1.0, by_range_twice: -3.0 }
  fit = Fit {
    detection: truth,
    evaluation: Evaluation { log_likelihood: peak, effective_cells: peak },
  }

  expect fit.variance_of(Curve { value: 0.0, by_rate: 1.0 }).is_near(0.6, 1e-15)
  expect fit.variance_of(Curve { value: 0.0, by_range: 1.0 }).is_near(0.4, 1e-15)
  expect fit.variance_of(Curve { value: 0.0, by_rate: 1.0, by_range: 2.0 }).is_near(1.4, 1e-15)
}

test "a step at a saddle still leads uphill" {
  saddle = Curve {
    value: 0.0,
    by_rate: 1.0,
    by_range: 2.0,
    by_rate_twice: -5.0,
    by_range_twice: 4.0,
  }

  expect uphill(saddle).rate > 0.0 and uphill(saddle).range > 0.0
  expect not is_peak(Curve { ..saddle, by_rate: 0.0, by_range: 0.0 })
}
