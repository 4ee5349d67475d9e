import random
import ./habitat { Habitat }
import ./plain
import ./samples { Layout, Patches }
import ./survey { Survey }

const truth = Detection { rate: 0.03, range: 2500.0 }

// The peak that one climb reaches, if any.
fn search(model: Model, start: Detection) -> Fit? {
  fit = try ascend(model, start)
  if fit.is_on_peak() { fit } else { none }
}

test "a large survey gives back the detection that made it" {
  var rng = random.new(1)
  habitat = samples.open_country(32, 32)
  cameras = samples.camera_square(habitat, 5)
  survey = samples.simulated_survey(edit rng, habitat, cameras, 1000, truth)
  fit = best(Model.of(survey, habitat)) else panic("it has a peak")
  expect fit.detection.rate.is_near(truth.rate, 0.1 * truth.rate)
  expect fit.detection.range.is_near(truth.range, 0.04 * truth.range)
}

test "by the plain likelihood, no detection near or far is better than the fit" (seed: u32) {
  set_time_limit(120s)
  var rng = random.new(seed)
  habitat = samples.open_country(20, 20)
  cameras = samples.camera_square(habitat, 3)
  survey = samples.simulated_survey(edit rng, habitat, cameras, 25, truth)
  if survey.moved_count() == 0 { return }
  fit = best(Model.of(survey, habitat)) else return expect_no_peak(survey, habitat)
  top = plain.survey_log_likelihood(survey, habitat, fit.detection)
  for size in [1e-3, 1.0] {
    for (by_rate, by_range) in [
      (size, 0.0),
      (-size, 0.0),
      (0.0, size),
      (0.0, -size),
      (size, -size),
    ] {
      other = samples.nudged(fit.detection, by_rate, by_range)
      expect plain.survey_log_likelihood(survey, habitat, other) < top
    }
  }
}

// The plain likelihood is highest at an endless range, or is still rising at half a cell.
fn expect_no_peak(survey: Survey, habitat: Habitat) {
  (range, height) = plain.best_range(survey, habitat)
  expect height < plain.best_at_range(survey, habitat, 1e12) + 1e-4
    or range == habitat.cell_size / 2.0
}

fn expect_best_of_all(survey: Survey, habitat: Habitat) {
  if survey.moved_count() == 0 { return }
  fit = best(Model.of(survey, habitat)) else return expect_no_peak(survey, habitat)
  (_, height) = plain.best_range(survey, habitat)
  expect plain.survey_log_likelihood(survey, habitat, fit.detection) > height - 1e-9
}

test "a small survey gets the best of all detections, however few animals moved" (
  layout: Layout,
  seed: u32,
) {
  set_time_limit(120s)
  (survey, habitat) = samples.small_survey(layout, seed)
  expect_best_of_all(survey, habitat)
}

test "the fit doesn't stop on a lower peak, or give up while there's a good one" {
  set_time_limit(120s)
  (layout, seed) = each(
    (Layout.square, u32(371)),  // The higher peak is at three times the range.
    (:square, 687),             // Twelve animals moved.
    (:scattered, 219),          // At the first guess, no camera can see the habitat.
    (:scattered, 1930),         // The lower peak is under half a cell.
    (:scattered, 2053),         // The higher peak is at a shorter range.
    (:scattered, 2721),         // The first climb never ends.
    (:arbitrary, 118),          // The higher peak is at a higher rate.
    (:arbitrary, 2330),         // The peaks are close together.
  )

  (survey, habitat) = samples.small_survey(layout, seed)
  whole = Model.of(survey, habitat)
  first = search(whole, first_guess(whole))?.height() else -F64.infinity()
  expect best(whole) is some(fit) and fit.height() > first + 0.01
  expect_best_of_all(survey, habitat)
}

test "close cameras far from the habitat get the best fit, and are only declined if there's none" {
  set_time_limit(120s)
  (survey, habitat) = samples.edge_survey(u32(each(0..30)))
  expect_best_of_all(survey, habitat)
}

// The best fit is at least as high as the top of the hill that the truth is on. So is an endless
// range, if there's no fit.
fn expect_as_high_as_truth(kind: Patches, seed: u32) {
  (survey, habitat, made_by) = samples.patchy_survey(kind, seed)
  if survey.moved_count() == 0 { return }
  whole = Model.of(survey, habitat)
  near_truth = search(whole, made_by) else return
  height = best(whole)?.height() else plain.best_at_range(survey, habitat, 1e12)
  expect height > near_truth.height() - 1e-4
}

test "among patches of habitat, no fit is lower than the peak by the truth" {
  set_time_limit(120s)
  expect_as_high_as_truth(each(Patches.all), u32(each(0..8)))
}

test "no fit is lower than the peak by the truth in the hardest of 1,200 surveys of each kind" {
  set_time_limit(300s)
  for seed in [442, 528, 691] { expect_as_high_as_truth(:specks, u32(seed)) }
  for seed in [93, 99, 212, 423, 428, 437, 453, 559, 755, 860, 880, 969, 1028, 1062, 1119, 1140] {
    expect_as_high_as_truth(:often, u32(seed))
  }
}

test "a peak isn't the fit if an endless range does better" {
  (survey, habitat) = samples.small_survey(:square, each(241, 2565))
  whole = Model.of(survey, habitat)
  expect search(whole, first_guess(whole)) is not none
  expect best(whole) is none
  expect_no_peak(survey, habitat)
}

test "the higher of two peaks is found on a grid that's scouted coarsely" {
  set_time_limit(120s)
  (survey, habitat) = samples.small_survey(:square, each(371, 687, 2517))
  fine = Habitat { ..samples.open_country(160, 160), cell_size: 125.0 }
  fit = best(Model.of(survey, fine)) else panic("it has a peak")
  expect_near(fit, best(Model.of(survey, habitat)) else panic("so has this"), 0.02)
}

test "only many moves among many cameras are taken to have one peak" {
  (per_side, animals, range, expected) = each(
    (6, 50, 3200.0, true),
    (6, 20, 3200.0, false),
    (4, 80, 3200.0, false),
    (6, 80, 2000.0, false),
    (6, 400, 2000.0, true),
    (6, 50, 12_000.0, false),
  )

  var rng = random.new(1)
  habitat = samples.open_country(32, 32)
  cameras = samples.camera_square(habitat, per_side)
  survey =
    samples.simulated_survey(edit rng, habitat, cameras, animals, Detection { rate: 0.02, range })
  whole = Model.of(survey, habitat)
  fit = search(whole, first_guess(whole)) else panic("it has a peak")
  expect is_clear_cut(whole, fit) == expected
}

test "sightings that don't fade with distance have no fit" {
  habitat = samples.open_country(12, 12)
  cameras = samples.camera_square(habitat, 3)
  everywhere = Map.of(cameras.keys(), name => (name, 2))
  survey = samples.survey_of(cameras, [everywhere, everywhere])
  expect best(Model.of(survey, habitat)) is none
}

test "variances come from the inverse of the information" {
  // The inverse of [[2, 1], [1, 3]] is [[3, -1], [-1, 2]] / 5.
  peak = Curve { value: 0.0, by_rate_twice: -2.0, by_both: -1.0, by_range_twice: -3.0 }
  fit = Fit {
    detection: truth,
    evaluation: Evaluation { log_likelihood: peak, effective_cells: peak },
  }

  expect fit.variance_of(Curve { value: 0.0, by_rate: 1.0 }).is_near(0.6, 1e-15)
  expect fit.variance_of(Curve { value: 0.0, by_range: 1.0 }).is_near(0.4, 1e-15)
  expect fit.variance_of(Curve { value: 0.0, by_rate: 1.0, by_range: 2.0 }).is_near(1.4, 1e-15)
}

test "a step at a saddle still leads uphill" {
  saddle = Curve {
    value: 0.0,
    by_rate: 1.0,
    by_range: 2.0,
    by_rate_twice: -5.0,
    by_range_twice: 4.0,
  }

  expect uphill(saddle).rate > 0.0 and uphill(saddle).range > 0.0
  expect not is_peak(Curve { ..saddle, by_rate: 0.0, by_range: 0.0 })
}

fn expect_near(fit: Fit, other: Fit, part: F64) {
  expect fit.detection.rate.is_near(other.detection.rate, part * other.detection.rate)
  expect fit.detection.range.is_near(other.detection.range, part * other.detection.range)
}

// The intervals, and the map's total, rely on the fit's sums being those at its own detection.
fn expect_real_sums(fit: Fit, whole: Model) {
  real = Fit { ..fit, evaluation: whole.evaluate(fit.detection) else panic("it's within reach") }
  area = real.evaluation.effective_cells
  expect fit.evaluation.effective_cells.value.is_near(area.value, 1e-10 * area.value)
  error = real.variance_of(area.ln()).sqrt()
  expect fit.variance_of(fit.evaluation.effective_cells.ln())
    .sqrt()
    .is_near(error, 5e-6 * error + 1e-7)
  for index, log in real.evaluation.log_weights {
    expect fit.evaluation.log_weights[index].value.is_near(log.value, 1e-9)
  }
}

// A grid of 250 m cells with a hole and uneven shares.
fn fine_country(edit rng: random.Rng) -> Habitat {
  shares = List.filled_by(72 * 72, index => {
    if index % 72 < 25 and index / 72 < 30 { 0.0 } else { F64(rng.below(101)) / 100.0 }
  })

  Habitat { ..samples.country(72, shares), cell_size: 250.0 }
}

test "the coarse grid's shortcut ends where a search on the real grid does" {
  var rng = random.new(each(1..5))
  habitat = fine_country(edit rng)
  survey = samples.simulated_survey(edit rng, habitat, samples.camera_square(habitat, 3), 20, truth)
  whole = Model.of(survey, habitat)
  start = first_guess(whole)
  real = search(whole, start) else panic("it has a peak")
  fit = search_coarsely(whole, start, 2) else panic("the grids agree")
  expect_near(fit, real, 1e-7)
  expect_real_sums(fit, whole)
  expect search_coarsely(whole, start, 30) is none
}

fn expect_real_fit_or_none(seed: u32) {
  var rng = random.new(seed)
  habitat = samples.patchy_country(edit rng)
  cameras = samples.scattered_cameras(edit rng, habitat)
  histories = List.filled_by(rng.between(1, 4), _ => samples.any_history(edit rng, cameras))
  survey = samples.survey_of(cameras, histories)
  if survey.moved_count() == 0 { return }
  whole = Model.of(survey, habitat)
  start = first_guess(whole)
  fit = search_coarsely(whole, start, rng.between(1, 6)) else return
  if is_flat(whole, fit.detection) {
    real = Fit.at(whole, fit.detection) else panic("every camera sees all of it")
    expect not fit.is_on_peak() and fit.height().is_near(real.height(), 1e-6)
    return
  }

  expect_real_sums(fit, whole)

  // On a grid that's too coarse, the two searches can stop short by different amounts.
  real = search(whole, start) else panic("the real grid has that peak too")
  expect_near(fit, real, 2.0 * precision)
}

test "however coarse the grid, the shortcut gives the real fit, the real flat's height or none" (
  seed: u32,
) {
  expect_real_fit_or_none(seed)
}

test "the shortcut isn't misled by a second peak, or by peaks that only meet by chance" {
  expect_real_fit_or_none(each(234_727_668, 3_517_483_675, 4_036_346_719))
}

test "a coarse grid is only used if the bells are wide and it saves many cells" {
  (columns, rows, count, range, scale) = each(
    (500, 500, 2, 15_000.0, some(5)),
    (500, 500, 2, 150_000.0, some(8)),
    (500, 500, 100, 15_000.0, none),
    (500, 500, 2, 4000.0, none),
    (500, 499, 2, 15_000.0, none),
    (2, 125_000, 2, 15_000.0, none),
  )

  habitat = samples.open_country(columns, rows)
  survey = samples.survey_of(samples.camera_square(habitat, 1), [Map.of_pairs([("0/0", count)])])
  expect coarse_scale(Model.of(survey, habitat), range) == scale
}
