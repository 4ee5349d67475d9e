import random
import ./fit { expect_near, truth }
import ./habitat { Habitat }
import ./newton { peak_above }
import ./plain
import ./samples { Layout, Patches }
import ./survey { Survey }

test "a large survey gives back the detection that made it" {
  var rng = random.new(1)
  habitat = samples.open_country(32, 32)
  cameras = samples.camera_square(habitat, 5)
  survey = samples.simulated_survey(edit rng, habitat, cameras, 1000, truth)
  fit = best(Model.of(survey, habitat)) else panic("it has a peak")
  expect fit.detection.rate.is_near(truth.rate, 0.1 * truth.rate)
  expect fit.detection.range.is_near(truth.range, 0.04 * truth.range)
}

test "by the plain likelihood, no detection near or far is better than the fit" (seed: u32) {
  set_time_limit(120s)
  var rng = random.new(seed)
  habitat = samples.open_country(20, 20)
  cameras = samples.camera_square(habitat, 3)
  survey = samples.simulated_survey(edit rng, habitat, cameras, 25, truth)
  if survey.moved_count() == 0 { return }
  fit = best(Model.of(survey, habitat)) else return expect_no_peak(survey, habitat)
  top = plain.survey_log_likelihood(survey, habitat, fit.detection)
  for size in [1e-3, 1.0] {
    for (by_rate, by_range) in [
      (size, 0.0),
      (-size, 0.0),
      (0.0, size),
      (0.0, -size),
      (size, -size),
    ] {
      other = samples.nudged(fit.detection, by_rate, by_range)
      expect plain.survey_log_likelihood(survey, habitat, other) < top
    }
  }
}

// The plain likelihood is highest at an endless range, or is still rising at half a cell.
fn expect_no_peak(survey: Survey, habitat: Habitat) {
  (range, height) = plain.best_range(survey, habitat)
  expect height < plain.best_at_range(survey, habitat, 1e12) + 1e-4
    or range == habitat.cell_size / 2.0
}

fn expect_best_of_all(survey: Survey, habitat: Habitat) {
  if survey.moved_count() == 0 { return }
  fit = best(Model.of(survey, habitat)) else return expect_no_peak(survey, habitat)
  (_, height) = plain.best_range(survey, habitat)
  expect plain.survey_log_likelihood(survey, habitat, fit.detection) > height - 1e-9
}

test "a small survey gets the best of all detections, however few animals moved" (
  layout: Layout,
  seed: u32,
) {
  set_time_limit(120s)
  (survey, habitat) = samples.small_survey(layout, seed)
  expect_best_of_all(survey, habitat)
}

test "the fit doesn't stop on a lower peak, or give up while there's a good one" {
  set_time_limit(120s)
  (layout, seed) = each(
    (Layout.square, u32(371)),  // The higher peak is at three times the range.
    (:square, 687),             // Twelve animals moved.
    (:scattered, 219),          // At the first guess, no camera can see the habitat.
    (:scattered, 1930),         // The lower peak is under half a cell.
    (:scattered, 2053),         // The higher peak is at a shorter range.
    (:scattered, 2721),         // The first climb never ends.
    (:arbitrary, 118),          // The higher peak is at a higher rate.
    (:arbitrary, 2330),         // The peaks are close together.
  )

  (survey, habitat) = samples.small_survey(layout, seed)
  whole = Model.of(survey, habitat)
  first = peak_above(whole, first_guess(whole))?.height() else -F64.infinity()
  expect best(whole) is some(fit) and fit.height() > first + 0.01
  expect_best_of_all(survey, habitat)
}

test "close cameras far from the habitat get the best fit, and are only declined if there's none" {
  set_time_limit(120s)
  (survey, habitat) = samples.edge_survey(u32(each(0..30)))
  expect_best_of_all(survey, habitat)
}

// The best fit is at least as high as the top of the hill that the truth is on. So is an endless
// range, if there's no fit.
fn expect_as_high_as_truth(kind: Patches, seed: u32) {
  (survey, habitat, made_by) = samples.patchy_survey(kind, seed)
  if survey.moved_count() == 0 { return }
  whole = Model.of(survey, habitat)
  near_truth = peak_above(whole, made_by) else return
  height = best(whole)?.height() else plain.best_at_range(survey, habitat, 1e12)
  expect height > near_truth.height() - 1e-4
}

test "among patches of habitat, no fit is lower than the peak by the truth" {
  set_time_limit(120s)
  expect_as_high_as_truth(each(Patches.all), u32(each(0..8)))
}

test "no fit is lower than the peak by the truth in the hardest of 1,200 surveys of each kind" {
  set_time_limit(300s)
  for seed in [442, 528, 691] { expect_as_high_as_truth(:specks, u32(seed)) }
  for seed in [93, 99, 212, 423, 428, 437, 453, 559, 755, 860, 880, 969, 1028, 1062, 1119, 1140] {
    expect_as_high_as_truth(:often, u32(seed))
  }
}

test "a peak isn't the fit if an endless range does better" {
  (survey, habitat) = samples.small_survey(:square, each(241, 2565))
  whole = Model.of(survey, habitat)
  expect peak_above(whole, first_guess(whole)) is not none
  expect best(whole) is none
  expect_no_peak(survey, habitat)
}

test "the higher of two peaks is found on a grid that's scouted coarsely" {
  set_time_limit(120s)
  (survey, habitat) = samples.small_survey(:square, each(371, 687, 2517))
  fine = Habitat { ..samples.open_country(160, 160), cell_size: 125.0 }
  fit = best(Model.of(survey, fine)) else panic("it has a peak")
  expect_near(fit, best(Model.of(survey, habitat)) else panic("so has this"), 0.02)
}

test "only many moves among many cameras are taken to have one peak" {
  (per_side, animals, range, expected) = each(
    (6, 50, 3200.0, true),
    (6, 20, 3200.0, false),
    (4, 80, 3200.0, false),
    (6, 80, 2000.0, false),
    (6, 400, 2000.0, true),
    (6, 50, 12_000.0, false),
  )

  var rng = random.new(1)
  habitat = samples.open_country(32, 32)
  cameras = samples.camera_square(habitat, per_side)
  survey =
    samples.simulated_survey(edit rng, habitat, cameras, animals, Detection { rate: 0.02, range })
  whole = Model.of(survey, habitat)
  fit = peak_above(whole, first_guess(whole)) else panic("it has a peak")
  expect is_clear_cut(whole, fit) == expected
}

test "sightings that don't fade with distance have no fit" {
  habitat = samples.open_country(12, 12)
  cameras = samples.camera_square(habitat, 3)
  everywhere = Map.of(cameras.keys(), name => (name, 2))
  survey = samples.survey_of(cameras, [everywhere, everywhere])
  expect best(Model.of(survey, habitat)) is none
}
