import random
import ./fit { expect_near, truth }
import ./guess { first_guess }
import ./habitat { Habitat }
import ./newton { peak_above }
import ./samples

// The intervals, and the map's total, rely on the fit's sums being those at its own detection.
fn expect_real_sums(fit: Fit, whole: Model) {
  real = Fit { ..fit, evaluation: whole.evaluate(fit.detection) else panic("it's within reach") }
  area = real.evaluation.effective_cells
  expect fit.evaluation.effective_cells.value.is_near(area.value, 1e-10 * area.value)
  error = real.variance_of(area.ln()).sqrt()
  expect fit.variance_of(fit.evaluation.effective_cells.ln())
    .sqrt()
    .is_near(error, 5e-6 * error + 1e-7)
  for index, log in real.evaluation.log_weights {
    expect fit.evaluation.log_weights[index].value.is_near(log.value, 1e-9)
  }
}

// A grid of 250 m cells with a hole and uneven shares.
fn fine_country(edit rng: random.Rng) -> Habitat {
  shares = List.filled_by(72 * 72, index => {
    if index % 72 < 25 and index / 72 < 30 { 0.0 } else { F64(rng.below(101)) / 100.0 }
  })

  Habitat { ..samples.country(72, shares), cell_size: 250.0 }
}

test "the coarse grid's shortcut ends where a search on the real grid does" {
  var rng = random.new(each(1..5))
  habitat = fine_country(edit rng)
  survey = samples.simulated_survey(edit rng, habitat, samples.camera_square(habitat, 3), 20, truth)
  whole = Model.of(survey, habitat)
  start = first_guess(whole)
  real = peak_above(whole, start) else panic("it has a peak")
  fit = search_coarsely(whole, start, 2) else panic("the grids agree")
  expect_near(fit, real, 1e-7)
  expect_real_sums(fit, whole)
  expect search_coarsely(whole, start, 30) is none
}

fn expect_real_fit_or_none(seed: u32) {
  var rng = random.new(seed)
  (survey, habitat) = samples.arbitrary_survey(edit rng, most_animals: 4)
  if survey.moved_count() == 0 { return }
  whole = Model.of(survey, habitat)
  start = first_guess(whole)
  fit = search_coarsely(whole, start, rng.between(1, 6)) else return
  if is_flat(whole, fit.detection) {
    real = Fit.at(whole, fit.detection) else panic("every camera sees all of it")
    expect not fit.is_on_peak() and fit.height().is_near(real.height(), 1e-6)
    return
  }

  expect_real_sums(fit, whole)

  // On a grid that's too coarse, the two searches can stop short by different amounts.
  real = peak_above(whole, start) else panic("the real grid has that peak too")
  expect_near(fit, real, 2.0 * precision)
}

test "however coarse the grid, the shortcut gives the real fit, the real flat's height or none" (
  seed: u32,
) {
  expect_real_fit_or_none(seed)
}

test "the shortcut isn't misled by a second peak, or by peaks that only meet by chance" {
  expect_real_fit_or_none(each(234_727_668, 3_517_483_675, 4_036_346_719))
}

test "a coarse grid is only used if the bells are wide and it saves many cells" {
  (columns, rows, count, range, scale) = each(
    (500, 500, 2, 15_000.0, some(5)),
    (500, 500, 2, 150_000.0, some(8)),
    (500, 500, 100, 15_000.0, none),
    (500, 500, 2, 4000.0, none),
    (500, 499, 2, 15_000.0, none),
    (2, 125_000, 2, 15_000.0, none),
  )

  habitat = samples.open_country(columns, rows)
  survey = samples.survey_of(samples.camera_square(habitat, 1), [Map.of_pairs([("0/0", count)])])
  expect coarse_scale(Model.of(survey, habitat), range) == scale
}
