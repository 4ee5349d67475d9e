import random
import ./cameras { Cameras }
import ./plain
import ./samples { nudged }

data Case { survey: Survey, habitat: Habitat, detection: Detection }

fn any_case(seed: u32) -> Case {
  var rng = random.new(seed)
  (survey, habitat) = samples.arbitrary_survey(edit rng, most_animals: 3)
  Case { survey, habitat, detection: samples.any_detection(edit rng) }
}

test "the survey's likelihood and effective area are the plain ones" (seed: u32) {
  Case { survey, habitat, detection } = any_case(seed)
  evaluation = Model.of(survey, habitat).evaluate(detection)
  cells = plain.effective_cells(survey.cameras, habitat, detection)
  expect (evaluation is none) == (cells < 1e-150)
  fast = evaluation else return
  log = plain.survey_log_likelihood(survey, habitat, detection)
  expect fast.effective_cells.value.is_near(cells, 1e-11 * cells)
  expect fast.log_likelihood.value.is_near(log, 1e-9 + 1e-13 * log.abs())
}

test "the likelihood and area are the plain ones with more cameras than are multiplied at once" {
  (count, range) = (each(24, 25, 48, 61), each(700.0, 9000.0))
  var rng = random.new(count), cameras = Cameras()
  habitat = samples.open_country(35, 18)
  for index in 0..count {
    cameras["{index}"] =
      samples.camera_at(samples.any_point(edit rng, habitat), rng.between(1, 200))
  }

  detection = Detection { rate: 0.01, range }
  survey = samples.survey_of(cameras, [samples.any_history(edit rng, cameras)])
  fast = Model.of(survey, habitat).evaluate(detection) else panic("it's all habitat")
  cells = plain.effective_cells(cameras, habitat, detection)
  log = plain.survey_log_likelihood(survey, habitat, detection)
  expect fast.effective_cells.value.is_near(cells, 1e-11 * cells)
  expect fast.log_likelihood.value.is_near(log, 1e-9 + 1e-13 * log.abs())
}

test "habitat that's out of every camera's reach has no likelihood, and not an infinite one" {
  habitat = samples.country(40, List.filled(39, 0.0) + [1.0])
  survey = samples.survey_of(
    Map.of_pairs([("west", samples.camera_at(habitat.center(0, 0), 100))]),
    [Map.of_pairs([("west", 2)])],
  )

  expect Model.of(survey, habitat).evaluate(Detection { rate: 0.1, range: 500.0 }) is none
  expect Model.of(survey, habitat).evaluate(Detection { rate: 0.1, range: 5000.0 }) is not none
}

// The likelihood's change for each unit of a very small step in this direction. It takes four
// points, since two aren't exact enough where an animal's best home jumps from one place to
// another.
fn difference(model: Model, detection: Detection, by_rate: F64, by_range: F64) -> Curve {
  step = 1e-6
  var total = Curve { value: 0.0 }
  for (steps, weight) in [(-2.0, 1.0), (-1.0, -8.0), (1.0, 8.0), (2.0, -1.0)] {
    there = model.evaluate(nudged(detection, steps * step * by_rate, steps * step * by_range))
      else panic("it's still within reach")
    total = total.plus(there.log_likelihood.times(weight / (12.0 * step)))
  }

  total
}

test "the derivatives match the differences between nearby values" (seed: u32) {
  Case { survey, habitat, detection } = any_case(seed)
  model = Model.of(survey, habitat)
  here = model.evaluate(detection)?.log_likelihood else return
  along_rate = difference(model, detection, 1.0, 0.0)
  along_range = difference(model, detection, 0.0, 1.0)
  tolerance = 1e-6 * (1.0 + here.value.abs())
  expect here.by_rate.is_near(along_rate.value, tolerance)
  expect here.by_range.is_near(along_range.value, tolerance)
  expect here.by_rate_twice.is_near(along_rate.by_rate, tolerance)
  expect here.by_both.is_near(along_rate.by_range, tolerance)
  expect here.by_range_twice.is_near(along_range.by_range, tolerance)
}
