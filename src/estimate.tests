import random
import ./exposure { Detection }
import ./plain
import ./samples
import ./survey { History }

fn Estimate.detection(self) -> Detection { Detection { rate: @rate.best, range: @range.best } }

fn estimate_of(histories: [History]) -> Estimate {
  habitat = samples.open_country(20, 20)
  var cameras = samples.camera_square(habitat, 3)
  cameras["twin of 0/0"] = cameras["0/0"]
  Estimate.of(samples.survey_of(cameras, histories), habitat)
}

test "there's no estimate until an animal is seen in two places" {
  stays: History = Map.of_pairs([("0/0", 9)])
  neighbor: History = Map.of_pairs([("0/1", 3)])
  twins: History = Map.of_pairs([("0/0", 2), ("twin of 0/0", 2)])
  moves: History = Map.of_pairs([("1/1", 2), ("1/2", 1)])
  expect estimate_of([]) fails :no_movement
  expect estimate_of([stays, neighbor]) fails :no_movement
  expect estimate_of([stays, twins]) fails :no_movement
  expect estimate_of([stays, neighbor, moves]) succeeds
}

test "there's no estimate if every camera sees the animals alike" {
  names = samples.camera_square(samples.open_country(20, 20), 3).keys() + ["twin of 0/0"]
  expect estimate_of([Map.of(names, name => (name, 2))]) fails :no_peak
}

test "there's no estimate from moves of a few meters on a 1 km grid" {
  habitat = samples.open_country(20, 20)
  var cameras = samples.camera_square(habitat, 3)
  var facing = cameras["1/1"]
  facing.position.x += 5.0
  cameras["facing 1/1"] = facing
  histories: List<History> = [
    Map.of_pairs([("1/1", 2), ("facing 1/1", 1)]),
    Map.of_pairs([("0/0", 1)]),
    Map.of_pairs([("2/1", 1)]),
  ]

  expect Estimate.of(samples.survey_of(cameras, histories), habitat) fails :too_coarse
}

test "the density is the animals seen over the plain effective area" {
  var rng = random.new(7)
  habitat = Habitat { ..samples.open_country(40, 40), cell_size: 500.0 }
  cameras = samples.camera_square(habitat, 3)
  survey = samples.simulated_survey(edit rng, habitat, cameras, 40, Detection {
    rate: 0.03,
    range: 2000.0,
  })

  estimate = Estimate.of(survey, habitat)
  km2 = plain.effective_cells(cameras, habitat, estimate.detection()) / 4.0
  expect estimate.effective_km2.is_near(km2, 1e-9)
  expect estimate.density.best.is_near(100.0 * F64(survey.animals.size) / km2, 1e-9)
  expect estimate.animals.best.is_near(4.0 * estimate.density.best, 1e-9)
  expect estimate.density.low < 10.0 < estimate.density.high
  expect estimate.animals.low < 40.0 < estimate.animals.high
}

test "the interval for the unseen animals is log-normal, and starts at a whole number" {
  // 10 of 20 were seen, so the variance is 20 + 400 / 100, and the log's is ln(1.24). The low end
  // is 14.0291 before it's rounded down.
  animals = population(10.0, 0.5, 0.01)
  expect animals.low == 14.0 and animals.high.is_near(34.8192, 1e-4)
}

test "if every home is watched, the animals seen are all there are" {
  expect population(7.0, each(1.0, 1.0 + 1e-15), 0.0) == Interval { low: 7.0, best: 7.0, high: 7.0 }
}

fn poisson_chance(mean: F64, count: Int) -> F64 {
  (F64(count) * mean.ln() - mean - F64(count + 1).ln_gamma()).exp()
}

type MeanSeen = Int where 10 <= it <= 100
type Hundredths = Int where 1 <= it <= 10_000

// The numbers seen and unseen are independent Poisson counts, so this adds up exact chances.
test "the interval holds the true number 95 times in 100, however few go unseen" (
  mean_seen: MeanSeen,
  hundredths_unseen: Hundredths,
) {
  mean_unseen = F64(hundredths_unseen) / 100.0
  seen_share = F64(mean_seen) / (F64(mean_seen) + mean_unseen)
  var held = 0.0
  for seen in 1..200 {
    animals = population(F64(seen), seen_share, 0.0)
    for unseen in 0..200 {
      if animals.low <= F64(seen + unseen) <= animals.high {
        held += poisson_chance(F64(mean_seen), seen) * poisson_chance(mean_unseen, unseen)
      }
    }
  }

  expect held >= 0.945
}

test "in a reserve where every animal was seen, the interval holds their number" {
  var rng = random.new(1)
  habitat = samples.open_country(14, 14)
  cameras = samples.camera_square(habitat, 4)
  survey = samples.simulated_survey(edit rng, habitat, cameras, 20, Detection {
    rate: 0.03,
    range: 2000.0,
  })

  expect survey.animals.size == 20
  expect Estimate.of(survey, habitat).animals.low == 20.0
}

test "the map is the plain one" {
  var rng = random.new(3)
  habitat = samples.open_country(35, 19)
  cameras = samples.camera_square(habitat, 3)
  survey = samples.simulated_survey(edit rng, habitat, cameras, 30, Detection {
    rate: 0.03,
    range: 2000.0,
  })

  estimate = Estimate.of(survey, habitat)
  detection = estimate.detection()
  histories = survey.animals.values()
  logs = histories.map(history => plain.log_likelihood(history, cameras, habitat, detection))
  for index, homes in samples.cells_of(estimate.homes, habitat) {
    home = plain.home_at(habitat, index % 35, index / 35)
    var expected =
      estimate.density.best / 100.0 * (-plain.expected_sightings(cameras, home, detection)).exp()
    for at, history in histories {
      expected += (plain.log_chance(history, cameras, home, detection) - logs[at]).exp()
    }

    expect homes.is_near(expected, 1e-10)
  }
}

test "any estimate has room for the animals seen, and a map that adds up to it" (seed: u32) {
  var rng = random.new(seed)
  (survey, habitat) = samples.arbitrary_survey(edit rng, most_animals: 4)
  estimate = Estimate.of(survey, habitat) catch _ { return }
  expect estimate.animals.low >= F64(survey.animals.size)
  for interval in [estimate.density, estimate.animals, estimate.rate, estimate.range] {
    expect 0.0 <= interval.low <= interval.best <= interval.high < F64.infinity()
  }

  cells = samples.cells_of(estimate.homes, habitat)
  expect cells.sum().is_near(estimate.animals.best, 1e-9 * estimate.animals.best)
  for index, homes in cells {
    expect homes >= 0.0 and (homes == 0.0 or habitat.shares.at(index) > 0.0)
  }
}
