import random
import ./model { Model }
import ./plain
import ./samples

// A likelihood may differ from the plain one by a part in a billion. One that's so small that its
// log is in the thousands may differ by what rounding that log can add.
fn tolerance(log: F64) -> F64 { 1e-9 + 1e-13 * log.abs() }

fn fast_log_likelihood(
  history: History,
  cameras: Cameras,
  habitat: Habitat,
  detection: Detection,
) -> Curve {
  whole = Model.of(samples.survey_of(cameras, [history]), habitat)
  evaluation = whole.evaluate_down_to(detection, -model.negligible)
  evaluation.log_weights[0].plus(whole.animals[0].log_scale(detection))
}

test "two sightings at home have the Poisson chance of 2" {
  habitat = samples.open_country(1, 1)
  cameras: Cameras = Map.of_pairs([("ridge", samples.camera_at(habitat.center(0, 0), 30))])
  detection = Detection { rate: 0.1, range: 2000.0 }
  log = fast_log_likelihood(Map.of_pairs([("ridge", 2)]), cameras, habitat, detection)
  expect log.value.exp().is_near(0.224_041_807_655, 1e-12)  // 3² exp(-3) / 2!
}

test "the likelihood at every cell is the plain one" (seed: u32) {
  var rng = random.new(seed)
  habitat = samples.patchy_country(edit rng)
  cameras = samples.scattered_cameras(edit rng, habitat)
  history = samples.any_history(edit rng, cameras)
  detection = samples.any_detection(edit rng)
  animal = Animal.of(history, cameras)
  its_bell = animal.bell(habitat, detection)
  log_scale = animal.log_scale(detection).value
  traps = exposure.traps_of(cameras)
  samples.for_each_tile(habitat, traps, detection, -model.negligible, (tile, shares, exposed) => {
    logs = log_weights(its_bell, tile, shares, exposed.expected)
    var missed = blank_missed(), seen = Curves {}
    divide_shares(shares, exposed, edit missed, edit seen)
    (across, down) = (its_bell.across(tile), its_bell.down(tile))
    for row in 0..side {
      for k in 0..side {
        weight = missed[row].value[k] * across.value[k] * down.value[row]
        share = shares[row][k]
        if share == 0.0 {
          expect logs[row][k] == -F64.infinity() and weight == 0.0
          continue
        }

        home = plain.home_at(habitat, tile.first_column + k, tile.first_row + row)
        log = share.ln() + plain.log_chance(history, cameras, home, detection)
        expect (logs[row][k] + log_scale).is_near(log, tolerance(log))
        expect logs[row][k] <= its_bell.log_at(habitat.spot_of(home)) + tolerance(log)
        if logs[row][k] > faint_log {
          expect (weight.ln() + log_scale).is_near(log, tolerance(log))
        }
      }
    }
  })
}

test "the sum over all cells is the plain one, though tiles are skipped" (seed: u32) {
  var rng = random.new(seed)
  habitat = samples.patchy_country(edit rng)
  cameras = samples.scattered_cameras(edit rng, habitat)
  history = samples.any_history(edit rng, cameras)
  detection = samples.any_detection(edit rng)
  log = plain.log_likelihood(history, cameras, habitat, detection)
  expect fast_log_likelihood(history, cameras, habitat, detection).value
    .is_near(log, tolerance(log))
}

test "thousands of sightings neither overflow nor vanish" {
  habitat = samples.open_country(40, 3)
  cameras: Cameras = Map.of_pairs([
    ("west", samples.camera_at(habitat.center(2, 1), 300)),
    ("east", samples.camera_at(habitat.center(38, 1), 300)),
  ])

  history: History = Map.of_pairs([("west", 3000), ("east", 2000)])
  detection = Detection { rate: each(1e-4, 10.0, 1e4), range: each(300.0, 9000.0) }
  log = plain.log_likelihood(history, cameras, habitat, detection)
  expect fast_log_likelihood(history, cameras, habitat, detection).value
    .is_near(log, tolerance(log))
}
