import random
import ./habitat { Habitat }
import ./plain
import ./samples

// A likelihood may differ from the plain one by a part in a billion. One that's so small that its
// log is in the thousands may differ by what rounding that log can add.
fn tolerance(log: F64) -> F64 { 1e-9 + 1e-13 * log.abs() }

fn fast_log_likelihood(
  history: History,
  cameras: Cameras,
  habitat: Habitat,
  detection: Detection,
) -> Curve {
  grid = tiles.cut(habitat)
  exposures = grid.map(tile => exposure.expose(tile, exposure.traps_of(cameras), detection))
  Animal.of(history, cameras).log_likelihood(grid, exposures, detection)
}

test "two sightings at home have the Poisson chance of 2" {
  habitat = samples.open_country(1, 1)
  cameras: Cameras = Map.of_pairs([("ridge", samples.camera_at(habitat.center(0, 0), 30))])
  detection = Detection { rate: 0.1, range: 2000.0 }
  log = fast_log_likelihood(Map.of_pairs([("ridge", 2)]), cameras, habitat, detection)
  expect log.value.exp().is_near(0.224_041_807_655, 1e-12)  // 3² exp(-3) / 2!
}

test "the likelihood at every cell is the plain one" (seed: u32) {
  var rng = random.new(seed)
  habitat = samples.patchy_country(edit rng)
  cameras = samples.scattered_cameras(edit rng, habitat)
  history = samples.any_history(edit rng, cameras)
  detection = samples.any_detection(edit rng)
  animal = Animal.of(history, cameras)
  for tile in tiles.cut(habitat) {
    exposed = exposure.expose(tile, exposure.traps_of(cameras), detection)
    logs = log_weights(animal.distances(tile, detection), tile, exposed)
    for row in 0..side {
      for k in 0..side {
        share = tile.shares[row][k]
        if share == 0.0 {
          expect logs[row][k] == -F64.infinity()
          continue
        }

        home = plain.home_at(habitat, tile.first_column + k, tile.first_row + row)
        log = share.ln() + plain.log_chance(history, cameras, home, detection)
        expect (logs[row][k] + animal.log_scale(detection)).is_near(log, tolerance(log))
        expect logs[row][k] <= animal.ceiling(tile, detection) + tolerance(log)
      }
    }
  }
}

test "the sum over all cells is the plain one, though tiles are skipped" (seed: u32) {
  var rng = random.new(seed)
  habitat = samples.patchy_country(edit rng)
  cameras = samples.scattered_cameras(edit rng, habitat)
  history = samples.any_history(edit rng, cameras)
  detection = samples.any_detection(edit rng)
  log = plain.log_likelihood(history, cameras, habitat, detection)
  expect fast_log_likelihood(history, cameras, habitat, detection).value
    .is_near(log, tolerance(log))
}

test "thousands of sightings neither overflow nor vanish" {
  habitat = samples.open_country(40, 3)
  cameras: Cameras = Map.of_pairs([
    ("west", samples.camera_at(habitat.center(2, 1), 300)),
    ("east", samples.camera_at(habitat.center(38, 1), 300)),
  ])

  history: History = Map.of_pairs([("west", 3000), ("east", 2000)])
  detection = Detection { rate: each(1e-4, 10.0, 1e4), range: each(300.0, 9000.0) }
  log = plain.log_likelihood(history, cameras, habitat, detection)
  expect fast_log_likelihood(history, cameras, habitat, detection).value
    .is_near(log, tolerance(log))
}
