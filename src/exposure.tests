import random
import ./plain
import ./samples

test "the tiles hold each cell of habitat once" (seed: u32) {
  var rng = random.new(seed)
  habitat = samples.patchy_country(edit rng)
  var shares = List.filled(habitat.shares.count(), 0.0)
  samples.for_each_tile(habitat, [], samples.any_detection(edit rng), 0.0, (tile, loaded, _) => {
    for row in 0..side {
      for k in 0..side {
        if loaded[row][k] == 0.0 { continue }
        index = (tile.first_row + row) * habitat.columns + tile.first_column + k
        shares[index] += loaded[row][k]
      }
    }
  })

  expect shares == habitat.shares.list()
}

test "each cell's exposure is the plain sum over cameras, to 11 digits" (seed: u32) {
  var rng = random.new(seed)
  habitat = samples.patchy_country(edit rng)
  cameras = samples.scattered_cameras(edit rng, habitat)
  detection = samples.any_detection(edit rng)
  traps = traps_of(cameras)
  samples.for_each_tile(habitat, traps, detection, -500.0, (tile, _, exposure) => {
    for row in 0..side {
      for k in 0..side {
        home = plain.home_at(habitat, tile.first_column + k, tile.first_row + row)
        expected = plain.expected_sightings(cameras, home, detection)
        expect exposure.expected[row][k].is_near(expected, 1e-11 * expected + 1e-200)
      }
    }
  })
}

test "a quick sum lacks only what's below its cutoff" (seed: u32) {
  var rng = random.new(seed)
  habitat = samples.patchy_country(edit rng)
  cameras = samples.scattered_cameras(edit rng, habitat)
  detection = samples.any_detection(edit rng)
  bells = bells_of(traps_of(cameras), habitat, detection, 0.0)
  home = plain.home_at(habitat, rng.below(habitat.columns), rng.below(habitat.rows))
  expect quick_sum_at(habitat.spot_of(home), bells, quick_reach(bells)).is_near(
    plain.expected_sightings(cameras, home, detection),
    F64(bells.size) * quick_cutoff.exp(),
  )
}

test "the slope and the bend are the exposure's derivatives" {
  habitat = samples.open_country(side, side)
  traps = [3, 9].map(k => Trap { position: habitat.center(k, 2 * k), log_days: F64(k) / 2.0 })
  step = 1e-5
  [less, here, more] = [-step, 0.0, step].map(change => {
    var only = Exposure {}
    detection = Detection { rate: 0.02, range: 3000.0 * change.exp() }
    samples.for_each_tile(habitat, traps, detection, -500.0, (_, _, exposure) => {
      only = exposure
    })

    only
  }) else panic("there are three")

  for row in 0..side {
    for k in 0..side {
      slope = (more.expected[row][k] - less.expected[row][k]) / (2.0 * step)
      bend = (more.slope[row][k] - less.slope[row][k]) / (2.0 * step)
      expect here.slope[row][k].is_near(slope, 1e-8) and here.bend[row][k].is_near(bend, 1e-8)
    }
  }
}
