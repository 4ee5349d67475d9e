// Weighs one animal's sightings against every possible home.
//
// Its count at each camera is Poisson. So apart from terms that don't depend on the home, the log
// of its likelihood at a cell is
//
//     -(sum over cameras of count * (distance / range)²) / 2 - expected sightings
//
// That sum is the same in every cell but for a bell around the mean position of its sightings. So a
// cell's *weight* for the animal is that bell times the cell's share of habitat times the chance of
// never being seen from there.
import ./bell { Bell, Factors }
import ./cameras { Cameras }
import ./curve { Curve }
import ./exponential { Power, exp }
import ./exposure { Detection, Exposure }
import ./habitat { Habitat }
import ./input { Point }
import ./survey { History }
import ./tiles { Block, Row, Tile, side, zeros }

// How often one camera saw the animal.
data CameraCount { position: Point, count: F64 }

pub type Animal {
  pub readonly sightings: F64,
  pub readonly center: Point,  // the mean position of its sightings
  pub readonly scatter: F64,   // the sum of their squared distances from it
  log_constant: F64,           // the Poisson terms that depend on neither home nor detection
  offset: Point,               // what rounding took from the center
}

pub fn Animal.of(history: History, cameras: Cameras) -> Animal {
  counts = history.map((name, count) => CameraCount {
    position: cameras[name].position,
    count: F64(count),
  })

  sightings = counts.sum(each => each.count)
  center = Point {
    x: counts.sum(each => each.count * each.position.x) / sightings,
    y: counts.sum(each => each.count * each.position.y) / sightings,
  }

  offset = Point {
    x: counts.sum(each => each.count * (each.position.x - center.x)) / sightings,
    y: counts.sum(each => each.count * (each.position.y - center.y)) / sightings,
  }

  scatter = counts.sum(each => each.count * each.position.distance(center).powi(2))
  var log_constant = 0.0
  for name, count in history {
    log_constant += F64(count) * F64(cameras[name].working_days()).ln() - F64(count + 1).ln_gamma()
  }

  Animal { sightings, center, scatter, log_constant, offset }
}

pub fn Animal.bell(self, habitat: Habitat, detection: Detection) -> Bell {
  var center = habitat.spot_of(@center)
  center.column += @offset.x / habitat.cell_size
  center.row -= @offset.y / habitat.cell_size
  Bell {
    center,
    fade: @sightings * detection.fade(habitat),
    log_height: 0.0,
    log_cutoff: -F64.infinity(),
  }
}

// The log of the factor that's left out of the weights, since it's the same in each cell.
pub fn Animal.log_scale(self, detection: Detection) -> Curve {
  scatter = @scatter / (detection.range * detection.range)
  Curve {
    value: @log_constant + @sightings * detection.rate.ln() - 0.5 * scatter,
    by_rate: @sightings,
    by_range: scatter,
    by_range_twice: -2.0 * scatter,
  }
}

// An animal is faint if weights below this log matter to it. They're worked out from their logs,
// since their factors could be too small for floats.
pub const faint_log = -300.0

pub fn is_faint(animal: Bell) -> Bool { animal.log_cutoff < faint_log }

// The log of each cell's weight. A share that's below 0 counts by its size.
pub simd fn log_weights(animal: Bell, tile: Tile, shares: Block, expected: Block) -> Block {
  (across, down) = (animal.logs_across(tile), animal.logs_down(tile))
  var logs = zeros
  for row in 0..side {
    for k in 0..side {
      logs[row][k] = shares[row][k].abs().ln() - expected[row][k] + (across[k] + down[row])
    }
  }

  logs
}

// A Curve for each column of a tile.
pub data Curves {
  value: Row = zeros[0],
  by_rate: Row = zeros[0],
  by_range: Row = zeros[0],
  by_rate_twice: Row = zeros[0],
  by_both: Row = zeros[0],
  by_range_twice: Row = zeros[0],
}

pub inline fn Curves.total(self) -> Curve {
  Curve {
    value: tiles.total(@value),
    by_rate: tiles.total(@by_rate),
    by_range: tiles.total(@by_range),
    by_rate_twice: tiles.total(@by_rate_twice),
    by_both: tiles.total(@by_both),
    by_range_twice: tiles.total(@by_range_twice),
  }
}

// For each cell of a tile, its share times the chance of never being seen from there.
pub type Missed = [Curves; side]

pub fn blank_missed() -> Missed { [Curves {}; side] }

// Sets a row to these values, which are some multiples of exp(-exposure), and their derivatives.
inline fn Curves.set_missed(edit self, values: Row, exposure: Exposure, row: Int) {
  for k in 0..side {
    (expected, slope) = (exposure.expected[row][k], exposure.slope[row][k])
    (by_rate, by_range) = (-expected * values[k], -slope * values[k])
    @value[k] = values[k]
    @by_rate[k] = by_rate
    @by_range[k] = by_range
    @by_rate_twice[k] = by_rate.mul_add(-expected, by_rate)
    @by_both[k] = by_range.mul_add(-expected, by_range)
    @by_range_twice[k] = by_range.mul_add(-slope, -exposure.bend[row][k] * values[k])
  }
}

// Fills in `missed`, and adds the rest of each cell's share, which is the effective area, to
// `seen`.
pub simd fn divide_shares(
  shares: Block,
  exposure: Exposure,
  edit missed: Missed,
  edit seen: Curves,
) {
  var sums = seen
  for row in 0..side {
    var values = [0.0; side]
    for k in 0..side {
      chance = Power.of(-exposure.expected[row][k])
      values[k] = shares[row][k] * chance.value()
      sums.value[k] = shares[row][k].mul_add(chance.complement(), sums.value[k])
    }

    missed[row].set_missed(values, exposure, row)
    for k in 0..side {
      sums.by_rate[k] -= missed[row].by_rate[k]
      sums.by_range[k] -= missed[row].by_range[k]
      sums.by_rate_twice[k] -= missed[row].by_rate_twice[k]
      sums.by_both[k] -= missed[row].by_both[k]
      sums.by_range_twice[k] -= missed[row].by_range_twice[k]
    }
  }

  seen = sums
}

// Adds a product to column k, by the product rule. The factor doesn't depend on the rate.
inline fn Curves.add_product(edit self, k: Int, curves: Curves, factors: Factors, at: Int) {
  (value, slope, half_bend) = (factors.value[at], factors.slope[at], factors.half_bend[at])
  @value[k] = curves.value[k].mul_add(value, @value[k])
  @by_rate[k] = curves.by_rate[k].mul_add(value, @by_rate[k])
  @by_range[k] = curves.by_range[k].mul_add(value, curves.value[k].mul_add(slope, @by_range[k]))
  @by_rate_twice[k] = curves.by_rate_twice[k].mul_add(value, @by_rate_twice[k])
  @by_both[k] = curves.by_both[k].mul_add(value, curves.by_rate[k].mul_add(slope, @by_both[k]))
  @by_range_twice[k] = curves.by_range_twice[k].mul_add(value, @by_range_twice[k])
  @by_range_twice[k] = curves.by_range[k].mul_add(2.0 * slope, @by_range_twice[k])
  @by_range_twice[k] = curves.value[k].mul_add(2.0 * half_bend, @by_range_twice[k])
}

// The sum of a tile's weights, for the bell that has these factors.
pub simd fn weigh(missed: Missed, across: Factors, down: Factors) -> Curve {
  var columns = Curves {}, sums = Curves {}
  for row in 0..side {
    for k in 0..side { columns.add_product(k, missed[row], down, row) }
  }

  for k in 0..side { sums.add_product(k, columns, across, k) }
  sums.total()
}

// A sum of weights, which is `sum * exp(log_unit)` so that it can't underflow.
pub data Weight { log_unit: F64 = -F64.infinity(), sum: Curve = Curve { value: 0.0 } }

pub fn Weight.plus(self, other: Weight) -> Weight {
  if @log_unit == other.log_unit {
    return Weight { log_unit: @log_unit, sum: @sum.plus(other.sum) }
  }

  (large, small) = if @log_unit > other.log_unit { (self, other) } else { (other, self) }
  Weight { ..large, sum: large.sum.plus(small.sum.times((small.log_unit - large.log_unit).exp())) }
}

pub fn Weight.ln(self) -> Curve { @sum.ln().plus(Curve { value: @log_unit }) }

// The tile's weight for a faint animal. Its bell goes into the exponent, beside the exposure.
pub simd fn weigh_faint(animal: Bell, tile: Tile, shares: Block, exposure: Exposure) -> Weight {
  logs = log_weights(animal, tile, shares, exposure.expected)
  log_unit = tiles.largest(logs)
  var missed = blank_missed()
  for row in 0..side {
    var values = [0.0; side]
    for k in 0..side {
      values[k] = exp(logs[row][k] - log_unit).copysign(shares[row][k])
    }

    missed[row].set_missed(values, exposure, row)
  }

  ones = [1.0; side]
  across = Factors.of(ones, animal.logs_across(tile))
  Weight { log_unit, sum: weigh(missed, across, Factors.of(ones, animal.logs_down(tile))) }
}
