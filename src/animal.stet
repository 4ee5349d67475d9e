// Weighs one animal's sightings against every possible home.
//
// Its count at each camera is Poisson. So apart from terms that don't depend on the home, the log
// of its likelihood at a cell is
//
//     -(sum over cameras of count * (distance / range)²) / 2 - expected sightings
//
// That sum is one row of the matrix product (animals x cameras) by (cameras x cells). Most counts
// are 0, so only the others are stored.
import math
import ./cameras { Cameras }
import ./curve { Curve }
import ./exposure { Detection, Exposure, negligible }
import ./input { Point }
import ./survey { History }
import ./tiles { Block, Row, Tile, side }

data Visits { position: Point, count: F64 }

pub type Animal {
  visits: List<Visits>,
  pub readonly sightings: F64,
  center: Point,              // the mean position of its sightings
  pub readonly scatter: F64,  // the sum of their squared distances from it
  log_constant: F64,          // the Poisson terms that depend on neither home nor detection
}

pub fn Animal.of(history: History, cameras: Cameras) -> Animal {
  visits =
    history.map((name, count) => Visits { position: cameras[name].position, count: F64(count) })
  sightings = visits.sum(visit => visit.count)
  center = Point {
    x: visits.sum(visit => visit.count * visit.position.x) / sightings,
    y: visits.sum(visit => visit.count * visit.position.y) / sightings,
  }

  scatter = visits.sum(visit => visit.count * visit.position.distance(center).powi(2))
  var log_constant = 0.0
  for name, count in history {
    log_constant += F64(count) * F64(cameras[name].working_days()).ln() - F64(count + 1).ln_gamma()
  }

  Animal { visits, sightings, center, scatter, log_constant }
}

// The sum over cameras of count * (distance / range)² is `across[column] + down[row]`.
data Distances { across: Row, down: Row }

// The matrix product over cameras, for one tile.
inline fn Animal.distances(self, tile: Tile, detection: Detection) -> Distances {
  per_square = 1.0 / (detection.range * detection.range)
  var across = [0.0; side], down = [0.0; side]
  for visit in @visits {
    weight = visit.count * per_square
    for k in 0..side {
      (east, north) = (tile.xs[k] - visit.position.x, tile.ys[k] - visit.position.y)
      across[k] = weight.mul_add(east * east, across[k])
      down[k] = weight.mul_add(north * north, down[k])
    }
  }

  Distances { across, down }
}

// A cell's weight is its share of habitat times the animal's likelihood there, over its scale.
inline fn log_weights(distances: Distances, tile: Tile, exposure: Exposure) -> Block {
  var logs = tile.log_shares
  for row in 0..side {
    for k in 0..side {
      logs[row][k] -= exposure.expected[row][k] + 0.5 * (distances.across[k] + distances.down[row])
    }
  }

  logs
}

// The log of the factor that's left out of the weights, since it's the same in each cell.
fn Animal.log_scale(self, detection: Detection) -> F64 {
  @log_constant + @sightings * detection.rate.ln()
}

// No log weight in the tile is above this, since shares and exposure only lower a weight.
fn Animal.ceiling(self, tile: Tile, detection: Detection) -> F64 {
  squares = @scatter + @sightings * tile.least_square(@center)
  -0.5 * squares / (detection.range * detection.range)
}

simd fn Animal.peak_in(self, tile: Tile, exposure: Exposure, detection: Detection) -> F64 {
  tiles.largest(log_weights(@distances(tile, detection), tile, exposure))
}

// The sum of the tile's weights, each divided by exp(peak) so that it can't underflow.
simd fn Animal.weigh(
  self,
  tile: Tile,
  exposure: Exposure,
  detection: Detection,
  peak: F64,
) -> Curve {
  distances = @distances(tile, detection)
  logs = log_weights(distances, tile, exposure)
  var sums = [[0.0; side]; 6]
  for row in 0..side {
    for k in 0..side {
      weight = (logs[row][k] - peak).exp()
      (expected, slope) = (exposure.expected[row][k], exposure.slope[row][k])
      distance = distances.across[k] + distances.down[row]

      // These are the derivatives of the log of the weight.
      by_rate = @sightings - expected
      by_range = distance - slope
      by_range_twice = -2.0 * distance - exposure.bend[row][k]

      sums[0][k] += weight
      sums[1][k] += weight * by_rate
      sums[2][k] += weight * by_range
      sums[3][k] += weight * (by_rate * by_rate - expected)
      sums[4][k] += weight * (by_rate * by_range - slope)
      sums[5][k] += weight * (by_range * by_range + by_range_twice)
    }
  }

  Curve {
    value: math.sum(sums[0]),
    by_rate: math.sum(sums[1]),
    by_range: math.sum(sums[2]),
    by_rate_twice: math.sum(sums[3]),
    by_both: math.sum(sums[4]),
    by_range_twice: math.sum(sums[5]),
  }
}

// The log of the sum, over all cells, of the cell's share times the animal's likelihood there.
pub fn Animal.log_likelihood(
  self,
  grid: [Tile],
  exposures: [Exposure],
  detection: Detection,
) -> Curve {
  require exposures.size == grid.size

  // Starting with the most promising tile lets the search for the peak skip most of the others.
  ceilings = grid.map(tile => @ceiling(tile, detection))
  first = ceilings.find_max_by(ceiling => ceiling) else panic("a grid has some habitat")
  var peak = @peak_in(grid[first], exposures[first], detection)
  for index, ceiling in ceilings {
    if index != first and ceiling > peak {
      peak = max(peak, @peak_in(grid[index], exposures[index], detection))
    }
  }

  var total = Curve { value: 0.0 }
  for index, ceiling in ceilings {
    if ceiling > peak - negligible {
      total = total.plus(@weigh(grid[index], exposures[index], detection, peak))
    }
  }

  total.ln().plus(Curve { value: peak + @log_scale(detection) })
}

// Adds the chance that the animal's home is in each of the tile's cells.
pub simd fn Animal.add_home(
  self,
  tile: Tile,
  exposure: Exposure,
  detection: Detection,
  log_likelihood: F64,
  edit homes: Block,
) {
  log_total = log_likelihood - @log_scale(detection)
  if @ceiling(tile, detection) < log_total - negligible { return }
  logs = log_weights(@distances(tile, detection), tile, exposure)
  for row in 0..side {
    for k in 0..side { homes[row][k] += (logs[row][k] - log_total).exp() }
  }
}
