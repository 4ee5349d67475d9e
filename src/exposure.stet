// How exposed a home is to the cameras: how often its animal should be seen in the whole survey.
//
// A camera at distance d sees the animal rate * exp(-d² / (2 range²)) times a day on average. That
// is a factor for the cell's column times a factor for its row. So a tile's sum over cameras is a
// matrix product, (rows x cameras) by (cameras x columns), and takes 32 exponentials for each
// camera in place of 256.
import ./cameras { Cameras }
import ./input { Point }
import ./tiles { Block, Row, Tile, side }

pub data Detection {
  rate: F64,   // sightings a day by a camera that stands at the animal's home
  range: F64,  // in meters: the standard deviation of the bell curve by which that fades
}

// A camera that worked for at least a day.
pub data Trap { position: Point, log_days: F64 }

pub fn traps_of(cameras: Cameras) -> List<Trap> {
  cameras.filter_map((_, camera) => {
    days = camera.working_days()
    if days == 0 { none } else { Trap { position: camera.position, log_days: F64(days).ln() } }
  })
}

pub data Exposure {
  expected: Block,  // the expected number of sightings
  slope: Block,     // its first derivative by ln(range)
  bend: Block,      // its second derivative by ln(range)
}

// A term whose log is this far below another's is lost in rounding when the two are added.
pub const negligible = 40.0

// Below this log, an expected count is taken as 0, which keeps slow subnormal floats out.
const log_vanishing = -500.0

// One camera's factors along one side of a tile. With v = (offset / range)², they're the falloff
// exp(-v / 2) and its first two derivatives by ln(range).
data Factors { value: Row, slope: Row, bend: Row }

inline fn factors(centers: Row, camera: F64, range: F64, log_scale: F64) -> Factors {
  per_meter = 1.0 / range
  var value = [0.0; side], slope = [0.0; side], bend = [0.0; side]
  for k in 0..side {
    offset = (centers[k] - camera) * per_meter
    v = offset * offset
    value[k] = (log_scale - 0.5 * v).exp()
    slope[k] = value[k] * v
    bend[k] = slope[k] * (v - 2.0)
  }

  Factors { value, slope, bend }
}

// Leaves out each trap that adds a negligible part, beside another trap's, to every cell.
fn traps_that_matter(tile: Tile, traps: [Trap], detection: Detection) -> List<Trap> {
  fade = 0.5 / (detection.range * detection.range)
  log_rate = detection.rate.ln()
  var cutoff = log_vanishing - log_rate
  for trap in traps {
    least = trap.log_days - fade * tile.greatest_square(trap.position)

    // The exposure ends up in an exponent, so its error has to be negligible beside 1 too.
    cutoff = max(cutoff, min(least, -log_rate) - negligible)
  }

  traps.filter(trap => trap.log_days - fade * tile.least_square(trap.position) > cutoff)
}

pub simd fn expose(tile: Tile, traps: [Trap], detection: Detection) -> Exposure {
  log_rate = detection.rate.ln()
  var sides = List<(Factors, Factors)>()
  for trap in traps_that_matter(tile, traps, detection) {
    sides.push(
      (
        factors(tile.xs, trap.position.x, detection.range, 0.0),
        factors(tile.ys, trap.position.y, detection.range, log_rate + trap.log_days),
      )
    )
  }

  zero = [[0.0; side]; side]
  var exposure = Exposure { expected: zero, slope: zero, bend: zero }
  for row in 0..side {
    var expected = [0.0; side], slope = [0.0; side], bend = [0.0; side]
    for (across, down) in sides {
      (y_value, y_slope, y_bend) = (down.value[row], down.slope[row], down.bend[row])
      for k in 0..side {
        // The derivatives follow the product rule.
        expected[k] = across.value[k].mul_add(y_value, expected[k])
        slope[k] = across.value[k].mul_add(y_slope, across.slope[k].mul_add(y_value, slope[k]))
        bend[k] = across.value[k].mul_add(y_bend, across.bend[k].mul_add(y_value, bend[k]))
        bend[k] = across.slope[k].mul_add(2.0 * y_slope, bend[k])
      }
    }

    exposure.expected[row] = expected
    exposure.slope[row] = slope
    exposure.bend[row] = bend
  }

  exposure
}
