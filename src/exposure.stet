// How exposed a home is to the cameras: how often its animal should be seen in the whole survey.
//
// A camera at distance d sees the animal rate * exp(-d² / (2 range²)) times a day on average.
import ./bell { Bell, Factors, Span, Sweep }
import ./cameras { Cameras }
import ./curve { Step }
import ./habitat { Habitat, Spot }
import ./input { Point }
import ./tiles { Block, Tile, side, zeros }

pub data Detection {
  rate: F64,   // sightings a day by a camera that stands at the animal's home
  range: F64,  // in meters: the standard deviation of the bell curve by which that fades
}

pub fn Detection.moved(self, step: Step) -> Detection {
  Detection { rate: @rate * step.rate.exp(), range: @range * step.range.exp() }
}

// The fade of a camera's bell on this grid.
pub fn Detection.fade(self, habitat: Habitat) -> F64 { 0.5 * (habitat.cell_size / @range).powi(2) }

// A camera or a station as the fit sees it: one that worked for at least a day.
pub data Trap { position: Point, log_days: F64 }

// They're in order from the north.
pub fn traps_of(cameras: Cameras) -> List<Trap> {
  var traps = cameras.filter_map((_, camera) => {
    days = camera.working_days()
    if days == 0 { none } else { Trap { position: camera.position, log_days: F64(days).ln() } }
  })

  traps.sort_by(trap => -trap.position.y)
  traps
}

// Each trap's expected sightings.
pub fn bells_of(
  traps: [Trap],
  habitat: Habitat,
  detection: Detection,
  log_cutoff: F64,
) -> List<Bell> {
  (fade, log_rate) = (detection.fade(habitat), detection.rate.ln())
  traps.map(trap => Bell {
    center: habitat.spot_of(trap.position),
    fade,
    log_height: log_rate + trap.log_days,
    log_cutoff,
  })
}

// A quick sum is the exposure at one spot, less each bell whose log is below this there.
const quick_cutoff = -4.0

// Beyond this many cells, every bell is left out of a quick sum.
pub fn quick_reach(bells: [Bell]) -> F64 {
  highest = bells.max_by(each => each.log_height) else return 0.0
  max((highest.log_height - quick_cutoff) / highest.fade, 0.0).sqrt()
}

// The bells have to be in order from the north.
pub fn quick_sum_at(spot: Spot, bells: [Bell], reach: F64) -> F64 {
  var expected = 0.0
  for each in bells[bells.partition_point(other => other.center.row < spot.row - reach)..] {
    if each.center.row > spot.row + reach { break }
    log = each.log_at(spot)
    if log > quick_cutoff { expected += log.exp() }
  }

  expected
}

pub data Exposure {
  expected: Block = zeros,  // the expected number of sightings
  slope: Block = zeros,     // its first derivative by ln(range)
  bend: Block = zeros,      // its second derivative by ln(range)
}

// The cameras are multiplied this many at a time, so that their factors stay in the fastest cache.
const group_size = 24

// Works out the exposure of a band's tiles, from west to east.
pub type Exposer { bells: [Bell], downs: Sweep<Factors>, acrosses: [Factors; group_size] }

pub fn Exposer.new(bells: [Bell], first_row: Int, columns: Int) -> Exposer {
  Exposer {
    bells,
    downs: Sweep.new(bells, Tile { first_column: 0, first_row }, columns),
    acrosses: [Factors { value: zeros[0], slope: zeros[0], half_bend: zeros[0] }; group_size],
  }
}

pub fn Exposer.may_reach(self, tile: Tile) -> Bool { @downs.may_reach(tile) }

// This isn't a simd function, since its two kernels are a quarter slower if they're inlined.
pub fn Exposer.expose(edit self, tile: Tile, edit exposure: Exposure) {
  bells = @bells
  @downs.move_to(tile, index => bells[index].down(tile), (_, _) => {})
  exposure = Exposure {}
  for first in 0..@downs.spans.size by group_size {
    end = min(first + group_size, @downs.spans.size)
    set_acrosses(bells, @downs.spans[first..end], tile, edit @acrosses)
    add_product(@downs.states[first..end], @acrosses[..end - first], edit exposure)
  }
}

simd fn set_acrosses(bells: [Bell], spans: [Span], tile: Tile, edit acrosses: [Factors]) {
  for at, span in spans { acrosses[at] = bells[span.bell].across(tile) }
}

// One cell's plain sum over the first `count` cameras, with its slope and half of its bend.
spec fn cell_sums(
  downs: [Factors],
  acrosses: [Factors],
  row: Int,
  k: Int,
  count: Int,
) -> (F64, F64, F64) {
  require 0 <= row < side, 0 <= k < side, 0 <= count <= min(downs.size, acrosses.size)
  decreases count

  if count == 0 { return (0.0, 0.0, 0.0) }
  (value, slope, half_bend) = cell_sums(downs, acrosses, row, k, count - 1)
  (x, y) = (acrosses[count - 1], downs[count - 1])
  (
    x.value[k].mul_add(y.value[row], value),
    x.value[k].mul_add(y.slope[row], x.slope[k].mul_add(y.value[row], slope)),
    x.value[k].mul_add(
      y.half_bend[row],
      x.slope[k].mul_add(y.slope[row], x.half_bend[k].mul_add(y.value[row], half_bend)),
    ),
  )
}

// Whether each cell before this row and column has had its plain sums added, to the last bit, and
// the others are as they were.
spec fn Exposure.has_added(
  self,
  before: Exposure,
  downs: [Factors],
  acrosses: [Factors],
  end_row: Int,
  end_k: Int,
) -> Bool {
  every row in 0..side {
    every k in 0..side {
      (value, slope, half_bend) = cell_sums(downs, acrosses, row, k, min(downs.size, acrosses.size))
      was = (before.expected[row][k], before.slope[row][k], before.bend[row][k])
      is_done = row < end_row or (row == end_row and k < end_k)
      identical(
        (@expected[row][k], @slope[row][k], @bend[row][k]),
        if is_done { (was.0 + value, was.1 + slope, was.2 + 2.0 * half_bend) } else { was },
      )
    }
  }
}

// The matrix product over cameras. Two rows at a time fill the processor's registers.
simd fn add_product(downs: [Factors], acrosses: [Factors], edit exposure: Exposure) {
  require downs.size == acrosses.size
  claim exposure.has_added(old exposure, downs, acrosses, side, 0)

  for pair in 0..side / 2 {
    first_row = 2 * pair
    var expected = [[0.0; side]; 2], slope = [[0.0; side]; 2], half_bend = [[0.0; side]; 2]
    for index, across in acrosses {
      down = downs[index]
      for r in 0..2 {
        row = first_row + r
        (y_value, y_slope, y_half_bend) = (down.value[row], down.slope[row], down.half_bend[row])
        for k in 0..side {
          invariant every i in 0..2 {
            every j in 0..side {
              identical(
                (expected[i][j], slope[i][j], half_bend[i][j]),
                cell_sums(
                  downs,
                  acrosses,
                  first_row + i,
                  j,
                  index + Int(i < r or (i == r and j < k)),
                ),
              )
            }
          }

          // The derivatives follow the product rule.
          expected[r][k] = across.value[k].mul_add(y_value, expected[r][k])
          slope[r][k] = across.slope[k].mul_add(y_value, slope[r][k])
          slope[r][k] = across.value[k].mul_add(y_slope, slope[r][k])
          half_bend[r][k] = across.half_bend[k].mul_add(y_value, half_bend[r][k])
          half_bend[r][k] = across.slope[k].mul_add(y_slope, half_bend[r][k])
          half_bend[r][k] = across.value[k].mul_add(y_half_bend, half_bend[r][k])
        }
      }
    }

    for r in 0..2 {
      row = first_row + r
      for k in 0..side {
        invariant exposure.has_added(old exposure, downs, acrosses, row, k)

        exposure.expected[row][k] += expected[r][k]
        exposure.slope[row][k] += slope[r][k]
        exposure.bend[row][k] += 2.0 * half_bend[r][k]
      }
    }
  }
}
