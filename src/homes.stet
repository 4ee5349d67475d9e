// The expected number of homes in each cell. That's the chance that each animal seen lives there,
// plus those that could live there and have been missed.
import ./bell { Bell, Sweep }
import ./exponential { exp }
import ./exposure { Detection }
import ./habitat { Habitat }
import ./model { Evaluation, Model, negligible }
import ./tiles { Block, Row, Tile, side }
import ./animal

// The cells are worked out when they're needed, since a large grid's would fill a lot of memory.
pub type Homes {
  per_cell: F64,  // the overall density
  trap_bells: List<Bell>,

  // Each animal's bell is scaled so that its weights add up to 1.
  animal_bells: List<Bell>,
  faint_bells: List<Bell>,
}

pub fn Homes.of(model: Model, detection: Detection, evaluation: Evaluation) -> Homes {
  per_cell = F64(model.animals.size) / evaluation.effective_cells.value
  var animal_bells = List<Bell>(), faint_bells = List<Bell>()
  for index, each in model.animals {
    scaled = Bell {
      ..each.bell(model.habitat, detection),
      log_height: -evaluation.log_weights[index].value,
      log_cutoff: min(per_cell.ln(), 0.0) - negligible,
    }

    if scaled.log_height > -animal.faint_log {
      faint_bells.push(scaled)
    } else {
      animal_bells.push(scaled)
    }
  }

  trap_bells = exposure.bells_of(model.traps, model.habitat, detection, -negligible)
  Homes { per_cell, trap_bells, animal_bells, faint_bells }
}

// The same homes for these rows only, which makes a sweep of a few tiles quicker to start.
pub fn Homes.for_rows(self, first_row: Int, end_row: Int) -> Homes {
  (top, bottom) = (F64(first_row), F64(end_row - 1))
  Homes {
    per_cell: @per_cell,
    trap_bells: @trap_bells.filter(each => each.room_in_rows(top, bottom) >= 0.0),
    animal_bells: @animal_bells.filter(each => each.room_in_rows(top, bottom) >= 0.0),
    faint_bells: @faint_bells,
  }
}

// Adds up bells over a band's tiles, from west to east.
type Adder { bells: [Bell], downs: Sweep<Row>, acrosses: List<Row> = [] }

fn Adder.new(bells: [Bell], start: Tile, end: Int) -> Adder {
  Adder { bells, downs: Sweep.new(bells, start, end) }
}

simd fn Adder.sum(edit self, tile: Tile, edit sums: Block) {
  bells = @bells
  @downs.move_to(
    tile,
    index => bell.factors(bells[index].logs_down(tile), bells[index].log_height),
    (_, _) => {},
  )

  count = @downs.spans.size
  @acrosses.grow_to(count, tiles.zeros[0])
  for at, edit across in @acrosses[..count] {
    across = bell.factors(bells[@downs.spans[at].bell].logs_across(tile), 0.0)
  }

  multiply(@downs.states, @acrosses[..count], edit sums)
}

// One cell's plain sum over the first `count` bells.
spec fn cell_sum(downs: [Row], acrosses: [Row], row: Int, k: Int, count: Int) -> F64 {
  require 0 <= row < side, 0 <= k < side, 0 <= count <= min(downs.size, acrosses.size)
  decreases count

  if count == 0 { return 0.0 }
  acrosses[count - 1][k].mul_add(
    downs[count - 1][row],
    cell_sum(downs, acrosses, row, k, count - 1),
  )
}

simd fn multiply(downs: [Row], acrosses: [Row], edit sums: Block) {
  require downs.size == acrosses.size
  claim every row in 0..side {
    every k in 0..side {
      identical(sums[row][k], cell_sum(downs, acrosses, row, k, downs.size))
    }
  }

  for group in 0..side / 4 {
    invariant every row in 0..4 * group {
      every k in 0..side {
        identical(sums[row][k], cell_sum(downs, acrosses, row, k, downs.size))
      }
    }

    first_row = 4 * group
    var rows = [[0.0; side]; 4]
    for index, across in acrosses {
      invariant every r in 0..4 {
        every k in 0..side {
          identical(rows[r][k], cell_sum(downs, acrosses, first_row + r, k, index))
        }
      }

      for r in 0..4 {
        down = downs[index][first_row + r]
        for k in 0..side { rows[r][k] = across[k].mul_add(down, rows[r][k]) }
      }
    }

    for r in 0..4 {
      for k in 0..side { sums[first_row + r][k] = rows[r][k] }
    }
  }
}

// Passes `visit` each tile that has habitat from `start` up to the column `end`, with its shares
// and its homes.
pub inline fn Homes.each_tile(
  self,
  habitat: Habitat,
  start: Tile,
  end: Int,
  visit: fn(Tile, Block, Block),
) {
  var exposures = Adder(@trap_bells, start, end), weights = Adder(@animal_bells, start, end)
  var faint = Sweep<Bell>.new(@faint_bells, start, end)
  var shares = tiles.zeros, expected = tiles.zeros, homes = tiles.zeros
  for first_column in start.first_column..end by side {
    tile = Tile { ..start, first_column }
    if not tile.load(habitat, edit shares) { continue }
    exposures.sum(tile, edit expected)
    weights.sum(tile, edit homes)
    weigh(@per_cell, shares, expected, edit homes)
    faint.move_to(tile, at => @faint_bells[at], (_, _) => {})
    for each in faint.states { add_faint(each, tile, shares, expected, edit homes) }
    visit(tile, shares, homes)
  }
}

// Turns the sum of the animals' bells into homes.
simd fn weigh(per_cell: F64, shares: Block, expected: Block, edit homes: Block) {
  for row in 0..side {
    for k in 0..side {
      homes[row][k] = shares[row][k] * (per_cell + homes[row][k]) * exp(-expected[row][k])
    }
  }
}

simd fn add_faint(faint: Bell, tile: Tile, shares: Block, expected: Block, edit homes: Block) {
  logs = animal.log_weights(faint, tile, shares, expected)
  for row in 0..side {
    for k in 0..side { homes[row][k] += exp(logs[row][k] + faint.log_height) }
  }
}
