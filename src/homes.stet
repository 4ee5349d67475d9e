// The expected number of homes in each cell. That's the chance that each animal seen lives there,
// plus those that could live there and have been missed.
import ./bell { Bell, Sweep }
import ./exponential { exp }
import ./exposure { Detection }
import ./habitat { Habitat }
import ./model { Evaluation, Model, negligible }
import ./tiles { Block, Row, Tile, side }
import ./animal

// The cells are worked out when they're needed, since a large grid's would fill a lot of memory.
pub type Homes {
  per_cell: F64,  // the overall density
  traps: List<Bell>,

  // Each animal's bell is scaled so that its weights add up to 1.
  animals: List<Bell>,
  faint_animals: List<Bell>,
}

pub fn Homes.of(model: Model, detection: Detection, evaluation: Evaluation) -> Homes {
  per_cell = F64(model.animals.size) / evaluation.effective_cells.value
  var animals = List<Bell>(), faint_animals = List<Bell>()
  for index, each in model.animals {
    scaled = Bell {
      ..each.bell(model.habitat, detection),
      log_height: -evaluation.log_weights[index].value,
      log_cutoff: min(per_cell.ln(), 0.0) - negligible,
    }

    if scaled.log_height > -animal.faint_log {
      faint_animals.push(scaled)
    } else {
      animals.push(scaled)
    }
  }

  traps = exposure.bells_of(model.traps, model.habitat, detection, -negligible)
  Homes { per_cell, traps, animals, faint_animals }
}

// Adds up bells over a band's tiles, from west to east.
type Adder { bells: [Bell], downs: Sweep<Row>, acrosses: List<Row> = [] }

fn Adder.new(bells: [Bell], start: Tile, end: Int) -> Adder {
  Adder { bells, downs: Sweep.new(bells, start, end) }
}

simd fn Adder.sum(edit self, tile: Tile, edit sums: Block) {
  bells = @bells
  @downs.move_to(
    tile,
    index => bell.factors(bells[index].logs_down(tile), bells[index].log_height),
    (_, _) => {},
  )

  @acrosses.clear()
  for span in @downs.spans {
    @acrosses.push(bell.factors(bells[span.bell].logs_across(tile), 0.0))
  }

  multiply(@downs.states, @acrosses, edit sums)
}

simd fn multiply(downs: [Row], acrosses: [Row], edit sums: Block) {
  require downs.size == acrosses.size

  for first_row in 0..side by 4 {
    var rows = [[0.0; side]; 4]
    for index, across in acrosses {
      for r in 0..4 {
        down = downs[index][first_row + r]
        for k in 0..side { rows[r][k] = across[k].mul_add(down, rows[r][k]) }
      }
    }

    for r in 0..4 { sums[first_row + r] = rows[r] }
  }
}

// Fills in a block for each tile from `start` eastward, with 0 where there's no habitat.
pub simd fn Homes.fill(self, habitat: Habitat, start: Tile, edit blocks: [Block]) {
  end = start.first_column + blocks.size * side
  var traps = Adder(@traps, start, end), animals = Adder(@animals, start, end)
  var faint = Sweep<Bell>.new(@faint_animals, start, end)
  var shares = tiles.zeros, expected = tiles.zeros, seen = tiles.zeros
  for index, edit block in blocks {
    tile = Tile { ..start, first_column: start.first_column + index * side }
    if not tile.load(habitat, edit shares) {
      block = tiles.zeros
      continue
    }

    traps.sum(tile, edit expected)
    animals.sum(tile, edit seen)
    for row in 0..side {
      for k in 0..side {
        block[row][k] = shares[row][k] * (@per_cell + seen[row][k]) * exp(-expected[row][k])
      }
    }

    faint.move_to(tile, at => @faint_animals[at], (_, _) => {})
    for each in faint.states {
      logs = animal.log_weights(each, tile, shares, expected)
      for row in 0..side {
        for k in 0..side { block[row][k] += exp(logs[row][k] + each.log_height) }
      }
    }
  }
}

// All of the cells, laid out like the habitat's shares.
pub fn Homes.list(self, habitat: Habitat) -> List<F64> {
  var cells = List<F64>(), blocks = List.filled(habitat.columns.ceil_div(side), tiles.zeros)
  for first_row in 0..habitat.rows by side {
    @fill(habitat, Tile { first_column: 0, first_row }, edit blocks)
    for row in 0..min(side, habitat.rows - first_row) {
      for column in 0..habitat.columns { cells.push(blocks[column / side][row][column % side]) }
    }
  }

  cells
}
