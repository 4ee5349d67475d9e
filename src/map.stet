// Shows the expected homes as a map for the terminal.
import parallel
import ./cameras { Cameras }
import ./habitat { Habitat }
import ./homes { Homes }
import ./report { rounded }
import ./tiles { Block, Tile, side }

// A square is two characters wide, so this many fit in 80 columns with the frame.
const max_squares = 39

// Each shade is for densities below a multiple of the overall one. Land that no camera watches is
// at the overall density, so that's kept well inside one shade.
table Shade | mark: Str | below: F64? {
  sparse    | "·"       | 0.5
  average   | "░"       | 1.5
  raised    | "▒"       | 3.0
  high      | "▓"       | 6.0
  highest   | "█"       | none
}

fn Shade.of(multiple: F64) -> Shade {
  Shade.all.first_where(shade => shade.below is some(limit) and multiple < limit) else :highest
}

// A group of cells that's drawn as one.
data Square { homes: F64 = 0.0, shares: F64 = 0.0 }

// The sums for the squares of some or all of the grid's rows.
pub type Squares { scale: Int, first_row: Int, rows: List<List<Square>> }

fn Squares.blank(habitat: Habitat, first_cell_row: Int, last_cell_row: Int) -> Squares {
  scale = max(habitat.columns, habitat.rows).ceil_div(max_squares)
  first_row = first_cell_row / scale
  blank_row = List.filled(habitat.columns.ceil_div(scale), Square {})
  Squares { scale, first_row, rows: List.filled(last_cell_row / scale - first_row + 1, blank_row) }
}

pub fn Squares.for_grid(habitat: Habitat) -> Squares { Squares.blank(habitat, 0, habitat.rows - 1) }

pub fn Squares.for_band(habitat: Habitat, first_row: Int) -> Squares {
  Squares.blank(habitat, first_row, min(first_row + side, habitat.rows) - 1)
}

// The tile has to be in the band that these squares are for.
pub simd fn Squares.add_tile(edit self, tile: Tile, shares: Block, homes: Block) {
  scale = @scale
  for index, edit squares in @rows {
    top = (@first_row + index) * scale - tile.first_row
    var homes_below = [0.0; side], shares_below = [0.0; side]
    for row in max(top, 0)..min(top + scale, side) {
      for k in 0..side {
        homes_below[k] += homes[row][k]
        shares_below[k] += shares[row][k]
      }
    }

    var column = tile.first_column / scale
    while column < squares.size and column * scale < tile.first_column + side {
      left = column * scale - tile.first_column
      (first, end) = (max(left, 0), min(left + scale, side))
      squares[column].homes += homes_below[first..end].sum()
      squares[column].shares += shares_below[first..end].sum()
      column += 1
    }
  }
}

pub fn Squares.add(edit self, band: Squares) {
  for index, squares in band.rows {
    for column, edit sum in @rows[band.first_row + index - @first_row] {
      sum.homes += squares[column].homes
      sum.shares += squares[column].shares
    }
  }
}

pub fn Squares.of(habitat: Habitat, homes: Homes) -> Squares {
  bands = parallel.filled_by(habitat.rows.ceil_div(side), index => {
    start = Tile { first_column: 0, first_row: index * side }
    var band = Squares.for_band(habitat, start.first_row)
    homes.each_tile(habitat, start, habitat.columns, (tile, shares, block) => {
      band.add_tile(tile, shares, block)
    })

    band
  })

  var all = Squares.for_grid(habitat)
  for band in bands { all.add(band) }
  all
}

// The column and row of each square that has a camera that worked.
fn watched_squares(habitat: Habitat, cameras: Cameras, scale: Int) -> Set<(Int, Int)> {
  var watched = Set<(Int, Int)>()
  for _, camera in cameras {
    if not camera.ever_worked() { continue }
    (column, row) = habitat.cell_at(camera.position)
    watched.add((column / scale, row / scale))
  }

  watched
}

fn legend(density: F64) -> Text {
  entries = Shade.all.map(shade => {
    limit = shade.below else return "{shade.mark} more"
    "{shade.mark} under {rounded(limit * density)}"
  })

  entries.join("   ")
}

pub fn draw(habitat: Habitat, squares: Squares, cameras: Cameras) -> Text {
  scale = squares.scale
  watched = watched_squares(habitat, cameras, scale)
  all = squares.rows.flatten()
  homes_per_cell = all.sum(square => square.homes) / all.sum(square => square.shares)
  edge = "──".repeat(habitat.columns.ceil_div(scale))
  var text = "Expected homes per 100 km² of habitat\n┌{edge}┐\n"
  for row, in_row in squares.rows {
    text.add("│")
    for column, square in in_row {
      mark = if square.shares == 0.0 {
        " "
      } else {
        Shade.of(square.homes / square.shares / homes_per_cell).mark
      }

      text.add("{mark}{if watched.has((column, row)) { "+" } else { mark }}")
    }

    text.add("│\n")
  }

  km = rounded(F64(scale) * habitat.cell_size / 1000.0)
  text.add("└{edge}┘\n{legend(100.0 * homes_per_cell / habitat.cell_km2())}\n")
  text.add("+ is a camera, and blank isn't habitat. North is up. Two characters are {km} km.\n")
  text
}
