// A coarse grid that stands in for a fine one, in sums of something smooth times the shares.
//
// Interpolating the smooth part between the coarse cells comes to the same as spreading each fine
// share over those cells by the interpolation's weights. So a coarse cell's "share" is in fine
// cells, and can be above 1 or a little below 0.
import math
import ./habitat { Habitat }
import ./input { Point }
import ./shares { Shares }

// Each way, a fine cell is interpolated from this many coarse ones on either side.
const reach = 4

// The weight of a coarse cell for each fine one that's less than `reach` coarse cells from it.
// These are Lagrange's polynomials.
fn weights(scale: Int) -> List<F32> {
  List.filled_by(2 * reach * scale, index => {
    (interval, offset) = (index / scale - reach, F64(index) / F64(scale) - F64(reach))
    var weight = 1.0
    for other in interval - reach + 1..=interval + reach {
      if other != 0 { weight *= 1.0 - offset / F64(other) }
    }

    F32(weight)
  })
}

// How many coarse cells a side has. Cell j lies on the fine cell `(j + 1 - reach) * scale`.
pub fn cells_along(fine_cells: Int, scale: Int) -> Int { (fine_cells - 1) / scale + 2 * reach }

simd fn fill_row(fine: Habitat, scale: Int, weights: [F32], row: Int, edit shares: [F64]) {
  margin = (2 * reach - 1) * scale
  var columns = List.filled((shares.size - 1) * scale + weights.size, F32(0))
  for index, weight in weights {
    fine_row = row * scale - margin + index
    if weight == 0.0 or not 0 <= fine_row < fine.rows { continue }
    fine.shares.add_scaled(
      fine_row * fine.columns,
      weight,
      edit columns[margin..margin + fine.columns],
    )
  }

  for column, edit share in shares {
    share = F64(math.dot(weights, columns[column * scale..column * scale + weights.size]))
  }
}

// Its cells are `scale` fine ones wide. Returns none if the shares are so small that none is left.
pub fn grid(fine: Habitat, scale: Int) -> Habitat? {
  require scale >= 1

  (columns, rows) = (cells_along(fine.columns, scale), cells_along(fine.rows, scale))
  spread = weights(scale)
  var fractions = List.filled(columns * rows, 0.0)
  fractions.parallel_chunks(columns, (start, edit row) => {
    fill_row(fine, scale, spread, start / columns, edit row)
  })

  shares = Shares.of_fractions(fractions)
  if not shares.has_habitat() { return none }
  cell_size = F64(scale) * fine.cell_size
  corner = fine.center((1 - reach) * scale, (rows - reach) * scale)
  southwest = Point { x: corner.x - cell_size / 2.0, y: corner.y - cell_size / 2.0 }
  Habitat { columns, rows, southwest, cell_size, shares }
}
