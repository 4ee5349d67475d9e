// The habitat grid, cut into square tiles whose rows are vectors.
import ./habitat { Habitat }
import ./input { Point }

pub const side = 16

pub type Row = [F64; side]
pub type Block = [Row; side]

pub data Tile {
  first_column: Int,
  first_row: Int,
  xs: Row,            // the centers of its columns, which rise
  ys: Row,            // the centers of its rows, which fall
  shares: Block,      // 0 beyond the edge of the grid
  log_shares: Block,  // minus infinity where there's no habitat
}

fn tile_at(habitat: Habitat, first_column: Int, first_row: Int) -> Tile {
  var xs = [0.0; side], ys = [0.0; side]
  for k in 0..side {
    center = habitat.center(first_column + k, first_row + k)
    (xs[k], ys[k]) = (center.x, center.y)
  }

  var shares = [[0.0; side]; side], log_shares = [[-F64.infinity(); side]; side]
  for row in 0..min(side, habitat.rows - first_row) {
    for column in 0..min(side, habitat.columns - first_column) {
      shares[row][column] = habitat.share(first_column + column, first_row + row)
      log_shares[row][column] = shares[row][column].ln()
    }
  }

  Tile { first_column, first_row, xs, ys, shares, log_shares }
}

// Leaves out the tiles that have no habitat.
pub fn cut(habitat: Habitat) -> List<Tile> {
  var tiles = List<Tile>()
  for row in 0..habitat.rows by side {
    for column in 0..habitat.columns by side {
      tile = tile_at(habitat, column, row)
      if tile.shares.any(shares => shares.any(share => share > 0.0)) { tiles.push(tile) }
    }
  }

  tiles
}

// Lays a block for each tile back out like the habitat's shares, with 0 where there's no tile.
pub fn join(grid: [Tile], blocks: [Block], habitat: Habitat) -> List<F64> {
  require blocks.size == grid.size

  var cells = List.filled(habitat.shares.count(), 0.0)
  for index, tile in grid {
    width = min(side, habitat.columns - tile.first_column)
    for row in 0..min(side, habitat.rows - tile.first_row) {
      start = (tile.first_row + row) * habitat.columns + tile.first_column
      cells[start..start + width].copy_from(blocks[index][row][..width])
    }
  }

  cells
}

// No cell's squared distance from the point is less than this.
pub fn Tile.least_square(self, point: Point) -> F64 {
  east = max(max(@xs[0] - point.x, point.x - @xs[side - 1]), 0.0)
  north = max(max(@ys[side - 1] - point.y, point.y - @ys[0]), 0.0)
  east * east + north * north
}

// No cell's squared distance from the point is more than this.
pub fn Tile.greatest_square(self, point: Point) -> F64 {
  east = max(point.x - @xs[0], @xs[side - 1] - point.x)
  north = max(point.y - @ys[side - 1], @ys[0] - point.y)
  east * east + north * north
}

pub inline fn largest(block: Block) -> F64 {
  var lanes = block[0]
  for row in block {
    for k in 0..side {
      lanes[k] = if row[k] > lanes[k] { row[k] } else { lanes[k] }
    }
  }

  var most = lanes[0]
  for lane in lanes {
    most = if lane > most { lane } else { most }
  }

  most
}
