// The habitat grid is worked on in square tiles, whose rows are vectors. A row of tiles is a band.
import ./habitat { Habitat }

pub const side = 16

pub type Row = [F64; side]
pub type Block = [Row; side]

pub const zeros: Block = [[0.0; side]; side]

// Each lane's offset from the first.
pub const lanes: Row = [
  0.0, 1.0, 2.0, 3.0, 4.0, 5.0, 6.0, 7.0, 8.0, 9.0, 10.0, 11.0, 12.0, 13.0, 14.0, 15.0,
]

pub data Tile { first_column: Int, first_row: Int }

spec fn Tile.share_at(self, habitat: Habitat, row: Int, k: Int) -> F64 {
  if @first_row + row >= habitat.rows or @first_column + k >= habitat.columns { return 0.0 }
  habitat.shares.at_or_zero((@first_row + row) * habitat.columns + @first_column + k)
}

// Fills in the tile's shares, with 0 beyond the edge of the grid. Returns whether any isn't 0.
pub fn Tile.load(self, habitat: Habitat, edit shares: Block) -> Bool {
  claim every row in 0..side {
    every k in 0..side { identical(shares[row][k], @share_at(habitat, row, k)) }
  }

  claim result == any row in 0..side {
    any k in 0..side { shares[row][k] != 0.0 }
  }

  width = min(side, habitat.columns - @first_column)
  height = min(side, habitat.rows - @first_row)
  first = @first_row * habitat.columns + @first_column
  if width == side and height == side {
    habitat.shares.copy_rows(first, habitat.columns, edit shares[..])
  } else {
    shares = zeros
    for row in 0..height {
      habitat.shares.copy_to(first + row * habitat.columns, edit shares[row][..width])
    }
  }

  shares.any(row => row.any(share => share != 0.0))
}

pub inline fn total(row: Row) -> F64 {
  var halves = [0.0; 8]
  for k in 0..8 { halves[k] = row[k] + row[k + 8] }
  ((halves[0] + halves[4]) + (halves[2] + halves[6]))
    + ((halves[1] + halves[5]) + (halves[3] + halves[7]))
}

pub inline fn largest(block: Block) -> F64 {
  var columns = block[0]
  for row in block {
    for k in 0..side {
      columns[k] = if row[k] > columns[k] { row[k] } else { columns[k] }
    }
  }

  var most = columns[0]
  for column in columns {
    most = if column > most { column } else { most }
  }

  most
}
