// Writes the expected homes as an Esri ASCII raster. It's on the habitat's own grid, so that the
// cells of any zone add up to its animals.
import file_changes { Writer }
import io
import parallel
import ./digits { Digits }
import ./habitat { Habitat }
import ./homes { Homes }
import ./line { Line }
import ./map { Squares }
import ./tiles { Tile, side }

fn header(habitat: Habitat) -> Text {
  """
    ncols {habitat.columns}
    nrows {habitat.rows}
    xllcorner {habitat.southwest.x}
    yllcorner {habitat.southwest.y}
    cellsize {habitat.cell_size}
    NODATA_value -9999

    """
}

// A strip is a core's job: this many columns of one band. A batch has about this many strips.
const strip_width = 16 * side
const batch_strips = 12

type Strip { lines: List<Line>, squares: Squares? = none }

fn Strip.render(edit self, habitat: Habitat, homes: Homes, start: Tile) {
  end = min(start.first_column + strip_width, habitat.columns)
  edit lines = @lines
  for edit line in lines { line.clear() }
  var squares = Squares.for_band(habitat, start.first_row), column = start.first_column
  var text = Digits {}
  homes.each_tile(habitat, start, end, (tile, shares, block) => {
    squares.add_tile(tile, shares, block)
    text.set(shares, block)
    width = min(side, end - tile.first_column)
    for row, edit line in lines {
      line.add_no_data(tile.first_column - column)
      line.add_cells(text, row, block[row], width)
    }

    column = tile.first_column + width
  })

  for edit line in lines {
    line.add_no_data(end - column)
    if end == habitat.columns { line.end() }
  }

  @squares = squares
}

// The text of a few whole bands. Its buffers are used again for later ones.
type Batch { strips_per_band: Int, strips: List<Strip>, row_count: Int = 0 }

fn Batch.new(habitat: Habitat) -> Batch {
  strips_per_band = habitat.columns.ceil_div(strip_width)
  bands = min(max(batch_strips / strips_per_band, 1), habitat.rows.ceil_div(side))
  Batch {
    strips_per_band,
    strips: List.filled_by(bands * strips_per_band, _ => Strip {
      lines: List.filled_by(side, _ => Line(min(strip_width, habitat.columns))),
    }),
  }
}

fn Batch.height(self) -> Int { @strips.size / @strips_per_band * side }

fn Batch.strip_count(self) -> Int { @row_count.ceil_div(side) * @strips_per_band }

fn Batch.render(edit self, habitat: Habitat, homes: Homes, first_row: Int) {
  @row_count = min(@height(), habitat.rows - first_row)
  (per_band, count) = (@strips_per_band, @strip_count())
  near = homes.for_rows(first_row, first_row + @row_count.round_up(side))
  @strips[..count].parallel_each((index, edit strip) => {
    strip.render(habitat, near, Tile {
      first_column: index % per_band * strip_width,
      first_row: first_row + index / per_band * side,
    })
  })
}

inline fn Batch.write(self, add: fn([u8]) fails io.Error) {
  for row in 0..@row_count {
    for strip in @strips.chunk(row / side, @strips_per_band) {
      add(strip.lines[row % side].bytes())
    }
  }
}

pub fn write(habitat: Habitat, homes: Homes, add: fn([u8]) fails io.Error) {
  add(header(habitat))
  var batch = Batch(habitat)
  for first_row in 0..habitat.rows by batch.height() {
    batch.render(habitat, homes, first_row)
    batch.write(add)
  }
}

// Like `write`, but renders each batch while the one before is being written. Returns the sums for
// the terminal's map, which come at little cost.
pub fn save(habitat: Habitat, homes: Homes, edit file: Writer) -> Squares {
  file.add(header(habitat))
  var ready = Batch(habitat), next = Batch(habitat), squares = Squares.for_grid(habitat)
  for first_row in 0..habitat.rows by ready.height() {
    _ = parallel.both_complete(
      () => ready.write(bytes => file.add(bytes)),
      () => next.render(habitat, homes, first_row),
    )

    swap(edit ready, edit next)
    for strip in ready.strips[..ready.strip_count()] {
      if strip.squares is some(more) { squares.add(more) }
    }
  }

  ready.write(bytes => file.add(bytes))
  squares
}
