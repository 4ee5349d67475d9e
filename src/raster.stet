// Writes the expected homes as an Esri ASCII raster. It's on the habitat's own grid, so that the
// cells of any zone add up to its animals.
import file_changes { Writer }
import io
import parallel
import ./digits { Digits }
import ./habitat { Habitat }
import ./homes { Homes }
import ./line { Line, max_cell_bytes }
import ./map { Squares }
import ./tiles { Tile, side }

fn header(habitat: Habitat) -> Text {
  """
    ncols {habitat.columns}
    nrows {habitat.rows}
    xllcorner {habitat.southwest.x}
    yllcorner {habitat.southwest.y}
    cellsize {habitat.cell_size}
    NODATA_value -9999

    """
}

// A strip is a core's job: this many columns of one band. A batch has about this many strips.
const strip_width = 16 * side
const batch_strips = 12

type Strip { lines: [Line; side], squares: Squares }

fn Strip.render(habitat: Habitat, homes: Homes, start: Tile, edit buffer: [u8]) -> Strip {
  end = min(start.first_column + strip_width, habitat.columns)
  var lines = [Line(0); side]
  for row in 0..side { lines[row] = Line(row * (buffer.size / side)) }
  var squares = Squares.for_band(habitat, start.first_row), column = start.first_column
  var text = Digits {}
  homes.each_tile(habitat, start, end, (tile, shares, block) => {
    squares.add_tile(tile, shares, block)
    text.set(shares, block)
    width = min(side, end - tile.first_column)
    for row, edit line in lines[..] {
      line.add_no_data(tile.first_column - column, edit buffer)
      line.add_cells(text, row, block[row], width, edit buffer)
    }

    column = tile.first_column + width
  })

  for edit line in lines[..] {
    line.add_no_data(end - column, edit buffer)
    if end == habitat.columns { line.finish(edit buffer) }
  }

  Strip { lines, squares }
}

// The text of a few whole bands. Its buffer is used again for later ones. It's one large list so
// that it can take the memory that the fit's coarse grid has freed.
type Batch {
  strips_per_band: Int,
  strip_bytes: Int,
  buffer: List<u8>,
  strips: List<Strip> = [],
  row_count: Int = 0,
}

fn Batch.new(habitat: Habitat) -> Batch {
  strips_per_band = habitat.columns.ceil_div(strip_width)
  bands = min(max(batch_strips / strips_per_band, 1), habitat.rows.ceil_div(side))
  strip_bytes = side * min(strip_width, habitat.columns) * max_cell_bytes
  Batch {
    strips_per_band,
    strip_bytes,
    buffer: List.filled(bands * strips_per_band * strip_bytes, 0),
  }
}

fn Batch.height(self) -> Int { @buffer.size / @strip_bytes / @strips_per_band * side }

fn Batch.render(edit self, habitat: Habitat, homes: Homes, first_row: Int) {
  @row_count = min(@height(), habitat.rows - first_row)
  (per_band, bands, strip_bytes) = (@strips_per_band, @row_count.ceil_div(side), @strip_bytes)
  near = homes.for_rows(first_row, first_row + bands * side)
  bounds = List.filled_by(bands * per_band + 1, index => index * strip_bytes)
  @strips = parallel.map_parts(edit @buffer, bounds, (index, edit part) => {
    start = Tile {
      first_column: index % per_band * strip_width,
      first_row: first_row + index / per_band * side,
    }

    Strip.render(habitat, near, start, edit part)
  })
}

inline fn Batch.write(self, add: fn([u8]) fails io.Error) {
  for row in 0..@row_count {
    first = row / side * @strips_per_band
    for index in first..first + @strips_per_band {
      add(@strips[index].lines[row % side].bytes(@buffer.chunk(index, @strip_bytes)))
    }
  }
}

pub fn write(habitat: Habitat, homes: Homes, add: fn([u8]) fails io.Error) {
  add(header(habitat))
  var batch = Batch(habitat)
  for first_row in 0..habitat.rows by batch.height() {
    batch.render(habitat, homes, first_row)
    batch.write(add)
  }
}

// Like `write`, but renders each batch while the one before is being written. Returns the sums for
// the terminal's map, which come at little cost.
pub fn save(habitat: Habitat, homes: Homes, edit file: Writer) -> Squares {
  file.add(header(habitat))
  var ready = Batch(habitat), next = Batch(habitat), squares = Squares.for_grid(habitat)
  for first_row in 0..habitat.rows by ready.height() {
    _ = parallel.both_complete(
      () => ready.write(bytes => file.add(bytes)),
      () => next.render(habitat, homes, first_row),
    )

    swap(edit ready, edit next)
    for strip in ready.strips { squares.add(strip.squares) }
  }

  ready.write(bytes => file.add(bytes))
  squares
}
