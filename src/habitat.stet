// The habitat grid, which says where an animal's home can be. Its file is an Esri ASCII raster.
import ./input { Mistake, Point, max_meters }
import ./share_words { NoData }
import ./shares { Shares }

pub data Habitat {
  columns: Size,
  rows: Size,
  southwest: Point,
  cell_size: F64,  // in meters
  shares: Shares,  // how much of each cell is habitat, from 0 to 1, row by row from the north
}

pub fn Habitat.share(self, column: Int, row: Int) -> F64 { @shares.at(row * @columns + column) }

pub fn Habitat.center(self, column: Int, row: Int) -> Point {
  Point {
    x: @southwest.x + (F64(column) + 0.5) * @cell_size,
    y: @southwest.y + (F64(@rows - row) - 0.5) * @cell_size,
  }
}

pub fn Habitat.width(self) -> F64 { F64(@columns) * @cell_size }

pub fn Habitat.height(self) -> F64 { F64(@rows) * @cell_size }

pub fn Habitat.diagonal(self) -> F64 { @width().hypot(@height()) }

// Whether the point is on the grid or its edge, whether or not there's habitat there.
pub fn Habitat.covers(self, point: Point) -> Bool {
  0.0 <= point.x - @southwest.x <= @width() and 0.0 <= point.y - @southwest.y <= @height()
}

// The column and row of the point's cell. The grid's east and north edges belong to its last cells.
pub fn Habitat.cell_at(self, point: Point) -> (Int, Int) {
  require @covers(point)

  column = ((point.x - @southwest.x) / @cell_size).floor().to_int_clamped(0, @columns - 1)
  from_south = ((point.y - @southwest.y) / @cell_size).floor().to_int_clamped(0, @rows - 1)
  (column, @rows - 1 - from_south)
}

// A position in cells, east and south from the center of the northwest one.
pub data Spot { column: F64, row: F64 }

pub fn Spot.square_to(self, other: Spot) -> F64 {
  (east, south) = (other.column - @column, other.row - @row)
  east * east + south * south
}

pub fn Habitat.spot_of(self, point: Point) -> Spot {
  Spot {
    column: (point.x - @southwest.x) / @cell_size - 0.5,
    row: F64(@rows) - 0.5 - (point.y - @southwest.y) / @cell_size,
  }
}

// A cell that has some habitat.
pub data Home { spot: Spot, share: F64 }

pub fn Habitat.home_nearest(self, point: Point) -> Home {
  spot = @spot_of(point)
  column = spot.column.round().to_int_clamped(0, @columns - 1)
  middle_row = spot.row.round().to_int_clamped(0, @rows - 1)
  var nearest: Home? = none, least_square = F64.infinity()
  for gap in 0..@rows {
    if gap > 0 and (F64(gap) - 0.5).powi(2) >= least_square { break }
    for row in [middle_row - gap, middle_row + gap] {
      if not 0 <= row < @rows { continue }
      first = row * @columns
      west = @shares.last_habitat(first, first + column)
      east = @shares.first_habitat(first + column, first + @columns)
      for found in [west, east] {
        index = found else continue
        center = Spot { column: F64(index - first), row: F64(row) }
        if center.square_to(spot) < least_square {
          nearest = Home { spot: center, share: @shares.at(index) }
          least_square = center.square_to(spot)
        }
      }
    }
  }

  nearest else panic("a grid has some habitat")
}

pub fn Habitat.cell_km2(self) -> F64 { @cell_size * @cell_size / 1e6 }

pub fn Habitat.area_km2(self) -> F64 { @shares.sum() * @cell_km2() }

const byte_order_mark = "\u{feff}"

type Key = ncols | nrows | xllcorner | yllcorner | xllcenter | yllcenter | cellsize | nodata_value

data Entry { line: Int, value: Text }

// Its size is in bytes, and includes any blank lines and byte-order marks.
pub type Header { entries: Map<Key, Entry>, pub readonly size: Int }

// The header ends at the first line that isn't blank and doesn't start with one of its keys.
pub fn Header.read(text: Str) -> Header {
  var entries = Map<Key, Entry>(), line = 0
  var rest = text.trim_prefix(byte_order_mark).trim_prefix(byte_order_mark)
  while not rest.is_empty() {
    line += 1
    (this_line, after) = rest.cut('\n')
    if this_line.words().first() is some(first) {
      key = Key.from_name(first.lower_ascii()) else break
      [_, value] = this_line.words().list()
        else fail Mistake { line, message: "expected one value after {key.name}" }
      if entries.has(key) { fail Mistake { line, message: "{key.name} is given twice" } }
      entries[key] = Entry { line, value }
    }

    rest = after else ""
  }

  Header { entries, size: text.size - rest.size }
}

fn Header.entry(self, key: Key) -> Entry {
  @entries.get(key) else fail Mistake { line: none, message: "the header has no {key.name}" }
}

fn Header.count(self, key: Key) -> Size {
  entry = @entry(key)
  if entry.value.to_int() is some(number) and number > 0 and Size.of(number) is some(count) {
    return count
  }

  fail Mistake { line: entry.line, message: "{key.name} has to be a whole number above 0" }
}

fn Header.meters(self, key: Key, least: F64) -> F64 {
  entry = @entry(key)
  if entry.value.to_float() is some(meters) and least <= meters <= max_meters { return meters }
  fail Mistake {
    line: entry.line,
    message: "{key.name} has to be in meters (not degrees), from {least} to {max_meters}",
  }
}

// The format places the grid by either the corner or the center of its southwest cell.
fn Header.edge(self, corner: Key, center: Key, cell_size: F64) -> F64 {
  entry = @entries.get(center) else return @meters(corner, -max_meters)
  if @entries.has(corner) {
    fail Mistake { line: entry.line, message: "give {corner.name} or {center.name}, but not both" }
  }

  @meters(center, -max_meters) - cell_size / 2.0
}

pub fn Header.no_data(self) -> NoData { NoData(@entries.get(:nodata_value)?.value else "-9999") }

// How many cells the header promises, which the file may not have.
pub fn Header.cell_count(self) -> Int { @count(:ncols).saturating_mul(@count(:nrows)) }

pub fn Header.habitat(self, take shares: Shares) -> Habitat {
  columns = @count(:ncols)
  rows = @count(:nrows)
  cell_size = @meters(:cellsize, 1.0)
  southwest = Point {
    x: @edge(:xllcorner, :xllcenter, cell_size),
    y: @edge(:yllcorner, :yllcenter, cell_size),
  }

  if columns.checked_mul(rows) != shares.count() {
    fail Mistake {
      line: none,
      message: "expected {rows} rows of {columns} cells, but found {shares.count()} cells",
    }
  }

  if not shares.has_habitat() {
    fail Mistake { line: none, message: "no cell has any habitat" }
  }

  Habitat { columns, rows, southwest, cell_size, shares }
}

pub fn parse(text: Str) -> Habitat {
  header = Header.read(text)
  body = text[header.size..]
  shares = share_words.parse(body, header.no_data()) catch bad {
    fail Mistake {
      line: 1 + text[..header.size + bad.start].count("\n"),
      message: "expected a share from 0 to 1, but found {body[bad.start..bad.end]}",
    }
  }

  header.habitat(shares)
}
