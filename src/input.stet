// What the readers of the input files have in common.
import csv
import time { Date }
import unicode

// Something that's wrong with an input file. It has no line if it's about the whole file.
pub data Mistake { line: Int?, message: Text }

// A position in a projected coordinate system, in meters. x grows to the east, and y to the north.
pub data Point { x: F64, y: F64 }

// This is far beyond any place on Earth, and keeps squared distances well inside a float's range.
pub const max_meters = 1e9

pub fn Point.distance(self, other: Point) -> F64 { (@x - other.x).hypot(@y - other.y) }

// A table's rows and cells are those that the csv library's own specification finds.
pub spec fn header_of(text: Str) -> List<List<u8>> {
  csv.table_of(csv.without_bom(text, true), ',').first() else []
}

// All that's below the header, but for blank lines.
pub spec fn rows_of(text: Str) -> List<List<List<u8>>> {
  all = csv.table_of(csv.without_bom(text, true), ',')
  all[min(1, all.size)..]
}

const blanks = ascii_set(" \t")

spec fn cell_in(header: [List<u8>], row: [List<u8>], column: Str) -> [u8] {
  at = header.find_where(name => name.trim().lower_ascii() == column) else return []
  if at < row.size { row[at].trim_chars(blanks) } else { [] }
}

// The text without the differences that nobody can see in a spreadsheet.
fn as_seen(text: Str) -> Text {
  var visible = ""
  for char in text.chars {
    if not unicode.is_default_ignorable(char) { visible.push_char(char) }
  }

  unicode.nfc(unicode.words(visible).join(" "))
}

// A camera's or an animal's name, or none if the cell looks blank.
fn name_of(cell: [u8]) -> Text? {
  name = as_seen(try cell.utf8())
  if name.is_empty() { none } else { name }
}

pub spec fn name_in(header: [List<u8>], row: [List<u8>], column: Str) -> Text? {
  cell = cell_in(header, row, column)

  // A proof's list has no limit on its size, but a real cell does.
  if cell.size <= Size.max_items() { name_of(cell) } else { none }
}

// A date can be followed by the time of midnight, as a spreadsheet may write it.
pub spec fn date_in(header: [List<u8>], row: [List<u8>], column: Str) -> Date? {
  cell = cell_in(header, row, column)
  time.parsed_date(cell[..min(10, cell.size)])
}

// Reads a CSV table a row at a time.
pub type Table { reader: csv.Reader, pub readonly header: ProofOnly<List<List<u8>>> }
  claim @reader.separator_byte() == ',' and not @reader.is_exact()
  claim @reader.names.size == @header.size
  claim every at, name in @reader.names { name.bytes == @header[at].trim().lower_ascii() }

pub spec fn Table.row(self) -> List<List<u8>> { @reader.row.map(cell => cell.bytes) }

pub spec fn Table.rows_left(self) -> List<List<List<u8>>> { csv.table_of(@reader.remaining(), ',') }

fn syntax_mistake(error: csv.ParseError) -> Mistake {
  Mistake { line: error.line, message: "{error.kind.message()}" }
}

// The header has to name each of T's fields, in any order and any case. Other columns are ignored.
pub fn open<T: csv.Csv>(text: Str) -> Table fails Mistake {
  claim if succeeds {
    result.header == header_of(text) and result.rows_left() == rows_of(text)
  }

  var reader = csv.named_reader(text, ',') catch e { fail syntax_mistake(e) }
  proof csv.table_splits_at_first_record(reader.names, csv.without_bom(text, true), ',')
  reader.rename_columns(name => name.trim().lower_ascii()) catch e { fail syntax_mistake(e) }
  for name in csv.column_names<T>() {
    if not reader.names.has(name) {
      fail Mistake { line: none, message: "the header has no column named {name}" }
    }
  }

  Table { reader, header: proof_only(header_of(text)) }
}

// Moves to the next row, which has to be a valid T. Returns none if there's none left.
pub fn Table.next<T: csv.Csv + Owned>(edit self) -> T? fails Mistake {
  claim @header == old @header
  claim if succeeds {
    (old self).rows_left() == if result is none { [] } else { [@row()] + @rows_left() }
  }

  if not (@reader.next() catch e { fail syntax_mistake(e) }) { return none }
  @reader.decode<T>(csv.RecordOptions { trim_cells: true }) catch e {
    fail Mistake { line: e.line, message: "{e.column}: {e.message}" }
  }
}

pub fn Table.line(self) -> Int { @reader.line }

fn Table.cell(self, column: Str) -> Str {
  claim result.bytes == cell_in(@header, @row(), column)

  (@reader.get(column) else panic("the row has each of T's columns")).trim_chars(blanks)
}

// Nothing is proved about the record that `next` returns, so proofs rely on this and `date`.
pub fn Table.name(self, column: Str) -> Text fails Mistake {
  claim if succeeds { name_in(@header, @row(), column) == result }

  name_of(@cell(column)) else fail Mistake { line: @line(), message: "{column}: can't be blank" }
}

pub fn Table.date(self, column: Str) -> Date fails Mistake {
  claim if succeeds { date_in(@header, @row(), column) == result }

  Date.parse(@cell(column).bytes.first_items(10))
    else fail Mistake { line: @line(), message: "{column}: must be a date, such as 2026-01-02" }
}
