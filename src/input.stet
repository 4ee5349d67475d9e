// What the readers of the input files have in common.
import csv
import time { Date, TimeOfDay }
import unicode

// Something that's wrong with an input file. It has no line if it's about the whole file.
pub data Mistake { line: Int?, message: Text }

// A position in a projected coordinate system, in meters. x grows to the east, and y to the north.
pub data Point { x: F64, y: F64 }

// This is far beyond any place on Earth, and keeps squared distances well inside a float's range.
pub const max_meters = 1e9

pub fn Point.distance(self, other: Point) -> F64 { (@x - other.x).hypot(@y - other.y) }

// A table's rows and cells are those that the csv library's own specification finds.
pub spec fn header_of(text: Str) -> List<List<u8>> {
  csv.table_of(csv.without_bom(text, true), ',').first() else []
}

// All that's below the header, but for blank lines.
pub spec fn rows_of(text: Str) -> List<List<List<u8>>> {
  all = csv.table_of(csv.without_bom(text, true), ',')
  all[min(1, all.size)..]
}

const blanks = ascii_set(" \t")

spec fn cell_in(header: [List<u8>], row: [List<u8>], column: Str) -> [u8] {
  at = header.find_where(name => name.trim().lower_ascii() == column) else return []
  if at < row.size { row[at].trim_chars(blanks) } else { [] }
}

// The text without the differences that nobody can see in a spreadsheet.
fn as_seen(text: Str) -> Text {
  var visible = ""
  for char in text.chars {
    if not unicode.is_default_ignorable(char) { visible.push_char(char) }
  }

  unicode.nfc(unicode.words(visible).join(" "))
}

// A camera's or an animal's name, or none if the cell looks blank.
fn name_of(cell: [u8]) -> Text? {
  name = as_seen(try cell.utf8())
  if name.is_empty() { none } else { name }
}

pub spec fn name_in(header: [List<u8>], row: [List<u8>], column: Str) -> Text? {
  cell = cell_in(header, row, column)

  // A proof's list has no limit on its size, but a real cell does.
  if cell.size <= Size.max_items() { name_of(cell) } else { none }
}

// Whether this stands in for the name of a cat that wasn't recognized.
pub fn is_mark(name: Text) -> Bool {
  name.bytes.equals_no_case_ascii("unknown")
    or name.bytes.equals_no_case_ascii("unidentified")
    or name.bytes.equals_no_case_ascii("NA")
    or name.bytes.equals_no_case_ascii("N/A")
    or name.bytes.equals_no_case_ascii("?")
}

// A date can be followed by the time of midnight, as a spreadsheet may write it.
pub spec fn date_in(header: [List<u8>], row: [List<u8>], column: Str) -> Date? {
  cell = cell_in(header, row, column)
  time.parsed_date(cell[..min(10, cell.size)])
}

// Reads a CSV table a row at a time. It keeps the columns' names itself, since the library would
// refuse two that are the same, even if neither is needed.
pub type Table {
  reader: csv.Reader,
  names: List<Text>,
  pub readonly header: ProofOnly<List<List<u8>>>,
}
  claim @reader.separator_byte() == ',' and not @reader.is_exact()
  claim @names.size == @header.size
  claim every at, name in @names { name.bytes == @header[at].trim().lower_ascii() }

pub spec fn Table.row(self) -> List<List<u8>> { @reader.row.map(cell => cell.bytes) }

pub spec fn Table.rows_left(self) -> List<List<List<u8>>> { csv.table_of(@reader.remaining(), ',') }

fn syntax_mistake(error: csv.ParseError) -> Mistake {
  Mistake { line: error.line, message: "{error.kind.message()}" }
}

fn has_line_break(cell: Str) -> Bool { cell.has('\n') or cell.has('\r') }

const cell_ends = ascii_set(",\r\n")

// Whether each of the quotation marks around the cell looks like a whole cell itself.
fn is_between_dittos(cell: Str) -> Bool {
  text = cell.trim_chars(blanks)
  not text.is_empty() and cell_ends.has(text[0]) and cell_ends.has(text[text.size - 1])
}

// Two stray quotation marks, such as ditto marks, make one cell of all that's between them. For two
// rows to pass for one, they have to hide as many commas as a row has.
fn hides_a_row(cells: [Text], commas: Int) -> Bool {
  if not cells.any(cell => has_line_break(cell)) { return false }

  // With ditto marks in several columns, those commas are spread over several cells.
  dittoed = cells.filter(cell => is_between_dittos(cell))
  cells.any(cell => has_line_break(cell) and cell.count(",") >= commas)
    or dittoed.sum(cell => cell.count(",")) >= commas
}

fn check_quotes(reader: csv.Reader, columns: Size) fails Mistake {
  if hides_a_row(reader.row, columns - 1) {
    fail Mistake {
      line: reader.line,
      message: "a cell seems to hold another row, so look for a stray quotation mark",
    }
  }
}

// The header has to name each column once, in any order and any case. Other columns are ignored.
pub fn open(text: Str, columns: [Str]) -> Table fails Mistake {
  claim if succeeds {
    result.header == header_of(text) and result.rows_left() == rows_of(text)
  }

  var reader = csv.reader(text, ',')
  _ = reader.next() catch e { fail syntax_mistake(e) }
  check_quotes(reader, reader.row.size)
  names = reader.row.map(name => name.trim().lower_ascii())
  table = Table { reader, names, header: proof_only(header_of(text)) }
  for column in columns {
    if not table.has_column(column) {
      fail Mistake { line: none, message: "the header has no column named {column}" }
    }
  }

  table
}

// Moves to the next row. Returns false if there's none left.
pub fn Table.next(edit self) -> Bool fails Mistake {
  claim @header == old @header
  claim if succeeds {
    (old self).rows_left() == if result { [@row()] + @rows_left() } else { [] }
  }

  if not (@reader.next() catch e { fail syntax_mistake(e) }) { return false }
  check_quotes(@reader, @names.size)
  if @reader.row.size != @names.size {
    fail syntax_mistake(csv.ParseError { line: @reader.line, kind: :wrong_cell_count })
  }

  true
}

// Ask this before the first row, since a column that's there twice is a mistake in the header.
pub fn Table.has_column(self, column: Str) -> Bool fails Mistake {
  match @names.count(name => name == column) {
    0 => false
    1 => true
    else => fail Mistake { line: @line(), message: "two columns are named {column}" }
  }
}

pub fn Table.line(self) -> Int { @reader.line }

fn Table.cell(self, column: Str) -> Str {
  claim result.bytes == cell_in(@header, @row(), column)

  at = @names.find_where(name => name == column) else panic("it was opened with this column")
  @reader.row[at].trim_chars(blanks)
}

fn Table.mistake(self, column: Str, problem: Str) -> Mistake {
  Mistake { line: @line(), message: "{column}: {problem}" }
}

pub fn Table.optional_name(self, column: Str) -> Text? {
  claim name_in(@header, @row(), column) == result

  name_of(@cell(column))
}

pub fn Table.name(self, column: Str) -> Text fails Mistake {
  claim if succeeds { name_in(@header, @row(), column) == result }

  @optional_name(column) else fail @mistake(column, "can't be blank")
}

// The name of a cat that was recognized.
pub fn Table.cat(self, column: Str) -> Text fails Mistake {
  claim succeeds == (name_in(@header, @row(), column) is some(name) and not is_mark(name))
  claim if succeeds { name_in(@header, @row(), column) == result }

  written = @optional_name(column)
  if written is some(name) and not is_mark(name) { return name }
  fail @mistake(
    column,
    "can't be {written else "blank"}, so leave out cats that weren't recognized",
  )
}

pub fn Table.number(self, column: Str) -> F64 fails Mistake {
  @cell(column).to_float() else fail @mistake(column, "must be a number")
}

fn is_midnight(time: [u8]) -> Bool {
  (seconds, fraction) = time.cut('.')
  (seconds == " 00:00:00" or seconds == "T00:00:00") and (fraction else "").all(byte => byte == '0')
}

pub fn Table.date(self, column: Str) -> Date fails Mistake {
  claim if succeeds { date_in(@header, @row(), column) == result }

  cell = @cell(column).bytes
  if Date.parse(cell.first_items(10)) is some(date)
      and (cell.size == 10 or is_midnight(cell[10..])) {
    return date
  }

  fail @mistake(column, "must be a date, such as 2026-01-02")
}

// The files' one local clock is taken for UTC, so that no time is skipped or comes twice.
pub fn Table.time(self, column: Str) -> Moment fails Mistake {
  claim if succeeds { date_in(@header, @row(), column) == time.date(result) }

  cell = @cell(column).bytes
  if cell.size is 16 | 19
      and Date.parse(cell[..10]) is some(date)
      and cell[10] is ' ' | 'T'
      and TimeOfDay.parse(cell[11..]) is some(clock) {
    return date.at(clock)
  }

  fail @mistake(column, "must be a date and time, such as 2026-01-31 18:04:59")
}
