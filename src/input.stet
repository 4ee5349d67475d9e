// What the readers of the input files have in common.
import csv

// Something that's wrong with an input file. It has no line if it's about the whole file.
pub data Mistake { line: Int?, message: Text }

// What a team calls a camera or an animal.
pub type Name = Text where not it.is_empty(), "can't be blank"

// A position in a projected coordinate system, in meters. x grows to the east, and y to the north.
pub data Point { x: F64, y: F64 }

// This is far beyond any place on Earth, and keeps squared distances well inside a float's range.
pub const max_meters = 1e9

pub fn Point.distance(self, other: Point) -> F64 { (@x - other.x).hypot(@y - other.y) }

// Passes each row of a CSV table to `handle`, with its line number. The header has to name each
// field of T, in any order and any case, and other columns are ignored.
pub fn each_row<T: csv.Csv + Owned>(text: Str, handle: fn(Int, T) fails Mistake) {
  {
    var reader = csv.named_reader(text, ',')
    reader.rename_columns(name => name.trim().lower_ascii())
    for name in csv.column_names<T>() {
      if not reader.names.has(name) {
        fail Mistake { line: none, message: "the header has no column named {name}" }
      }
    }

    while reader.next() {
      handle(reader.line, reader.decode<T>(csv.RecordOptions { trim_cells: true }))
    }
  } catch e {
    fail match e {
      csv.ParseError(error) => Mistake { line: error.line, message: "{error.kind.message()}" }
      csv.RecordError(error) => Mistake {
        line: error.line,
        message: "{error.column}: {error.message}",
      }
      Mistake(mistake) => mistake
    }
  }
}
