// How many rows are read below the header.
fn row_count(text: Str) -> Int {
  var table = open(text, []), count = 0
  while table.next() { count += 1 }
  count
}

fn stray_quote_at(line: Int) -> Mistake {
  Mistake { line, message: "a cell seems to hold another row, so look for a stray quotation mark" }
}

fn mistake_in(text: Str) -> Mistake? {
  _ = row_count(text) catch mistake { return mistake }
  none
}

type Width = Int where 3 <= it <= 8

// A line of a table, with a ditto mark in each column whose bit is set.
fn line_of(width: Width, dittos: Int) -> Text {
  List<Text>
    .filled_by(width, column => if ((dittos >> column) & 1) == 1 { "\"" } else { "snow" })
    .join(",")
}

test "two ditto marks in a column are refused at the first one's line, even in the header" (
  width: Width,
  column: u8,
  is_marked: List<Bool>,
) {
  lines = is_marked.map(has_mark => line_of(width, Int(has_mark) << (Int(column) % width)))
  if is_marked.count(has_mark => has_mark) >= 2 and is_marked.find(true) is some(first) {
    expect mistake_in(lines.join(each("\n", "\r\n"))) == stray_quote_at(first + 1)
  }
}

fn loses_no_row(width: Width, rows: [Int]) -> Bool {
  text = line_of(width, 0) + rows.map(dittos => "\n{line_of(width, dittos)}").join("")
  (row_count(text) catch _ { return true }) == rows.size
}

test "wherever its rows have ditto marks, a table is refused or has every row read" (
  width: Width,
  rows: List<u8>,
) {
  expect loses_no_row(width, rows.map(dittos => Int(dittos)))
}

test "no way to put ditto marks in two rows of up to six cells loses one" {
  for width in 3..=6 {
    for upper in 0..(1 << width) {
      for lower in 0..(1 << width) { expect loses_no_row(width, [upper, lower]) }
    }
  }
}

type Few = Int where 0 <= it <= 5

test "a note is refused just if it has a line break and a row's commas" (
  width: Width,
  before: Few,
  after: Few,
) {
  gap = each(" ", "\n", "\r\n", "\r")
  note = "male{", old".repeat(before)}{gap}dusk{", snow".repeat(after)}"

  // The commas of the note beside it don't count.
  text = "{line_of(width, 0)}\n\n\"{note}\",\"left, right\"{",".repeat(width - 2)}"
  if gap != " " and before + after >= width - 1 {
    expect mistake_in(text) == stray_quote_at(3)
  } else {
    expect row_count(text) == 1
  }
}

test "ditto marks in three columns are refused, though no one cell has a row's commas" {
  text = """
    animal,camera,date,sex,age,notes
    Tashi,Cave1,2026-01-09,",","
    Pema,Old,2026-01-21,",","
    """
  expect mistake_in(text) == stray_quote_at(2)
}
