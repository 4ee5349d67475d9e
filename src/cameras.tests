import ./samples { day }
import ./shares { Shares }

const grid = Habitat {
  columns: 1,
  rows: 1,
  southwest: Point { x: 0.0, y: 0.0 },
  cell_size: 1000.0,
  shares: Shares.of([1.0]),
}

const positions = "camera,x,y\nridge,10,20.5\npass,30,40\n"
const no_days = "camera,first,last\n"

fn read_both(position_text: Str, days_text: Str) -> Cameras {
  var cameras = parse_positions(position_text, grid)
  add_working_days(edit cameras, days_text)
  cameras
}

fn mistake_in(position_text: Str, days_text: Str) -> Text {
  _ = read_both(position_text, days_text) catch mistake {
    return "{mistake.line else 0}: {mistake.message}"
  }

  "no mistake"
}

test "cameras get their positions and their own working days" {
  cameras =
    read_both(positions, no_days + "ridge,2024-02-27,2024-03-01\nridge,2024-03-05,2024-03-05\n")

  expect cameras.keys() == ["ridge", "pass"]
  expect cameras["ridge"].position == Point { x: 10.0, y: 20.5 }
  expect cameras["ridge"].working_days() == 5  // 2024 is a leap year.
  expect cameras["pass"].working_days() == 0
}

test "a spreadsheet's export is read the same" {
  exported = "\u{feff}Y, Camera ,X,note\r\n20.5, ridge ,10,\"high, windy\"\r\n\r\n40,pass,30,\r\n"
  expect read_both(exported, no_days) == read_both(positions, no_days)
}

test "each mistake in the positions is named" {
  expect mistake_in("", no_days) == "0: the header has no column named camera"
  expect mistake_in("camera,x\n", no_days) == "0: the header has no column named y"
  expect mistake_in(positions + "ridge,1,2", no_days) == "4: camera ridge is listed twice"
  expect mistake_in(positions + "far,1001,2", no_days)
    == "4: camera far is outside the habitat grid"
  expect mistake_in(positions + " ,1,2", no_days) == "4: camera: can't be blank"
  expect mistake_in(positions + "cave,east,2", no_days) == "4: x: must be a number"
  expect mistake_in(positions + "cave,NaN,2", no_days) == "4: x: must be a number"
  expect mistake_in(positions + "cave,1", no_days)
    == "4: a row has a different number of cells than the header"
}

test "each mistake in the working days is named" {
  expect mistake_in(positions, no_days + "cave,2026-01-01,2026-01-02")
    == "2: there's no camera cave"
  expect mistake_in(positions, no_days + "pass,2026-01-02,2026-01-01")
    == "2: the last day is before the first"
  expect mistake_in(positions, no_days + "pass,2026-02-01,2026-02-30")
    == "2: last: must be a date, such as 2026-01-02"
}

type Offset = Int where 0 <= it < 20

test "working days are those of a plain set, however periods overlap" (
  runs: List<(Offset, Offset)>,
) {
  var camera = Camera { position: Point { x: 0.0, y: 0.0 } }, working = Set<Int>()
  for (start, length) in runs {
    camera.periods.push(Period { first: day(start), last: day(start + length) })
    for offset in start..=start + length { working.add(offset) }
  }

  expect camera.working_days() == working.size
  for offset in -1..41 {
    expect camera.was_working(day(offset)) == working.has(offset)
  }
}
