// The cameras: where each one stood, and on which days it was working.
import csv
import time { Date }
import ./habitat { Habitat }
import ./input { Mistake, Name, Point }

// A run of working days, which includes both of its ends.
pub data Period { first: Date, last: Date }

// The periods can be in any order, and can overlap.
pub data Camera { position: Point, periods: List<Period> = [] }

pub type Cameras = Map<Text, Camera>

pub fn Camera.was_working(self, date: Date) -> Bool {
  claim result == any period in @periods { period.first <= date and date <= period.last }

  @periods.any(period => period.first <= date <= period.last)
}

pub fn Camera.ever_worked(self) -> Bool { not @periods.is_empty() }

// A day that's in several periods counts once.
pub fn Camera.working_days(self) -> Int {
  var days = 0, counted_through = Int.min_value()
  for period in @periods.sorted_by(period => period.first) {
    first = max(period.first.day_number(), counted_through + 1)
    last = period.last.day_number()
    if first <= last {
      days += last - first + 1
      counted_through = last
    }
  }

  days
}

data PositionRow { camera: Name, x: F64, y: F64 }
PositionRow is csv.Csv

// Returns cameras that have no working days yet.
pub fn parse_positions(text: Str, habitat: Habitat) -> Cameras {
  var cameras = Cameras()
  input.each_row<PositionRow>(text, (line, row) => {
    if cameras.has(row.camera) {
      fail Mistake { line, message: "camera {row.camera} is listed twice" }
    }

    // A mistyped coordinate or another projection would otherwise look like a very long journey.
    position = Point { x: row.x, y: row.y }
    if not habitat.covers(position) {
      fail Mistake { line, message: "camera {row.camera} is outside the habitat grid" }
    }

    cameras[row.camera] = Camera { position }
  })

  cameras
}

data PeriodRow { camera: Name, first: Date, last: Date }
PeriodRow is csv.Csv

pub fn add_working_days(edit cameras: Cameras, text: Str) {
  input.each_row<PeriodRow>(text, (line, row) => {
    edit camera = cameras.get(row.camera)
      else fail Mistake { line, message: "there's no camera {row.camera}" }
    if row.last < row.first {
      fail Mistake { line, message: "the last day is before the first" }
    }

    camera.periods.push(Period { first: row.first, last: row.last })
  })
}
