// The cameras: where each one stood, and on which days it was working.
import time { Date }
import ./habitat { Habitat }
import ./input { Mistake, Point }

// A run of working days, which includes both of its ends.
pub data Period { first: Date, last: Date }

// The periods can be in any order, and can overlap. With no station, it's in that of its own name.
pub data Camera { position: Point, periods: List<Period> = [], station: Text? = none }

pub type Cameras = Map<Text, Camera>

// What every claim means by "was working that day".
pub spec fn has_date(periods: [Period], date: Date) -> Bool {
  any period in periods { period.first <= date <= period.last }
}

pub fn Camera.was_working(self, date: Date) -> Bool {
  claim result == has_date(@periods, date)
  claim result == has_day(@periods, date.day_number())

  @periods.any(period => period.first <= date <= period.last)
}

pub fn Camera.ever_worked(self) -> Bool { not @periods.is_empty() }

pub fn Camera.shares_a_day(self, other: Camera) -> Bool {
  @periods.any(
    mine => other.periods.any(theirs => mine.first <= theirs.last and theirs.first <= mine.last)
  )
}

// `has_date` for a day's number, by which days are counted.
spec fn has_day(periods: [Period], day: Int) -> Bool {
  any period in periods { period.first.day_number() <= day <= period.last.day_number() }
}

// The days that a Date can be, from 0000-01-01 up to the year 10000.
const earliest_day = -719_528
const end_day = 2_932_897

spec fn days_before(periods: [Period], end: Int) -> Int {
  range_list(earliest_day, end).count(day => has_day(periods, day))
}

// A day that's in several periods counts once.
pub fn Camera.working_days(self) -> Int {
  claim result == days_before(@periods, end_day)

  in_order = @periods.sorted_by(period => period.first.day_number())
  var days = 0, counted_through = Int.min_value()
  for at, period in in_order {
    invariant days == days_before(in_order[..at], end_day)
    invariant every day in earliest_day..end_day {
      if at == 0 or day >= in_order[at - 1].first.day_number() {
        has_day(in_order[..at], day) == (day <= counted_through)
      }
    }

    first = max(period.first.day_number(), counted_through + 1)
    last = period.last.day_number()
    proof new_days_add_up(in_order[..at], in_order[..at + 1], first, last, end_day)
    if first <= last {
      days += last - first + 1
      counted_through = last
    }
  }

  // Sorting the periods added no days.
  proof new_days_add_up(in_order, @periods, 1, 0, end_day)
  days
}

// If the only new days are those from `first` to `last`, the count grows by their number.
proof fn new_days_add_up(before: [Period], after: [Period], first: Int, last: Int, end: Int) {
  require earliest_day <= first, earliest_day <= end
  require every day in earliest_day..end {
    if first <= day <= last {
      has_day(after, day) and not has_day(before, day)
    } else {
      has_day(after, day) == has_day(before, day)
    }
  }

  claim days_before(after, end) == days_before(before, end) + max(min(last + 1, end) - first, 0)
  decreases end - earliest_day

  if end > earliest_day { new_days_add_up(before, after, first, last, end - 1) }
}

// Returns cameras that have no working days yet.
pub fn parse_positions(text: Str, habitat: Habitat, with_stations: Bool = false) -> Cameras {
  claim if succeeds {
    every _, camera in result { camera.periods.is_empty() }
  }

  var table = input.open(text, ["camera", "x", "y"]), cameras = Cameras()
  has_stations = with_stations and table.has_column("station")
  while table.next() {
    (line, name) = (table.line(), table.name("camera"))
    if cameras.has(name) {
      fail Mistake { line, message: "camera {name} is listed twice" }
    }

    // A mistyped coordinate or another projection would otherwise look like a very long journey.
    position = Point { x: table.number("x"), y: table.number("y") }
    if not habitat.covers(position) {
      fail Mistake { line, message: "camera {name} is outside the habitat grid" }
    }

    station = if has_stations { table.optional_name("station") } else { none }
    cameras[name] = Camera { position, station }
  }

  cameras
}

// Whether the row says that this camera was working on this date.
pub spec fn says_working(header: [List<u8>], row: [List<u8>], camera: Text, date: Date) -> Bool {
  input.name_in(header, row, "camera") == camera
    and input.date_in(header, row, "first") is some(first)
    and input.date_in(header, row, "last") is some(last)
    and first <= date <= last
}

pub spec fn is_working(cameras: Cameras, name: Text, date: Date) -> Bool {
  cameras.get(name) is some(camera) and has_date(camera.periods, date)
}

// Whether the new cameras work on the old ones' days and those in the rows, and on no others.
spec fn adds_days(
  cameras: Cameras,
  before: Cameras,
  header: [List<u8>],
  rows: [List<List<u8>>],
) -> Bool {
  every name: Text {
    every date: Date {
      is_working(cameras, name, date)
        == (is_working(before, name, date)
          or any row in rows { says_working(header, row, name, date) })
    }
  }
}

// Whether the cameras work on just the days that the rows of this days file name.
pub spec fn has_days_of(cameras: Cameras, days: Str) -> Bool {
  opaque

  every name: Text {
    every date: Date {
      is_working(cameras, name, date)
        == any row in input.rows_of(days) { says_working(input.header_of(days), row, name, date) }
    }
  }
}

pub fn add_working_days(edit cameras: Cameras, text: Str) {
  spec rows = input.rows_of(text)
  claim if succeeds { adds_days(cameras, old cameras, input.header_of(text), rows) }
  claim if succeeds and (every _, camera in old cameras { camera.periods.is_empty() }) {
    has_days_of(cameras, text)
  }

  var table = input.open(text, ["camera", "first", "last"])
  spec var done = 0
  loop {
    invariant 0 <= done <= rows.size and table.rows_left() == rows[done..]
    invariant adds_days(cameras, old cameras, table.header, rows[..done])

    if not table.next() { return }
    (line, name) = (table.line(), table.name("camera"))
    period = Period { first: table.date("first"), last: table.date("last") }
    edit camera = cameras.get(name) else fail Mistake { line, message: "there's no camera {name}" }
    if period.last < period.first {
      fail Mistake { line, message: "the last day is before the first" }
    }

    camera.periods.push(period)
    spec done += 1
  }
}
