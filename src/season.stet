// The stretch of days that an estimate is for.
import time { Date }
import ./cameras { Camera, Cameras, Period, has_date, is_working }

// It includes both of its ends. One that's none is open, so `Season {}` has every day.
pub data Season { from: Date? = none, to: Date? = none } where are_in_order(from, to)

pub fn are_in_order(from: Date?, to: Date?) -> Bool {
  from is not some(first) or to is not some(last) or first <= last
}

pub fn Season.has_an_end(self) -> Bool { @from is not none or @to is not none }

pub fn Season.has(self, date: Date) -> Bool {
  claim result
    == not ((@from is some(first) and date < first) or (@to is some(last) and date > last))

  (@from else date) <= date <= (@to else date)
}

spec fn Season.holds(self, periods: [Period]) -> Bool {
  every period in periods {
    period.first <= period.last and @has(period.first) and @has(period.last)
  }
}

pub spec fn Season.covers(self, cameras: Cameras) -> Bool {
  every _, camera in cameras { @holds(camera.periods) }
}

fn Season.part_of(self, period: Period) -> Period? {
  claim every date: Date {
    (result is some(part) and part.first <= date <= part.last)
      == (period.first <= date <= period.last and @has(date))
  }

  first = max(period.first, @from else period.first)
  last = min(period.last, @to else period.last)
  if first <= last { Period { first, last } } else { none }
}

spec fn Season.is_cut(self, cut: Camera, whole: Camera) -> Bool {
  identical(cut, Camera { ..whole, periods: cut.periods })
    and (every date: Date {
      has_date(cut.periods, date) == (has_date(whole.periods, date) and @has(date))
    })
    and (every period in cut.periods { period.first <= period.last })
    and if @holds(whole.periods) { cut.periods == whole.periods }
}

fn Season.cut_periods(self, edit camera: Camera) {
  claim @is_cut(camera, old camera)

  camera.periods = camera.periods.filter_map(period => @part_of(period))
}

// The same cameras, with only their working days in the season.
pub fn Season.cut(self, take cameras: Cameras) -> Cameras {
  claim every name: Text { result.has(name) == (old cameras).has(name) }
  claim every name, camera in old cameras {
    result.get(name) is some(cut) and identical(cut.position, camera.position)
  }

  claim every name: Text {
    every date: Date {
      is_working(result, name, date) == (is_working(old cameras, name, date) and @has(date))
    }
  }

  // No empty period is left, which would pass for work on the map and in the cautions.
  claim every _, camera in result {
    every period in camera.periods { period.first <= period.last }
  }

  claim if @covers(old cameras) { identical(result, old cameras) }

  for _, edit camera in cameras { @cut_periods(edit camera) }

  cameras
}
