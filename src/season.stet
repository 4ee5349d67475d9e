// The stretch of days that an estimate is for.
import time { Date }
import ./cameras { Cameras, Period }

// It includes both of its ends. One that's none is open, so `Season {}` has every day.
pub data Season { from: Date? = none, to: Date? = none } where are_in_order(from, to)

pub fn are_in_order(from: Date?, to: Date?) -> Bool {
  from is not some(first) or to is not some(last) or first <= last
}

pub fn Season.has_an_end(self) -> Bool { @from is not none or @to is not none }

pub fn Season.has(self, date: Date) -> Bool { (@from else date) <= date <= (@to else date) }

fn Season.part_of(self, period: Period) -> Period? {
  first = max(period.first, @from else period.first)
  last = min(period.last, @to else period.last)
  if first <= last { Period { first, last } } else { none }
}

// The same cameras, with only their working days in the season.
pub fn Season.cut(self, take cameras: Cameras) -> Cameras {
  for _, edit camera in cameras {
    camera.periods = camera.periods.filter_map(period => @part_of(period))
  }

  cameras
}
