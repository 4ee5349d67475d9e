// A bell curve over the grid. A camera's expected sightings of an animal fall off like one with the
// animal's home, and so does the likelihood of where an animal was seen.
//
// A bell is a factor for a cell's column times a factor for its row. So a tile's sum over bells is
// a matrix product, (rows x bells) by (bells x columns), and takes 32 exponentials for each bell in
// place of 256.
import ./exponential { exp }
import ./habitat { Spot }
import ./tiles { Row, Tile, lanes, side }

// At a distance of d cells, its log is `log_height - fade * d²`.
pub data Bell {
  center: Spot,
  fade: F64,
  log_height: F64,
  log_cutoff: F64,  // it's left out of tiles where its log is below this in every cell
}

pub fn Bell.log_at(self, spot: Spot) -> F64 { @log_height - @fade * @center.square_to(spot) }

// How far the log is above the cutoff, at its highest between two rows.
pub fn Bell.room_in_rows(self, top: F64, bottom: F64) -> F64 {
  gap = gap_between(@center.row, top, bottom)
  @log_height - @log_cutoff - @fade * gap * gap
}

// How far a position is outside a stretch. It has no branch, which would be hard to predict.
fn gap_between(position: F64, low: F64, high: F64) -> F64 {
  (below, above) = (low - position, position - high)
  0.5 * ((below + below.abs()) + (above + above.abs()))
}

// The logs of a bell's factors along one side of a tile, for a height of 1.
pub inline fn log_factors(first: Int, center: F64, fade: F64) -> Row {
  start = F64(first) - center
  var logs = [0.0; side]
  for k in 0..side { logs[k] = -fade * (start + lanes[k]) * (start + lanes[k]) }
  logs
}

pub inline fn factors(logs: Row, log_height: F64) -> Row {
  var values = [0.0; side]
  for k in 0..side { values[k] = exp(log_height + logs[k]) }
  values
}

pub inline fn Bell.logs_across(self, tile: Tile) -> Row {
  log_factors(tile.first_column, @center.column, @fade)
}

pub inline fn Bell.logs_down(self, tile: Tile) -> Row {
  log_factors(tile.first_row, @center.row, @fade)
}

// Factors with their first derivative by ln(range), and half of their second. That half leaves the
// product rule with no factor of 2.
pub data Factors { value: Row, slope: Row, half_bend: Row }

pub inline fn Factors.of(value: Row, logs: Row) -> Factors {
  var slope = [0.0; side], half_bend = [0.0; side]
  for k in 0..side {
    slope[k] = -2.0 * logs[k] * value[k]
    half_bend[k] = slope[k].mul_add(-logs[k], -slope[k])
  }

  Factors { value, slope, half_bend }
}

pub simd fn Bell.across(self, tile: Tile) -> Factors {
  logs = @logs_across(tile)
  Factors.of(factors(logs, 0.0), logs)
}

pub simd fn Bell.down(self, tile: Tile) -> Factors {
  logs = @logs_down(tile)
  Factors.of(factors(logs, @log_height), logs)
}

// The columns of a band that a bell reaches.
pub data Span { bell: Int, first: Int, last: Int }

// Goes along a band from west to east, and keeps a state for each bell that reaches the tile.
pub type Sweep<T> {
  waiting: List<Span>,  // the next is last
  pub readonly spans: List<Span> = [],
  pub states: List<T> = [],
}
  claim every later in 0..@waiting.size {
    every earlier in 0..later { @waiting[later].first <= @waiting[earlier].first }
  }

// It's for the tiles from `start` up to the column `end`.
pub fn Sweep.new<T>(bells: [Bell], start: Tile, end: Int) -> Sweep<T> {
  require start.first_column >= 0

  (top, west, east) = (F64(start.first_row), F64(start.first_column), F64(end - 1))
  var waiting = List<Span>()
  for index, bell in bells {
    invariant every span in waiting { span.first >= 0 }

    room = bell.room_in_rows(top, top + F64(side - 1))
    gap = gap_between(bell.center.column, west, east)
    if not bell.fade * gap * gap <= room { continue }
    reach = (room / bell.fade).sqrt()
    (first, last) = (bell.center.column - reach, bell.center.column + reach)
    waiting.push(Span {
      bell: index,
      first: first.to_int_clamped(start.first_column, end),
      last: last.to_int_clamped(start.first_column, end),
    })
  }

  waiting.sort_by_int(span => -span.first)
  Sweep { waiting }
}

// Whether any bell may reach the tile, which mustn't be west of the last one.
pub fn Sweep.may_reach<T>(self, tile: Tile) -> Bool {
  claim result
    or @spans.is_empty() and every span in @waiting { span.first >= tile.first_column + side }

  not @spans.is_empty() or (@waiting.last() is some(next) and next.first < tile.first_column + side)
}

// Moves east to the tile. `enter` and `leave` are passed a bell's index.
pub inline fn Sweep.move_to<T>(edit self, tile: Tile, enter: fn(Int) -> T, leave: fn(Int, T)) {
  // A span that reaches the tile is in `spans` once, and one that's further east still waits.
  claim every span in @waiting { span.first >= tile.first_column + side }
  claim every span: Span {
    if span.last >= tile.first_column {
      @spans.count_of(span) + @waiting.count_of(span)
        == (old @spans).count_of(span) + (old @waiting).count_of(span)
    }
  }

  for at in reverse 0..@spans.size {
    if @spans[at].last < tile.first_column {
      leave(@spans[at].bell, @states[at])
      _ = @spans.swap_remove(at)
      _ = @states.swap_remove(at)
    }
  }

  while @waiting.last() is some(next) and next.first < tile.first_column + side {
    if next.last >= tile.first_column {
      @spans.push(next)
      @states.push(enter(next.bell))
    }

    _ = @waiting.pop()
  }
}
