import ./cameras { Camera }
import ./input { Point }
import ./samples { day }

type Offset = Int where 0 <= it < 20

fn one_camera(periods: [Period]) -> Cameras {
  Map.of_pairs([("ridge", Camera { position: Point { x: 3.0, y: 4.0 }, periods, station: "top" })])
}

test "a season has both of its ends, and either can be open" {
  (season, offsets) = each(
    (Season { from: day(1), to: day(3) }, "123"),
    (Season { from: day(2), to: day(2) }, "2"),
    (Season { from: day(3) }, "34"),
    (Season { to: day(1) }, "01"),
    (Season {}, "01234"),
  )

  for offset in 0..5 {
    expect season.has(day(offset)) == offsets.contains("{offset}")
  }

  expect season.has_an_end() == (offsets.size < 5)
}

test "a camera keeps just its working days in the season, however periods overlap" (
  runs: List<(Offset, Offset)>,
  start: Offset?,
  length: Offset?,
) {
  end = length.map(days => (start else 0) + days)
  season = Season { from: start.map(offset => day(offset)), to: end.map(offset => day(offset)) }
  var periods = List<Period>(), working = Set<Int>()
  for (first, days) in runs {
    periods.push(Period { first: day(first), last: day(first + days) })
    for offset in max(first, start else 0)..min(first + days, end else 40) + 1 {
      working.add(offset)
    }
  }

  cut = season.cut(one_camera(periods))
  camera = cut["ridge"]
  expect cut == one_camera(camera.periods)
  expect camera.working_days() == working.size and camera.ever_worked() == (working.size > 0)
  for offset in -1..41 {
    expect camera.was_working(day(offset)) == working.has(offset)
  }
}

test "an open end reaches the first or the last date that there is" {
  (first, last) = (Date { year: 0, month: 1, day: 1 }, Date { year: 9999, month: 12, day: 31 })
  always = one_camera([Period { first, last }])
  expect Season {}.cut(always) == always
  expect Season { from: last }.cut(always) == one_camera([Period { first: last, last }])
  expect Season { to: first }.cut(always) == one_camera([Period { first, last: first }])
}
