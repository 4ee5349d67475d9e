import ./cameras { Camera, Period }
import ./input { Point }
import ./samples { january }

fn camera_at(x: F64, runs: [(Int, Int)]) -> Camera {
  Camera {
    position: Point { x, y: 0.0 },
    periods: runs.map(((first, last)) => Period { first: january(first), last: january(last) }),
  }
}

// The ridge's twin stands on the same spot, and the spare was never switched on.
fn some_cameras() -> Cameras {
  Map.of_pairs([
    ("ridge", camera_at(0.0, [(20, 25), (5, 10)])),
    ("twin", camera_at(0.0, [(1, 31)])),
    ("pass", camera_at(900.0, [(1, 31)])),
    ("spare", camera_at(500.0, [])),
  ])
}

fn survey_of(rows: Str) -> Survey {
  Survey.of(some_cameras(), sightings.parse("animal,camera,date\n{rows}"))
}

test "a sighting is accepted on a working day, and on no other" {
  day = each(1..32)
  rows = "Tashi,ridge,{january(day)}"
  if day is 5..=10 | 20..=25 {
    expect survey_of(rows).sighting_count() == 1
  } else {
    expect survey_of(rows) fails Rejected { .. }
  }
}

test "every rejected sighting is named" {
  rows =
    "Tashi,ridge,2026-01-11\nTashi,pass,2026-01-11\nDawa,cave,2026-01-05\nDawa,spare,2026-01-05"
  _ = survey_of(rows) catch Rejected(rejected) {
    expect rejected.mistakes == [
      Mistake { line: 2, message: "Tashi was sighted on 2026-01-11, when camera ridge was off" },
      Mistake { line: 4, message: "there's no camera cave" },
      Mistake { line: 5, message: "Dawa was sighted on 2026-01-05, when camera spare was off" },
    ]
    return
  }

  panic("the sightings were accepted")
}

test "a sighting with no animal is a mistake, and isn't dropped" {
  expect survey_of(",pass,2026-01-11") fails Mistake { line: 2, .. }
}

test "a sighting with a mark for its animal is a mistake" {
  mark = each("unknown", "UNKNOWN", "Unidentified", "NA", "na", "N/A", "n/a", "?")
  expect survey_of("Tashi,pass,2026-01-11\n{mark}\u{a0},pass,2026-01-11") fails Mistake {
    line: 3,
    ..,
  }
}

test "a no-break space after a name doesn't make a second animal" {
  survey = survey_of("Tashi,ridge,2026-01-07\nTashi\u{a0},pass,2026-01-07")
  expect survey.animals.keys() == ["Tashi"] and survey.moved_count() == 1
}

table Padding | text: Str {
  space       | " "
  tab         | "\t"
  line_break  | "\r\n"
  no_break    | "\u{a0}"
  ideographic | "\u{3000}"
  zero_width  | "\u{200b}"
  direction   | "\u{200e}"
  order_mark  | "\u{feff}"
}

fn padding_text(paddings: [Padding]) -> Text { paddings.map(each => each.text).join("") }

// One of the ways to write a cell that reads as "Big Zoë".
data Spelling { before: List<Padding>, gap: List<Padding>, after: List<Padding>, is_composed: Bool }

fn Spelling.cell(self) -> Text {
  words = ["Big ", if @is_composed { "Zo\u{eb}" } else { "Zoe\u{308}" }].join(padding_text(@gap))
  "\"{padding_text(@before)}{words}{padding_text(@after)}\""
}

test "names that differ only in what can't be seen are one, in every file" (
  placed: Spelling,
  working: Spelling,
  seen: List<(Spelling, Spelling)>,
) {
  habitat = samples.open_country(1, 1)
  (x, y) = (habitat.southwest.x, habitat.southwest.y)
  var all = cameras.parse_positions("camera,x,y\n{placed.cell()},{x},{y}", habitat)
  cameras.add_working_days(edit all, "camera,first,last\n{working.cell()},2026-01-07,2026-01-07")
  rows = seen.map(((animal, camera)) => "{animal.cell()},{camera.cell()},2026-01-07\n").join("")
  survey = Survey.of(all, sightings.parse("animal,camera,date\n{rows}"))
  expect survey.animals.size == min(seen.size, 1)
  expect (survey.animals.get("Big Zo\u{eb}")?.get("Big Zo\u{eb}") else 0) == seen.size
}

test "a name with nothing to see is blank" (paddings: List<Padding>) {
  expect survey_of("\"{padding_text(paddings)}\",pass,2026-01-11") fails Mistake {
    line: 2,
    message: "animal: can't be blank, so leave out cats that weren't recognized",
  }
}

test "names that can be told apart stay apart" {
  names: List<Text> = ["Big Zoë", "big zoë", "Big Zoe", "BigZoë", "Big-Zoë", "Ирбис", "གསའ", "雪豹"]
  expect survey_of(names.map(name => "{name},pass,2026-01-11\n").join("")).animals.keys() == names
}

test "a date can be followed by midnight, and by no other time" {
  for time in [" 00:00:00", "T00:00:00", " 00:00:00.000"] {
    expect survey_of("Nima,pass,2026-01-07{time}") succeeds
  }

  for time in [" 00:00:01", " 00:00:00.001", "T00:00:00Z", "T00:00:00+06:00", ".0"] {
    expect survey_of("Nima,pass,2026-01-07{time}") fails Mistake { line: 2, .. }
  }
}

test "a row with a bad date or no cells is a mistake, and isn't dropped" {
  row = each(
    "Nima,pass,2026-01-07 10:00:00",
    "Nima,pass,2026-01-071",
    "Nima,pass,",
    ",,",
    "Nima,pass",
    "Nima,pass,2026-01-07,snow",
  )
  expect survey_of(row) fails Mistake { line: 2, .. }
}

type Cat = tashi | dawa | nima
type Site = ridge | twin | pass

test "the totals are those of the rows, even if rows repeat" (seen: List<(Cat, Site)>) {
  survey = survey_of(seen.map(((cat, site)) => "{cat.name},{site.name},2026-01-07\n").join(""))
  expect survey.sighting_count() == seen.size
  expect survey.animals.size == Cat.all.count(cat => seen.any(row => row.0 == cat))
  for cat in Cat.all {
    for site in Site.all {
      counted = survey.animals.get(cat.name)?.get(site.name) else 0
      expect counted == seen.count(row => row == (cat, site))
    }
  }

  expect survey.moved_count() == Cat.all.count(cat => {
    seen.has((cat, :pass)) and (seen.has((cat, :ridge)) or seen.has((cat, :twin)))
  })
}

// The twin and the spare are at the ridge's station.
fn photo_survey(rows: Str) -> Survey {
  var all = some_cameras()
  for name in ["twin", "spare"] { all[name].station = "ridge" }
  Survey.of_photos(all, photos.parse("animal,camera,time\n{rows}"), 30m)
}

test "every photo whose own camera was off is named, even if it's unidentified or a repeat" {
  rows = """
    Tashi,ridge,2026-01-10 23:59:59
    Tashi,twin,2026-01-11 00:00
    Tashi,ridge,2026-01-11 00:00
    Unknown,spare,2026-01-05 12:00
    ,cave,2026-01-05 12:00
    """
  expect photo_survey(rows) fails Rejected {
    mistakes: [
      Mistake { line: 4, message: "Tashi was sighted on 2026-01-11, when camera ridge was off" },
      Mistake {
        line: 5,
        message: "an unidentified cat was sighted on 2026-01-05, when camera spare was off",
      },
      Mistake { line: 6, message: "there's no camera cave" },
    ],
  }
}

test "each photo is counted once, and the survey has just the thinned sightings" (
  seen: List<(Cat?, Site, u8)>,
) {
  rows = seen.map(((cat, site, minute)) => {
    "{cat?.name else ""},{site.name},2026-01-07 0{minute / 60}:{(minute % 60).zero_pad(2)}\n"
  })

  survey = photo_survey(rows.join(""))
  thinning = survey.thinning else panic("it's from photos")
  expect thinning.photos == seen.size and thinning.unidentified == seen.count(row => row.0 is none)
  expect thinning.unidentified + thinning.repeats + survey.sighting_count() == seen.size
  expect thinning.cameras == 4 and survey.cameras.keys() == ["ridge", "pass"]
  for cat in Cat.all {
    for site in Site.all {
      expect (survey.animals.get(cat.name)?.get(site.name) else 0) == thinning.sightings.count(
        sighting => sighting.animal == cat.name and sighting.station == site.name
      )
    }
  }
}
