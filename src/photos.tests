import random
import time
import ./cameras { Camera }
import ./input { Mistake, Point }
import ./samples

fn only_photo(row: Str) -> Photo {
  [photo] = parse("animal,camera,time\n{row}") else panic("there's one row")
  photo
}

test "a time can have a T, and can leave off its seconds" {
  (written, meant) = each(
    ("2026-01-31 18:04:59", "2026-01-31T18:04:59Z"),
    ("2026-01-31T18:04:59", "2026-01-31T18:04:59Z"),
    ("2026-01-31 18:04", "2026-01-31T18:04:00Z"),
    (" 2024-02-29T00:00\t", "2024-02-29T00:00:00Z"),
    ("0000-01-01 00:00:00", "0000-01-01T00:00:00Z"),
    ("9999-12-31 23:59:59", "9999-12-31T23:59:59Z"),
  )
  expect only_photo("Dawa,Cave,{written}").time == time.parse(meant)
}

test "any other time is refused with its line, even in an unidentified photo" {
  written = each(
    "",
    "2026-01-31",
    "18:04:59",
    "2026-01-31 18",
    "2026-01-31 18:04:",
    "2026-01-31 18:04:5",
    "2026-01-31 24:00",
    "2026-01-31 24:00:00",
    "2026-01-31 18:60",
    "2026-01-31 23:59:60",
    "2026-01-31 18:04Z",
    "2026-01-31T18:04:59Z",
    "2026-01-31T18:04+06",
    "2026-01-31 18:04:59+06:00",
    "2026-01-31 18:04:59.000",
    "2026-01-31 18:04.59",
    "2026-01-31 18.04",
    "2026-01-31 06:04 PM",
    "2026-01-31 8:04:59",
    "2026-01-31  8:04:59",
    "2026-01-31 +8:04",
    "2026-01-31  18:04",
    "2026-01-31t18:04",
    "2026-01-31_18:04",
    "2026:01:31 18:04:59",
    "2026-02-29 18:04",
    "2026-01-3é18:04",
  )
  expect only_photo("{each("Dawa", "")},Cave,{written}") fails Mistake {
    line: 2,
    message: "time: must be a date and time, such as 2026-01-31 18:04:59",
  }
}

test "a photo is unidentified just if its animal is blank or a mark" {
  for cell in ["", " ", "\u{a0}\u{200b}", "unknown", "UNKNOWN", "unKnown", " Unknown\u{a0}"] {
    expect only_photo("{cell},Cave,2026-01-31 18:04").animal is none
  }

  for cell in ["unidentified", "Unidentified", "NA", "na", "N/A", "n/A", "?", "\u{200b}?"] {
    expect only_photo("{cell},Cave,2026-01-31 18:04").animal is none
  }

  for cell in ["Dawa", "F2?", "??", "Nala", "N.A.", "unknown 2", "un known"] {
    expect only_photo("{cell},Cave,2026-01-31 18:04").animal == cell
  }
}

test "a photo needs a camera" {
  expect only_photo(",,2026-01-31 18:04") fails Mistake {
    line: 2,
    message: "camera: can't be blank",
  }
}

test "ditto marks can't swallow a photo" {
  expect only_photo("\",Cave,2026-01-31 18:04\n\",Cave,2026-01-31 18:05") fails Mistake {
    line: 2,
    message: "a cell seems to hold another row, so look for a stray quotation mark",
  }
}

table Cat | animal: Text? {
  dawa    | "Dawa"
  tashi   | "Tashi"
  unknown | none
}

table Site | station: Text {
  cave1    | "cave"
  cave2    | "cave"
  ridge    | "ridge"
}

fn paired_cameras() -> Cameras {
  Map.of(Site.all, site => {
    (copy site.name, Camera { position: Point { x: 0.0, y: 0.0 }, station: site.station })
  })
}

// The photos are on either side of midnight, and often at a gap's very end or a second past it.
type Step = Int where 0 <= it <= 8
data Row { cat: Cat, site: Site, step: Step, is_late: Bool }

fn Row.time(self) -> Moment {
  samples.first_day.start_of_day() + 15m * (@step - 4) + 1s * Int(@is_late)
}

fn thinned(rows: [Row], gap: Duration) -> List<PhotoSighting> {
  photos = rows.map(row => Photo {
    line: 0,
    animal: row.cat.animal,
    camera: row.site.name,
    time: row.time(),
  })

  thin(photos, paired_cameras(), gap)
}

// A sighting starts at each time with no photo in the gap before it, and lasts until the next does.
fn plainly_thinned(rows: [Row], gap: Duration) -> List<PhotoSighting> {
  var sightings = List<PhotoSighting>()
  for animal in ["Dawa", "Tashi"] {
    for station in ["cave", "ridge"] {
      own = rows.filter(row => row.cat.animal == animal and row.site.station == station)
      times = own.map(row => row.time())
      starts = times.filter(start => not times.any(other => start - gap <= other < start))
      for first in Set.of(starts).keys().sorted() {
        within = times.filter(at => first <= at and not starts.any(next => first < next <= at))
        last = within.max() else panic("it has its first photo")
        sightings.push(PhotoSighting { animal, station, first, last, photos: within.size })
      }
    }
  }

  sightings
}

test "the sightings are those of the plain rule, in order" (rows: List<Row>) {
  gap = each(0m, 15m, 30m, 24h)
  expect thinned(rows, gap) == plainly_thinned(rows, gap)
}

test "reordering photos or entering them twice changes no sighting" (rows: List<Row>, seed: u32) {
  var rng = random.new(seed)
  var mixed = rows + rows.filter(_ => rng.chance(0.5))
  rng.shuffle(edit mixed)
  gap = each(0m, 30m)
  expect thinned(mixed, gap).map(sighting => PhotoSighting { ..sighting, photos: 0 })
    == thinned(rows, gap).map(sighting => PhotoSighting { ..sighting, photos: 0 })
}
