import time
import ./input { Mistake }

fn only_photo(row: Str) -> Photo {
  [photo] = parse("animal,camera,time\n{row}") else panic("there's one row")
  photo
}

test "a time can have a T, and can leave off its seconds" {
  (written, meant) = each(
    ("2026-01-31 18:04:59", "2026-01-31T18:04:59Z"),
    ("2026-01-31T18:04:59", "2026-01-31T18:04:59Z"),
    ("2026-01-31 18:04", "2026-01-31T18:04:00Z"),
    (" 2024-02-29T00:00\t", "2024-02-29T00:00:00Z"),
    ("0000-01-01 00:00:00", "0000-01-01T00:00:00Z"),
    ("9999-12-31 23:59:59", "9999-12-31T23:59:59Z"),
  )
  expect only_photo("Dawa,Cave,{written}").time == time.parse(meant)
}

test "any other time is refused with its line, even in an unidentified photo" {
  written = each(
    "",
    "2026-01-31",
    "18:04:59",
    "2026-01-31 18",
    "2026-01-31 18:04:",
    "2026-01-31 18:04:5",
    "2026-01-31 24:00",
    "2026-01-31 24:00:00",
    "2026-01-31 18:60",
    "2026-01-31 23:59:60",
    "2026-01-31 18:04Z",
    "2026-01-31T18:04:59Z",
    "2026-01-31T18:04+06",
    "2026-01-31 18:04:59+06:00",
    "2026-01-31 18:04:59.000",
    "2026-01-31 18:04.59",
    "2026-01-31 18.04",
    "2026-01-31 06:04 PM",
    "2026-01-31 8:04:59",
    "2026-01-31  8:04:59",
    "2026-01-31 +8:04",
    "2026-01-31  18:04",
    "2026-01-31t18:04",
    "2026-01-31_18:04",
    "2026:01:31 18:04:59",
    "2026-02-29 18:04",
    "2026-01-3é18:04",
  )
  expect only_photo("{each("Dawa", "")},Cave,{written}") fails Mistake {
    line: 2,
    message: "time: must be a date and time, such as 2026-01-31 18:04:59",
  }
}

test "a photo is unidentified just if its animal is blank or unknown" {
  for cell in ["", " ", "\u{a0}\u{200b}", "unknown", "UNKNOWN", "unKnown", " Unknown\u{a0}"] {
    expect only_photo("{cell},Cave,2026-01-31 18:04").animal is none
  }

  for cell in ["Dawa", "?", "unknown 2", "un known"] {
    expect only_photo("{cell},Cave,2026-01-31 18:04").animal == cell
  }
}

test "a photo needs a camera" {
  expect only_photo(",,2026-01-31 18:04") fails Mistake {
    line: 2,
    message: "camera: can't be blank",
  }
}

test "ditto marks can't swallow a photo" {
  expect only_photo("\",Cave,2026-01-31 18:04\n\",Cave,2026-01-31 18:05") fails Mistake {
    line: 2,
    message: "a cell seems to hold another row, so look for a stray quotation mark",
  }
}
