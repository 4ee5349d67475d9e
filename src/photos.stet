// The photo records, and how they're thinned to sightings.
import csv
import time
import ./cameras { Cameras }
import ./input
import ./stations { station_of }

// `animal` is none if the photo is unidentified.
pub data Photo { line: Int, animal: Text?, camera: Text, time: Moment }

spec fn is_unidentified(name: Text?) -> Bool { name is not some(text) or input.is_mark(text) }

fn identified(name: Text?) -> Text? {
  claim result == if is_unidentified(name) { none } else { name }

  if input.is_mark(try name) { none } else { name }
}

pub spec fn is_read_from(photo: Photo, header: [List<u8>], row: [List<u8>]) -> Bool {
  animal = input.name_in(header, row, "animal")
  photo.animal == (if is_unidentified(animal) { none } else { animal })
    and input.name_in(header, row, "camera") == photo.camera
    and input.date_in(header, row, "time") == time.date(photo.time)
}

// Each row is one photo, with that row's animal, camera and date.
pub spec fn are_read_from(photos: [Photo], text: Str) -> Bool {
  opaque

  (header, rows) = (input.header_of(text), input.rows_of(text))
  photos.size == rows.size and every at, photo in photos { is_read_from(photo, header, rows[at]) }
}

pub spec fn unidentified_rows(text: Str) -> Int {
  input.rows_of(text)
    .count(row => is_unidentified(input.name_in(input.header_of(text), row, "animal")))
}

pub fn parse(text: Str) -> List<Photo> {
  spec rows = input.rows_of(text)
  claim if succeeds { are_read_from(result, text) }
  claim if succeeds {
    result.count(photo => photo.animal is none) == unidentified_rows(text)
  }

  claim if succeeds {
    every photo in result { photo.animal is not some(name) or not input.is_mark(name) }
  }

  var table = input.open(text, ["animal", "camera", "time"]), photos = List<Photo>()
  loop {
    invariant photos.size <= rows.size and table.rows_left() == rows[photos.size..]

    // The photos so far are those of the rows so far.
    invariant every at, photo in photos { is_read_from(photo, table.header, rows[at]) }
    invariant photos.count(photo => photo.animal is none) == rows[..photos.size].count(
      row => is_unidentified(input.name_in(input.header_of(text), row, "animal"))
    )

    if not table.next() { return photos }
    photos.push(Photo {
      line: table.line(),
      animal: identified(table.optional_name("animal")),
      camera: table.name("camera"),
      time: table.time("time"),
    })
  }
}

// A photo of a known cat, at a station.
data Shot { animal: Text, station: Text, time: Moment }

Shot is Ordered

// A sighting that was thinned from photos: the first one and its repeats.
pub data PhotoSighting { animal: Text, station: Text, first: Moment, last: Moment, photos: Int }

spec fn PhotoSighting.start(self) -> Shot {
  Shot { animal: @animal, station: @station, time: @first }
}

spec fn photos_in(sightings: [PhotoSighting], animal: Text, station: Text) -> Int {
  sightings.sum(sighting => if sighting.animal == animal and sighting.station == station {
    sighting.photos
  } else {
    0
  })
}

// Whether the shot comes within the gap after the other, for the same cat and station.
spec fn follows(shot: Shot, other: Shot, gap: Duration) -> Bool {
  shot.animal == other.animal
    and shot.station == other.station
    and other.time < shot.time
    and shot.time - other.time <= gap
}

// This rule doesn't depend on the shots' order, or on how often each is there.
spec fn is_start(shot: Shot, shots: [Shot], gap: Duration) -> Bool {
  shots.has(shot) and not any other in shots { follows(shot, other, gap) }
}

// The sightings start at just those shots, each once and in order.
spec fn have_right_starts(sightings: [PhotoSighting], shots: [Shot], gap: Duration) -> Bool {
  (every sighting in sightings { is_start(sighting.start(), shots, gap) })
    and (every shot in shots {
      if is_start(shot, shots, gap) {
        any sighting in sightings { sighting.start() == shot }
      }
    })
    and every later in 0..sightings.size {
      every earlier in 0..later { sightings[earlier].start() < sightings[later].start() }
    }
}

fn is_repeat(shot: Shot, sighting: PhotoSighting, gap: Duration) -> Bool {
  shot.animal == sighting.animal
    and shot.station == sighting.station
    and shot.time - sighting.last <= gap
}

fn sightings_of(shots: [Shot], gap: Duration) -> List<PhotoSighting> {
  proved require shots.sorted((one, other) => one < other), gap >= 0s
  claim have_right_starts(result, shots, gap)
  claim every sighting in result { sighting.photos >= 1 }
  claim result.sum(sighting => sighting.photos) == shots.size
  claim every animal: Text {
    every station: Text {
      photos_in(result, animal, station)
        == shots.count(shot => shot.animal == animal and shot.station == station)
    }
  }

  var sightings = List<PhotoSighting>()
  for at, shot in shots {
    invariant if at == 0 {
      sightings.is_empty()
    } else {
      sightings.last() is some(sighting)
        and shots[at - 1] == Shot { ..sighting.start(), time: sighting.last }
        and sighting.first <= sighting.last
    }

    invariant every sighting in sightings { is_start(sighting.start(), shots, gap) }
    invariant every done in shots[..at] {
      if is_start(done, shots, gap) {
        any sighting in sightings { sighting.start() == done }
      }
    }

    invariant every later in 0..sightings.size {
      every earlier in 0..later { sightings[earlier].start() < sightings[later].start() }
    }

    invariant every animal: Text {
      every station: Text {
        photos_in(sightings, animal, station)
          == shots[..at].count(done => done.animal == animal and done.station == station)
      }
    }

    if edit sightings.last() is some(sighting) and is_repeat(shot, sighting, gap) {
      sighting.last = shot.time
      sighting.photos += 1
    } else {
      (first, last) = (shot.time, shot.time)
      sightings.push(PhotoSighting {
        animal: shot.animal,
        station: shot.station,
        first,
        last,
        photos: 1,
      })
    }
  }

  sightings
}

fn shot_in(photo: Photo, cameras: Cameras) -> Shot? {
  claim if result is some(shot) { shot.time == photo.time }

  Shot { animal: try photo.animal, station: station_of(cameras, photo.camera), time: photo.time }
}

// The sightings, in order of animal, station and time.
pub fn thin(photos: [Photo], cameras: Cameras, gap: Duration) -> List<PhotoSighting> {
  require gap >= 0s
  claim have_right_starts(result, photos.filter_map(photo => shot_in(photo, cameras)), gap)
  claim every sighting in result {
    sighting.photos >= 1 and any photo in photos {
      photo.animal == sighting.animal
        and station_of(cameras, photo.camera) == sighting.station
        and photo.time == sighting.first
    }
  }

  // Each photo of a known cat is in one sighting, which is of that cat and that station.
  claim result.sum(sighting => sighting.photos) == photos.count(photo => photo.animal is not none)
  claim every animal: Text {
    every station: Text {
      photos_in(result, animal, station) == photos.count(
        photo => photo.animal == animal and station_of(cameras, photo.camera) == station
      )
    }
  }

  var shots = photos.filter_map(photo => shot_in(photo, cameras))
  spec unsorted = shots
  shots.sort()
  sightings = sightings_of(shots, gap)
  proof starts_ignore_order(sightings, shots, unsorted, gap)
  proof shots_are_counted(photos, cameras)
  sightings
}

spec fn have_same_shots(one: [Shot], other: [Shot]) -> Bool {
  (every shot in one { other.has(shot) }) and every shot in other { one.has(shot) }
}

proof fn starts_ignore_order(
  sightings: [PhotoSighting],
  one: [Shot],
  other: [Shot],
  gap: Duration,
) {
  require have_right_starts(sightings, one, gap), have_same_shots(one, other)
  claim have_right_starts(sightings, other, gap)
}

proof fn shots_are_counted(photos: [Photo], cameras: Cameras) {
  claim every animal: Text {
    every station: Text {
      photos
          .filter_map(photo => shot_in(photo, cameras))
          .count(shot => shot.animal == animal and shot.station == station)
        == photos.count(
          photo => photo.animal == animal and station_of(cameras, photo.camera) == station
        )
    }
  }

  decreases photos.size

  if photos.size > 0 { shots_are_counted(photos[..photos.size - 1], cameras) }
}

// Whether each photo of one list is in the other, on any line.
spec fn are_all_in(photos: [Photo], others: [Photo]) -> Bool {
  every photo in photos {
    any other in others { Photo { ..other, line: photo.line } == photo }
  }
}

// Reordering the photos, or entering some of them twice, changes no sighting's cat, station or
// start.
pub proof fn order_and_copies_change_nothing(
  one: [Photo],
  other: [Photo],
  cameras: Cameras,
  gap: Duration,
) {
  require gap >= 0s, are_all_in(one, other), are_all_in(other, one)
  claim thin(one, cameras, gap).map(sighting => sighting.start())
    == thin(other, cameras, gap).map(sighting => sighting.start())

  (first, second) = (thin(one, cameras, gap), thin(other, cameras, gap))
  shots = other.filter_map(photo => shot_in(photo, cameras))
  starts_ignore_order(first, one.filter_map(photo => shot_in(photo, cameras)), shots, gap)
  starts_are_unique(first, second, shots, gap)
}

proof fn starts_are_unique(
  one: [PhotoSighting],
  other: [PhotoSighting],
  shots: [Shot],
  gap: Duration,
) {
  require have_right_starts(one, shots, gap), have_right_starts(other, shots, gap)
  claim one.map(sighting => sighting.start()) == other.map(sighting => sighting.start())

  same_members_sorted(
    one.map(sighting => sighting.start()),
    other.map(sighting => sighting.start()),
    (a, b) => a < b,
  )
}

fn time_text(moment: Moment) -> Text {
  clock = time.time_of_day(moment)
  "{time.date(moment)} {clock.hour.zero_pad(2)}:{clock.minute.zero_pad(2)}:{clock.second.zero_pad(2)}"
}

pub fn to_csv(sightings: [PhotoSighting]) -> Text {
  var text = "animal,station,first,last,photos\n"
  for sighting in sightings {
    row: List<Text> = [
      sighting.animal,
      sighting.station,
      time_text(sighting.first),
      time_text(sighting.last),
      "{sighting.photos}",
    ]
    csv.add_exact_row(edit text, row, ',', line_ending: :lf)
  }

  text
}
