// The sightings, checked against the cameras' working days and counted.
part proofs/survey

import time
import ./cameras { Cameras, has_days_of, is_working, says_working }
import ./input { Mistake }
import ./photos { Photo, PhotoSighting, thin }
import ./season { Season }
import ./sightings { Sighting, are_read_from, is_read_from }
import ./stations

// How often one animal was seen, by camera.
pub type History = Map<Text, Int>

// How photos from this many cameras became a survey's sightings. The counts are of all the photos,
// but the sightings are only the season's.
pub data Thinning {
  cameras: Size,
  photos: Size,
  unidentified: Size,
  repeats: Int,
  sightings: List<PhotoSighting>,
}

// In a survey from photos, each of the `cameras` is a station. They have only the season's working
// days, and the `animals` only its sightings.
pub type Survey {
  pub readonly cameras: Cameras,
  pub readonly animals: Map<Text, History>,
  pub readonly season: Season = Season {},
  pub readonly out_of_season: Size = 0,
  pub readonly thinning: Thinning? = none,
}
  claim every _, history in @animals {
    every camera, count in history { count > 0 and @cameras.has(camera) }
  }

// No mark for an unidentified cat is counted as an animal.
pub spec fn has_only_cats(survey: Survey) -> Bool {
  every animal, _ in survey.animals { not input.is_mark(animal) }
}

// It has a mistake for every sighting that was rejected, so that they can all be mended at once.
pub data Rejected { mistakes: List<Mistake> }

spec fn is_possible(sighting: Sighting, cameras: Cameras) -> Bool {
  is_working(cameras, sighting.camera, sighting.date)
}

fn objection(sighting: Sighting, cameras: Cameras) -> Mistake? {
  claim (result is none) == is_possible(sighting, cameras)
  claim if result is some(mistake) { mistake.line == sighting.line }

  line = sighting.line
  camera = cameras.get(sighting.camera)
    else return Mistake { line, message: "there's no camera {sighting.camera}" }
  if camera.was_working(sighting.date) { return none }
  Mistake {
    line,
    message: "{sighting.animal} was sighted on {sighting.date}, when camera {sighting.camera} was off",
  }
}

spec fn times_seen(animals: Map<Text, History>, animal: Text, camera: Text) -> Int {
  history = animals.get(animal) else return 0
  history.get(camera) else 0
}

spec fn is_tally_of(animals: Map<Text, History>, sightings: [Sighting]) -> Bool {
  every animal: Text {
    every camera: Text {
      times_seen(animals, animal, camera)
        == sightings.count(each => each.animal == animal and each.camera == camera)
    }
  }
}

fn tally(sightings: [Sighting]) -> Map<Text, History> {
  claim is_tally_of(result, sightings)
  claim every _, history in result {
    every camera, count in history {
      count > 0 and any each in sightings { each.camera == camera }
    }
  }

  claim every animal, _ in result {
    any each in sightings { each.animal == animal }
  }

  claim result.values().sum(history => history.values().sum()) == sightings.size

  var animals = Map<Text, History>()
  for sighting in sightings {
    edit history = animals.get_or_insert(sighting.animal, History())
    history.get_or_insert(sighting.camera, 0) += 1
  }

  animals
}

pub fn Survey.of(
  take cameras: Cameras,
  take sightings: List<Sighting>,
  season: Season = Season {},
) -> Survey {
  // It's accepted exactly when each sighting's camera was working that day, in season or not.
  claim succeeds == every sighting in old sightings { is_possible(sighting, old cameras) }

  // Otherwise it names the line of every sighting that's impossible, once, and no other line.
  claim if fails rejected {
    rejected.mistakes.map(mistake => mistake.line)
      == (old sightings)
        .filter(each => not is_possible(each, old cameras))
        .map(each => some(each.line))
  }

  // Each sighting is counted once, for its own animal and camera or else as out of season.
  claim if succeeds {
    is_tally_of(result.animals, (old sightings).filter(each => season.has(each.date)))
  }

  claim if succeeds {
    result.out_of_season == (old sightings).count(each => not season.has(each.date))
  }

  claim if succeeds {
    result.sighting_count() + result.out_of_season == (old sightings).size
  }

  claim if succeeds {
    result.season == season and identical(result.cameras, season.cut(old cameras))
  }

  claim if succeeds {
    every animal, _ in result.animals {
      any each in old sightings { each.animal == animal }
    }
  }

  // A season that covers every working day leaves nothing out.
  claim if succeeds and season.covers(old cameras) {
    result.out_of_season == 0 and identical(result.cameras, old cameras)
  }

  mistakes = sightings.filter_map(sighting => objection(sighting, cameras))
  if not mistakes.is_empty() { fail Rejected { mistakes } }
  prove if season.covers(cameras) {
    every each in sightings { season.has(each.date) }
  }

  given = sightings.size
  sightings.retain(each => season.has(each.date))
  Survey {
    cameras: season.cut(cameras),
    animals: tally(sightings),
    season,
    out_of_season: given - sightings.size,
  }
}

// A photo is rejected just as this sighting would be.
fn sighting_in(photo: Photo) -> Sighting {
  Sighting {
    line: photo.line,
    animal: photo.animal else "an unidentified cat",
    camera: photo.camera,
    date: time.date(photo.time),
  }
}

// The row that a team would enter by hand. It's on no line of a file.
fn row_for(sighting: PhotoSighting) -> Sighting {
  Sighting {
    line: 0,
    animal: sighting.animal,
    camera: sighting.station,
    date: time.date(sighting.first),
  }
}

// Each photo is unidentified, a repeat or the start of a sighting, which may be out of season. The
// fit is given just the sightings that can be saved.
pub spec fn counts_each_photo(survey: Survey, photos: Int, unidentified: Int) -> Bool {
  opaque

  survey.thinning is some(thinning)
    and thinning.photos == photos
    and thinning.unidentified == unidentified
    and unidentified + thinning.repeats + survey.out_of_season + thinning.sightings.size == photos
    and survey.animals.values().sum(history => history.values().sum()) == thinning.sightings.size
    and every animal: Text {
      every station: Text {
        times_seen(survey.animals, animal, station) == thinning.sightings.count(
          sighting => sighting.animal == animal and sighting.station == station
        )
      }
    }
}

spec fn is_taken_on_duty(photo: Photo, cameras: Cameras) -> Bool {
  is_working(cameras, photo.camera, time.date(photo.time))
}

pub fn Survey.of_photos(
  cameras: Cameras,
  photos: [Photo],
  gap: Duration,
  season: Season = Season {},
) -> Survey {
  require gap >= 0s

  // They're accepted exactly when each photo's own camera was working that day, in season or not.
  claim succeeds == every photo in photos { is_taken_on_duty(photo, cameras) }

  // Otherwise it names the line of every other photo, once, and no other line.
  claim if fails rejected {
    rejected.mistakes.map(mistake => mistake.line)
      == photos.filter(each => not is_taken_on_duty(each, cameras)).map(each => some(each.line))
  }

  claim if succeeds {
    counts_each_photo(result, photos.size, photos.count(photo => photo.animal is none))
  }

  // A sighting belongs to the day of its first photo, and its repeats go with it.
  claim if succeeds {
    all = thin(photos, cameras, gap)
    result.thinning is some(thinning)
      and thinning.repeats == all.sum(sighting => sighting.photos - 1)
      and thinning.sightings == all.filter(sighting => season.has(time.date(sighting.first)))
      and result.out_of_season == all.count(sighting => not season.has(time.date(sighting.first)))
  }

  claim if succeeds {
    result.season == season and identical(result.cameras, season.cut(stations.merged(cameras)))
  }

  claim if succeeds {
    every animal, _ in result.animals {
      any photo in photos { photo.animal == animal }
    }
  }

  claim if succeeds and season.covers(cameras) { result.out_of_season == 0 }

  mistakes = photos.filter_map(photo => objection(sighting_in(photo), cameras))
  if not mistakes.is_empty() { fail Rejected { mistakes } }

  // Thinning comes first, or a repeat just after the season began would start a sighting.
  all = thin(photos, cameras, gap)
  kept = all.filter(sighting => season.has(time.date(sighting.first)))
  proof thinned_are_counted(kept)
  prove all.sum(sighting => sighting.photos - 1) == all.sum(sighting => sighting.photos) - all.size
  prove all.size - kept.size == all.count(sighting => not season.has(time.date(sighting.first)))
  merged = stations.merged(cameras)
  prove every sighting in all { merged.has(sighting.station) }
  prove every sighting in kept { merged.has(sighting.station) }
  prove if season.covers(cameras) {
    every sighting in all { season.has(time.date(sighting.first)) }
  }

  Survey {
    cameras: season.cut(merged),
    animals: tally(kept.map(sighting => row_for(sighting))),
    season,
    out_of_season: all.size - kept.size,
    thinning: Thinning {
      cameras: cameras.size,
      photos: photos.size,
      unidentified: photos.count(photo => photo.animal is none),
      repeats: all.sum(sighting => sighting.photos - 1),
      sightings: kept,
    },
  }
}

pub fn Survey.sighting_count(self) -> Int {
  @animals.values().sum(history => history.values().sum())
}

spec fn is_in_season(header: [List<u8>], row: [List<u8>], season: Season) -> Bool {
  input.date_in(header, row, "date") is some(date) and season.has(date)
}

spec fn rows_with(
  header: [List<u8>],
  rows: [List<List<u8>>],
  season: Season,
  animal: Text,
  camera: Text,
) -> Int {
  rows.count(row => {
    is_in_season(header, row, season)
      and input.name_in(header, row, "animal") == animal
      and input.name_in(header, row, "camera") == camera
  })
}

// The survey's totals are those of the file's rows in its season, for each animal and camera and in
// all. The other rows are counted as out of season.
pub spec fn counts_each_row(survey: Survey, text: Str) -> Bool {
  (header, rows) = (input.header_of(text), input.rows_of(text))
  survey.animals.values().sum(history => history.values().sum()) + survey.out_of_season == rows.size
    and survey.out_of_season == rows.count(row => not is_in_season(header, row, survey.season))
    and every animal: Text {
      every camera: Text {
        times_seen(survey.animals, animal, camera)
          == rows_with(header, rows, survey.season, animal, camera)
      }
    }
}

// For each row of the sightings or photos, some row of the days says that its camera was working
// then.
pub spec fn is_on_working_days(sightings: Str, date_column: Str, days: Str) -> Bool {
  opaque

  header = input.header_of(sightings)
  every row in input.rows_of(sightings) {
    input.name_in(header, row, "camera") is some(camera)
      and input.date_in(header, row, date_column) is some(date)
      and any period in input.rows_of(days) {
        says_working(input.header_of(days), period, camera, date)
      }
  }
}

pub spec fn seen_in_two_places(history: History, cameras: Cameras) -> Bool {
  any first, first_count in history {
    any second, second_count in history {
      first != second
        and first_count > 0
        and second_count > 0
        and cameras.get(first) is some(one)
        and cameras.get(second) is some(other)
        and one.position != other.position
    }
  }
}

// Whether the animal was seen at two cameras that stood in different places.
fn has_moved(history: History, cameras: Cameras) -> Bool {
  proved require every camera, count in history { count > 0 and cameras.has(camera) }
  claim result == seen_in_two_places(history, cameras)

  history.any((first, _) => {
    history.any(
      (second, _) => first != second and cameras[first].position != cameras[second].position
    )
  })
}

pub fn Survey.moved_count(self) -> Size {
  claim result == @animals.values().count(history => seen_in_two_places(history, @cameras))

  @animals.count((_, history) => has_moved(history, @cameras))
}
