// Why a survey's counts are those of the rows in its files.
part of survey

pub proof fn rows_are_counted(survey: Survey, sightings: [Sighting], text: Str) {
  spec header = input.header_of(text)
  spec rows = input.rows_of(text)

  require are_read_from(sightings, header, rows)
  require is_tally_of(survey.animals, sightings.filter(each => survey.season.has(each.date)))
  require survey.out_of_season == sightings.count(each => not survey.season.has(each.date))
  require survey.animals.values().sum(history => history.values().sum()) + survey.out_of_season
    == sightings.size

  claim counts_each_row(survey, text)

  prove every animal: Text {
    every camera: Text {
      times_seen(survey.animals, animal, camera)
        == rows_with(header, rows, survey.season, animal, camera)
    }
  } by {
    counts_agree(sightings, header, rows, survey.season, animal, camera)
  }
}

proof fn counts_agree(
  sightings: [Sighting],
  header: [List<u8>],
  rows: [List<List<u8>>],
  season: Season,
  animal: Text,
  camera: Text,
) {
  require are_read_from(sightings, header, rows)
  claim sightings
      .filter(each => season.has(each.date))
      .count(each => each.animal == animal and each.camera == camera)
    == rows_with(header, rows, season, animal, camera)
  decreases rows.size

  if rows.size > 0 {
    counts_agree(sightings[..rows.size - 1], header, rows[..rows.size - 1], season, animal, camera)
  }
}

proof fn thinned_are_counted(thinned: [PhotoSighting]) {
  claim every animal: Text {
    every station: Text {
      thinned
          .map(sighting => row_for(sighting))
          .count(each => each.animal == animal and each.camera == station)
        == thinned.count(sighting => sighting.animal == animal and sighting.station == station)
    }
  }

  decreases thinned.size

  if thinned.size > 0 { thinned_are_counted(thinned[..thinned.size - 1]) }
}

pub proof fn rows_are_possible(sightings: [Sighting], text: Str, working: Cameras) {
  spec header = input.header_of(text)
  spec rows = input.rows_of(text)

  require are_read_from(sightings, header, rows)
  require every sighting in sightings { is_possible(sighting, working) }

  claim every days: Text {
    if has_days_of(working, days) { is_on_working_days(text, "date", days) }
  }

  prove every at, row in rows {
    is_read_from(sightings[at], header, row)
      and is_working(working, sightings[at].camera, sightings[at].date)
  }
}

pub proof fn photos_are_possible(taken: [Photo], text: Str, working: Cameras) {
  require photos.are_read_from(taken, text)
  require every photo in taken { is_taken_on_duty(photo, working) }

  claim every days: Text {
    if has_days_of(working, days) { is_on_working_days(text, "time", days) }
  }
}
