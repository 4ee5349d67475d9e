// The command line: what can be typed, and which options go together.
import cli
import time { Date }
import ./season { Season, are_in_order }

const usual_gap_minutes = 30

type GapMinutes = Int where 0 <= it <= 1440

// Estimates how many snow leopards live in a landscape, from a camera trap survey.
data Arguments {
  cameras: cli.File,          // CSV with camera, x and y in meters, and optionally station
  days: cli.File,             // CSV with camera, first and last, for each run of working days
  habitat: cli.File,          // Esri ASCII grid of each cell's share of habitat, from 0 to 1
  sightings: cli.File?,       // CSV with animal, camera and date, for each sighting
  photos: cli.File?,          // in place of that, CSV with animal, camera and time, for each photo
  gap: GapMinutes?,           // the longest wait for a repeat photo, by default 30
  from: Date?,                // the season's first day, such as 2026-01-31
  to: Date?,                  // the season's last day
  map: cli.File?,             // also save each cell's expected homes, as an Esri ASCII grid
  save_sightings: cli.File?,  // also save the sightings that the photos were thinned to, as CSV
}

Arguments is cli.Cli {
  cameras as "--cameras FILE",
  days as "--days FILE",
  habitat as "--habitat FILE",
  sightings as "--sightings FILE",
  photos as "--photos FILE",
  gap as "--gap MINUTES",
  from as "--from DATE",
  to as "--to DATE",
  save_sightings as "--save-sightings FILE"
}

// The file that says which cats were seen, with the options that only go with its kind.
pub type Records = sightings(cli.File) | photos(cli.File, gap: Duration, save_sightings: cli.File?)

pub fn Records.file(self) -> cli.File {
  match self {
    :sightings(file) => file
    :photos(file, _, _) => file
  }
}

// What the command was asked to do.
pub data Options {
  cameras: cli.File,
  days: cli.File,
  habitat: cli.File,
  records: Records,
  season: Season,
  map: cli.File?,
}

pub fn Options.save_sightings(self) -> cli.File? {
  if @records is :photos(_, _, output) { output } else { none }
}

fn clash(message: LogLine) -> cli.Error { cli.invalid("leopards", message) }

fn Arguments.records(self) -> Records {
  match (@sightings, @photos) {
    (some(file), none) => {
      if @gap is not none { fail clash("--gap needs --photos") }
      if @save_sightings is not none { fail clash("--save-sightings needs --photos") }
      :sightings(file)
    }
    (none, some(file)) => :photos(file, 1m * (@gap else usual_gap_minutes), @save_sightings)
    else => fail clash("give exactly one of --sightings and --photos")
  }
}

fn Options.of(given: Arguments) -> Options {
  // The survey comes from the files and the season that were given.
  claim if succeeds { identical(result.days, given.days) }
  claim if succeeds {
    result.season.from == given.from and result.season.to == given.to
  }

  claim if succeeds and given.sightings is some(file) {
    result.records is :sightings(source) and identical(source, file)
  }

  claim if succeeds and given.photos is some(file) {
    result.records is :photos(source, _, _) and identical(source, file)
  }

  records = given.records()
  if not are_in_order(given.from, given.to) { fail clash("--from is after --to") }
  Options {
    cameras: given.cameras,
    days: given.days,
    habitat: given.habitat,
    records,
    season: Season { from: given.from, to: given.to },
    map: given.map,
  }
}

// Reads the command line. It fails for `--help` too.
pub fn Options.read() -> Options {
  Options.of(cli.read<Arguments>("leopards", reject_repeats: true))
}
