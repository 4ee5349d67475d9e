// The photo records, and how they're thinned to sightings.
import csv
import time
import ./cameras { Cameras }
import ./input
import ./stations { station_of }

// `animal` is none if the photo is unidentified.
pub data Photo { line: Int, animal: Text?, camera: Text, time: Moment }

fn identified(name: Text?) -> Text? {
  if (try name).equals_no_case_ascii("unknown") { none } else { name }
}

pub fn parse(text: Str) -> List<Photo> {
  var table = input.open(text, ["animal", "camera", "time"]), photos = List<Photo>()
  while table.next() {
    photos.push(Photo {
      line: table.line(),
      animal: identified(table.optional_name("animal")),
      camera: table.name("camera"),
      time: table.time("time"),
    })
  }

  photos
}

// A photo of a known cat, at a station.
data Shot { animal: Text, station: Text, time: Moment }

Shot is Ordered

// One sighting: a photo and its repeats.
pub data Visit { animal: Text, station: Text, first: Moment, last: Moment, photos: Int }

fn is_repeat(shot: Shot, visit: Visit, gap: Duration) -> Bool {
  shot.animal == visit.animal and shot.station == visit.station and shot.time - visit.last <= gap
}

// The sightings, in order of animal, station and time.
pub fn thin(photos: [Photo], cameras: Cameras, gap: Duration) -> List<Visit> {
  var shots = photos.filter_map(photo => Shot {
    animal: try photo.animal,
    station: station_of(cameras, photo.camera),
    time: photo.time,
  })

  shots.sort()
  var visits = List<Visit>()
  for shot in shots {
    if edit visits.last() is some(visit) and is_repeat(shot, visit, gap) {
      visit.last = shot.time
      visit.photos += 1
    } else {
      (first, last) = (shot.time, shot.time)
      visits.push(Visit { animal: shot.animal, station: shot.station, first, last, photos: 1 })
    }
  }

  visits
}

fn time_text(moment: Moment) -> Text {
  clock = time.time_of_day(moment)
  "{time.date(moment)} {clock.hour.zero_pad(2)}:{clock.minute.zero_pad(2)}:{clock.second.zero_pad(2)}"
}

pub fn to_csv(visits: [Visit]) -> Text {
  var text = "animal,station,first,last,photos\n"
  for visit in visits {
    row: List<Text> = [
      visit.animal,
      visit.station,
      time_text(visit.first),
      time_text(visit.last),
      "{visit.photos}",
    ]
    csv.add_exact_row(edit text, row, ',', line_ending: :lf)
  }

  text
}
