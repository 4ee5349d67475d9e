// Runs the real main on a simulated machine, for the tests in end_to_end/.
import server/scenarios { write_file }

pub const command =
  "--cameras cameras.csv --days days.csv --habitat habitat.asc --sightings sightings.csv"

pub const photo_command =
  "--cameras cameras.csv --days days.csv --habitat habitat.asc --photos photos.csv"

// The command's input files. An empty one isn't written.
pub data Files { cameras: Text, days: Text, habitat: Text, sightings: Text = "", photos: Text = "" }

// The files in an embedded folder.
pub fn stored(folder: [(Str, [u8])]) -> Files {
  var texts = Map<Text, Text>()
  for (name, bytes) in folder {
    texts[name] = bytes.utf8() else panic("a case's files are text")
  }

  Files {
    cameras: texts["cameras.csv"],
    days: texts["days.csv"],
    habitat: texts["habitat.asc"],
    sightings: texts.get("sightings.csv") else "",
    photos: texts.get("photos.csv") else "",
  }
}

pub fn with_files(files: Files, scene: fn()) {
  scenarios.run(main, autostart: false, () => {
    write_file("cameras.csv", files.cameras)
    write_file("days.csv", files.days)
    write_file("habitat.asc", files.habitat)
    if not files.sightings.is_empty() { write_file("sightings.csv", files.sightings) }
    if not files.photos.is_empty() { write_file("photos.csv", files.photos) }
    scene()
  })
}
