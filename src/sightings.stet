// Reads the sightings file.
import time { Date }
import ./input

pub data Sighting { line: Int, animal: Text, camera: Text, date: Date }

pub spec fn is_read_from(sighting: Sighting, header: [List<u8>], row: [List<u8>]) -> Bool {
  input.name_in(header, row, "animal") == sighting.animal
    and input.name_in(header, row, "camera") == sighting.camera
    and input.date_in(header, row, "date") == sighting.date
}

pub spec fn are_read_from(
  sightings: [Sighting],
  header: [List<u8>],
  rows: [List<List<u8>>],
) -> Bool {
  sightings.size == rows.size
    and every at, sighting in sightings { is_read_from(sighting, header, rows[at]) }
}

pub fn parse(text: Str) -> List<Sighting> {
  // Each row becomes one sighting, with that row's animal, camera and date.
  spec rows = input.rows_of(text)
  claim if succeeds { are_read_from(result, input.header_of(text), rows) }
  claim if succeeds {
    every sighting in result { not input.is_mark(sighting.animal) }
  }

  var table = input.open(text, ["animal", "camera", "date"]), sightings = List<Sighting>()
  loop {
    invariant sightings.size <= rows.size and table.rows_left() == rows[sightings.size..]

    // The sightings so far are those of the rows so far.
    invariant every at, sighting in sightings { is_read_from(sighting, table.header, rows[at]) }

    if not table.next() { return sightings }
    sightings.push(Sighting {
      line: table.line(),
      animal: table.cat("animal"),
      camera: table.name("camera"),
      date: table.date("date"),
    })
  }
}
