// The photo records.
import ./input

// `animal` is none if the photo is unidentified.
pub data Photo { line: Int, animal: Text?, camera: Text, time: Moment }

fn identified(name: Text?) -> Text? {
  if (try name).equals_no_case_ascii("unknown") { none } else { name }
}

pub fn parse(text: Str) -> List<Photo> {
  var table = input.open(text, ["animal", "camera", "time"]), photos = List<Photo>()
  while table.next() {
    photos.push(Photo {
      line: table.line(),
      animal: identified(table.optional_name("animal")),
      camera: table.name("camera"),
      time: table.time("time"),
    })
  }

  photos
}
