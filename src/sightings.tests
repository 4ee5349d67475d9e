import ./input { Mistake }
import ./samples { january }

test "a row is one sighting, however a spreadsheet has written it" {
  text = "\u{feff}Date,note, CAMERA ,Animal\r\n\r\n2026-01-07 00:00:00,\"two\nlines\",\tpass ,\"Dawa, jr\"\r\n"
    + " 2026-01-08,,ridge,Nima"
  expect parse(text) == [
    Sighting { line: 3, animal: "Dawa, jr", camera: "pass", date: january(7) },
    Sighting { line: 5, animal: "Nima", camera: "ridge", date: january(8) },
  ]
}

test "two columns of notes are ignored, like one" {
  expect parse("animal,note,camera,date,note\nNima,left side,pass,2026-01-07,snow")
    == [Sighting { line: 2, animal: "Nima", camera: "pass", date: january(7) }]
}

table Column   | heading: Str | cell: Str {
  animal       | "animal"     | "Nima"
  camera       | "camera"     | "pass"
  date         | "date"       | "2026-01-07"
  note         | "note"       | "snow"
  capital_note | " Note"      | "2026-01-08"
  unnamed      | ""           | "ridge"
}

test "a table is read if it has each needed column once, whatever others it has" (
  others: List<(Column, u8)>,
) {
  var columns: List<Column> = [:animal, :camera, :date]
  for (column, at) in others { columns.insert(Int(at) % (columns.size + 1), column) }
  text =
    columns.map(each => each.heading).join(",") + "\n" + columns.map(each => each.cell).join(",")
  if others.any(((column, _)) => column is :animal | :camera | :date) {
    expect parse(text) fails Mistake { line: 1, .. }
  } else {
    expect parse(text) == [Sighting { line: 2, animal: "Nima", camera: "pass", date: january(7) }]
  }
}
