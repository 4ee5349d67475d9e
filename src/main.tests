// Runs the real main on a simulated machine, for the tests in end_to_end/.
import server/scenarios { CommandResult, read_file, run_command, write_file }
import ./end_to_end/surveys {
  cave, cave_totals, grid, no_movement, photo_example, photo_report, plateau, square, square_report,
  stayers, two_sightings,
}

pub const command =
  "--cameras cameras.csv --days days.csv --habitat habitat.asc --sightings sightings.csv"

pub const photo_command =
  "--cameras cameras.csv --days days.csv --habitat habitat.asc --photos photos.csv"

// The command's input files. An empty one isn't written.
pub data Files { cameras: Text, days: Text, habitat: Text, sightings: Text = "", photos: Text = "" }

// The files in an embedded folder.
pub fn stored(folder: [(Str, [u8])]) -> Files {
  var texts = Map<Text, Text>()
  for (name, bytes) in folder {
    texts[name] = bytes.utf8() else panic("a case's files are text")
  }

  Files {
    cameras: texts["cameras.csv"],
    days: texts["days.csv"],
    habitat: texts["habitat.asc"],
    sightings: texts.get("sightings.csv") else "",
    photos: texts.get("photos.csv") else "",
  }
}

pub fn with_files(files: Files, scene: fn()) {
  scenarios.run(main, autostart: false, () => {
    write_file("cameras.csv", files.cameras)
    write_file("days.csv", files.days)
    write_file("habitat.asc", files.habitat)
    if not files.sightings.is_empty() { write_file("sightings.csv", files.sightings) }
    if not files.photos.is_empty() { write_file("photos.csv", files.photos) }
    scene()
  })
}

test "the saved map adds up to the animals in the report" with scenarios {
  with_files(square, () => {
    expect run_command("{command} --map homes.asc") == CommandResult { stdout: square_report }
    saved = read_file("homes.asc") else panic("the map was saved")
    cells = saved.lines()[6..].flat_map(line => line.words().filter_map(word => word.to_float()))
    expect cells.size == 400 and cells.sum().is_near(17.1664, 1e-4)
  })
}

test "no map is saved without an estimate" with scenarios {
  files = Files { ..square, sightings: stayers }
  with_files(files, () => {
    expect run_command("{command} --map homes.asc").exit_code == 4
    expect read_file("homes.asc") is none
  })
}

test "the map never replaces an input" with scenarios {
  with_files(square, () => {
    file = each("cameras.csv", "days.csv", "habitat.asc", "sightings.csv")
    before = read_file(file)
    expect run_command("{command} --map ./{file}") == CommandResult {
      exit_code: 2,
      stderr: "leopards: --map would overwrite the input {file}\n",
    }

    expect read_file(file) == before
  })
}

test "a map that can't be saved exits with 3" with scenarios {
  with_files(square, () => {
    result = run_command("{command} --map gone/homes.asc")
    expect result.exit_code == 3 and result.stderr.starts_with("leopards: the map wasn't saved")
    expect result.stdout == square_report
  })
}

test "a map that goes to standard output comes after the whole report" with scenarios {
  with_files(square, () => {
    expect run_command("{command} --map homes.asc").exit_code == 0
    saved = read_file("homes.asc") else panic("the map was saved")
    expect run_command("{command} --map /dev/stdout")
      == CommandResult { stdout: square_report + saved }
  })
}

test "photos are thinned to sightings, and a station's cameras are one place" with scenarios {
  with_files(cave, () => {
    expect run_command(photo_command + each("", " --gap 30"))
      == CommandResult { exit_code: 4, stdout: cave_totals, stderr: no_movement }
  })
}

test "the gap can be a whole day, and the cautions name stations" with scenarios {
  files = Files {
    ..cave,
    cameras: cave.cameras + "Spur,Ridge,512010,4009000\nGully,,505000,4004960\n",
    days: cave.days
      + "Cave2,2027-01-01,2027-01-02\nSpur,2026-01-06,2026-01-15\nGully,2026-01-26,2026-01-30\n",
  }

  with_files(files, () => {
    stdout = """
      Animal  Photos  Sightings  Stations
      Dawa         6          2         1
      Pema         3          1         1
      Tashi        1          1         1

      Photos                       12
      Unidentified photos           2
      Repeat photos                 6
      Sightings                     4
      Animals seen                  3
      Seen in two places or more    0
      Cameras                       5
      Stations                      3
      Working station-days         52
      Habitat, km²                300

      Caution: the survey runs from 2026-01-01 (Cave) to 2027-01-02 (Cave), which is over a year, so check these dates.

      Caution: Cave and Gully worked together under 50 m apart, so make them one station.

      """
    expect run_command("{photo_command} --gap 1440")
      == CommandResult { exit_code: 4, stdout, stderr: no_movement }
  })
}

test "the sightings are saved even if there's no estimate" with scenarios {
  with_files(cave, () => {
    expect run_command("{photo_command} --save-sightings thinned.csv --map homes.asc")
      == CommandResult { exit_code: 4, stdout: cave_totals, stderr: no_movement }
    expect read_file("homes.asc") is none
    expect read_file("thinned.csv") == """
      animal,station,first,last,photos
      Dawa,Cave,2026-01-10 23:40:00,2026-01-11 00:35:00,4
      Dawa,Cave,2026-01-11 01:05:01,2026-01-11 01:05:01,1
      Dawa,Cave,2026-01-30 23:59:59,2026-01-30 23:59:59,1
      Pema,Ridge,2026-01-01 00:00:00,2026-01-01 00:00:00,2
      Pema,Ridge,2026-01-02 00:00:00,2026-01-02 00:00:00,1
      Tashi,Cave,2026-01-10 23:55:10,2026-01-10 23:55:10,1

      """
  })
}

test "saved names are quoted where needed, and unidentified photos have no row" with scenarios {
  (animal, rows) = each(
    (
      `"Dawa ""jr"""`,
      `"Dawa ""jr""","Ridge, top",2026-01-03 06:00:00,2026-01-03 06:00:00,1` + "\n",
    ),
    ("unknown", ""),
  )

  files = Files {
    ..cave,
    cameras: cave.cameras.replace("Ridge,,", `Ridge,"Ridge, top",`),
    photos: "animal,camera,time\n{animal},Ridge,2026-01-03 06:00",
  }

  with_files(files, () => {
    expect run_command("{photo_command} --save-sightings thinned.csv").exit_code == 4
    expect read_file("thinned.csv") == "animal,station,first,last,photos\n{rows}"
  })
}

test "refused input leaves older saved sightings as they were" with scenarios {
  with_files(cave, () => {
    write_file("thinned.csv", "older")
    (file, text) = each(
      ("photos.csv", cave.photos + "unknown,Ridge,2026-01-11 00:00"),
      ("photos.csv", cave.photos + "Dawa,Ridge,2026-01-10 24:00"),
      ("cameras.csv", cave.cameras + "Cave3,Cave,504999,4005000"),
      ("days.csv", ""),
      ("habitat.asc", ""),
    )

    write_file(file, text)
    result = run_command("{photo_command} --save-sightings thinned.csv")
    expect result.exit_code == 1 and result.stdout == "" and read_file("thinned.csv") == "older"
  })
}

test "sightings that can't be saved exit with 3, after the reason for giving no estimate"
    with scenarios {
  with_files(cave, () => {
    expect run_command("{photo_command} --save-sightings gone/thinned.csv") == CommandResult {
      exit_code: 3,
      stdout: cave_totals,
      stderr: no_movement
        + "leopards: the sightings weren't saved: gone/thinned.csv: no such file or folder\n",
    }
  })
}

test "the saved sightings never replace an input" with scenarios {
  with_files(cave, () => {
    file = each("cameras.csv", "days.csv", "habitat.asc", "photos.csv")
    before = read_file(file)
    expect run_command("{photo_command} --save-sightings ./{file}") == CommandResult {
      exit_code: 2,
      stderr: "leopards: --save-sightings would overwrite the input {file}\n",
    }

    expect read_file(file) == before
  })
}

test "the map and the sightings can't be one file, even a new one" with scenarios {
  with_files(cave, () => {
    if each(false, true) { write_file("out", "older") }
    before = read_file("out")
    expect run_command("{photo_command} --save-sightings out --map {each("out", "./out")}")
      == CommandResult {
        exit_code: 2,
        stderr: "leopards: --map and --save-sightings would overwrite each other\n",
      }

    expect read_file("out") == before
  })
}

test "photos give a whole report, with or without the saved files" with scenarios {
  with_files(stored(photo_example), () => {
    expect run_command(photo_command + each("", " --map homes.asc --save-sightings thinned.csv"))
      == CommandResult { stdout: photo_report }
  })
}

test "one file that can't be saved costs neither the other nor the report" with scenarios {
  with_files(stored(photo_example), () => {
    (lost, kept) = each(("--map", "--save-sightings"), ("--save-sightings", "--map"))
    result = run_command("{photo_command} {lost} gone/lost {kept} kept")
    expect result.exit_code == 3 and result.stderr.contains("saved: gone/lost")
    expect result.stdout == photo_report and read_file("kept") is not none
  })
}

const season_case = embed "cases/season/"
const season_report: Str = embed "golden/season.txt"

test "a season gives a report from just its own sightings and working days" with scenarios {
  with_files(stored(season_case), () => {
    expect run_command("{command} --from 2026-02-01 --to 2026-03-31")
      == CommandResult { stdout: season_report }
  })
}

test "a season that covers every working day changes nothing but its own line" with scenarios {
  with_files(square, () => {
    ends = each("--from 2026-01-01 --to 2026-03-31", "--from 0000-01-01", "--to 9999-12-31")
    stdout = square_report.replace("\nSightings ", "\nOut-of-season sightings       0\nSightings ")
    expect run_command("{command} {ends} --map season.asc") == CommandResult { stdout }
    expect run_command("{command} --map whole.asc").exit_code == 0
    expect read_file("season.asc") == read_file("whole.asc")
  })
}

test "the moves, dates and facing cameras of other seasons don't count" with scenarios {
  files = Files {
    cameras: """
      camera,x,y
      Cave,504000,4004000
      Cave2,504010,4004000
      Ridge,512000,4009000
      """,
    days: """
      camera,first,last
      Cave,2026-01-01,2026-03-01
      Cave,2027-01-01,2027-03-01
      Cave2,2027-01-01,2027-03-01
      Ridge,2026-01-10,2026-03-12
      Ridge,2027-01-01,2027-03-01
      """,
    habitat: grid(4, 3, 5000),
    sightings: """
      animal,camera,date
      Dawa,Cave,2026-01-05
      Dawa,Cave,2026-02-28
      Pema,Ridge,2026-01-21
      Dawa,Ridge,2026-03-01
      Tashi,Cave2,2027-01-06
      Pema,Cave,2027-02-05
      """,
  }

  with_files(files, () => {
    stdout = """
      Animal  Sightings  Cameras
      Dawa            2        1
      Pema            1        1

      Out-of-season sightings       3
      Sightings                     3
      Animals seen                  2
      Seen in two places or more    0
      Cameras                       3
      Working camera-days         109
      Habitat, km²                300

      """
    expect run_command("{command} --to 2026-02-28")
      == CommandResult { exit_code: 4, stdout, stderr: no_movement }
  })
}

test "a cat's long move is named only if both of its ends are in the season" with scenarios {
  files = plateau(more_sightings: "Zaya,B1,2026-01-11\nZaya,Far,2026-03-12\n")
  with_files(files, () => {
    (ends, is_named) = each(
      ("--from 2026-01-11 --to 2026-03-12", true),
      ("--from 2026-01-12", false),
      ("--to 2026-03-11", false),
    )

    expect run_command("{command} {ends}").stdout.contains("Caution: Zaya was seen") == is_named
  })
}

test "a season can be one day" with scenarios {
  with_files(two_sightings, () => {
    stdout = """
      Animal  Sightings  Cameras
      Dawa            1        1
      Pema            1        1

      Out-of-season sightings       0
      Sightings                     2
      Animals seen                  2
      Seen in two places or more    0
      Cameras                       2
      Working camera-days           2
      Habitat, km²                300

      """
    expect run_command("{command} --from 2026-01-21 --to 2026-01-21")
      == CommandResult { exit_code: 4, stdout, stderr: no_movement }
  })
}

test "a season with no sightings is declined" with scenarios {
  with_files(two_sightings, () => {
    stdout = """
      Animal  Sightings  Cameras

      Out-of-season sightings       2
      Sightings                     0
      Animals seen                  0
      Seen in two places or more    0
      Cameras                       2
      Working camera-days           0
      Habitat, km²                300

      """
    expect run_command("{command} --from 2027-01-01 --map homes.asc")
      == CommandResult { exit_code: 4, stdout, stderr: no_movement }
    expect read_file("homes.asc") is none
  })
}

const season_photo_case = embed "cases/season_photos/"
const season_photo_report: Str = embed "golden/season_photos.txt"

test "photos give a season's report, whose totals still account for every photo" with scenarios {
  with_files(stored(season_photo_case), () => {
    expect run_command("{photo_command} --from 2026-03-01")
      == CommandResult { stdout: season_photo_report }
  })
}

test "a sighting's repeats go in or out of the season with it, and only those in it are saved"
    with scenarios {
  files = Files {
    cameras: """
      camera,station,x,y
      Cave1,Cave,504000,4004000
      Cave2,Cave,504010,4004000
      Ridge,,512000,4009000
      """,
    days: """
      camera,first,last
      Cave1,2026-01-01,2026-01-15
      Cave2,2026-01-06,2026-01-31
      Ridge,2026-01-01,2026-01-31
      """,
    habitat: grid(4, 3, 5000),
    photos: """
      animal,camera,time
      Dawa,Cave1,2026-01-09 23:50:00
      Dawa,Cave2,2026-01-10 00:10:00
      Dawa,Ridge,2026-01-10 06:00:00
      Pema,Cave2,2026-01-20 23:45:00
      Pema,Cave2,2026-01-21 00:05:00
      Pema,Cave2,2026-01-21 00:30:00
      Pema,Ridge,2026-01-21 05:00:00
      Tashi,Ridge,2026-01-10 00:00:00
      Norbu,Ridge,2026-01-21 00:00:00
      unknown,Ridge,2026-01-03 12:00:00
      ,Cave1,2026-01-13 12:00:00
      """,
  }

  with_files(files, () => {
    stdout = """
      Animal  Photos  Sightings  Stations
      Dawa         1          1         1
      Pema         3          1         1
      Tashi        1          1         1

      Photos                       11
      Unidentified photos           2
      Repeat photos                 3
      Out-of-season sightings       3
      Sightings                     3
      Animals seen                  3
      Seen in two places or more    0
      Cameras                       3
      Stations                      2
      Working station-days         22
      Habitat, km²                300

      """
    arguments = "{photo_command} --from 2026-01-10 --to 2026-01-20"
    for more in ["", " --save-sightings thinned.csv"] {
      expect run_command("{arguments}{more}")
        == CommandResult { exit_code: 4, stdout, stderr: no_movement }
    }

    expect read_file("thinned.csv") == """
      animal,station,first,last,photos
      Dawa,Ridge,2026-01-10 06:00:00,2026-01-10 06:00:00,1
      Pema,Cave,2026-01-20 23:45:00,2026-01-21 00:30:00,3
      Tashi,Ridge,2026-01-10 00:00:00,2026-01-10 00:00:00,1

      """
  })
}

test "a season that covers every working day changes nothing but its own line, from photos"
    with scenarios {
  with_files(stored(photo_example), () => {
    stdout = photo_report.replace("\nSightings ", "\nOut-of-season sightings        0\nSightings ")
    expect run_command(
      "{photo_command} --from 2026-01-01 --to 2026-12-31 --save-sightings season.csv"
    ) == CommandResult { stdout }
    expect run_command("{photo_command} --save-sightings whole.csv").exit_code == 0
    expect read_file("season.csv") == read_file("whole.csv")
  })
}

const marks_case = embed "cases/marks/"
const marks_report: Str = embed "golden/marks.txt"

test "a photo that's marked NA or the like is unidentified, but F2? is a cat" with scenarios {
  with_files(stored(marks_case), () => {
    expect run_command(photo_command) == CommandResult { stdout: marks_report }
  })
}
