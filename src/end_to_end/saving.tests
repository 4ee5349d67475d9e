// The files that --map and --save-sightings write.
import server/scenarios { CommandResult, read_file, run_command, write_file }
import ../main { Files, command, photo_command, stored, with_files }
import ./surveys {
  cave, cave_totals, grid, no_movement, photo_example, photo_report, spreadsheet_report, square,
  square_report, stayers, tidied_spreadsheet_case,
}

test "the saved map adds up to the animals in the report" with scenarios {
  with_files(square, () => {
    expect run_command("{command} --map homes.asc") == CommandResult { stdout: square_report }
    saved = read_file("homes.asc") else panic("the map was saved")
    cells = saved.lines()[6..].flat_map(line => line.words().filter_map(word => word.to_float()))
    expect cells.size == 400 and cells.sum().is_near(17.1664, 1e-4)
  })
}

test "no map is saved without an estimate" with scenarios {
  files = Files { ..square, sightings: stayers }
  with_files(files, () => {
    expect run_command("{command} --map homes.asc").exit_code == 4
    expect read_file("homes.asc") is none
  })
}

test "a map that goes to standard output comes after the whole report" with scenarios {
  with_files(square, () => {
    expect run_command("{command} --map homes.asc").exit_code == 0
    saved = read_file("homes.asc") else panic("the map was saved")
    expect run_command("{command} --map /dev/stdout")
      == CommandResult { stdout: square_report + saved }
  })
}

test "a map that can't be saved exits with 3, after the whole report" with scenarios {
  (files, report) =
    each((square, square_report), (stored(tidied_spreadsheet_case), spreadsheet_report))
  with_files(files, () => {
    result = run_command("{command} --map gone/homes.asc")
    expect result.exit_code == 3 and result.stderr.starts_with("leopards: the map wasn't saved")
    expect result.stdout == report and read_file("gone/homes.asc") is none
  })
}

test "a full disk keeps the older map, and the report is printed whole and once" with scenarios {
  with_files(square, () => {
    write_file("homes.asc", "older")
    scenarios.main_host().edit_disk(disk => { disk.free_bytes = 0 })
    result = run_command("{command} --map homes.asc")
    expect result.exit_code == 3 and result.stderr.starts_with("leopards: the map wasn't saved")
    expect result.stdout == square_report and read_file("homes.asc") == "older"
  })
}

test "the sightings are saved even if there's no estimate" with scenarios {
  with_files(cave, () => {
    expect run_command("{photo_command} --save-sightings thinned.csv --map homes.asc")
      == CommandResult { exit_code: 4, stdout: cave_totals, stderr: no_movement }
    expect read_file("homes.asc") is none
    expect read_file("thinned.csv") == """
      animal,station,first,last,photos
      Dawa,Cave,2026-01-10 23:40:00,2026-01-11 00:35:00,4
      Dawa,Cave,2026-01-11 01:05:01,2026-01-11 01:05:01,1
      Dawa,Cave,2026-01-30 23:59:59,2026-01-30 23:59:59,1
      Pema,Ridge,2026-01-01 00:00:00,2026-01-01 00:00:00,2
      Pema,Ridge,2026-01-02 00:00:00,2026-01-02 00:00:00,1
      Tashi,Cave,2026-01-10 23:55:10,2026-01-10 23:55:10,1

      """
  })
}

test "saved names are quoted where needed, and unidentified photos have no row" with scenarios {
  (animal, rows) = each(
    (
      `"Dawa ""jr"""`,
      `"Dawa ""jr""","Ridge, top",2026-01-03 06:00:00,2026-01-03 06:00:00,1` + "\n",
    ),
    ("unknown", ""),
  )

  files = Files {
    ..cave,
    cameras: cave.cameras.replace("Ridge,,", `Ridge,"Ridge, top",`),
    photos: "animal,camera,time\n{animal},Ridge,2026-01-03 06:00",
  }

  with_files(files, () => {
    expect run_command("{photo_command} --save-sightings thinned.csv").exit_code == 4
    expect read_file("thinned.csv") == "animal,station,first,last,photos\n{rows}"
  })
}

test "refused input leaves older saved sightings as they were" with scenarios {
  with_files(cave, () => {
    write_file("thinned.csv", "older")
    (file, text) = each(
      ("photos.csv", cave.photos + "unknown,Ridge,2026-01-11 00:00"),
      ("photos.csv", cave.photos + "Dawa,Ridge,2026-01-10 24:00"),
      ("cameras.csv", cave.cameras + "Cave3,Cave,504999,4005000"),
      ("days.csv", ""),
      ("habitat.asc", ""),
    )

    write_file(file, text)
    result = run_command("{photo_command} --save-sightings thinned.csv")
    expect result.exit_code == 1 and result.stdout == "" and read_file("thinned.csv") == "older"
  })
}

test "sightings that can't be saved exit with 3, after the reason for giving no estimate"
    with scenarios {
  with_files(cave, () => {
    expect run_command("{photo_command} --save-sightings gone/thinned.csv") == CommandResult {
      exit_code: 3,
      stdout: cave_totals,
      stderr: no_movement
        + "leopards: the sightings weren't saved: gone/thinned.csv: no such file or folder\n",
    }
  })
}

// Two pairs of photos are from the same second, and another is one second later.
const same_second = Files {
  cameras: """
    camera,station,x,y
    Cave1,Cave,504000,4004000
    Cave2,Cave,504010,4004000
    Ridge,,512000,4009000
    """,
  days: """
    camera,first,last
    Cave1,2026-01-01,2026-01-20
    Cave2,2026-01-10,2026-01-30
    Ridge,2026-01-01,2026-01-30
    """,
  habitat: grid(4, 3, 5000),
  photos: """
    animal,camera,time
    Dawa,Cave1,2026-01-11 01:00:00
    Dawa,Cave2,2026-01-11 01:00:00
    Dawa,Cave1,2026-01-11 01:00:01
    Pema,Ridge,2026-01-03 00:00:00
    Pema,Ridge,2026-01-03 00:00:00
    ?,Ridge,2026-01-03 00:00:00
    """,
}

test "the totals for a gap of 0 are printed though the sightings can't be saved" with scenarios {
  with_files(same_second, () => {
    result = run_command("{photo_command} --gap 0 --save-sightings gone/thinned.csv")
    expect result.exit_code == 3 and result.stderr.starts_with(no_movement)
    expect read_file("gone/thinned.csv") is none
    expect result.stdout == """
      Animal  Photos  Sightings  Stations
      Dawa         3          2         1
      Pema         2          1         1

      Photos                        6
      Unidentified photos           1
      Repeat photos                 2
      Sightings                     3
      Animals seen                  2
      Seen in two places or more    0
      Cameras                       3
      Stations                      2
      Working station-days         60
      Habitat, km²                300

      """
  })
}

test "one file that can't be saved costs neither the other nor the report" with scenarios {
  with_files(stored(photo_example), () => {
    (lost, kept) = each(("--map", "--save-sightings"), ("--save-sightings", "--map"))
    result = run_command("{photo_command} {lost} gone/lost {kept} kept")
    expect result.exit_code == 3 and result.stderr.contains("saved: gone/lost")
    expect result.stdout == photo_report and read_file("kept") is not none
  })
}

test "the map never replaces an input" with scenarios {
  with_files(square, () => {
    file = each("cameras.csv", "days.csv", "habitat.asc", "sightings.csv")
    before = read_file(file)
    expect run_command("{command} --map ./{file}") == CommandResult {
      exit_code: 2,
      stderr: "leopards: --map would overwrite the input {file}\n",
    }

    expect read_file(file) == before
  })
}

test "the saved sightings never replace an input" with scenarios {
  with_files(cave, () => {
    file = each("cameras.csv", "days.csv", "habitat.asc", "photos.csv")
    before = read_file(file)
    expect run_command("{photo_command} --save-sightings ./{file}") == CommandResult {
      exit_code: 2,
      stderr: "leopards: --save-sightings would overwrite the input {file}\n",
    }

    expect read_file(file) == before
  })
}

test "the map and the sightings can't be one file, even a new one" with scenarios {
  with_files(each(cave, same_second), () => {
    if each(false, true) { write_file("out", "older") }
    before = read_file("out")
    expect run_command("{photo_command} --save-sightings out --map {each("out", "./out")}")
      == CommandResult {
        exit_code: 2,
        stderr: "leopards: --map and --save-sightings would overwrite each other\n",
      }

    expect read_file("out") == before
  })
}
