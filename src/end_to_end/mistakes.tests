// Mistakes in the files, which stop the run.
import server/scenarios { CommandResult, run_command, write_file }
import ../main { Files, command, photo_command, with_files }
import ./surveys { broken_cave, cave, grid, no_movement, square, valley, working_until }

test "a mistake is reported with its own file" with scenarios {
  with_files(square, () => {
    (file, message) = each(
      ("cameras.csv", "the header has no column named camera"),
      ("days.csv", "the header has no column named camera"),
      ("habitat.asc", "the header has no ncols"),
      ("sightings.csv", "the header has no column named animal"),
    )

    write_file(file, "")
    expect run_command(command)
      == CommandResult { exit_code: 1, stderr: "leopards: {file}: {message}\n" }
  })
}

test "sightings on days off stop the run, and each is named" with scenarios {
  files = Files {
    ..square,
    sightings: square.sightings + "Nima,ridge,2026-01-21\nNima,cave,2026-04-01\n",
  }

  with_files(files, () => {
    stderr = """
      leopards: sightings.csv:10: Nima was sighted on 2026-01-21, when camera ridge was off
      leopards: sightings.csv:11: Nima was sighted on 2026-04-01, when camera cave was off

      """
    expect run_command(command) == CommandResult { exit_code: 1, stderr }
  })
}

test "a sighting on a day off stops the run, even outside the season" with scenarios {
  files = Files {
    ..square,
    sightings: square.sightings + "Nima,ridge,2026-01-21\nNima,gully,2025-01-01\n",
  }

  with_files(files, () => {
    stderr = """
      leopards: sightings.csv:10: Nima was sighted on 2026-01-21, when camera ridge was off
      leopards: sightings.csv:11: there's no camera gully

      """
    expect run_command("{command} --from 2026-02-01") == CommandResult { exit_code: 1, stderr }
  })
}

test "rejected sightings are listed in the file's order, in season or out" with scenarios {
  files = Files {
    ..broken_cave,
    sightings: """
      animal,camera,date
      Dawa,Cave,2026-01-20
      Dawa,Ridge,2026-02-05
      Pema,Gully,2026-02-10
      Pema,Cave,2026-01-21
      Dawa,Cave,2026-02-01
      """,
  }

  with_files(files, () => {
    stderr = """
      leopards: sightings.csv:4: there's no camera Gully
      leopards: sightings.csv:5: Pema was sighted on 2026-01-21, when camera Cave was off

      """
    expect run_command("{command} --from 2026-02-01") == CommandResult { exit_code: 1, stderr }
  })
}

test "a photo from a camera that was off stops the run, though its station worked" with scenarios {
  files = Files {
    ..cave,
    photos: """
      animal,camera,time
      Dawa,Cave1,2026-01-20 23:58:00
      Dawa,Cave2,2026-01-21 00:01:00
      Dawa,Cave1,2026-01-21 00:01:00
      Dawa,Ridge,2026-01-05 12:00:00

      """,
  }

  with_files(files, () => {
    expect run_command(photo_command) == CommandResult {
      exit_code: 1,
      stderr: "leopards: photos.csv:4: Dawa was sighted on 2026-01-21, when camera Cave1 was off\n",
    }
  })
}

test "a photo on a day off stops the run, even outside the season" with scenarios {
  files = Files { ..cave, photos: cave.photos + "Dawa,Cave1,2026-01-21 00:01" }
  with_files(files, () => {
    expect run_command("{photo_command} --to 2026-01-20") == CommandResult {
      exit_code: 1,
      stderr: "leopards: photos.csv:14: Dawa was sighted on 2026-01-21, when camera Cave1 was off\n",
    }
  })
}

test "a photo with a bare date stops the run" with scenarios {
  files = Files {
    ..cave,
    photos: "animal,camera,time\nDawa,Cave1,2026-01-02 10:00:00\nDawa,Ridge,2026-01-05\n",
  }

  with_files(files, () => {
    expect run_command(photo_command) == CommandResult {
      exit_code: 1,
      stderr: "leopards: photos.csv:3: time: must be a date and time, such as 2026-01-31 18:04:59\n",
    }
  })
}

const dittoed_sightings = """
  animal,camera,date,notes
  Tashi,Cave1,2026-01-05,left flank
  Tashi,Cave1,2026-01-09,"
  Pema,Old,2026-01-21,"
  Dawa,New,2026-03-01,
  """

const dittoed_days = """
  camera,checked by,first,last
  Cave1,ranger,2026-01-01,2026-03-31
  Old,ranger,2026-01-01,2026-02-10
  Cave2,",2026-01-01,2026-01-20
  Cave2,herder,2026-02-01,2026-02-20
  New,",2026-02-11,2026-03-31
  """

const dittoed_positions = """
  camera,x,y,"
  Spare,507000,4008000,"
  Cave1,506000,4008000,
  Cave2,506030,4008040,
  Old,512000,4009000,
  New,512000,4009000,
  """

test "ditto marks that would swallow a row stop the run, in each table" with scenarios {
  with_files(valley, () => {
    (file, text, line) = each(
      ("sightings.csv", dittoed_sightings, 3),
      ("days.csv", dittoed_days, 4),
      ("cameras.csv", dittoed_positions, 1),
    )

    write_file(file, text)
    expect run_command(command) == CommandResult {
      exit_code: 1,
      stderr: "leopards: {file}:{line}: a cell seems to hold another row, so look for a stray quotation mark\n",
    }
  })
}

test "a survey that's just within every limit gets no complaint" with scenarios {
  files = Files {
    ..valley,
    sightings: """
      animal,camera,date,notes
      Tashi,Cave1,2026-01-05,"male, adult,
      left flank"
      Pema,Old,2026-01-21,"female, two cubs, dusk, snow"
      """,
  }

  with_files(files, () => {
    result = run_command(command)
    expect result.exit_code == 4 and result.stderr.contains("no estimate")
    expect result.stdout == """
      Animal  Sightings  Cameras
      Pema            1        1
      Tashi           1        1

      Sightings                     2
      Animals seen                  2
      Seen in two places or more    0
      Cameras                       4
      Working camera-days         546
      Habitat, km²                400

      """
  })
}

test "a sighting that's marked NA stops the run, even outside the season" with scenarios {
  files = Files {
    cameras: "camera,x,y\nCave,504000,4004000\nRidge,512000,4009000\n",
    days: "camera,first,last\nCave,2026-01-01,2026-03-01\nRidge,2026-01-01,2026-03-01\n",
    habitat: grid(4, 3, 5000),
    sightings: """
      animal,camera,date
      Dawa,Cave,2026-02-10
      Pema,Ridge,2026-02-11
      NA,Ridge,2026-01-04
      Dawa,Ridge,2026-02-15
      """,
  }

  with_files(files, () => {
    expect run_command(command + each("", " --from 2026-02-01")) == CommandResult {
      exit_code: 1,
      stderr: "leopards: sightings.csv:4: animal: can't be NA, so leave out cats that weren't recognized\n",
    }
  })
}

// B and C are 101 m apart.
fn wide_station(lone_camera: Str) -> Files {
  cameras = """
    camera,station,x,y
    A,Saddle,505000,4005000
    B,Saddle,504940,4005000
    C,Saddle,505041,4005000
    {lone_camera},,512000,4009000

    """
  Files { cameras, days: working_until("2026-01-20", cameras), habitat: grid(4, 3, 5000) }
}

test "a station that's too wide stops a run from photos" with scenarios {
  files = Files {
    ..wide_station("Ridge"),
    photos: "animal,camera,time\nDawa,A,2026-01-02 10:00:00\nDawa,Ridge,2026-01-05 12:00:00\n",
  }

  with_files(files, () => {
    expect run_command(photo_command) == CommandResult {
      exit_code: 1,
      stderr: "leopards: cameras.csv: cameras B and C of station Saddle are over 100 m apart\n",
    }
  })
}

test "a station that's too wide means nothing to a run from sightings" with scenarios {
  files = Files {
    ..wide_station("Ridge"),
    sightings: "animal,camera,date\nPema,A,2026-01-02\nPema,A,2026-01-02\nDawa,Ridge,2026-01-05\n",
  }

  with_files(files, () => {
    stdout = """
      Animal  Sightings  Cameras
      Dawa            1        1
      Pema            2        1

      Sightings                     3
      Animals seen                  2
      Seen in two places or more    0
      Cameras                       4
      Working camera-days          80
      Habitat, km²                300

      Caution: A and C worked together under 50 m apart, so enter such cameras as one.

      """
    expect run_command(command) == CommandResult { exit_code: 4, stdout, stderr: no_movement }
  })
}

test "only an animal can be a mark, and only if that's its whole name" with scenarios {
  rows = "animal,camera,date\nunknown 2,A,2026-01-02\nunknown 2,A,2026-01-02\nDawa,NA,2026-01-05\n"
  files = Files { ..wide_station("NA"), sightings: rows.replace("unknown 2", "unknown") }
  with_files(files, () => {
    refused = run_command(command)
    expect refused.exit_code == 1
      and refused.stdout == ""
      and refused.stderr.contains("sightings.csv:2")

    write_file("sightings.csv", rows)
    stdout = """
      Animal     Sightings  Cameras
      Dawa               1        1
      unknown 2          2        1

      Sightings                     3
      Animals seen                  2
      Seen in two places or more    0
      Cameras                       4
      Working camera-days          80
      Habitat, km²                300

      Caution: A and C worked together under 50 m apart, so enter such cameras as one.

      """
    expect run_command(command) == CommandResult { exit_code: 4, stdout, stderr: no_movement }
  })
}
