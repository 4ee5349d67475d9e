// The cautions that end a report.
import server/scenarios { CommandResult, read_file, run_command, write_file }
import ../main { Files, command, photo_command, stored, with_files }
import ./surveys { broken_cave, grid, no_movement, plateau, plateau_sightings, square, valley }

test "a caution ends the report" with scenarios {
  files = Files { ..square, habitat: grid(12, 12, 1000) }
  with_files(files, () => {
    result = run_command(command)
    expect result.exit_code == 0
      and result.stdout.ends_with(
        "the density is too high.\n\nCaution: fewer than 7 cats were seen in two places, so the intervals may be too narrow.\n"
      )
  })
}

test "a caution changes nothing else in the report, the map or the exit code" with scenarios {
  with_files(plateau(), () => {
    plain = run_command("{command} --map plain.asc")
    expect plain.exit_code == 0 and not plain.stdout.contains("Caution")

    // The fit only sees how many days a camera worked.
    periods = read_file("days.csv") else panic("it was written")
    write_file(
      "days.csv",
      periods.replace("Far,2026-01-01,2026-03-31", "Far,2027-01-01,2027-03-31"),
    )
    caution = "the survey runs from 2026-01-01 (A1) to 2027-03-31 (Far), which is over a year, so check these dates"
    expect run_command("{command} --map cautioned.asc")
      == CommandResult { stdout: "{plain.stdout}\nCaution: {caution}.\n" }
    expect read_file("cautioned.asc") == read_file("plain.asc")
  })
}

test "a name in a caution is as safe to show as in the table" with scenarios {
  files = plateau(more_sightings: "\u{1b}[2J,B1,2026-01-11\n\u{1b}[2J,Far,2026-03-12\n")
  with_files(files, () => {
    stdout = run_command(command).stdout
    expect stdout.contains("\n\u{fffd}[2J  ") and stdout.contains("Caution: \u{fffd}[2J was seen")
    expect not stdout.contains("\u{1b}")
  })
}

const coarse_case = embed "../cases/coarse/"
const coarse_report: Str = embed "../golden/coarse.txt"

test "a range of less than one cell gets a caution" with scenarios {
  with_files(stored(coarse_case), () => {
    expect run_command(command) == CommandResult { stdout: coarse_report }
  })
}

const wrong_name_report: Str = embed "../golden/wrong_name.txt"
const wrong_names_declined_report: Str = embed "../golden/wrong_names_declined.txt"

test "a cat that was seen over 50 km apart is named" with scenarios {
  files = plateau(
    "Far2,594000,4028000\nFar3,587000,4035000\nFar4,587000,4028000\n",
    """
      Zara,Far,2026-01-13
      Zara,Far2,2026-01-31
      Zara,Far3,2026-02-11
      Tsetsen,Far4,2026-02-20
      Tsetsen,Far2,2026-03-03
      Dawa,Far,2026-03-22
      """,
  )

  with_files(files, () => {
    expect run_command(command + each("", " --map homes.asc"))
      == CommandResult { stdout: wrong_name_report }
  })
}

test "cats seen over 50 km apart are named without an estimate too, but not one at exactly 50 km"
    with scenarios {
  files = plateau(more_sightings: """
    Dawa,Far,2026-03-22
    Zaya,B3,2026-01-11
    Zaya,Far,2026-03-12
    Anu,Far,2026-01-04
    """)

  with_files(files, () => {
    result = run_command(command)
    expect result.exit_code == 4 and result.stderr.contains("no estimate")
    expect result.stdout == wrong_names_declined_report
  })
}

test "the 50 km rule goes by where the stations stand, and not their other cameras" with scenarios {
  periods = ["Home", "E2", "F2"].map(name => "{name},2026-01-01,2026-03-31\n")
  files = Files {
    cameras: """
      camera,station,x,y
      Home,,530000,4035000
      E2,East,580050,4035000
      E1,East,580000,4035000
      F2,Far,579950,4035000
      F1,Far,580050,4035000
      """,
    days: "camera,first,last\n{periods.join("")}",
    habitat: grid(25, 14, 5000),
    photos: """
      animal,camera,time
      Dawa,Home,2026-01-05 12:00
      Dawa,E2,2026-02-05 12:00
      Pema,Home,2026-01-05 12:00
      Pema,F2,2026-02-05 12:00
      """,
  }

  with_files(files, () => {
    expect run_command(photo_command).stdout.lines().filter(line => line.contains("was seen at"))
      == ["Caution: Pema was seen at Far and Home, 50.0 km apart, so check that it's one cat."]
  })
}

const small_letters_case = embed "../cases/small_letters/"
const small_letters_report: Str = embed "../golden/small_letters.txt"
const small_letters_declined_report: Str = embed "../golden/small_letters_declined.txt"

test "names that differ only in case stay two cats, with a caution" with scenarios {
  with_files(stored(small_letters_case), () => {
    expect run_command(command) == CommandResult { stdout: small_letters_report }
  })
}

test "a season's names that differ only in case get a caution with no estimate, from photos too"
    with scenarios {
  rows = """
    tashi,Cave,2026-01-21
    Tashi,Cave,2026-01-22
    TASHI,Cave,2026-01-23
    Pema,Cave,2026-01-24
    pema,Cave,2026-01-04
    Барс,Cave,2026-01-31
    барс,Cave,2026-02-01
    Zaya,Cave,2026-02-10
    Zaya,Pass,2026-02-20

    """
  files = Files {
    cameras: "camera,x,y\nCave,504000,4004000\nPass,564000,4004000\n",
    days: "camera,first,last\nCave,2026-01-01,2027-02-05\nPass,2026-01-01,2027-02-05\n",
    habitat: grid(14, 2, 5000),
    sightings: "animal,camera,date\n{rows}",
  }

  with_files(files, () => {
    result = run_command("{command} --from 2026-01-10")
    expect result.exit_code == 4 and result.stderr.contains("no estimate")
    expect result.stdout == small_letters_declined_report

    write_file("photos.csv", "animal,camera,time\n{rows.replace("\n", " 12:00\n")}")
    expect run_command("{photo_command} --from 2026-01-10").stdout.cut_text("Caution").1
      == result.stdout.cut_text("Caution").1
  })
}

test "case is Unicode's, and the Turkish pairs count too, but accents keep names apart"
    with scenarios {
  files = Files {
    ..broken_cave,
    sightings: """
      animal,camera,date
      kIr,Ridge,2026-01-01
      Kır,Ridge,2026-01-02
      Kir,Ridge,2026-01-03
      Weiß,Ridge,2026-01-04
      WEISS,Ridge,2026-01-05
      ipek,Ridge,2026-01-06
      İpek,Ridge,2026-01-07
      Zoe,Ridge,2026-01-08
      zoë,Ridge,2026-01-09
      """,
  }

  with_files(files, () => {
    stdout = """
      Animal  Sightings  Cameras
      Kir             1        1
      Kır             1        1
      WEISS           1        1
      Weiß            1        1
      Zoe             1        1
      ipek            1        1
      kIr             1        1
      zoë             1        1
      İpek            1        1

      Sightings                     9
      Animals seen                  9
      Seen in two places or more    0
      Cameras                       2
      Working camera-days         109
      Habitat, km²                300

      Caution: WEISS and Weiß differ only in case, so check that they're two cats.

      Caution: Kir and kIr differ only in case, so check that they're two cats.

      Caution: Kır and kIr differ only in case, so check that they're two cats.

      Caution: ipek and İpek differ only in case, so check that they're two cats.

      """
    expect run_command(command) == CommandResult { exit_code: 4, stdout, stderr: no_movement }
  })
}

// The ridge's last year is mistyped, and two pairs of cameras face each other.
const careless_valley = Files {
  cameras: """
    camera,x,y
    Ridge,512000,4009000
    Cave2,506005,4008000
    Cave1,506000,4008000
    Ridge2,512000,4009010
    """,
  days: """
    camera,first,last
    Ridge,2026-01-01,2062-03-31
    Cave2,2026-01-01,2026-02-10
    Cave1,2026-02-10,2026-03-31
    Ridge2,2026-01-04,2026-03-31
    """,
  habitat: valley.habitat,
  sightings: """
    animal,camera,date
    Tashi,Cave1,2026-02-15
    Tashi,Cave1,2026-03-02
    Pema,Ridge,2026-01-21
    """,
}

test "a mistyped year gets a caution" with scenarios {
  with_files(careless_valley, () => {
    expect run_command(command).stdout.contains(
      "\nCaution: the survey runs from 2026-01-01 (Cave2) to 2062-03-31 (Ridge), which is over a year, so check these dates.\n"
    )
  })
}

test "facing cameras get one caution, which follows the one for a mistyped year" with scenarios {
  with_files(careless_valley, () => {
    result = run_command(command)
    expect result.exit_code == 4 and result.stderr.contains("no estimate")
    expect result.stdout == """
      Animal  Sightings  Cameras
      Pema            1        1
      Tashi           2        1

      Sightings                       3
      Animals seen                    2
      Seen in two places or more      0
      Cameras                         4
      Working camera-days         13417
      Habitat, km²                  400

      Caution: the survey runs from 2026-01-01 (Cave2) to 2062-03-31 (Ridge), which is over a year, so check these dates.

      Caution: Cave1 and Cave2 worked together under 50 m apart, so enter such cameras as one.

      """
  })
}

const masked_report: Str = embed "../golden/masked.txt"

test "a grid that's masked to the cameras gets a caution, whether by no data or by 0"
    with scenarios {
  outside = each("-9999 ", "0 ")
  middle = """
    .....######..............
    .....#######.............
    .....#######.....###.....
    .....#######.....###.....
    .....#######.............
    .....######..............
    """
  cells = ".".repeat(100) + middle + ".".repeat(100)
  files = Files {
    ..plateau(),
    habitat: grid(25, 14, 5000, cells.replace(".", outside).replace("#", "1 ")),
  }

  with_files(files, () => {
    expect run_command(command) == CommandResult { stdout: masked_report }
  })
}

const thin_report: Str = embed "../golden/thin.txt"

test "a survey with six cats in two places gets a caution" with scenarios {
  rows = plateau_sightings.lines().filter(row => not row.starts_with("Bayar"))
  files = Files { ..plateau(), sightings: rows.join("\n") }
  with_files(files, () => {
    expect run_command(command) == CommandResult { stdout: thin_report }
  })
}
