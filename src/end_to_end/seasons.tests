// Runs with --from or --to.
import server/scenarios { CommandResult, read_file, run_command }
import ../main { Files, command, photo_command, stored, with_files }
import ./surveys {
  grid, no_movement, photo_example, photo_report, plateau, square, square_report, two_sightings,
}

const season_case = embed "../cases/season/"
const season_report: Str = embed "../golden/season.txt"

test "a season gives a report from just its own sightings and working days" with scenarios {
  with_files(stored(season_case), () => {
    expect run_command("{command} --from 2026-02-01 --to 2026-03-31")
      == CommandResult { stdout: season_report }
  })
}

const season_photo_case = embed "../cases/season_photos/"
const season_photo_report: Str = embed "../golden/season_photos.txt"

test "photos give a season's report, whose totals still account for every photo" with scenarios {
  with_files(stored(season_photo_case), () => {
    expect run_command("{photo_command} --from 2026-03-01")
      == CommandResult { stdout: season_photo_report }
  })
}

test "a season that covers every working day changes nothing but its own line" with scenarios {
  with_files(square, () => {
    ends = each("--from 2026-01-01 --to 2026-03-31", "--from 0000-01-01", "--to 9999-12-31")
    stdout = square_report.replace("\nSightings ", "\nOut-of-season sightings       0\nSightings ")
    expect run_command("{command} {ends} --map season.asc") == CommandResult { stdout }
    expect run_command("{command} --map whole.asc").exit_code == 0
    expect read_file("season.asc") == read_file("whole.asc")
  })
}

test "a season that covers every working day changes nothing but its own line, from photos"
    with scenarios {
  with_files(stored(photo_example), () => {
    stdout = photo_report.replace("\nSightings ", "\nOut-of-season sightings        0\nSightings ")
    expect run_command(
      "{photo_command} --from 2026-01-01 --to 2026-12-31 --save-sightings season.csv"
    ) == CommandResult { stdout }
    expect run_command("{photo_command} --save-sightings whole.csv").exit_code == 0
    expect read_file("season.csv") == read_file("whole.csv")
  })
}

test "a season can be one day" with scenarios {
  with_files(two_sightings, () => {
    stdout = """
      Animal  Sightings  Cameras
      Dawa            1        1
      Pema            1        1

      Out-of-season sightings       0
      Sightings                     2
      Animals seen                  2
      Seen in two places or more    0
      Cameras                       2
      Working camera-days           2
      Habitat, km²                300

      """
    expect run_command("{command} --from 2026-01-21 --to 2026-01-21")
      == CommandResult { exit_code: 4, stdout, stderr: no_movement }
  })
}

test "a season with no sightings is declined" with scenarios {
  with_files(two_sightings, () => {
    stdout = """
      Animal  Sightings  Cameras

      Out-of-season sightings       2
      Sightings                     0
      Animals seen                  0
      Seen in two places or more    0
      Cameras                       2
      Working camera-days           0
      Habitat, km²                300

      """
    expect run_command("{command} --from 2027-01-01 --map homes.asc")
      == CommandResult { exit_code: 4, stdout, stderr: no_movement }
    expect read_file("homes.asc") is none
  })
}

test "the moves, dates and facing cameras of other seasons don't count" with scenarios {
  files = Files {
    cameras: """
      camera,x,y
      Cave,504000,4004000
      Cave2,504010,4004000
      Ridge,512000,4009000
      """,
    days: """
      camera,first,last
      Cave,2026-01-01,2026-03-01
      Cave,2027-01-01,2027-03-01
      Cave2,2027-01-01,2027-03-01
      Ridge,2026-01-10,2026-03-12
      Ridge,2027-01-01,2027-03-01
      """,
    habitat: grid(4, 3, 5000),
    sightings: """
      animal,camera,date
      Dawa,Cave,2026-01-05
      Dawa,Cave,2026-02-28
      Pema,Ridge,2026-01-21
      Dawa,Ridge,2026-03-01
      Tashi,Cave2,2027-01-06
      Pema,Cave,2027-02-05
      """,
  }

  with_files(files, () => {
    stdout = """
      Animal  Sightings  Cameras
      Dawa            2        1
      Pema            1        1

      Out-of-season sightings       3
      Sightings                     3
      Animals seen                  2
      Seen in two places or more    0
      Cameras                       3
      Working camera-days         109
      Habitat, km²                300

      """
    expect run_command("{command} --to 2026-02-28")
      == CommandResult { exit_code: 4, stdout, stderr: no_movement }
  })
}

test "a cat's long move is named only if both of its ends are in the season" with scenarios {
  files = plateau(more_sightings: "Zaya,B1,2026-01-11\nZaya,Far,2026-03-12\n")
  with_files(files, () => {
    (ends, is_named) = each(
      ("--from 2026-01-11 --to 2026-03-12", true),
      ("--from 2026-01-12", false),
      ("--to 2026-03-11", false),
    )

    expect run_command("{command} {ends}").stdout.contains("Caution: Zaya was seen") == is_named
  })
}

test "a sighting's repeats go in or out of the season with it, and only those in it are saved"
    with scenarios {
  files = Files {
    cameras: """
      camera,station,x,y
      Cave1,Cave,504000,4004000
      Cave2,Cave,504010,4004000
      Ridge,,512000,4009000
      """,
    days: """
      camera,first,last
      Cave1,2026-01-01,2026-01-15
      Cave2,2026-01-06,2026-01-31
      Ridge,2026-01-01,2026-01-31
      """,
    habitat: grid(4, 3, 5000),
    photos: """
      animal,camera,time
      Dawa,Cave1,2026-01-09 23:50:00
      Dawa,Cave2,2026-01-10 00:10:00
      Dawa,Ridge,2026-01-10 06:00:00
      Pema,Cave2,2026-01-20 23:45:00
      Pema,Cave2,2026-01-21 00:05:00
      Pema,Cave2,2026-01-21 00:30:00
      Pema,Ridge,2026-01-21 05:00:00
      Tashi,Ridge,2026-01-10 00:00:00
      Norbu,Ridge,2026-01-21 00:00:00
      unknown,Ridge,2026-01-03 12:00:00
      ,Cave1,2026-01-13 12:00:00
      """,
  }

  with_files(files, () => {
    stdout = """
      Animal  Photos  Sightings  Stations
      Dawa         1          1         1
      Pema         3          1         1
      Tashi        1          1         1

      Photos                       11
      Unidentified photos           2
      Repeat photos                 3
      Out-of-season sightings       3
      Sightings                     3
      Animals seen                  3
      Seen in two places or more    0
      Cameras                       3
      Stations                      2
      Working station-days         22
      Habitat, km²                300

      """
    arguments = "{photo_command} --from 2026-01-10 --to 2026-01-20"
    for more in ["", " --save-sightings thinned.csv"] {
      expect run_command("{arguments}{more}")
        == CommandResult { exit_code: 4, stdout, stderr: no_movement }
    }

    expect read_file("thinned.csv") == """
      animal,station,first,last,photos
      Dawa,Ridge,2026-01-10 06:00:00,2026-01-10 06:00:00,1
      Pema,Cave,2026-01-20 23:45:00,2026-01-21 00:30:00,3
      Tashi,Ridge,2026-01-10 00:00:00,2026-01-10 00:00:00,1

      """
  })
}
