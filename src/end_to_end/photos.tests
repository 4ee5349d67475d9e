// Runs from photos, which are thinned to sightings at stations.
import server/scenarios { CommandResult, run_command }
import ../main { Files, photo_command, stored, with_files }
import ./surveys { cave, cave_totals, no_movement, photo_example, photo_report }

test "photos give a whole report, with or without the saved files" with scenarios {
  with_files(stored(photo_example), () => {
    expect run_command(photo_command + each("", " --map homes.asc --save-sightings thinned.csv"))
      == CommandResult { stdout: photo_report }
  })
}

test "photos are thinned to sightings, and a station's cameras are one place" with scenarios {
  with_files(cave, () => {
    expect run_command(photo_command + each("", " --gap 30"))
      == CommandResult { exit_code: 4, stdout: cave_totals, stderr: no_movement }
  })
}

test "the gap can be a whole day, and the cautions name stations" with scenarios {
  files = Files {
    ..cave,
    cameras: cave.cameras + "Spur,Ridge,512010,4009000\nGully,,505000,4004960\n",
    days: cave.days
      + "Cave2,2027-01-01,2027-01-02\nSpur,2026-01-06,2026-01-15\nGully,2026-01-26,2026-01-30\n",
  }

  with_files(files, () => {
    stdout = """
      Animal  Photos  Sightings  Stations
      Dawa         6          2         1
      Pema         3          1         1
      Tashi        1          1         1

      Photos                       12
      Unidentified photos           2
      Repeat photos                 6
      Sightings                     4
      Animals seen                  3
      Seen in two places or more    0
      Cameras                       5
      Stations                      3
      Working station-days         52
      Habitat, km²                300

      Caution: the survey runs from 2026-01-01 (Cave) to 2027-01-02 (Cave), which is over a year, so check these dates.

      Caution: Cave and Gully worked together under 50 m apart, so make them one station.

      """
    expect run_command("{photo_command} --gap 1440")
      == CommandResult { exit_code: 4, stdout, stderr: no_movement }
  })
}

const marks_case = embed "../cases/marks/"
const marks_report: Str = embed "../golden/marks.txt"

test "a photo that's marked NA or the like is unidentified, but F2? is a cat" with scenarios {
  with_files(stored(marks_case), () => {
    expect run_command(photo_command) == CommandResult { stdout: marks_report }
  })
}
