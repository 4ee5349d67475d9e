// The command line, and the options that it refuses.
import server/scenarios { CommandResult, run_command, write_file }
import ../main { command, photo_command, with_files }
import ./surveys { cave, square, two_sightings }

test "a missing file or option exits with 2" with scenarios {
  with_files(square, () => {
    expect run_command(command.replace("days.csv", "gone.csv"))
      == CommandResult { exit_code: 2, stderr: "leopards: gone.csv: no such file or folder\n" }
    expect run_command("--cameras cameras.csv").exit_code == 2
    expect run_command("--help").stdout.contains("usage")
  })
}

test "an option that's given twice is refused, so that no file is silently left out"
    with scenarios {
  with_files(square, () => {
    write_file("more.csv", square.sightings)
    option = each("--cameras", "--days", "--habitat", "--sightings", "--map")
    result = run_command("{option} more.csv {command} --map homes.asc")
    expect result.exit_code == 2 and result.stdout == ""
    expect result.stderr.contains("{option} was given twice")
  })
}

test "the command takes either photos or sightings, and the photos' options only with photos"
    with scenarios {
  with_files(cave, () => {
    (arguments, message) = each(
      ("{command} --photos photos.csv", "exactly one of --sightings and --photos"),
      (
        command.replace(" --sightings sightings.csv", ""),
        "exactly one of --sightings and --photos",
      ),
      ("{command} --gap 30", "--gap needs --photos"),
      ("{command} --save-sightings thinned.csv", "--save-sightings needs --photos"),
      ("{photo_command} --photos photos.csv", "--photos was given twice"),
      ("{photo_command} --map ./photos.csv", "--map would overwrite the input photos.csv"),
    )

    result = run_command(arguments)
    expect result.exit_code == 2 and result.stdout == "" and result.stderr.contains(message)
  })
}

test "of several options that don't go together, the first rule that's broken is named"
    with scenarios {
  with_files(square, () => {
    backward = "--from 2026-01-22 --to 2026-01-21"
    (arguments, message) = each(
      ("--gap 5 --save-sightings out {backward}", "give exactly one of --sightings and --photos"),
      ("--sightings s --gap 5 --save-sightings out {backward}", "--gap needs --photos"),
      ("--sightings s --save-sightings out {backward}", "--save-sightings needs --photos"),
      ("--photos p --save-sightings out {backward}", "--from is after --to"),
    )

    result = run_command("--cameras c --days d --habitat h {arguments}")
    expect result == CommandResult { exit_code: 2, stderr: "leopards: {message} (see --help)\n" }
  })
}

test "a gap has to be a whole number from 0 to 1440" with scenarios {
  with_files(cave, () => {
    expect run_command("{photo_command} --gap 0").stdout
      .contains("\nRepeat photos                 2\n")
    result =
      run_command("{photo_command} --gap={each("-1", "1441", "1.5", "30m", "1e2", "0x10", "")}")
    expect result.exit_code == 2 and result.stdout == "" and result.stderr.contains("--gap")
  })
}

test "a season can't end before it starts" with scenarios {
  with_files(two_sightings, () => {
    result = run_command("{command} --from 2026-01-22 --to 2026-01-21")
    expect result.exit_code == 2 and result.stdout == ""
    expect result.stderr.contains("--from is after --to")
  })
}

test "a season's bad date is refused, with its option's name" with scenarios {
  with_files(two_sightings, () => {
    option = each("--from", "--to")
    date = each("2026-02-30", "2026-1-31", "20260131", "31/01/2026", "2026-01-31T00:00:00", "")
    result = run_command("{command} {option}={date}")
    expect result.exit_code == 2 and result.stdout == ""
    expect result.stderr.starts_with("leopards: {option}")
  })
}
