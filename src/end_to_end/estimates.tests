// The report of an estimate, and the surveys that get none.
import server/scenarios { CommandResult, run_command }
import ../main { Files, command, stored, with_files }
import ./surveys {
  grid, spreadsheet_case, spreadsheet_report, square, square_report, stayers, working_until,
}

test "the report has the totals, the estimate and the map" with scenarios {
  with_files(square, () => {
    expect run_command(command) == CommandResult { stdout: square_report }
  })
}

test "a spreadsheet's export gives the report that tidy files do" with scenarios {
  with_files(stored(spreadsheet_case), () => {
    expect run_command(command) == CommandResult { stdout: spreadsheet_report }
  })
}

test "a name can't send escape codes to the terminal" with scenarios {
  files = Files {
    ..square,
    sightings: square.sightings + "\u{1b}[2J,ridge,{each("2026-01-02", "2026-01-25")}",
  }

  with_files(files, () => {
    result = run_command(command)
    expect (result.stdout + result.stderr).contains("[2J")
    expect not (result.stdout + result.stderr).contains("\u{1b}")
  })
}

test "with no animal at two cameras, there are totals but no density" with scenarios {
  files = Files { ..square, sightings: each(stayers, "animal,camera,date\n") }
  with_files(files, () => {
    result = run_command(command)
    expect result.exit_code == 4
    expect result.stderr
      == "leopards: no estimate of density: no animal was seen at two cameras in different places\n"
    expect result.stdout.contains("Sightings") and not result.stdout.contains("Density")
  })
}

test "a move of 300 m on a grid of 5 km gives totals but no density" with scenarios {
  cameras = """
    camera,x,y
    C1,522400,4022700
    C2,527400,4022700
    C3,532400,4022700
    C4,522400,4027700
    C5,527400,4027700
    C6,532400,4027700
    C7,522400,4032700
    C8,527400,4032700
    C9,532400,4032700
    C5b,527700,4027700
    """
  files = Files {
    cameras,
    days: working_until("2026-03-31", cameras),
    habitat: grid(11, 11, 5000),
    sightings: """
      animal,camera,date
      Dawa,C5,2026-01-04
      Dawa,C5,2026-01-21
      Dawa,C5b,2026-02-11
      Dawa,C5b,2026-03-02
      Pema,C1,2026-01-10
      Pema,C1,2026-02-03
      Tashi,C8,2026-01-18
      Tashi,C8,2026-03-12
      Anu,C3,2026-02-20
      """,
  }

  with_files(files, () => {
    result = run_command(command)
    expect result.exit_code == 4 and result.stderr.contains("under half a cell")
    expect result.stdout == """
      Animal  Sightings  Cameras
      Anu             1        1
      Dawa            4        2
      Pema            2        1
      Tashi           2        1

      Sightings                      9
      Animals seen                   4
      Seen in two places or more     1
      Cameras                       10
      Working camera-days          900
      Habitat, km²                3025

      """
  })
}

// The cameras stand in rows from the south, and are numbered from C0.
fn close_cameras(count: Int, per_row: Int, corner: Int, gap: Int) -> Text {
  var rows = "camera,x,y\n"
  for n in 0..count {
    (x, y) = (500_000 + corner + n % per_row * gap, 4_000_000 + corner + n / per_row * gap)
    rows.add("C{n},{x},{y}\n")
  }

  rows
}

// Each cat has its name, and then a digit for its sightings at each camera.
fn sightings_of(cats: [Str]) -> Text {
  var rows = "animal,camera,date\n"
  for cat in cats {
    (name, some(digits)) = cat.cut(' ') else panic("it has counts")
    for n, digit in digits.bytes {
      rows.add("{name},C{n},2026-01-01\n".repeat(Int(digit - '0')))
    }
  }

  rows
}

const edge_report: Str = embed "../golden/edge.txt"

test "six close cameras 3 km from the habitat get an estimate on a fine grid" with scenarios {
  cameras = close_cameras(6, per_row: 3, corner: 15_000, gap: 400)
  files = Files {
    cameras,
    days: working_until("2026-03-31", cameras),
    habitat: grid(120, 120, 250, "1 ".repeat(48 * 120) + "0 ".repeat(72 * 120)),
    sightings: sightings_of([
      "A0 733434",
      "A1 000010",
      "A2 123333",
      "A3 001020",
      "A4 213222",
      "A5 020000",
      "A6 020120",
      "A7 102000",
    ]),
  }

  with_files(files, () => {
    expect run_command(command) == CommandResult { stdout: edge_report }
  })
}

// Each # in the picture is a block of habitat, 4 km wide.
fn blocks(cell_size: Int, picture: Str) -> Text {
  per_block = 4000 / cell_size
  rows = picture.lines().map(row => {
    row.replace("#", "1 ".repeat(per_block)).replace(".", "0 ".repeat(per_block)).repeat(per_block)
  })

  side = rows.size * per_block
  grid(side, side, cell_size, rows.join(""))
}

const blocks_report: Str = embed "../golden/blocks.txt"
const blocks_of_1_km_report: Str = embed "../golden/blocks_of_1_km.txt"

test "25 close cameras among blocks get the best fit, and not one ten times as dense"
    with scenarios {
  cameras = close_cameras(25, per_row: 5, corner: 29_000, gap: 1000)
  files = Files {
    cameras,
    days: working_until("2026-01-28", cameras),
    habitat: blocks(500, """
      #...........##.
      #......##.#..#.
      #..........#...
      ...#.##....#...
      ..#..........#.
      ...#......#....
      ....#.#.......#
      #..#..........#
      #..........##..
      ...............
      ##....#........
      .....###.......
      ..#...#...#....
      #...##.....#...
      #.............#
      """),
    sightings: sightings_of([
      "A11 1000000000010000000000000",
      "A15 0001000100000000000020000",
      "A18 0000000000000000000010100",
      "A21 0000010000000001000000001",
      "A22 0021101000100100100100000",
      "A23 0000000000000001000000000",
      "A28 0000000000000001001100000",
      "A31 0000000000000000110001000",
      "A54 0001000000000000000000000",
      "A57 0100011000000000000010000",
      "A63 1000001100000000000001000",
      "A64 0102012211101111101031100",
      "A66 0000000010010000000000000",
      "A70 0010000000000100000000020",
      "A73 0001000000000000000000000",
    ]),
  }

  with_files(files, () => {
    expect run_command(command) == CommandResult { stdout: blocks_report }
  })
}

test "cameras 750 m apart among blocks get the best fit on a grid of 1 km" with scenarios {
  cameras = close_cameras(25, per_row: 5, corner: 29_000, gap: 750)
  files = Files {
    cameras,
    days: working_until("2026-01-28", cameras),
    habitat: blocks(1000, """
      ...........#...
      ........##...#.
      #..##.........#
      ..##......##...
      .#......#......
      .....#........#
      ...............
      ..........##...
      .#.....#..#..#.
      ..#.##...#.#...
      #......#.......
      ##..#..#.......
      .#...#.........
      ..#.....#.....#
      ..#.....#......
      """),
    sightings: sightings_of([
      "A17 1100101000100100011000100",
      "A18 0000010000000000000010010",
      "A19 0000010001000000000000100",
      "A21 0013120011111120211002200",
      "A24 0100000000100100010000000",
      "A26 0000000100100000000000010",
      "A29 0010000000000010000010000",
      "A32 0010010000000000000100000",
      "A33 0000000000000000000100000",
      "A54 0000000100000000000200000",
      "A57 0000000000100000000000000",
      "A58 0010001000110001001010000",
      "A59 0000001000000000000000100",
      "A60 0010000001010000000000010",
      "A61 0031221121011010101111100",
      "A66 0100100000010100100000000",
      "A69 0000102001120000100001001",
      "A72 0100000000000000000000000",
    ]),
  }

  with_files(files, () => {
    expect run_command(command) == CommandResult { stdout: blocks_of_1_km_report }
  })
}
