// The small surveys that several of these files use, and what the command says about them.
import ../main { Files }

// Its southwest corner is at 500,000 and 4,000,000. Without `cells`, it's all habitat.
pub fn grid(columns: Size, rows: Size, cell_size: Int, cells: Str? = none) -> Text {
  body: Text = cells else "1 ".repeat(columns * rows)
  "ncols {columns}\nnrows {rows}\nxllcorner 500000\nyllcorner 4000000\ncellsize {cell_size}\n"
    + (if body.contains("-9999") { "NODATA_value -9999\n" } else { "" })
    + body
}

// A days file in which each of the cameras works from New Year's Day to the last day.
pub fn working_until(last_day: Str, cameras: Str) -> Text {
  periods = cameras.lines()[1..].map(row => "{row.cut(',').0},2026-01-01,{last_day}\n")
  "camera,first,last\n{periods.join("")}"
}

pub const no_movement =
  "leopards: no estimate of density: no animal was seen at two cameras in different places\n"

pub const stayers = """
  animal,camera,date
  Tashi,ridge,2026-01-05
  Tashi,ridge,2026-01-05
  Tashi,ridge,2026-02-09
  Dawa,spring,2026-03-01
  Dawa,spring,2026-03-11
  Nima,cave,2026-01-30
  """

// Four cameras, and three cats of which two moved.
pub const square = Files {
  cameras: """
    camera,x,y
    ridge,508000,4008000
    pass,511000,4008000
    cave,508000,4011000
    spring,511000,4011000
    """,
  days: """
    camera,first,last
    ridge,2026-01-01,2026-01-20
    ridge,2026-02-01,2026-03-31
    pass,2026-01-01,2026-03-31
    cave,2026-01-01,2026-03-31
    spring,2026-01-01,2026-03-31
    """,
  habitat: grid(20, 20, 1000),
  sightings: stayers + "\nTashi,pass,2026-03-02\nDawa,cave,2026-01-17\n",
}

// The density, rate and range, with their intervals, agree with a separate fit of all three at once
// by numerical derivatives.
pub const square_report = """
  Animal  Sightings  Cameras
  Dawa            3        2
  Nima            1        1
  Tashi           4        2

  Sightings                     8
  Animals seen                  3
  Seen in two places or more    2
  Cameras                       4
  Working camera-days         349
  Habitat, km²                400

                           Estimate  95% interval
  Density, per 100 km²         4.29  0.829 to 22.2
  Animals in the habitat       17.2  5.00 to 73.2
  Detection rate, per day    0.0301  0.00916 to 0.0988
  Detection range, km          1.62  0.670 to 3.89
  Effective area, km²          69.9

  Expected homes per 100 km² of habitat
  ┌────────────────────────────────────────┐
  │░░░░░░░░░░░░░░░░░░░░░░░░░░░░░░░░░░░░░░░░│
  │░░░░░░░░░░░░░░░░░░░░░░░░░░░░░░░░░░░░░░░░│
  │░░░░░░░░░░░░░░░░░░░░░░░░░░░░░░░░░░░░░░░░│
  │░░░░░░░░░░░░░░░░░░░░░░░░░░░░░░░░░░░░░░░░│
  │░░░░░░░░░░░░░░░░░░░░░░░░░░░░░░░░░░░░░░░░│
  │░░░░░░░░░░░░░░░░░░░░░░░░░░░░░░░░░░░░░░░░│
  │░░░░░░░░░░░░▒▒▒▒▒▒▒▒▒▒░░░░░░░░░░░░░░░░░░│
  │░░░░░░░░░░▒▒░░░░▒▒▓▓▓▓▒▒░░░░░░░░░░░░░░░░│
  │░░░░░░░░░░▒▒░░░░░+▒▒▒▒░+░░··░░░░░░░░░░░░│
  │░░░░░░░░░░░░░░··░░░░░░░░····░░░░░░░░░░░░│
  │░░░░░░░░░░░░░░··░░░░········░░░░░░░░░░░░│
  │░░░░░░░░░░░░░░░░▒+░░···+····░░░░░░░░░░░░│
  │░░░░░░░░░░░░░░▒▒▓▓▒▒········░░░░░░░░░░░░│
  │░░░░░░░░░░░░░░▒▒▓▓▒▒······░░░░░░░░░░░░░░│
  │░░░░░░░░░░░░░░░░░░░░····░░░░░░░░░░░░░░░░│
  │░░░░░░░░░░░░░░░░░░░░░░░░░░░░░░░░░░░░░░░░│
  │░░░░░░░░░░░░░░░░░░░░░░░░░░░░░░░░░░░░░░░░│
  │░░░░░░░░░░░░░░░░░░░░░░░░░░░░░░░░░░░░░░░░│
  │░░░░░░░░░░░░░░░░░░░░░░░░░░░░░░░░░░░░░░░░│
  │░░░░░░░░░░░░░░░░░░░░░░░░░░░░░░░░░░░░░░░░│
  └────────────────────────────────────────┘
  · under 2.15   ░ under 6.44   ▒ under 12.9   ▓ under 25.7   █ more
  + is a camera, and blank isn't habitat. North is up. Two characters are 1.00 km.

  Caution: fewer than 7 cats were seen in two places, so the intervals may be too narrow.

  """

// The caves are exactly 50 m apart, New took over from Old, and the survey lasts exactly 366 days.
pub const valley = Files {
  cameras: """
    camera,x,y
    Cave1,506000,4008000
    Cave2,506030,4008040
    Old,512000,4009000
    New,512000,4009000
    """,
  days: """
    camera,first,last
    Cave1,2026-01-01,2026-03-31
    Cave2,2026-01-01,2026-03-31
    Old,2026-01-01,2026-02-10
    New,2026-02-11,2027-01-01
    """,
  habitat: grid(4, 4, 5000),
  sightings: "animal,camera,date\nTashi,Cave1,2026-01-05\nPema,Old,2026-01-21\n",
}

const plateau_positions = """
  camera,x,y
  A1,530000,4028000
  A2,537000,4028000
  A3,544000,4028000
  A4,551000,4028000
  B1,530000,4035000
  B2,537000,4035000
  B3,544000,4035000
  B4,551000,4035000
  C1,530000,4042000
  C2,537000,4042000
  C3,544000,4042000
  C4,551000,4042000
  Far,594000,4035000

  """

// Seven cats were seen in two places or more.
pub const plateau_sightings = """
  animal,camera,date
  Dawa,B1,2026-01-06
  Dagina,C4,2026-01-12
  Dawa,C3,2026-01-14
  Pema,B2,2026-01-18
  Anu,A3,2026-01-21
  Dawa,A2,2026-01-26
  Nyima,A2,2026-01-26
  Pema,A1,2026-02-11
  Bayar,C2,2026-02-14
  Bayar,C1,2026-02-17
  Dawa,C1,2026-02-17
  Dawa,B2,2026-03-06
  Karma,B1,2026-03-07
  Karma,B1,2026-03-10
  Dagina,C3,2026-03-12
  Pema,B2,2026-03-15
  Tashi,A2,2026-03-17
  Tashi,B1,2026-03-20
  Pema,A2,2026-03-20
  Khashaa,C2,2026-03-22
  Tashi,A1,2026-03-25
  Pema,B1,2026-03-25
  Khashaa,B3,2026-03-26
  Shonkhor,C4,2026-03-28
  Dagina,C1,2026-03-29
  Dagina,C3,2026-03-30
  Nyima,B2,2026-03-30
  Pema,A1,2026-03-30

  """

// Every camera works from January to March.
pub fn plateau(more_positions: Str = "", more_sightings: Str = "") -> Files {
  cameras = plateau_positions + more_positions
  Files {
    cameras,
    days: working_until("2026-03-31", cameras),
    habitat: grid(25, 14, 5000),
    sightings: plateau_sightings + more_sightings,
  }
}

// The cave's two cameras are exactly 100 m apart.
pub const cave = Files {
  cameras: """
    camera,station,x,y
    Cave2,Cave,505060,4005080
    Cave1,Cave,505000,4005000
    Ridge,,512000,4009000

    """,
  days: """
    camera,first,last
    Cave1,2026-01-01,2026-01-20
    Cave2,2026-01-10,2026-01-30
    Ridge,2026-01-01,2026-01-10

    """,
  habitat: grid(4, 3, 5000),
  photos: """
    animal,camera,time
    Dawa,Cave1,2026-01-11 00:35:00
    Dawa,Cave1,2026-01-10 23:40:00
    Dawa,Cave2,2026-01-10T23:40:00
    Tashi,Cave1,2026-01-10 23:55:10
    Dawa,Cave2,2026-01-11 00:10
    ,Cave1,2026-01-11 00:50:00
    Dawa,Cave2,2026-01-11 01:05:01
    UNKNOWN,Ridge,2026-01-03 06:00:00
    Dawa,Cave2,2026-01-30 23:59:59
    Pema,Ridge,2026-01-01 00:00:00
    Pema,Ridge,2026-01-01 00:00:00
    Pema,Ridge,2026-01-02T00:00

    """,
}

pub const cave_totals = """
  Animal  Photos  Sightings  Stations
  Dawa         6          3         1
  Pema         3          2         1
  Tashi        1          1         1

  Photos                       12
  Unidentified photos           2
  Repeat photos                 4
  Sightings                     6
  Animals seen                  3
  Seen in two places or more    0
  Cameras                       3
  Stations                      2
  Working station-days         40
  Habitat, km²                300

  """

pub const two_sightings = Files {
  cameras: """
    camera,x,y
    Cave,504000,4004000
    Ridge,512000,4009000
    """,
  days: """
    camera,first,last
    Cave,2026-01-01,2026-03-01
    Ridge,2026-01-10,2026-03-12
    """,
  habitat: grid(4, 3, 5000),
  sightings: """
    animal,camera,date
    Dawa,Cave,2026-01-21
    Pema,Ridge,2026-01-21
    """,
}

pub const photo_example = embed "../../example_photos/"
pub const photo_report: Str = embed "../golden/photos.txt"

// The cave's camera was off for the last eleven days of January.
pub const broken_cave = Files {
  cameras: two_sightings.cameras,
  days: """
    camera,first,last
    Cave,2026-01-01,2026-01-20
    Cave,2026-02-01,2026-03-01
    Ridge,2026-01-01,2026-03-01
    """,
  habitat: two_sightings.habitat,
}

// One survey, as a spreadsheet exports it and as it would be typed.
pub const spreadsheet_case = embed "../cases/spreadsheet/"
pub const tidied_spreadsheet_case = embed "../cases/spreadsheet_tidied/"
pub const spreadsheet_report: Str = embed "../golden/spreadsheet.txt"
