// Made-up landscapes and surveys for the tests.
import random { Rng }
import time { Date }
import ./cameras { Camera, Cameras, Period }
import ./exposure { Detection, Exposer, Exposure, Trap }
import ./habitat { Habitat }
import ./homes { Homes }
import ./input { Point }
import ./model { Model }
import ./shares { Shares }
import ./sightings { Sighting }
import ./survey { History, Survey }
import ./tiles { Block, Tile, side }

pub const first_day = Date { year: 2026, month: 1, day: 1 }

// Counts from two weeks before the first day, so that even short runs span a new year.
pub fn day(offset: Int) -> Date { Date.from_day_number(first_day.day_number() - 14 + offset) }

pub fn january(nth: Int) -> Date { Date.of(2026, 1, nth) else panic("January has that day") }

// A grid of 1 km cells that's all habitat, at coordinates as large as real ones.
pub fn open_country(columns: Size, rows: Size) -> Habitat {
  Habitat {
    columns,
    rows,
    southwest: Point { x: 612_000.0, y: 4_731_000.0 },
    cell_size: 1000.0,
    shares: Shares.of_hundredths(List.filled(columns * rows, u8(100))),
  }
}

pub fn country(columns: Size, shares: [F64]) -> Habitat {
  Habitat { ..open_country(columns, shares.size / columns), shares: Shares.of(shares) }
}

// A grid of up to three tiles each way, with gaps, partial cells and sometimes an empty west. Some
// have only whole hundredths, which are kept in bytes.
pub fn patchy_country(edit rng: Rng) -> Habitat {
  (columns, rows) = (rng.between(1, 36), rng.between(1, 36))
  empty_columns = if rng.chance(0.3) { rng.below(columns) } else { 0 }
  is_rounded = rng.chance(0.3)
  var shares = List.filled(columns * rows, 1.0)
  for index in 0..shares.size - 1 {
    if index % columns < empty_columns or rng.chance(0.2) {
      shares[index] = 0.0
    } else if rng.chance(0.3) {
      shares[index] = if is_rounded { F64(rng.below(101)) / 100.0 } else { rng.float() }
    }
  }

  country(columns, shares)
}

pub fn camera_at(position: Point, days: Int) -> Camera {
  if days == 0 { return Camera { position } }
  last = Date.from_day_number(first_day.day_number() + days - 1)
  Camera { position, periods: [Period { first: first_day, last }] }
}

// Names in the order of the report's table.
pub const names: List<Text> = ["C1", "C10", "C2", "Zara", "anu", "Éla"]

// A point that's whole meters from a corner. The coordinates soon cross a power of two, where
// floats round the same decimals differently.
pub fn lattice_point(east: Int, north: Int) -> Point {
  Point { x: F64(5_242_671 + 10 * east) / 10.0, y: F64(41_942_833 + 10 * north) / 10.0 }
}

pub fn any_point(edit rng: Rng, habitat: Habitat) -> Point {
  Point {
    x: habitat.southwest.x + rng.float() * habitat.width(),
    y: habitat.southwest.y + rng.float() * habitat.height(),
  }
}

// Up to eight cameras anywhere on the grid. Some never worked, but the first did.
pub fn scattered_cameras(edit rng: Rng, habitat: Habitat) -> Cameras {
  var cameras = Cameras()
  for index in 0..rng.between(1, 8) {
    position = any_point(edit rng, habitat)
    days = if index > 0 and rng.chance(0.2) { 0 } else { rng.between(1, 200) }
    cameras["camera {index}"] = camera_at(position, days)
  }

  cameras
}

// A number whose log is uniform.
fn between(edit rng: Rng, low: F64, high: F64) -> F64 { low * (high / low).pow(rng.float()) }

// These go well beyond what's likely for a cat, since the search for the best fit may too.
pub fn any_detection(edit rng: Rng) -> Detection {
  Detection { rate: between(edit rng, 1e-5, 10.0), range: between(edit rng, 200.0, 50_000.0) }
}

// Counts at some of the cameras that worked, with no regard for how far apart they are.
pub fn any_history(edit rng: Rng, cameras: Cameras) -> History {
  var history = History()
  for name, camera in cameras {
    if camera.working_days() > 0 and (history.is_empty() or rng.chance(0.3)) {
      history[name] = rng.between(1, 4)
    }
  }

  history
}

pub fn survey_of(cameras: Cameras, histories: [History]) -> Survey {
  var sightings = List<Sighting>()
  for index, history in histories {
    for camera, count in history {
      for _ in 0..count {
        sightings.push(Sighting { line: 0, animal: "cat {index}", camera, date: first_day })
      }
    }
  }

  Survey.of(cameras, sightings)
}

// The same detection, with each of its logs moved by a step.
pub fn nudged(detection: Detection, by_rate: F64, by_range: F64) -> Detection {
  Detection { rate: detection.rate * by_rate.exp(), range: detection.range * by_range.exp() }
}

// A square of cameras, 3 km apart and centered on the grid, that each worked for 90 days.
pub fn camera_square(habitat: Habitat, per_side: Size) -> Cameras {
  var cameras = Cameras()
  for column in 0..per_side {
    for row in 0..per_side {
      position = Point {
        x: habitat.southwest.x + habitat.width() / 2.0 + F64(2 * column + 1 - per_side) * 1500.0,
        y: habitat.southwest.y + habitat.height() / 2.0 + F64(2 * row + 1 - per_side) * 1500.0,
      }

      cameras["{column}/{row}"] = camera_at(position, 90)
    }
  }

  cameras
}

fn poisson(edit rng: Rng, mean: F64) -> Int {
  var count = 0, time = -(1.0 - rng.float()).ln()
  while time < mean {
    count += 1
    time -= (1.0 - rng.float()).ln()
  }

  count
}

fn simulated_history(edit rng: Rng, home: Point, cameras: Cameras, truth: Detection) -> History {
  var history = History()
  for name, camera in cameras {
    falloff = (-0.5 * (home.distance(camera.position) / truth.range).powi(2)).exp()
    count = poisson(edit rng, F64(camera.working_days()) * truth.rate * falloff)
    if count > 0 { history[name] = count }
  }

  history
}

// Scatters homes anywhere on a grid that's all habitat, and draws their animals' sightings.
pub fn simulated_survey(
  edit rng: Rng,
  habitat: Habitat,
  cameras: Cameras,
  animals: Size,
  truth: Detection,
) -> Survey {
  survey_of(cameras, List.filled_by(animals, _ => {
    home = any_point(edit rng, habitat)
    simulated_history(edit rng, home, cameras, truth)
  }))
}

// Up to this many animals among scattered cameras, with sightings that follow no model. Seeds are
// pinned in tests, so the order of its draws has to stay.
pub fn arbitrary_survey(edit rng: Rng, most_animals: Int) -> (Survey, Habitat) {
  habitat = patchy_country(edit rng)
  cameras = scattered_cameras(edit rng, habitat)
  histories = List.filled_by(rng.between(1, most_animals), _ => any_history(edit rng, cameras))
  (survey_of(cameras, histories), habitat)
}

// `square` and `scattered` say how the cameras stand, and their sightings follow the model. An
// `arbitrary` survey's sightings don't.
pub type Layout = square | scattered | arbitrary

// A survey with few cameras and few animals, whose likelihood may well have several peaks.
pub fn small_survey(layout: Layout, seed: u32) -> (Survey, Habitat) {
  var rng = random.new(seed)
  if layout == :arbitrary { return arbitrary_survey(edit rng, 4) }
  if layout == :square {
    habitat = open_country(20, 20)
    cameras = camera_square(habitat, rng.between(2, 4))
    truth = Detection {
      rate: between(edit rng, 0.003, 0.06),
      range: between(edit rng, 700.0, 4200.0),
    }

    return (simulated_survey(edit rng, habitat, cameras, rng.between(3, 40), truth), habitat)
  }

  habitat = patchy_country(edit rng)
  cameras = scattered_cameras(edit rng, habitat)
  truth = Detection {
    rate: between(edit rng, 0.003, 0.09),
    range: between(edit rng, 700.0, 7000.0),
  }

  (simulated_survey(edit rng, habitat, cameras, rng.between(3, 40), truth), habitat)
}

// Cameras that are `gap` meters apart, in rows from the middle of the grid.
fn close_cameras(habitat: Habitat, count: Size, gap: F64, days: Int) -> Cameras {
  (middle, per_row) = (habitat.center(habitat.columns / 2, habitat.rows / 2), count.isqrt())
  Map.of_pairs(List.filled_by(count, n => {
    position = Point { x: middle.x + F64(n % per_row) * gap, y: middle.y + F64(n / per_row) * gap }
    ("camera {n}", camera_at(position, days))
  }))
}

// A survey of animals whose homes are all in the habitat.
fn survey_in_habitat(
  edit rng: Rng,
  habitat: Habitat,
  cameras: Cameras,
  animals: Size,
  truth: Detection,
) -> Survey {
  var histories = List<History>()
  while histories.size < animals {
    home = any_point(edit rng, habitat)
    (column, row) = habitat.cell_at(home)
    if habitat.share(column, row) > 0.0 {
      histories.push(simulated_history(edit rng, home, cameras, truth))
    }
  }

  survey_of(cameras, histories)
}

// A few close cameras, which are many cells south of a straight edge of habitat.
pub fn edge_survey(seed: u32) -> (Survey, Habitat) {
  var rng = random.new(seed)
  rows = rng.between(8, 14)
  shares = List.filled_by(48 * 48, index => F64(Int(index / 48 < rows)))
  habitat = Habitat { ..country(48, shares), cell_size: 250.0 }
  cameras = close_cameras(habitat, rng.between(4, 9), between(edit rng, 200.0, 600.0), 90)
  truth = Detection { rate: 0.05, range: between(edit rng, 2000.0, 4000.0) }
  (survey_in_habitat(edit rng, habitat, cameras, rng.between(4, 10), truth), habitat)
}

// `often` has cats that were seen up to hundreds of times each.
pub type Patches = blocks | specks | often

// Cameras that are close together for the range, among patches of habitat. Each patch that the
// animals could live in may give the likelihood a peak. Also returns the detection that made it.
pub fn patchy_survey(kind: Patches, seed: u32) -> (Survey, Habitat, Detection) {
  var rng = random.new(seed)
  (width, chance, count, gap, rate) = match kind {
    :blocks => (4, 0.18, 25, between(edit rng, 600.0, 1000.0), 0.05)
    :specks => (1, between(edit rng, 0.01, 0.06), rng.between(6, 25), 250.0, 0.03)
    :often => (rng.between(1, 2), 0.1, rng.between(4, 16), between(edit rng, 200.0, 2000.0), 1.5)
  }

  patches = List.filled_by(48 * 48, index => index == 0 or rng.chance(chance))
  shares = List.filled_by(48 * 48, index => {
    F64(Int(patches[index / 48 / width * 48 + index % 48 / width]))
  })

  habitat = country(48, shares)
  cameras = close_cameras(habitat, count, gap, 28)
  truth = Detection { rate, range: between(edit rng, 3000.0, 6000.0) }
  (survey_in_habitat(edit rng, habitat, cameras, 60, truth), habitat, truth)
}

// Visits each tile that has habitat, with its shares and its exposure.
pub fn for_each_tile(
  habitat: Habitat,
  traps: [Trap],
  detection: Detection,
  log_cutoff: F64,
  visit: fn(Tile, Block, Exposure),
) {
  bells = exposure.bells_of(traps, habitat, detection, log_cutoff)
  var shares = tiles.zeros, exposed = Exposure {}
  for first_row in 0..habitat.rows by side {
    var exposer = Exposer(bells, first_row, habitat.columns)
    for first_column in 0..habitat.columns by side {
      tile = Tile { first_column, first_row }
      if not tile.load(habitat, edit shares) { continue }
      exposer.expose(tile, edit exposed)
      visit(tile, shares, exposed)
    }
  }
}

// The homes in all of the cells, laid out like the habitat's shares.
pub fn cells_of(homes: Homes, habitat: Habitat) -> List<F64> {
  var cells = List.filled(habitat.shares.count(), 0.0)
  for first_row in 0..habitat.rows by side {
    homes.each_tile(
      habitat,
      Tile { first_column: 0, first_row },
      habitat.columns,
      (tile, _, block) => {
        for row in 0..min(side, habitat.rows - first_row) {
          for k in 0..min(side, habitat.columns - tile.first_column) {
            cells[(first_row + row) * habitat.columns + tile.first_column + k] = block[row][k]
          }
        }
      },
    )
  }

  cells
}

// The tile's part of a list that's laid out like the habitat's shares.
pub fn block_of(cells: [F64], habitat: Habitat, tile: Tile) -> Block {
  var block = tiles.zeros
  for row in 0..min(side, habitat.rows - tile.first_row) {
    for k in 0..min(side, habitat.columns - tile.first_column) {
      block[row][k] = cells[(tile.first_row + row) * habitat.columns + tile.first_column + k]
    }
  }

  block
}

// The homes of one animal that was seen twice, at a camera in the middle of the grid.
pub fn lone_homes(habitat: Habitat) -> Homes {
  camera = camera_at(habitat.center(habitat.columns / 2, habitat.rows / 2), 30)
  survey = survey_of(Map.of_pairs([("ridge", camera)]), [Map.of_pairs([("ridge", 2)])])
  detection = Detection { rate: 0.1, range: 5000.0 }
  whole = Model.of(survey, habitat)
  Homes.of(whole, detection, whole.evaluate(detection) else panic("there's habitat near it"))
}
