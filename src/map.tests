import ./samples

fn squares_of(habitat: Habitat, homes: [F64]) -> Squares {
  var all = Squares.for_grid(habitat), shares = tiles.zeros
  for first_row in 0..habitat.rows by side {
    var band = Squares.for_band(habitat, first_row)
    for first_column in 0..habitat.columns by side {
      tile = Tile { first_column, first_row }
      _ = tile.load(habitat, edit shares)
      band.add_tile(tile, shares, samples.block_of(homes, habitat, tile))
    }

    all.add(band)
  }

  all
}

test "the map has north up, a shade for each density, and the cameras that worked" {
  habitat = samples.country(4, [1.0, 1.0, 1.0, 0.0, 0.2, 0.1, 0.05, 0.65])
  homes = [0.0, 0.1, 0.0, 0.0, 0.04, 0.04, 0.2, 0.02]
  cameras: Cameras = Map.of_pairs([
    ("ridge", samples.camera_at(habitat.center(1, 0), 30)),
    ("spare", samples.camera_at(habitat.center(0, 1), 0)),
  ])

  expect draw(habitat, squares_of(habitat, homes), cameras) == """
    Expected homes per 100 km² of habitat
    ┌────────┐
    │··░+··  │
    │▒▒▓▓██··│
    └────────┘
    · under 5.00   ░ under 15.0   ▒ under 30.0   ▓ under 60.0   █ more
    + is a camera, and blank isn't habitat. North is up. Two characters are 1.00 km.

    """
}

test "a large grid is shrunk to fit 80 columns, and loses no homes" {
  habitat = samples.open_country(each(1, 39, 40, 200), each(1, 79))
  homes = habitat.shares.list()
  lines =
    draw(habitat, squares_of(habitat, homes), Cameras()).lines().map(line => line.char_count())
  expect lines.all(width => width <= 80) and lines.size <= max_squares + 5
  squares = squares_of(habitat, homes).rows
  expect squares.sum(row => row.sum(square => square.homes)) == F64(homes.size)
}

test "each square has the homes and shares of its own cells" {
  (columns, rows) = each((5, 3), (100, 37), (20, 130), (700, 20))
  habitat = samples.country(columns, List.filled_by(columns * rows, index => F64(index % 7) / 8.0))
  homes = samples.lone_homes(habitat)
  squares = Squares.of(habitat, homes)
  var expected = Squares.for_grid(habitat).rows
  for index, cell in samples.cells_of(homes, habitat) {
    edit square = expected[index / columns / squares.scale][index % columns / squares.scale]
    square.homes += cell
    square.shares += habitat.shares.at(index)
  }

  for index, square in expected.flatten() {
    found = squares.rows[index / expected[0].size][index % expected[0].size]
    expect found.shares == square.shares and found.homes.is_near(square.homes, 1e-12)
  }
}
