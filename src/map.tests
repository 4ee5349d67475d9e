import ./samples

test "the map has north up, a shade for each density, and the cameras that worked" {
  habitat = samples.country(4, [1.0, 1.0, 1.0, 0.0, 0.2, 0.1, 0.05, 0.65])
  homes = [0.0, 0.1, 0.0, 0.0, 0.04, 0.04, 0.2, 0.02]
  cameras: Cameras = Map.of_pairs([
    ("ridge", samples.camera_at(habitat.center(1, 0), 30)),
    ("spare", samples.camera_at(habitat.center(0, 1), 0)),
  ])

  expect draw(habitat, homes, cameras) == """
    Expected homes per 100 km² of habitat
    ┌────────┐
    │··░+··  │
    │▒▒▓▓██··│
    └────────┘
    · under 5.00   ░ under 15.0   ▒ under 30.0   ▓ under 60.0   █ more
    + is a camera, and blank isn't habitat. North is up. Two characters are 1.00 km.

    """
}

test "a large grid is shrunk to fit 80 columns, and loses no homes" {
  habitat = samples.open_country(each(1, 39, 40, 200), each(1, 79))
  homes = habitat.shares.list()
  lines = draw(habitat, homes, Cameras()).lines().map(line => line.char_count())
  expect lines.all(width => width <= 80) and lines.size <= max_squares + 5
  squares = squares_of(habitat, homes, Cameras(), 3)
  expect squares.sum(row => row.sum(square => square.homes)) == F64(homes.size)
}

test "the raster lies on the habitat's grid, with no data where there's no habitat" {
  habitat = samples.country(3, [1.0, 0.0, 0.5, 1.0, 1.0, 0.0])
  expect raster(habitat, [0.25, 0.0, 1.5, 0.0, 1e-30, 0.0]) == """
    ncols 3
    nrows 2
    xllcorner 612000
    yllcorner 4731000
    cellsize 1000
    NODATA_value -9999
    0.25 -9999 1.5
    0 1e-30 -9999

    """
}
