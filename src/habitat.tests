import random
import ./plain
import ./samples

const small = """
  ncols 3
  nrows 2
  xllcorner 1000
  yllcorner 5000
  cellsize 500
  NODATA_value -1
  1 0.5 0
  -1 1 1
  """

fn mistake_in(text: Str) -> Text {
  _ = parse(text) catch mistake { return "{mistake.line else 0}: {mistake.message}" }
  "no mistake"
}

test "a grid is read from the north, and cells with no data have no habitat" {
  habitat = parse(small)
  expect habitat.shares.list() == [1.0, 0.5, 0.0, 0.0, 1.0, 1.0]
  expect habitat.share(1, 0) == 0.5
  expect habitat.center(0, 0) == Point { x: 1250.0, y: 5750.0 }
  expect habitat.center(2, 1) == Point { x: 2250.0, y: 5250.0 }
  expect habitat.area_km2() == 0.875
}

test "other spellings give the same grid" {
  text = each(
    small.replace("xllcorner 1000", "XLLCENTER 1250"),
    small.replace("yllcorner 5000", "yllcenter 5250"),
    small.replace("-1", "nan"),
    small.replace("-1 1 1", "-1.0\n1\t1\n\n"),
    small.replace("NODATA_value -1", "").replace("-1", "-9999"),
    "\u{feff}" + small.replace("\n", "\r\n"),
  )

  expect parse(text) == parse(small)
}

test "a grid covers its edges, and nothing beyond them" {
  habitat = parse(small)
  expect habitat.covers(Point { x: 1000.0, y: 5000.0 })
  expect habitat.covers(Point { x: 2500.0, y: 6000.0 })
  expect habitat.cell_at(Point { x: 1000.0, y: 5000.0 }) == (0, 1)
  expect habitat.cell_at(Point { x: 1999.0, y: 5499.0 }) == (1, 1)
  expect habitat.cell_at(Point { x: 2500.0, y: 6000.0 }) == (2, 0)
  for (x, y) in [(999.0, 5500.0), (2501.0, 5500.0), (2000.0, 4999.0), (2000.0, 6001.0)] {
    expect not habitat.covers(Point { x, y })
  }
}

test "each mistake in a grid is named" {
  expect mistake_in("") == "0: the header has no ncols"
  expect mistake_in("ncols 1\n" + small) == "2: ncols is given twice"
  expect mistake_in("ncols 1 2") == "1: expected one value after ncols"
  expect mistake_in("xllcenter 0\n" + small) == "1: give xllcorner or xllcenter, but not both"
  expect mistake_in(small.replace("nrows 2", "nrows 0"))
    == "2: nrows has to be a whole number above 0"
  expect mistake_in(small.replace("cellsize 500", "cellsize 0.01"))
    == "5: cellsize has to be in meters (not degrees), from 1 to 1000000000"
  expect mistake_in(small.replace("0.5", "50")) == "7: expected a share from 0 to 1, but found 50"
  expect mistake_in(small + " 1") == "0: expected 2 rows of 3 cells, but found 7 cells"
  expect mistake_in(small.replace("1 0.5 0\n-1 1 1", "0 0 0 0 0 -1"))
    == "0: no cell has any habitat"
}

test "a huge header is refused without making room for it" {
  huge = small.replace("ncols 3", "ncols 99999999999").replace("nrows 2", "nrows 99999999999")
  expect parse(huge) fails Mistake { line: none, .. }
}

test "a damaged grid is refused, or is still a whole grid" (position: u8, byte: u8) {
  var bytes = copy small.bytes
  bytes[Int(position) % small.size] = byte
  habitat = parse(bytes.utf8_lossy()) catch _ { return }
  expect habitat.shares.count() == habitat.columns * habitat.rows
  expect habitat.shares.list().all(share => 0.0 <= share <= 1.0)
}

test "no home is nearer than the nearest" (seed: u32) {
  var rng = random.new(seed)
  habitat = samples.patchy_country(edit rng)
  point = samples.any_point(edit rng, habitat)
  var least = F64.infinity()
  plain.for_each_home(habitat, (home, _) => { least = min(least, home.distance(point)) })
  nearest = habitat.home_nearest(point)
  expect nearest.share > 0.0
  expect (1000.0 * nearest.spot.square_to(habitat.spot_of(point)).sqrt()).is_near(least, 1e-6)
}
