import random
import ./plain
import ./samples

// The sum over cells of the share times a polynomial in the position.
fn moment(grid: Habitat, origin: Point, east: Int, north: Int) -> F64 {
  var total = 0.0
  for index, share in grid.shares.list() {
    home = plain.home_at(grid, index % grid.columns, index / grid.columns)
    total += share * ((home.x - origin.x) / 4e4).powi(east)
      * ((home.y - origin.y) / 4e4).powi(north)
  }

  total
}

test "a coarse grid gives the same sum of any low polynomial" (seed: u32) {
  var rng = random.new(seed)
  fine = samples.patchy_country(edit rng)
  wide = grid(fine, rng.between(1, 6)) else panic("it has habitat")
  (east, north) = (rng.below(2 * reach), rng.below(2 * reach))
  expect moment(wide, fine.southwest, east, north)
    .is_near(moment(fine, fine.southwest, east, north), 1e-6 * fine.shares.sum())
}

test "shares that are too small to be spread leave no coarse grid" {
  expect grid(samples.country(2, [1e-200, 0.0]), 2) is none
}
