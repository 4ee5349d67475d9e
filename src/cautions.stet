// Ways in which the habitat grid, once the range is known, turns out to distort the estimate.
import ./cameras { Cameras }
import ./habitat { Habitat }
import ./input { Point }
import ./report { rounded }

// At three ranges, detection has faded to about 1% of its peak.
const reach_in_ranges = 3.0

// The first and last of `count` columns or rows that may be within reach, with one to spare.
fn nearby(center: F64, reach: F64, count: Int) -> (Int, Int) {
  (
    (center - reach - 1.0).to_int_clamped(0, count - 1),
    (center + reach + 1.0).to_int_clamped(0, count - 1),
  )
}

// Whether habitat touches the grid's edge within reach of the camera, and so may go on beyond it.
fn is_cut_off(habitat: Habitat, camera: Point, reach: F64) -> Bool {
  spot = habitat.spot_of(camera)
  (west, east) = nearby(spot.column, reach / habitat.cell_size, habitat.columns)
  (north, south) = nearby(spot.row, reach / habitat.cell_size, habitat.rows)
  for row in [north, south] {
    if 0 < row < habitat.rows - 1 { continue }
    for column in west..=east {
      if is_in_reach(habitat, column, row, camera, reach) { return true }
    }
  }

  for column in [west, east] {
    if 0 < column < habitat.columns - 1 { continue }
    for row in north..=south {
      if is_in_reach(habitat, column, row, camera, reach) { return true }
    }
  }

  false
}

fn is_in_reach(habitat: Habitat, column: Int, row: Int, camera: Point, reach: F64) -> Bool {
  habitat.share(column, row) != 0.0 and camera.distance(habitat.center(column, row)) < reach
}

pub fn about(habitat: Habitat, cameras: Cameras, range: F64) -> List<Text> {
  var cautions = List<Text>()
  if range < habitat.cell_size {
    cautions.push(
      "the detection range is less than one cell, so don't trust this estimate until a finer grid confirms it"
    )
  }

  reach = reach_in_ranges * range
  if cameras.any(
    (_, camera) => camera.ever_worked() and is_cut_off(habitat, camera.position, reach)
  ) {
    cautions.push(
      "the grid ends within {rounded(reach / 1000.0)} km of a camera, so if the habitat goes on, the density is too high"
    )
  }

  cautions
}
