// Ways in which the habitat grid, once the range is known, turns out to distort the estimate.
import ./cameras { Cameras }
import ./habitat { Habitat }
import ./report { rounded }

// At three ranges, detection has faded to about 1% of its peak.
const reach_in_ranges = 3.0

// Whether habitat touches the grid's edge within reach of a camera, and so may go on beyond it.
fn is_cut_off(habitat: Habitat, cameras: Cameras, reach: F64) -> Bool {
  for index in 0..habitat.shares.count() {
    share = habitat.shares.at(index)
    (column, row) = (index % habitat.columns, index / habitat.columns)
    is_inside = 0 < column < habitat.columns - 1 and 0 < row < habitat.rows - 1
    if is_inside or share == 0.0 { continue }
    center = habitat.center(column, row)
    if cameras.any(
      (_, camera) => camera.ever_worked() and camera.position.distance(center) < reach
    ) {
      return true
    }
  }

  false
}

pub fn about(habitat: Habitat, cameras: Cameras, range: F64) -> List<Text> {
  var cautions = List<Text>()
  if range < habitat.cell_size {
    cautions.push(
      "the detection range is less than one cell, so don't trust this estimate until a finer grid confirms it"
    )
  }

  reach = reach_in_ranges * range
  if is_cut_off(habitat, cameras, reach) {
    cautions.push(
      "the grid ends within {rounded(reach / 1000.0)} km of a camera, so if the habitat goes on, the density is too high"
    )
  }

  cautions
}
