// Reasons to doubt the estimate, which end the report. They change nothing else in it.
import ./cameras { Cameras }
import ./habitat { Habitat }
import ./input { Point }
import ./report { rounded }
import ./survey { Survey }

// At three ranges, detection has faded to about 1% of its peak.
const reach_in_ranges = 3.0

pub type Caution = coarse_grid | grid_ends(reach: F64)

fn in_km(meters: F64) -> Text { "{rounded(meters / 1000.0)} km" }

pub fn Caution.message(self) -> Text {
  match self {
    :coarse_grid => "the detection range is less than one cell, so don't trust this estimate until a finer grid confirms it"
    :grid_ends(reach) => "the grid ends within {in_km(reach)} of a camera, so if the habitat goes on, the density is too high"
  }
}

// The first and last of `count` columns or rows that may be within reach, with one to spare.
fn nearby(center: F64, reach: F64, count: Int) -> (Int, Int) {
  (
    (center - reach - 1.0).to_int_clamped(0, count - 1),
    (center + reach + 1.0).to_int_clamped(0, count - 1),
  )
}

// Whether habitat touches the grid's edge within reach of the camera, and so may go on beyond it.
fn is_cut_off(habitat: Habitat, camera: Point, reach: F64) -> Bool {
  spot = habitat.spot_of(camera)
  (west, east) = nearby(spot.column, reach / habitat.cell_size, habitat.columns)
  (north, south) = nearby(spot.row, reach / habitat.cell_size, habitat.rows)
  for row in [north, south] {
    if 0 < row < habitat.rows - 1 { continue }
    for column in west..=east {
      if is_in_reach(habitat, column, row, camera, reach) { return true }
    }
  }

  for column in [west, east] {
    if 0 < column < habitat.columns - 1 { continue }
    for row in north..=south {
      if is_in_reach(habitat, column, row, camera, reach) { return true }
    }
  }

  false
}

fn is_in_reach(habitat: Habitat, column: Int, row: Int, camera: Point, reach: F64) -> Bool {
  habitat.share(column, row) != 0.0 and camera.distance(habitat.center(column, row)) < reach
}

fn about_grid(habitat: Habitat, cameras: Cameras, range: F64) -> List<Caution> {
  var cautions = List<Caution>()
  if range < habitat.cell_size { cautions.push(:coarse_grid) }
  reach = reach_in_ranges * range
  if cameras.any(
    (_, camera) => camera.ever_worked() and is_cut_off(habitat, camera.position, reach)
  ) {
    cautions.push(:grid_ends(reach))
  }

  cautions
}

// The cautions in the report's order. `range` is none if the command declines to estimate.
pub fn about(survey: Survey, habitat: Habitat, range: F64?) -> List<Caution> {
  if range is some(meters) { about_grid(habitat, survey.cameras, meters) } else { [] }
}
