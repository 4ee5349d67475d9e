// Whether all of the habitat is near the cameras, as it is in a grid that was masked to them.
import ./cameras { Cameras }
import ./habitat { Habitat }
import ./input { Point }

// A rectangle of cells, which includes its first and last columns and rows.
data Area { west: Int, east: Int, north: Int, south: Int }

fn Area.first_row_with_habitat(self, habitat: Habitat) -> Int? {
  for row in @north..=@south {
    start = row * habitat.columns
    if habitat.shares.first_habitat(start + @west, start + @east + 1) is not none { return row }
  }

  none
}

fn Area.halves(self) -> [Area; 2] {
  if @east - @west > @south - @north {
    column = (@west + @east) / 2
    return [Area { ..self, east: column }, Area { ..self, west: column + 1 }]
  }

  row = (@north + @south) / 2
  [Area { ..self, south: row }, Area { ..self, north: row + 1 }]
}

// Halves the area until one camera reaches all of it or none reaches any, which is always so of a
// single cell. Trying every cell with every camera would take far longer than the fit.
fn is_reached(whole: Area, habitat: Habitat, cameras: [Point], reach: F64) -> Bool {
  north = whole.first_row_with_habitat(habitat) else return true
  area = Area { ..whole, north }
  (low, high) = (habitat.center(area.west, area.south), habitat.center(area.east, area.north))
  nearby = cameras.filter(camera => {
    nearest = Point { x: camera.x.clamp(low.x, high.x), y: camera.y.clamp(low.y, high.y) }
    camera.distance(nearest) < reach
  })

  if nearby.is_empty() { return false }
  corners = [low, high, Point { x: low.x, y: high.y }, Point { x: high.x, y: low.y }]
  nearby.any(camera => corners.all(corner => camera.distance(corner) < reach))
    or area.halves().all(half => is_reached(half, habitat, nearby, reach))
}

// Whether each habitat cell's center is less than `reach` from some camera that worked.
pub fn is_all_in_reach(habitat: Habitat, cameras: Cameras, reach: F64) -> Bool {
  working =
    cameras.filter_map((_, camera) => if camera.ever_worked() { camera.position } else { none })
  grid = Area { west: 0, east: habitat.columns - 1, north: 0, south: habitat.rows - 1 }
  is_reached(grid, habitat, working, reach)
}
