// The model written plainly, one cell and one camera at a time. The fast code is tested against
// it, so it must share none of that code's arithmetic.
import ./cameras { Camera, Cameras }
import ./exposure { Detection }
import ./habitat { Habitat }
import ./input { Point }

pub fn home_at(habitat: Habitat, column: Int, row: Int) -> Point {
  top = habitat.southwest.y + F64(habitat.rows) * habitat.cell_size
  Point {
    x: habitat.southwest.x + F64(column) * habitat.cell_size + habitat.cell_size / 2.0,
    y: top - F64(row) * habitat.cell_size - habitat.cell_size / 2.0,
  }
}

// The log of how often the camera should see an animal with this home.
fn log_expected(camera: Camera, home: Point, detection: Detection) -> F64 {
  square = (home.x - camera.position.x).powi(2) + (home.y - camera.position.y).powi(2)
  (F64(camera.working_days()) * detection.rate).ln() - square / (2.0 * detection.range.powi(2))
}

pub fn expected_sightings(cameras: Cameras, home: Point, detection: Detection) -> F64 {
  var total = 0.0
  for _, camera in cameras { total += log_expected(camera, home, detection).exp() }
  total
}
