// The model written plainly, one cell and one camera at a time. The fast code is tested against
// it, so it must share none of that code's arithmetic.
import ./cameras { Camera, Cameras }
import ./exposure { Detection }
import ./habitat { Habitat }
import ./input { Point }
import ./survey { History, Survey }

pub fn home_at(habitat: Habitat, column: Int, row: Int) -> Point {
  top = habitat.southwest.y + F64(habitat.rows) * habitat.cell_size
  Point {
    x: habitat.southwest.x + F64(column) * habitat.cell_size + habitat.cell_size / 2.0,
    y: top - F64(row) * habitat.cell_size - habitat.cell_size / 2.0,
  }
}

// The log of how often the camera should see an animal with this home.
fn log_expected(camera: Camera, home: Point, detection: Detection) -> F64 {
  square = (home.x - camera.position.x).powi(2) + (home.y - camera.position.y).powi(2)
  (F64(camera.working_days()) * detection.rate).ln() - square / (2.0 * detection.range.powi(2))
}

pub fn expected_sightings(cameras: Cameras, home: Point, detection: Detection) -> F64 {
  var total = 0.0
  for _, camera in cameras { total += log_expected(camera, home, detection).exp() }
  total
}

// The log of the chance of exactly these Poisson counts, for an animal with this home.
pub fn log_chance(history: History, cameras: Cameras, home: Point, detection: Detection) -> F64 {
  var total = 0.0
  for name, camera in cameras {
    log_mean = log_expected(camera, home, detection)
    total -= log_mean.exp()
    for nth in 1..=(history.get(name) else 0) { total += log_mean - F64(nth).ln() }
  }

  total
}

pub fn for_each_home(habitat: Habitat, visit: fn(Point, F64)) {
  for index, share in habitat.shares.list() {
    if share > 0.0 {
      visit(home_at(habitat, index % habitat.columns, index / habitat.columns), share)
    }
  }
}

// The log of that chance, added up over all homes by their shares of habitat.
pub fn log_likelihood(
  history: History,
  cameras: Cameras,
  habitat: Habitat,
  detection: Detection,
) -> F64 {
  var logs = List<F64>()
  for_each_home(habitat, (home, share) => {
    logs.push(share.ln() + log_chance(history, cameras, home, detection))
  })

  most = logs.max() else panic("a grid has some habitat")
  most + logs.sum(log => (log - most).exp()).ln()
}

pub fn effective_cells(cameras: Cameras, habitat: Habitat, detection: Detection) -> F64 {
  var total = 0.0
  for_each_home(habitat, (home, share) => {
    total -= share * (-expected_sightings(cameras, home, detection)).expm1()
  })

  total
}

pub fn survey_log_likelihood(survey: Survey, habitat: Habitat, detection: Detection) -> F64 {
  log_seen = effective_cells(survey.cameras, habitat, detection).ln()
  var total = 0.0
  for _, history in survey.animals {
    total += log_likelihood(history, survey.cameras, habitat, detection) - log_seen
  }

  total
}
