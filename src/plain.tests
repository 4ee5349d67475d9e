// The model written plainly, one cell and one camera at a time. The fast code is tested against
// it, so it must share none of that code's arithmetic.
import ./cameras { Camera, Cameras }
import ./exposure { Detection }
import ./habitat { Habitat }
import ./input { Point }
import ./survey { History, Survey }

pub fn home_at(habitat: Habitat, column: Int, row: Int) -> Point {
  top = habitat.southwest.y + F64(habitat.rows) * habitat.cell_size
  Point {
    x: habitat.southwest.x + F64(column) * habitat.cell_size + habitat.cell_size / 2.0,
    y: top - F64(row) * habitat.cell_size - habitat.cell_size / 2.0,
  }
}

// The log of how often the camera should see an animal with this home.
fn log_expected(camera: Camera, home: Point, detection: Detection) -> F64 {
  square = (home.x - camera.position.x).powi(2) + (home.y - camera.position.y).powi(2)
  (F64(camera.working_days()) * detection.rate).ln() - square / (2.0 * detection.range.powi(2))
}

pub fn expected_sightings(cameras: Cameras, home: Point, detection: Detection) -> F64 {
  var total = 0.0
  for _, camera in cameras { total += log_expected(camera, home, detection).exp() }
  total
}

// The log of the chance of exactly these Poisson counts, for an animal with this home.
pub fn log_chance(history: History, cameras: Cameras, home: Point, detection: Detection) -> F64 {
  var total = 0.0
  for name, camera in cameras {
    log_mean = log_expected(camera, home, detection)
    total -= log_mean.exp()
    for nth in 1..=(history.get(name) else 0) { total += log_mean - F64(nth).ln() }
  }

  total
}

pub fn for_each_home(habitat: Habitat, visit: fn(Point, F64)) {
  for index, share in habitat.shares.list() {
    if share > 0.0 {
      visit(home_at(habitat, index % habitat.columns, index / habitat.columns), share)
    }
  }
}

// The log of that chance, added up over all homes by their shares of habitat.
pub fn log_likelihood(
  history: History,
  cameras: Cameras,
  habitat: Habitat,
  detection: Detection,
) -> F64 {
  var logs = List<F64>()
  for_each_home(habitat, (home, share) => {
    logs.push(share.ln() + log_chance(history, cameras, home, detection))
  })

  most = logs.max() else panic("a grid has some habitat")
  most + logs.sum(log => (log - most).exp()).ln()
}

pub fn effective_cells(cameras: Cameras, habitat: Habitat, detection: Detection) -> F64 {
  var total = 0.0
  for_each_home(habitat, (home, share) => {
    total -= share * (-expected_sightings(cameras, home, detection)).expm1()
  })

  total
}

pub fn survey_log_likelihood(survey: Survey, habitat: Habitat, detection: Detection) -> F64 {
  log_seen = effective_cells(survey.cameras, habitat, detection).ln()
  var total = 0.0
  for _, history in survey.animals {
    total += log_likelihood(history, survey.cameras, habitat, detection) - log_seen
  }

  total
}

// The survey's log-likelihood at one range, with all that doesn't depend on the rate worked out.
type AtRange {
  shares: List<F64> = [],
  expected: List<F64> = [],  // each home's expected sightings at a rate of 1

  // For each animal and home, the log of the share times the Poisson terms but for exp(-expected).
  logs: List<List<F64>> = [],
  sightings: F64,
}

fn AtRange.new(survey: Survey, habitat: Habitat, range: F64) -> AtRange {
  detection = Detection { rate: 1.0, range }
  (cameras, histories) = (survey.cameras, survey.animals.values())
  var at = AtRange {
    logs: histories.map(_ => List<F64>()),
    sightings: F64(survey.sighting_count()),
  }

  for_each_home(habitat, (home, share) => {
    at.shares.push(share)
    at.expected.push(expected_sightings(cameras, home, detection))
    for index, history in histories {
      var log = share.ln()
      for name, count in history {
        log_mean = log_expected(cameras[name], home, detection)
        for nth in 1..=count { log += log_mean - F64(nth).ln() }
      }

      at.logs[index].push(log)
    }
  })

  at
}

fn AtRange.height(self, log_rate: F64) -> F64 {
  rate = log_rate.exp()
  var seen = 0.0, total = @sightings * log_rate
  for home, share in @shares { seen -= share * (-rate * @expected[home]).expm1() }
  if seen < 1e-150 { return -F64.infinity() }
  for logs in @logs {
    var most = -F64.infinity(), sum = 0.0
    for home, log in logs { most = max(most, log - rate * @expected[home]) }
    for home, log in logs { sum += (log - rate * @expected[home] - most).exp() }
    total += most + sum.ln() - seen.ln()
  }

  total
}

// The highest log-likelihood at this range, for rates from 1e-5 to about 1,000 a day.
pub fn best_at_range(survey: Survey, habitat: Habitat, range: F64) -> F64 {
  at = AtRange(survey, habitat, range)
  var best = List.filled_by(19, k => F64(k) - 11.5).max_by(log => at.height(log)) else 0.0
  var height = at.height(best), step = 0.5
  while step > 1e-3 {
    for log in [best - step, best + step] {
      there = at.height(log)
      if there > height { (best, height) = (log, there) }
    }

    step /= 2.0
  }

  height
}

// Tries ranges from half a cell to a thousand cells, with no climbing. Returns the best of them,
// and its log-likelihood.
pub fn best_range(survey: Survey, habitat: Habitat) -> (F64, F64) {
  var best = (0.0, -F64.infinity()), cells = 0.5
  while cells < 1000.0 {
    range = cells * habitat.cell_size
    height = best_at_range(survey, habitat, range)
    if height > best.1 { best = (range, height) }
    cells *= if cells < 10.0 { 1.15 } else { 1.6 }
  }

  best
}
