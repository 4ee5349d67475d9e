// On grids that are large enough to be read in pieces and searched coarsely, the built program's
// report and map are those of a plain fit.
//
// That shares no code with the program. It goes through every cell and camera, takes derivatives by
// differences, and gets its intervals from the likelihood of the density, rate and range together.
import arrays
import exec
import io
import parallel
import random { Rng }

const side = 520
const days = 90.0

// Positions are in meters from the grid's southwest corner, and a count is for each camera.
data Survey {
  cell_size: F64,
  shares: List<F64>,
  cameras: List<(F64, F64)>,
  counts: List<List<Int>> = [],
}

// The logs of the rate and the range.
data Logs { rate: F64, range: F64 }

fn Logs.of(rate: F64, range: F64) -> Logs { Logs { rate: rate.ln(), range: range.ln() } }

// Fills in the log of each camera's expected sightings of an animal that lives in the cell.
fn Survey.expect_at(self, cell: Int, at: Logs, edit logs: [F64]) {
  x = (F64(cell % side) + 0.5) * @cell_size
  y = (F64(side - cell / side) - 0.5) * @cell_size
  (height, width) = (at.rate + days.ln(), 2.0 * (2.0 * at.range).exp())
  for k, (east, north) in @cameras {
    logs[k] = height - ((x - east) * (x - east) + (y - north) * (y - north)) / width
  }
}

// The chance of these counts, but for their factorials, given the expected total.
fn chance(counts: [Int], logs: [F64], total: F64) -> F64 {
  var log = -total
  for k, count in counts {
    if count > 0 { log += F64(count) * logs[k] }
  }

  log.exp()
}

// Sums over the cells, by their shares, of the chance of being seen and of each animal's counts.
data Sums { seen: F64, animals: List<F64> }

fn Survey.sums(self, at: Logs) -> Sums {
  rows = parallel.filled_by(side, row => {
    var sums = Sums { seen: 0.0, animals: List.filled(@counts.size, 0.0) }
    var logs = List.filled(@cameras.size, 0.0)
    for cell in row * side..(row + 1) * side {
      if @shares[cell] == 0.0 { continue }
      @expect_at(cell, at, edit logs)
      total = logs.sum(log => log.exp())
      sums.seen -= @shares[cell] * (-total).expm1()
      for index, counts in @counts {
        sums.animals[index] += @shares[cell] * chance(counts, logs, total)
      }
    }

    sums
  })

  Sums {
    seen: rows.sum(row => row.seen),
    animals: List.filled_by(@counts.size, index => rows.sum(row => row.animals[index])),
  }
}

// The whole log-likelihood, with homes as a Poisson process of `exp(log_density)` in a cell.
fn Sums.height(self, log_density: F64) -> F64 {
  @animals.sum(each => log_density + each.ln()) - log_density.exp() * @seen
}

// The logs and their variances are of the density, the rate and the range.
data Fit { logs: [F64; 3], variances: [F64; 3], sums: Sums }

type Matrix = [[F64; 3]; 3]

fn inverse(m: Matrix) -> Matrix {
  var cofactors = m
  for i in 0..3 {
    for j in 0..3 {
      (a, b, c, d) = ((i + 1) % 3, (i + 2) % 3, (j + 1) % 3, (j + 2) % 3)
      cofactors[j][i] = m[a][c] * m[b][d] - m[a][d] * m[b][c]
    }
  }

  determinant = m[0][0] * cofactors[0][0] + m[0][1] * cofactors[1][0] + m[0][2] * cofactors[2][0]
  arrays.map(cofactors, row => arrays.map(row, each => each / determinant))
}

const nudge = 1e-3

// The height after a nudge along each of two axes, by these signs. `around` has the sums for the
// three by three rates and ranges.
fn nudged(around: [Sums], log_density: F64, one: (Int, Int), other: (Int, Int) = (0, 0)) -> F64 {
  var steps = [0; 3]
  for (axis, sign) in [one, other] { steps[axis] += sign }
  around[3 * (steps[1] + 1) + steps[2] + 1].height(log_density + nudge * F64(steps[0]))
}

// Newton's method, from a start that's near a peak.
fn Survey.fit_from(self, start: Logs) -> Fit {
  var at = start
  for _ in 0..10 {
    around = List.filled_by(9, k => {
      @sums(Logs {
        rate: at.rate + nudge * F64(k / 3 - 1),
        range: at.range + nudge * F64(k % 3 - 1),
      })
    })

    density = (F64(@counts.size) / around[4].seen).ln()
    var slopes = [0.0; 3], information = [[0.0; 3]; 3]
    for i in 0..3 {
      (up, down) = (nudged(around, density, (i, 1)), nudged(around, density, (i, -1)))
      slopes[i] = (up - down) / (2.0 * nudge)
      information[i][i] = (2.0 * around[4].height(density) - up - down) / (nudge * nudge)
      for j in 0..3 {
        if j == i { continue }
        for (a, b) in [(1, 1), (1, -1), (-1, 1), (-1, -1)] {
          information[i][j] -= F64(a * b) * nudged(around, density, (i, a), (j, b))
            / (4.0 * nudge * nudge)
        }
      }
    }

    covariance = inverse(information)
    step =
      arrays.map(covariance, row => row[0] * slopes[0] + row[1] * slopes[1] + row[2] * slopes[2])
    if step.all(each => each.abs() < 1e-6) {
      variances = [covariance[0][0], covariance[1][1], covariance[2][2]]
      return Fit { logs: [density, at.rate, at.range], variances, sums: around[4] }
    }

    at = Logs { rate: at.rate + step[1], range: at.range + step[2] }
  }

  panic("the plain fit didn't settle")
}

fn Survey.save(self) {
  var grid = "ncols {side}\nnrows {side}\nxllcorner 0\nyllcorner 0\ncellsize {@cell_size}\n"
  for cell, share in @shares {
    grid.add(if share == 0.0 and cell % 3 > 0 { "-9999" } else { "{share}" })
    grid.push(if (cell + 1) % side == 0 { '\n' } else { ' ' })
  }

  var cameras = "camera,x,y\n", periods = "camera,first,last\n", sightings = "animal,camera,date\n"
  for k, (east, north) in @cameras {
    cameras.add("C{k},{east},{north}\n")
    periods.add("C{k},2026-01-01,2026-03-31\n")
    for index, counts in @counts {
      sightings.add("A{index},C{k},2026-02-01\n".repeat(counts[k]))
    }
  }

  io.save("habitat.asc", grid)
  io.save("cameras.csv", cameras)
  io.save("days.csv", periods)
  io.save("sightings.csv", sightings)
}

fn interval(best: F64, log_variance: F64) -> List<F64> {
  factor = (1.959_964 * log_variance.sqrt()).exp()
  [best, best / factor, best * factor]
}

// Each number on the line has to be the plain one, rounded to the digits that it shows.
fn check_line(report: Str, label: Str, plain: [F64]) {
  rest =
    report.lines().filter_map(line => line.strip_prefix(label)).first() else panic("no {label}")
  words = rest.words().filter(word => word != "to")
  if words.size != plain.size { panic("{label}: expected {plain}, but got {rest}") }
  for k, word in words {
    half_digit = 0.5 / 10.0.powi(word.cut('.').1?.size else 0)
    if not (word.to_float() is some(shown) and shown.is_near(plain[k], half_digit + 1e-4 * shown)) {
      panic("{label}: expected {plain}, but got {rest}")
    }
  }
}

fn Survey.check_report(self, report: Str, fit: Fit) {
  (seen, cell_km2) = (F64(@counts.size), @cell_size * @cell_size / 1e6)
  (per_cell, rate, range) = (fit.logs[0].exp(), fit.logs[1].exp(), fit.logs[2].exp())
  check_line(
    report,
    "Density, per 100 km²",
    interval(100.0 * per_cell / cell_km2, fit.variances[0]),
  )
  check_line(report, "Detection rate, per day", interval(rate, fit.variances[1]))
  check_line(report, "Detection range, km", interval(range / 1000.0, fit.variances[2]))
  check_line(report, "Effective area, km²", [fit.sums.seen * cell_km2])
  check_line(report, "Habitat, km²", [@shares.sum() * cell_km2])

  // The animals that are really there vary less than their expected number, by a Poisson variance.
  total = per_cell * @shares.sum()
  (unseen, variance) = (total - seen, total * total * fit.variances[0] - total)
  var others = interval(unseen, (variance / (unseen * unseen)).log1p())
  others[1] = others[1].floor()
  check_line(report, "Animals in the habitat", others.map(each => seen + each))
}

fn Survey.check_map(self, raster: Str, fit: Fit) {
  words = raster.words().list()[12..].list()
  cells = words.map(word => word.to_float() else panic("not a number: {word}"))
  if cells.size != @shares.size { panic("the map has {cells.size} cells") }
  var logs = List.filled(@cameras.size, 0.0)
  for cell, share in @shares {
    if words[cell] != "{cells[cell]}" { panic("cell {cell} isn't written in the fewest digits") }
    @expect_at(cell, Logs { rate: fit.logs[1], range: fit.logs[2] }, edit logs)
    total = logs.sum(log => log.exp())
    var homes = (fit.logs[0] - total).exp()
    for index, counts in @counts {
      homes += chance(counts, logs, total) / fit.sums.animals[index]
    }

    plain = if share == 0.0 { -9999.0 } else { share * homes }
    if not cells[cell].is_near(plain, 1e-4 * share * homes) {
      panic("cell {cell}: expected {plain}, but got {cells[cell]}")
    }
  }
}

// The program has to give the highest of the peaks that are near these starts.
fn Survey.check(self, starts: [Logs]) {
  @save()
  program = Env.get("PROGRAM") else panic("PROGRAM isn't set")
  report = exec.output(
    "{program} --cameras cameras.csv --days days.csv --habitat habitat.asc --sightings sightings.csv --map homes.asc",
    timeout: 60s,
  )

  fits = starts.map(start => @fit_from(start))
  fit = fits.max_by(each => each.sums.height(each.logs[0])) else panic("there's a start")
  @check_report(report, fit)
  @check_map(io.read_text("homes.asc"), fit)
}

fn poisson(edit rng: Rng, mean: F64) -> Int {
  var count = 0, time = -(1.0 - rng.float()).ln()
  while time < mean { (count, time) = (count + 1, time - (1.0 - rng.float()).ln()) }
  count
}

// A square of cameras in the middle of the grid.
fn camera_square(cell_size: F64, per_side: Int, spacing: F64) -> List<(F64, F64)> {
  first = (F64(side) * cell_size - F64(per_side - 1) * spacing) / 2.0
  List.filled_by(per_side * per_side, k => {
    (first + F64(k / per_side) * spacing, first + F64(k % per_side) * spacing)
  })
}

// The grid has holes, and its shares are whole numbers of `parts`. An animal lives in each of
// `tries` cells with the chance of its share.
fn simulated(seed: Int, parts: Int, per_side: Int, tries: Int, truth: Logs) -> Survey {
  var rng = random.new(seed)
  shares = List.filled_by(side * side, cell => {
    is_hole = (F64(cell % side) / 40.0).sin() + (F64(cell / side) / 30.0).cos() > 0.5
    if is_hole { 0.0 } else { F64(rng.below(parts + 1)) / F64(parts) }
  })

  var survey = Survey { cell_size: 100.0, shares, cameras: camera_square(100.0, per_side, 5000.0) }
  var logs = List.filled(survey.cameras.size, 0.0)
  for _ in 0..tries {
    cell = rng.below(side * side)
    if not rng.chance(survey.shares[cell]) { continue }
    survey.expect_at(cell, truth, edit logs)
    counts = logs.map(log => poisson(edit rng, log.exp()))
    if counts.sum() > 0 { survey.counts.push(counts) }
  }

  survey
}

fn main() {
  // The first is clear-cut and keeps its shares in bytes. The second is neither.
  truth = Logs.of(0.025, 3000.0)
  simulated(1, 100, 5, 420, truth).check([truth])
  simulated(2, 997, 3, 200, truth).check([truth])

  // The lower of this one's two peaks is the nearer to the first guess.
  two_peaks = Survey {
    cell_size: 40.0,
    shares: List.filled(side * side, 1.0),
    cameras: camera_square(40.0, 2, 3000.0),
    counts: [[2, 1, 3, 0], [2, 1, 2, 0], [3, 0, 0, 0], [0, 1, 1, 0], [0, 0, 2, 0], [0, 0, 2, 0]],
  }

  two_peaks.check([Logs.of(0.026, 2510.0), Logs.of(0.015, 7400.0)])
}
