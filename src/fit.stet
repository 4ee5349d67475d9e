// Finds the detection rate and range that make the sightings most likely, by Newton's method on
// their logs.
import ./coarse
import ./curve { Curve, Step }
import ./exposure { Detection }
import ./model { Evaluation, Model }

// A peak takes about ten steps. If there's none, the steps would go on forever.
pub const max_steps = 100
const max_halvings = 30

// The fit is done when the next step would change the rate and the range by less than this part.
const precision = 1e-6

pub data Fit { detection: Detection, evaluation: Evaluation }

pub fn Fit.at(model: Model, detection: Detection) -> Fit? {
  Fit { detection, evaluation: try model.evaluate(detection) }
}

pub fn Fit.height(self) -> F64 { @evaluation.log_likelihood.value }

// Minus the second derivatives of the log-likelihood. Its inverse is the fit's covariance.
data Information { rate: F64, both: F64, range: F64 }

fn Information.of(log_likelihood: Curve) -> Information {
  Information {
    rate: -log_likelihood.by_rate_twice,
    both: -log_likelihood.by_both,
    range: -log_likelihood.by_range_twice,
  }
}

// This is above 0 where the likelihood bends downward in every direction.
fn Information.least_eigenvalue(self) -> F64 {
  (@rate + @range) / 2.0 - ((@rate - @range) / 2.0).hypot(@both)
}

// Multiplies the inverse by the curve's gradient.
fn Information.solve(self, slopes: Curve) -> Step {
  determinant = @rate * @range - @both * @both
  Step {
    rate: (@range * slopes.by_rate - @both * slopes.by_range) / determinant,
    range: (@rate * slopes.by_range - @both * slopes.by_rate) / determinant,
  }
}

// The variance that the fit's uncertainty gives to a quantity with this gradient.
pub fn Fit.variance_of(self, quantity: Curve) -> F64 {
  spread = Information.of(@evaluation.log_likelihood).solve(quantity)
  quantity.by_rate * spread.rate + quantity.by_range * spread.range
}

pub fn is_peak(log_likelihood: Curve, within: F64 = precision) -> Bool {
  information = Information.of(log_likelihood)

  // Where the likelihood is flat to within rounding, a gradient of 0 doesn't mark a peak.
  information.least_eigenvalue() > 1e-8 and information.solve(log_likelihood).length() < within
}

pub fn Fit.is_on_peak(self) -> Bool { is_peak(@evaluation.log_likelihood) }

// Newton's step. Where that could lead downhill, the diagonal is raised until it can't.
fn uphill(log_likelihood: Curve) -> Step {
  var information = Information.of(log_likelihood)
  least = information.least_eigenvalue()
  if least <= 0.0 {
    information.rate += 1e-3 - 2.0 * least
    information.range += 1e-3 - 2.0 * least
  }

  step = information.solve(log_likelihood)
  if step.length() > 1.0 { step.times(1.0 / step.length()) } else { step }
}

// Halves the step until it's no worse than staying, apart from rounding.
pub fn climb(model: Model, from: Fit, halvings: Int) -> Fit? {
  here = from.evaluation.log_likelihood

  // A rough likelihood has tiny jumps where a bell is cut off.
  rounding = if model.is_rough { 1e-8 } else { 1e-12 }
  lowest = here.value - rounding * (1.0 + here.value.abs())
  var step = uphill(here)
  for _ in 0..halvings {
    detection = from.detection.moved(step)
    if model.evaluate(detection) is some(evaluation) and evaluation.log_likelihood.value >= lowest {
      return Fit { detection, evaluation }
    }

    step = step.times(0.5)
  }

  none
}

// Where the range is too short for its grid, or off a plain hill, the errors of a rough model can
// lead the steps to another peak.
fn may_mislead(rough: Model, fit: Fit) -> Bool {
  fit.detection.range < 2.0 * rough.habitat.cell_size
    or not Information.of(fit.evaluation.log_likelihood).least_eigenvalue() > 0.0
}

// At a thousand times the grid's size, detection is as good as flat, and no peak has an interval.
pub fn is_flat(model: Model, detection: Detection) -> Bool {
  detection.range > 1000.0 * model.habitat.diagonal()
}

// At a range of this many of its cells, a rough model leads the steps where the real one would.
const long_range = 20.0

// Returns where the climb ends, which needn't be a peak.
fn ascend(model: Model, start: Detection) -> Fit? {
  var fit = try Fit.at(model, start)
  for _ in 0..max_steps {
    is_wary = model.is_rough and fit.detection.range < long_range * model.habitat.cell_size
    if is_wary and may_mislead(model, fit) { return none }
    if fit.is_on_peak() or is_flat(model, fit.detection) { break }

    // A rough likelihood isn't worth a long struggle.
    fit = climb(model, fit, if is_wary { 3 } else { max_halvings }) else break
  }

  fit
}

// Whether the coarse grid can be trusted over the step from its peak to the real one. The step has
// to be small, and smaller still the more that the two likelihoods differ in how they bend.
fn is_trusted(rough: Curve, real: Curve, step: Step) -> Bool {
  gap = Information.of(real.minus(rough))
  mismatch =
    (gap.rate.abs() + gap.both.abs() + gap.range.abs()) / Information.of(rough).least_eigenvalue()
  step.length() < 3e-4 and mismatch < 0.05 and step.length() * mismatch < 1e-6
}

// Searches on a grid that's `scale` times coarser, and corrects the result on the real one. That
// takes one real evaluation in place of five or more. Returns none if the grids disagree. The
// result is a peak, unless the climb goes on to where detection is flat.
fn search_coarsely(model: Model, start: Detection, scale: Int) -> Fit? {
  grid = try coarse.grid(model.habitat, scale)
  rough_model = model.roughly_on(grid)
  rough = try ascend(rough_model, start)

  // Where detection is flat, so are the bells, and any grid gives the same height.
  if is_flat(model, rough.detection) { return rough }
  if not rough.is_on_peak() { return none }
  real = try model.evaluate(rough.detection)

  // A search stops a little short of its peak. Stopping as far short of the real one gives very
  // nearly the answer of a search on the real grid.
  shortfall = uphill(rough.evaluation.log_likelihood)
  step = uphill(real.log_likelihood).minus(shortfall)
  if not is_trusted(rough.evaluation.log_likelihood, real.log_likelihood, step) { return none }
  detection = rough.detection.moved(step)
  rough_there = try rough_model.evaluate(detection)
  near = real.moved(step, rough.evaluation, rough_there)

  // The step was off by about its square, and one more makes up for that.
  rest = uphill(near.log_likelihood).minus(shortfall)
  evaluation = near.moved(rest, rough_there, rough_there)
  if not rest.length() < precision or not is_peak(evaluation.log_likelihood) { return none }
  Fit { detection: detection.moved(rest), evaluation }
}

// With fewer cells than this, a whole search takes only a few milliseconds.
const least_cells_to_coarsen = 250_000

pub fn is_large(model: Model) -> Bool { model.habitat.shares.count() >= least_cells_to_coarsen }

// The widest cell, in the model's own, that can still follow the animals' bells. An animal's bell
// is narrower the more often it was seen. With some leeway, its errors can be that many times
// larger.
pub fn widest_cell(model: Model, range: F64, leeway: F64 = 1.0) -> F64 {
  sightings = model.animals.sum(animal => animal.sightings)
  usual_count = model.animals.sum(animal => animal.sightings * animal.sightings) / sightings
  1.2 * (range / model.habitat.cell_size / max(usual_count / leeway, 12.0).sqrt())
}

// A coarser grid than this would save little, beside one evaluation on the real grid, and may lose
// the bell of an animal that was seen far more often than the rest.
const widest_scale = 8

// The scale of a coarse grid for this range, or none if it would save little.
pub fn coarse_scale(model: Model, range: F64) -> Int? {
  if not is_large(model) { return none }
  scale = widest_cell(model, range).to_int_clamped(1, widest_scale)
  coarse_cells =
    coarse.cells_along(model.habitat.columns, scale) * coarse.cells_along(model.habitat.rows, scale)
  if 3 * coarse_cells < model.habitat.shares.count() { scale } else { none }
}

// Like `ascend`, but by way of a coarse grid where that's quicker.
pub fn ascend_quickly(model: Model, start: Detection) -> Fit? {
  if coarse_scale(model, start.range) is some(scale)
      and search_coarsely(model, start, scale) is some(fit) {
    return fit
  }

  ascend(model, start)
}
