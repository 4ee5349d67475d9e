// Climbs on a coarse grid in place of a large one, and corrects the result on the real grid.
import ./coarse
import ./curve { Curve, Step }
import ./exposure { Detection }
import ./fit { Fit, Information, is_peak, precision }
import ./model { Model }
import ./newton { ascend, is_flat, max_halvings, max_steps, step_up, uphill }

// At a range of this many of its cells, a rough model leads the steps where the real one would.
const long_range = 20.0

// Where the range is too short for its grid, or off a plain hill, the errors of a rough model can
// lead the steps to another peak.
fn may_mislead(rough: Model, here: Fit) -> Bool {
  here.detection.range < 2.0 * rough.habitat.cell_size
    or not Information.of(here.evaluation.log_likelihood).least_eigenvalue() > 0.0
}

// Like `ascend`, but for a rough model. Returns none as soon as that may mislead it.
fn ascend_warily(rough: Model, start: Detection) -> Fit? {
  var here = try Fit.at(rough, start)
  for _ in 0..max_steps {
    is_short = here.detection.range < long_range * rough.habitat.cell_size
    if is_short and may_mislead(rough, here) { return none }
    if here.is_on_peak() or is_flat(rough, here.detection) { break }

    // A rough likelihood isn't worth a long struggle.
    here = step_up(rough, here, if is_short { 3 } else { max_halvings }) else break
  }

  here
}

// Whether the coarse grid can be trusted over the step from its peak to the real one. The step has
// to be small, and smaller still the more that the two likelihoods differ in how they bend. The
// limits only came from trial.
fn is_trusted(rough: Curve, real: Curve, step: Step) -> Bool {
  gap = Information.of(real.minus(rough))
  mismatch =
    (gap.rate.abs() + gap.both.abs() + gap.range.abs()) / Information.of(rough).least_eigenvalue()
  step.length() < 3e-4 and mismatch < 0.05 and step.length() * mismatch < 1e-6
}

// Searches on a grid that's `scale` times coarser, and corrects the result on the real one. That
// takes one real evaluation in place of five or more. Returns none if the grids disagree. The
// result is a peak, unless the climb goes on to where detection is flat.
fn search_coarsely(model: Model, start: Detection, scale: Int) -> Fit? {
  grid = try coarse.grid(model.habitat, scale)
  rough_model = model.roughly_on(grid)
  rough = try ascend_warily(rough_model, start)

  // Where detection is flat, so are the bells, and any grid gives the same height.
  if is_flat(model, rough.detection) { return rough }
  if not rough.is_on_peak() { return none }
  real = try model.evaluate(rough.detection)

  // A search stops a little short of its peak. Stopping as far short of the real one gives very
  // nearly the answer of a search on the real grid.
  shortfall = uphill(rough.evaluation.log_likelihood)
  step = uphill(real.log_likelihood).minus(shortfall)
  if not is_trusted(rough.evaluation.log_likelihood, real.log_likelihood, step) { return none }
  detection = rough.detection.moved(step)
  rough_there = try rough_model.evaluate(detection)
  near = real.moved(step, rough.evaluation, rough_there)

  // The step was off by about its square, and one more makes up for that.
  rest = uphill(near.log_likelihood).minus(shortfall)
  evaluation = near.moved(rest, rough_there, rough_there)
  if not rest.length() < precision or not is_peak(evaluation.log_likelihood) { return none }
  Fit { detection: detection.moved(rest), evaluation }
}

// With fewer cells than this, a whole search takes only a few milliseconds.
const least_cells_to_coarsen = 250_000

pub fn is_large(model: Model) -> Bool { model.habitat.shares.count() >= least_cells_to_coarsen }

// How wide a cell may be, in standard deviations of the narrowest bell that it has to follow. This
// only came from trial.
const deviations_per_cell = 1.2

// However seldom the animals were seen, a grid also has to follow the cameras' bells. This count
// keeps a cell to about a third of the range, and only came from trial too.
const least_count = 12.0

// The widest cell, in the model's own, that can still follow the animals' bells. An animal that was
// seen n times has a bell whose standard deviation is range / sqrt(n), and the usual n is the mean
// over sightings, since each counts toward the likelihood. With some leeway, the grid's errors can
// be that many times larger.
pub fn widest_cell(model: Model, range: F64, leeway: F64 = 1.0) -> F64 {
  sightings = model.animals.sum(animal => animal.sightings)
  usual_count = model.animals.sum(animal => animal.sightings * animal.sightings) / sightings
  deviation = range / model.habitat.cell_size / max(usual_count / leeway, least_count).sqrt()
  deviations_per_cell * deviation
}

// A coarser grid than this would save little, beside one evaluation on the real grid, and may lose
// the bell of an animal that was seen far more often than the rest.
const widest_scale = 8

// The scale of a coarse grid for this range, or none if it would save little.
pub fn coarse_scale(model: Model, range: F64) -> Int? {
  if not is_large(model) { return none }
  scale = widest_cell(model, range).to_int_clamped(1, widest_scale)
  coarse_cells =
    coarse.cells_along(model.habitat.columns, scale) * coarse.cells_along(model.habitat.rows, scale)
  if 3 * coarse_cells < model.habitat.shares.count() { scale } else { none }
}

// Like `ascend`, but by way of a coarse grid where that's quicker.
pub fn ascend_quickly(model: Model, start: Detection) -> Fit? {
  if coarse_scale(model, start.range) is some(scale)
      and search_coarsely(model, start, scale) is some(fit) {
    return fit
  }

  ascend(model, start)
}
