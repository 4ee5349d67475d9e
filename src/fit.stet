// Finds the detection rate and range that make the sightings most likely, by Newton's method on
// their logs.
import ./curve { Curve, Step }
import ./exposure { Detection }
import ./model { Evaluation, Model }

// A peak takes about ten steps. If there's none, the steps would go on forever.
pub const max_steps = 100
pub const max_halvings = 30

// The fit is done when the next step would change the rate and the range by less than this part.
pub const precision = 1e-6

pub data Fit { detection: Detection, evaluation: Evaluation }

pub fn Fit.at(model: Model, detection: Detection) -> Fit? {
  Fit { detection, evaluation: try model.evaluate(detection) }
}

pub fn Fit.height(self) -> F64 { @evaluation.log_likelihood.value }

// Minus the second derivatives of the log-likelihood. Its inverse is the fit's covariance.
pub data Information { rate: F64, both: F64, range: F64 }

pub fn Information.of(log_likelihood: Curve) -> Information {
  Information {
    rate: -log_likelihood.by_rate_twice,
    both: -log_likelihood.by_both,
    range: -log_likelihood.by_range_twice,
  }
}

// This is above 0 where the likelihood bends downward in every direction.
pub fn Information.least_eigenvalue(self) -> F64 {
  (@rate + @range) / 2.0 - ((@rate - @range) / 2.0).hypot(@both)
}

// Multiplies the inverse by the curve's gradient.
fn Information.solve(self, slopes: Curve) -> Step {
  determinant = @rate * @range - @both * @both
  Step {
    rate: (@range * slopes.by_rate - @both * slopes.by_range) / determinant,
    range: (@rate * slopes.by_range - @both * slopes.by_rate) / determinant,
  }
}

// The variance that the fit's uncertainty gives to a quantity with this gradient.
pub fn Fit.variance_of(self, quantity: Curve) -> F64 {
  spread = Information.of(@evaluation.log_likelihood).solve(quantity)
  quantity.by_rate * spread.rate + quantity.by_range * spread.range
}

pub fn is_peak(log_likelihood: Curve, within: F64 = precision) -> Bool {
  information = Information.of(log_likelihood)

  // Where the likelihood is flat to within rounding, a gradient of 0 doesn't mark a peak.
  information.least_eigenvalue() > 1e-8 and information.solve(log_likelihood).length() < within
}

pub fn Fit.is_on_peak(self) -> Bool { is_peak(@evaluation.log_likelihood) }

// Newton's step. Where that could lead downhill, the diagonal is raised until it can't.
pub fn uphill(log_likelihood: Curve) -> Step {
  var information = Information.of(log_likelihood)
  least = information.least_eigenvalue()
  if least <= 0.0 {
    information.rate += 1e-3 - 2.0 * least
    information.range += 1e-3 - 2.0 * least
  }

  step = information.solve(log_likelihood)
  if step.length() > 1.0 { step.times(1.0 / step.length()) } else { step }
}

// Halves the step until it's no worse than staying, apart from rounding.
pub fn step_up(model: Model, from: Fit, halvings: Int = max_halvings) -> Fit? {
  here = from.evaluation.log_likelihood

  // A rough likelihood has tiny jumps where a bell is cut off.
  rounding = if model.is_rough { 1e-8 } else { 1e-12 }
  lowest = here.value - rounding * (1.0 + here.value.abs())
  var step = uphill(here)
  for _ in 0..halvings {
    detection = from.detection.moved(step)
    if model.evaluate(detection) is some(evaluation) and evaluation.log_likelihood.value >= lowest {
      return Fit { detection, evaluation }
    }

    step = step.times(0.5)
  }

  none
}

// At a thousand times the grid's size, detection is as good as flat, and no peak has an interval.
pub fn is_flat(model: Model, detection: Detection) -> Bool {
  detection.range > 1000.0 * model.habitat.diagonal()
}

// Returns where the climb ends, which needn't be a peak.
pub fn ascend(model: Model, start: Detection) -> Fit? {
  var here = try Fit.at(model, start)
  for _ in 0..max_steps {
    if here.is_on_peak() or is_flat(model, here.detection) { break }
    here = step_up(model, here) else break
  }

  here
}
