// Finds the detection rate and range that make the sightings most likely, by Newton's method on
// their logs.
import ./curve { Curve }
import ./exposure { Detection }
import ./model { Evaluation, Model }

// A peak takes about ten steps. If there's none, the steps would go on forever.
const max_steps = 100
const max_halvings = 30

// The fit is done when the next step would change the rate and the range by less than this part.
const precision = 1e-6

pub data Fit { detection: Detection, evaluation: Evaluation }

// A change in ln(rate) and ln(range).
data Step { rate: F64, range: F64 }

fn Step.length(self) -> F64 { @rate.hypot(@range) }

fn Step.times(self, factor: F64) -> Step { Step { rate: @rate * factor, range: @range * factor } }

// Minus the second derivatives of the log-likelihood. Its inverse is the fit's covariance.
data Information { rate: F64, both: F64, range: F64 }

fn Information.of(log_likelihood: Curve) -> Information {
  Information {
    rate: -log_likelihood.by_rate_twice,
    both: -log_likelihood.by_both,
    range: -log_likelihood.by_range_twice,
  }
}

// This is above 0 where the likelihood bends downward in every direction.
fn Information.least_eigenvalue(self) -> F64 {
  (@rate + @range) / 2.0 - ((@rate - @range) / 2.0).hypot(@both)
}

// Multiplies the inverse by the curve's gradient.
fn Information.solve(self, slopes: Curve) -> Step {
  determinant = @rate * @range - @both * @both
  Step {
    rate: (@range * slopes.by_rate - @both * slopes.by_range) / determinant,
    range: (@rate * slopes.by_range - @both * slopes.by_rate) / determinant,
  }
}

// The variance that the fit's uncertainty gives to a quantity with this gradient.
pub fn Fit.variance_of(self, quantity: Curve) -> F64 {
  spread = Information.of(@evaluation.log_likelihood).solve(quantity)
  quantity.by_rate * spread.rate + quantity.by_range * spread.range
}

fn is_peak(log_likelihood: Curve) -> Bool {
  information = Information.of(log_likelihood)

  // Where the likelihood is flat to within rounding, a gradient of 0 doesn't mark a peak.
  information.least_eigenvalue() > 1e-8 and information.solve(log_likelihood).length() < precision
}

// Newton's step. Where that could lead downhill, the diagonal is raised until it can't.
fn uphill(log_likelihood: Curve) -> Step {
  var information = Information.of(log_likelihood)
  least = information.least_eigenvalue()
  if least <= 0.0 {
    information.rate += 1e-3 - 2.0 * least
    information.range += 1e-3 - 2.0 * least
  }

  step = information.solve(log_likelihood)
  if step.length() > 1.0 { step.times(1.0 / step.length()) } else { step }
}

// Halves the step until it's no worse than staying, apart from rounding.
fn climb(model: Model, from: Fit) -> Fit? {
  here = from.evaluation.log_likelihood
  lowest = here.value - 1e-12 * (1.0 + here.value.abs())
  var step = uphill(here)
  for _ in 0..max_halvings {
    detection = Detection {
      rate: from.detection.rate * step.rate.exp(),
      range: from.detection.range * step.range.exp(),
    }

    if model.evaluate(detection) is some(evaluation) and evaluation.log_likelihood.value >= lowest {
      return Fit { detection, evaluation }
    }

    step = step.times(0.5)
  }

  none
}

// The range is guessed from how each animal's sightings spread, and the rate as if each animal
// lived at one camera. The guess is at least a cell, since the likelihood is bumpy below that.
fn first_guess(model: Model, cell_size: F64) -> Detection {
  animals = F64(model.animals.size)
  sightings = model.animals.sum(animal => animal.sightings)
  spread = (model.animals.sum(animal => animal.scatter) / (2.0 * (sightings - animals))).sqrt()
  mean_days = model.traps.sum(trap => trap.log_days.exp()) / F64(model.traps.size)
  Detection { rate: sightings / animals / mean_days, range: max(spread, cell_size) }
}

// Returns none if the likelihood has no peak, as when sightings don't fade with distance.
pub fn best(model: Model, cell_size: F64) -> Fit? {
  require model.animals.any(animal => animal.sightings > 1.0)

  detection = first_guess(model, cell_size)
  var fit = Fit { detection, evaluation: try model.evaluate(detection) }
  for _ in 0..max_steps {
    if is_peak(fit.evaluation.log_likelihood) { return fit }
    fit = try climb(model, fit)
  }

  none
}
