// Climbs the likelihood from one start, by Newton's method on the logs of the rate and the range.
import ./curve { Curve, Step }
import ./exposure { Detection }
import ./fit { Fit, Information }
import ./model { Model }

// A peak takes about ten steps. If there's none, the steps would go on forever.
pub const max_steps = 100
pub const max_halvings = 30

// Newton's step. Where that could lead downhill, the diagonal is raised until it can't.
pub fn uphill(log_likelihood: Curve) -> Step {
  var information = Information.of(log_likelihood)
  least = information.least_eigenvalue()
  if least <= 0.0 {
    information.rate += 1e-3 - 2.0 * least
    information.range += 1e-3 - 2.0 * least
  }

  step = information.solve(log_likelihood)
  if step.length() > 1.0 { step.times(1.0 / step.length()) } else { step }
}

// Halves the step until it's no worse than staying, apart from rounding.
pub fn step_up(model: Model, from: Fit, halvings: Int = max_halvings) -> Fit? {
  here = from.evaluation.log_likelihood

  // A rough likelihood has tiny jumps where a bell is cut off.
  rounding = if model.is_rough { 1e-8 } else { 1e-12 }
  lowest = here.value - rounding * (1.0 + here.value.abs())
  var step = uphill(here)
  for _ in 0..halvings {
    detection = from.detection.moved(step)
    if model.evaluate(detection) is some(evaluation) and evaluation.log_likelihood.value >= lowest {
      return Fit { detection, evaluation }
    }

    step = step.times(0.5)
  }

  none
}

// At a thousand times the grid's size, detection is as good as flat, and no peak has an interval.
pub fn is_flat(model: Model, detection: Detection) -> Bool {
  detection.range > 1000.0 * model.habitat.diagonal()
}

// Returns where the climb ends, which needn't be a peak.
pub fn ascend(model: Model, start: Detection) -> Fit? {
  var here = try Fit.at(model, start)
  for _ in 0..max_steps {
    if here.is_on_peak() or is_flat(model, here.detection) { break }
    here = step_up(model, here) else break
  }

  here
}
