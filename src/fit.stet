// The likelihood at one detection: how high it is, whether it's a peak, and the variances that
// follow if it is.
import ./curve { Curve, Step }
import ./exposure { Detection }
import ./model { Evaluation, Model }

// The fit is done when the next step would change the rate and the range by less than this part.
pub const precision = 1e-6

pub data Fit { detection: Detection, evaluation: Evaluation }

pub fn Fit.at(model: Model, detection: Detection) -> Fit? {
  Fit { detection, evaluation: try model.evaluate(detection) }
}

pub fn Fit.height(self) -> F64 { @evaluation.log_likelihood.value }

// Minus the second derivatives of the log-likelihood. Its inverse is the fit's covariance.
pub data Information { rate: F64, both: F64, range: F64 }

pub fn Information.of(log_likelihood: Curve) -> Information {
  Information {
    rate: -log_likelihood.by_rate_twice,
    both: -log_likelihood.by_both,
    range: -log_likelihood.by_range_twice,
  }
}

// This is above 0 where the likelihood bends downward in every direction.
pub fn Information.least_eigenvalue(self) -> F64 {
  (@rate + @range) / 2.0 - ((@rate - @range) / 2.0).hypot(@both)
}

// Multiplies the inverse by the curve's gradient.
pub fn Information.solve(self, slopes: Curve) -> Step {
  determinant = @rate * @range - @both * @both
  Step {
    rate: (@range * slopes.by_rate - @both * slopes.by_range) / determinant,
    range: (@rate * slopes.by_range - @both * slopes.by_rate) / determinant,
  }
}

// The variance that the fit's uncertainty gives to a quantity with this gradient.
pub fn Fit.variance_of(self, quantity: Curve) -> F64 {
  spread = Information.of(@evaluation.log_likelihood).solve(quantity)
  quantity.by_rate * spread.rate + quantity.by_range * spread.range
}

pub fn is_peak(log_likelihood: Curve, within: F64 = precision) -> Bool {
  information = Information.of(log_likelihood)

  // Where the likelihood is flat to within rounding, a gradient of 0 doesn't mark a peak.
  information.least_eigenvalue() > 1e-8 and information.solve(log_likelihood).length() < within
}

pub fn Fit.is_on_peak(self) -> Bool { is_peak(@evaluation.log_likelihood) }
