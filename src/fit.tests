pub const truth = Detection { rate: 0.03, range: 2500.0 }

test "variances come from the inverse of the information" {
  // The inverse of [[2, 1], [1, 3]] is [[3, -1], [-1, 2]] / 5.
  peak = Curve { value: 0.0, by_rate_twice: -2.0, by_both: -1.0, by_range_twice: -3.0 }
  fit = Fit {
    detection: truth,
    evaluation: Evaluation { log_likelihood: peak, effective_cells: peak },
  }

  expect fit.variance_of(Curve { value: 0.0, by_rate: 1.0 }).is_near(0.6, 1e-15)
  expect fit.variance_of(Curve { value: 0.0, by_range: 1.0 }).is_near(0.4, 1e-15)
  expect fit.variance_of(Curve { value: 0.0, by_rate: 1.0, by_range: 2.0 }).is_near(1.4, 1e-15)
}

pub fn expect_near(fit: Fit, other: Fit, part: F64) {
  expect fit.detection.rate.is_near(other.detection.rate, part * other.detection.rate)
  expect fit.detection.range.is_near(other.detection.range, part * other.detection.range)
}
