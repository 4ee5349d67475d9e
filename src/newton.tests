import ./fit { is_peak }

// The peak that one climb reaches, if any.
pub fn peak_above(model: Model, start: Detection) -> Fit? {
  fit = try ascend(model, start)
  if fit.is_on_peak() { fit } else { none }
}

test "a step at a saddle still leads uphill" {
  saddle = Curve {
    value: 0.0,
    by_rate: 1.0,
    by_range: 2.0,
    by_rate_twice: -5.0,
    by_range_twice: 4.0,
  }

  expect uphill(saddle).rate > 0.0 and uphill(saddle).range > 0.0
  expect not is_peak(Curve { ..saddle, by_rate: 0.0, by_range: 0.0 })
}
