// A function's value at one detection, with its derivatives by ln(rate) and ln(range).

pub data Curve {
  value: F64,
  by_rate: F64 = 0.0,
  by_range: F64 = 0.0,
  by_rate_twice: F64 = 0.0,
  by_both: F64 = 0.0,
  by_range_twice: F64 = 0.0,
}

pub fn Curve.plus(self, other: Curve) -> Curve {
  Curve {
    value: @value + other.value,
    by_rate: @by_rate + other.by_rate,
    by_range: @by_range + other.by_range,
    by_rate_twice: @by_rate_twice + other.by_rate_twice,
    by_both: @by_both + other.by_both,
    by_range_twice: @by_range_twice + other.by_range_twice,
  }
}

pub fn Curve.times(self, factor: F64) -> Curve {
  Curve {
    value: @value * factor,
    by_rate: @by_rate * factor,
    by_range: @by_range * factor,
    by_rate_twice: @by_rate_twice * factor,
    by_both: @by_both * factor,
    by_range_twice: @by_range_twice * factor,
  }
}

pub fn Curve.ln(self) -> Curve {
  by_rate = @by_rate / @value
  by_range = @by_range / @value
  Curve {
    value: @value.ln(),
    by_rate,
    by_range,
    by_rate_twice: @by_rate_twice / @value - by_rate * by_rate,
    by_both: @by_both / @value - by_rate * by_range,
    by_range_twice: @by_range_twice / @value - by_range * by_range,
  }
}

pub fn Curve.minus(self, other: Curve) -> Curve { @plus(other.times(-1.0)) }

// A change in ln(rate) and ln(range).
pub data Step { rate: F64, range: F64 }

pub fn Step.length(self) -> F64 { @rate.hypot(@range) }

pub fn Step.times(self, factor: F64) -> Step {
  Step { rate: @rate * factor, range: @range * factor }
}

pub fn Step.minus(self, other: Step) -> Step {
  Step { rate: @rate - other.rate, range: @range - other.range }
}

// How much the second derivatives change the first ones over the step.
fn Curve.turn_over(self, step: Step) -> Step {
  Step {
    rate: @by_rate_twice * step.rate + @by_both * step.range,
    range: @by_both * step.rate + @by_range_twice * step.range,
  }
}

// The curve a small step away, by Taylor's series to the third order. Only the second derivatives
// of `change` are used, which say how much this curve's change over the step.
pub fn Curve.moved(self, step: Step, change: Curve) -> Curve {
  (turn, more) = (@turn_over(step), change.turn_over(step))
  Curve {
    value: @value
      + (@by_rate + turn.rate / 2.0 + more.rate / 6.0) * step.rate
      + (@by_range + turn.range / 2.0 + more.range / 6.0) * step.range,
    by_rate: @by_rate + turn.rate + more.rate / 2.0,
    by_range: @by_range + turn.range + more.range / 2.0,
    by_rate_twice: @by_rate_twice + change.by_rate_twice,
    by_both: @by_both + change.by_both,
    by_range_twice: @by_range_twice + change.by_range_twice,
  }
}
