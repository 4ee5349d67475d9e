// A function's value at one detection, with its derivatives by ln(rate) and ln(range).

pub data Curve {
  value: F64,
  by_rate: F64 = 0.0,
  by_range: F64 = 0.0,
  by_rate_twice: F64 = 0.0,
  by_both: F64 = 0.0,
  by_range_twice: F64 = 0.0,
}

pub fn Curve.plus(self, other: Curve) -> Curve {
  Curve {
    value: @value + other.value,
    by_rate: @by_rate + other.by_rate,
    by_range: @by_range + other.by_range,
    by_rate_twice: @by_rate_twice + other.by_rate_twice,
    by_both: @by_both + other.by_both,
    by_range_twice: @by_range_twice + other.by_range_twice,
  }
}

pub fn Curve.times(self, factor: F64) -> Curve {
  Curve {
    value: @value * factor,
    by_rate: @by_rate * factor,
    by_range: @by_range * factor,
    by_rate_twice: @by_rate_twice * factor,
    by_both: @by_both * factor,
    by_range_twice: @by_range_twice * factor,
  }
}

pub fn Curve.ln(self) -> Curve {
  by_rate = @by_rate / @value
  by_range = @by_range / @value
  Curve {
    value: @value.ln(),
    by_rate,
    by_range,
    by_rate_twice: @by_rate_twice / @value - by_rate * by_rate,
    by_both: @by_both / @value - by_rate * by_range,
    by_range_twice: @by_range_twice / @value - by_range * by_range,
  }
}

pub fn sum(curves: [Curve]) -> Curve {
  var total = Curve { value: 0.0 }
  for curve in curves { total = total.plus(curve) }
  total
}
