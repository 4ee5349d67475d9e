// The cubic x³ + 2x²y - y³ + xy + 3x.
fn cubic(x: F64, y: F64) -> Curve {
  Curve {
    value: x * x * x + 2.0 * x * x * y - y * y * y + x * y + 3.0 * x,
    by_rate: 3.0 * x * x + 4.0 * x * y + y + 3.0,
    by_range: 2.0 * x * x - 3.0 * y * y + x,
    by_rate_twice: 6.0 * x + 4.0 * y,
    by_both: 4.0 * x + 1.0,
    by_range_twice: -6.0 * y,
  }
}

test "a cubic is moved exactly" {
  (here, there) = (cubic(1.0, 2.0), cubic(4.0, -4.0))
  expect here.moved(Step { rate: 3.0, range: -6.0 }, there.minus(here)) == there
}
