test "the fast exponential agrees with the library's" (step: u32) {
  power = (F64(step) / 4_294_967_296.0 - 0.5) * each(1e-200, 1e-6, 1.5, 80.0, 1399.0)
  expect exp(power).is_near(power.exp(), 5e-16 * power.exp())
  expect Power.of(power).complement().is_near(-power.expm1(), 1e-15 * power.expm1().abs())
}

test "what's far too small to matter is 0" {
  power = Power.of(each(-700.1, -1e300, -F64.infinity()))
  expect power.value() == 0.0 and power.complement() == 1.0
}
