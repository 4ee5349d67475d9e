test "numbers have three significant digits, and never lose whole ones" {
  expect [0.0, 0.012345, 1.0, 27.49, 123456.7].map(rounded)
    == ["0", "0.0123", "1.00", "27.5", "123457"]
}
