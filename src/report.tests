import ./samples

test "numbers have three significant digits, and never lose whole ones" {
  expect [0.0, 0.012345, 1.0, 27.49, 123456.7].map(rounded)
    == ["0", "0.0123", "1.00", "27.5", "123457"]
}

test "an area at a tie is rounded as its plain sum is" {
  shares = List.filled(each(1005, 1015, 1025, 1035), 0.1)
  expect area_text(samples.country(5, shares)) == rounded(shares.sum())
}

test "rounding never takes a number below a whole one that it had reached" (seen: u32, part: u16) {
  expect rounded(F64(seen) + F64(part) / 65_536.0).to_float() is some(shown) and shown >= F64(seen)
}
