import random

fn Line.add_numbers(edit self, shares: Row, homes: Row, count: Int, edit buffer: [u8]) {
  var text = Digits {}
  text.set([shares; side], [homes; side])
  @add_cells(text, 3, homes, count, edit buffer)
}

fn expect_plain_text(numbers: Row) {
  var line = Line(0), buffer = [u8(0); side * max_cell_bytes]
  line.add_numbers([1.0; side], numbers, side, edit buffer)
  expect line.bytes(buffer).utf8() == numbers.map(number => "{number} ").join("")
}

test "a line has numbers, and no data where there's no habitat" {
  var shares = [0.5; side], homes = [0.0; side]
  var line = Line(5), buffer = [u8(0); 5 + 8 * max_cell_bytes]
  homes[..6].copy_from([0.25, 0.7, 1.5, 0.0, 1e-30, 0.000_375_678_326_786_418_7])
  shares[1] = 0.0
  line.add_numbers(shares, homes, 6, edit buffer)
  line.add_no_data(2, edit buffer)
  line.finish(edit buffer)
  expect line.bytes(buffer).utf8() == "0.25 -9999 1.5 0 1e-30 0.0003756783267864187 -9999 -9999\n"
}

test "a number of any size is written as the library writes it" (seed: u32) {
  var rng = random.new(seed), numbers = [0.0; side]
  for _ in 0..20 {
    for edit number in numbers {
      number = 10.0.pow(
        if rng.chance(0.9) { 0.5 - 17.0 * rng.float() } else { 600.0 * rng.float() - 320.0 }
      )
    }

    expect_plain_text(numbers)
  }
}

test "numbers of few digits or bits, and their neighbors, match the library's text" (seed: u32) {
  var rng = random.new(seed)
  (digits, bits) = (rng.between(1, 17), rng.between(1, 53))
  expect_plain_text(
    around(F64.from_decimal(1 + rng.below(10.pow(digits)), -digits - rng.below(16)))
  )
  expect_plain_text(around(F64(1 + rng.below(1 << bits)).ldexp(-bits - rng.below(52))))
}

test "the numbers around each power of two and of ten match the library's text" {
  for power in -54..=2 {
    expect_plain_text(around(1.0.ldexp(power)))
    expect_plain_text(around(F64.from_decimal(1, power)))
  }
}

test "the longest numbers fit" {
  expect_plain_text([each(-1.234_567_890_123_456_7e-6, -F64.smallest_normal(), F64.nan()); side])
}

fn around(number: F64) -> Row {
  var numbers = [0.0; side]
  for k in 0..side { numbers[k] = F64.from_bits(number.bits() + u64(k) - 8) }
  numbers
}
