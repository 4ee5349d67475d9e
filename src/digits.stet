// Works out the text of a tile's numbers with vectors. It's exactly what "{number}" gives, which is
// the fewest digits that read back as the number. It covers nearly all from 1e-15 up to 1.
import ./tiles { Block, side }

const cell_count = side * side

// A number with from 16 to 31 decimal places, of which the last 16 are `middle` and `low`.
data Decimal {
  extra_places: F64,  // those beyond 16
  high: F64,          // the one digit before the middle
  middle: F64,
  low: F64,
  is_sure: Bool,  // if not, the rest means nothing
}

// A step in the search for the first power of ten that takes `gap` to 1e-16 or more.
inline fn raised(gap: F64, power: (F64, F64), factor: F64, zeros: F64) -> (F64, F64) {
  (scale, places) = power
  if gap * scale < 1e-15 / factor { (scale * factor, places + zeros) } else { power }
}

// This follows Giulietti's Schubfach. With enough places that floats are from 1 to 10 units apart,
// the number's rounding interval has at most one multiple of 10. That's the shortest if it's there,
// and otherwise the nearest whole number is.
inline fn Decimal.of(number: F64) -> Decimal {
  power_of_two = F64.from_bits(number.bits() & 0x7ff0_0000_0000_0000)
  gap = power_of_two * F64.epsilon()
  coarse = raised(gap, raised(gap, (1.0, 0.0), 1e8, 8.0), 1e4, 4.0)
  (scale, extra_places) = raised(gap, raised(gap, coarse, 100.0, 2.0), 10.0, 1.0)

  // The scales are exact, and `lost` is what rounding took from the two products.
  partly = number * scale
  scaled = partly * 1e16
  lost = number.mul_add(scale, -partly).mul_add(1e16, partly.mul_add(1e16, -scaled))
  upper = (scaled * 1e-8).floor()
  lower = upper.mul_add(-1e8, scaled) + lost
  (whole, tens) = (lower.round_half_even(), (lower * 0.1).round_half_even() * 10.0)
  margin = (lower - tens).abs() - 0.5e16 * gap * scale
  low = if margin < 0.0 { tens } else { whole }
  high = ((upper + 0.5) * 1e-8).floor()

  // `lower` can be off by 1e-8, so a near tie is unsure. A power of two's interval is lopsided.
  is_covered = (number >= 1e-15) & (number < 1.0) & (number != power_of_two)
  is_clear = (margin.abs() > 1e-6) & ((lower - whole).abs() < 0.499_999)
  is_sure = is_covered & is_clear & (low > 0.0) & (low < 1e8)
  Decimal { extra_places, high, middle: high.mul_add(-1e8, upper), low, is_sure }
}

// The low 32 bits of a whole number that isn't negative. Adding 2^52 leaves it in a float's low
// bits.
inline fn bits_of(whole: F64) -> u64 { (whole + 4_503_599_627_370_496.0).bits() & 0xffff_ffff }

// A whole number under 10^8 as its first and last four digits, in the low and high halves.
inline fn halves_of(whole: F64) -> u64 {
  first = ((whole + 0.5) * 1e-4).floor()
  bits_of(first) | (bits_of(first.mul_add(-1e4, whole)) <<% 32)
}

// The next two divide by multiplying. Their masks are for the cells that are unsure, whose numbers
// can be anything.
inline fn pairs_of(four_digits: u32) -> u32 {
  claim if four_digits < 10_000 { result == four_digits / 100 + four_digits % 100 * 0x1_0000 }

  number = four_digits & 0x3fff
  hundreds = (number * 5243) >> 19
  hundreds | ((number -% hundreds * 100) <<% 16)
}

inline fn text_of(two_digits: u16) -> u16 {
  claim if two_digits < 100 {
    result == '0' + two_digits / 10 + ('0' + two_digits % 10) * 0x100
  }

  pair = two_digits & 0x7f
  tens = (pair * 103) >> 10
  tens | ((pair -% tens * 10) <<% 8) | 0x3030
}

spec fn number_at(bytes: [u8; 16 * cell_count], at: Int) -> Int {
  require 0 <= at < 4 * cell_count

  bytes[4 * at]
    + 0x100 * bytes[4 * at + 1]
    + 0x1_0000 * bytes[4 * at + 2]
    + 0x100_0000 * bytes[4 * at + 3]
}

// Turns each 32-bit number under 10^4 into its four digits.
inline fn spell_out(edit bytes: [u8; 16 * cell_count]) {
  claim every at in 0..4 * cell_count {
    number = number_at(old bytes, at)
    if number < 10_000 {
      bytes[4 * at] == '0' + number / 1000
        and bytes[4 * at + 1] == '0' + number / 100 % 10
        and bytes[4 * at + 2] == '0' + number / 10 % 10
        and bytes[4 * at + 3] == '0' + number % 10
    }
  }

  for at in 0..4 * cell_count {
    invariant every i in 4 * at..16 * cell_count { bytes[i] == (old bytes)[i] }
    invariant every i in 0..at {
      number = number_at(old bytes, i)
      if number < 10_000 {
        bytes[4 * i] == number / 100
          and bytes[4 * i + 1] == 0
          and bytes[4 * i + 2] == number % 100
          and bytes[4 * i + 3] == 0
      }
    }

    bytes.store_le32(4 * at, pairs_of(bytes.load_le32(4 * at)))
  }

  spec pairs = bytes
  for at in 0..8 * cell_count {
    invariant every i in 0..at {
      if pairs[2 * i] < 100 and pairs[2 * i + 1] == 0 {
        bytes[2 * i] == '0' + pairs[2 * i] / 10 and bytes[2 * i + 1] == '0' + pairs[2 * i] % 10
      }
    }

    bytes.store_le16(2 * at, text_of(bytes.load_le16(2 * at)))
  }
}

// These are bytes of text, with the first in the low bits.
const zero_point_text: u64 = "0.000000".bytes.load_le64(0)
const zeros_text: u64 = "00000000".bytes.load_le64(0)
pub const no_data_text: u64 = "-9999   ".bytes.load_le64(0)
pub const no_data_size = 5

// A cell's text is its head, overwritten from its offset by its middle and low digits, and cut to
// its size. If it has an exponent, its first digit is in the second byte, where the point belongs.
pub data Digits {
  heads: [u64; cell_count] = [0; cell_count],
  tails: [u8; 16 * cell_count] = [0; 16 * cell_count],  // all the middles, and then the lows
  offsets: [u8; cell_count] = [0; cell_count],
  sizes: [u8; cell_count] = [0; cell_count],
  exponents: [u8; cell_count] = [0; cell_count],  // 7 for e-7, 0 for none, or `unsure`
}

pub inline fn middle_at(cell: Int) -> Int { 8 * cell }

pub inline fn low_at(cell: Int) -> Int { 8 * (cell_count + cell) }

// Marks a cell whose text wasn't worked out.
pub const unsure: u8 = 255

pub spec fn Digits.is_no_data(self, cell: Int) -> Bool {
  0 <= cell < cell_count
    and @heads[cell] == no_data_text
    and @offsets[cell] == 8
    and @sizes[cell] == no_data_size
    and @exponents[cell] == 0
}

// The loops are short so that the processor can overlap their passes.
pub simd fn Digits.set(edit self, shares: Block, homes: Block) {
  // A cell is no data exactly where there's no habitat, whatever its homes are.
  claim every row in 0..side {
    every k in 0..side { @is_no_data(row * side + k) == (shares[row][k] == 0.0) }
  }

  for row in 0..side {
    for k in 0..side {
      decimal = Decimal.of(homes[row][k])
      @heads[row * side + k] = bits_of(16.0 * decimal.extra_places + decimal.high)
      @tails.store_le64(middle_at(row * side + k), halves_of(decimal.middle))
      @tails.store_le64(
        low_at(row * side + k),
        if decimal.is_sure { halves_of(decimal.low) } else { 0 },
      )
    }
  }

  spell_out(edit @tails)
  for row in 0..side {
    invariant every r in 0..row {
      every j in 0..side { @is_no_data(r * side + j) == (shares[r][j] == 0.0) }
    }

    for k in 0..side {
      invariant every j in 0..k { @is_no_data(row * side + j) == (shares[row][j] == 0.0) }

      at = row * side + k
      (extra, high) = ((@heads[at] >> 4) & 15, @heads[at] & 15)
      low = @tails.load_le64(low_at(at)) ^ zeros_text
      (has_exponent, is_blank) = (homes[row][k] < 1e-6, shares[row][k] == 0.0)
      has_high = u64(high != 0)
      offset = if has_exponent { 1 + has_high } else { 2 + extra }
      head = (if has_exponent { zeros_text } else { zero_point_text })
        | (high <<% Int(8 * ((offset - 1) & 7)))
      exponent = if low == 0 {
        u64(unsure)
      } else if has_exponent {
        extra + 1 - has_high
      } else {
        0
      }

      size = offset + 16 - u64(low.leading_zeros() >> 3)
      @heads[at] = if is_blank { no_data_text } else { head }
      @offsets[at] = u8(if is_blank { 8 } else { offset })
      @sizes[at] = u8(if is_blank { no_data_size } else { size })
      @exponents[at] = u8(if is_blank { 0 } else { exponent })
    }
  }
}
