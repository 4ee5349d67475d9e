// How much of each cell is habitat. Most grids have at most two decimals, and take a byte a cell.
import math

type Values = hundredths(List<u8>) | fractions(List<F64>)

pub type Shares { values: Values = :hundredths([]) }

// This is exactly `F64(hundredths) / 100.0`, without the division. The second term is what rounding
// took from 0.01.
inline fn fraction_of(hundredths: u8) -> F64 {
  claim if hundredths <= 100 { result == F64(hundredths) / 100.0 }

  F64(hundredths).mul_add(0.01, F64(hundredths) * -2.081_668_171_172_168_4e-19)
}

// Returns none unless the share is exactly a whole number of hundredths.
pub fn hundredths_of(share: F64) -> u8? {
  claim if result is some(kept) { kept <= 100 and F64(kept) / 100.0 == share }

  hundredths = u8(try (share * 100.0).round().to_int(0, 100))
  if F64(hundredths) / 100.0 == share { hundredths } else { none }
}

pub fn Shares.new() -> Shares { Shares {} }

pub fn Shares.with_room(count: Int) -> Shares {
  var hundredths = List<u8>()
  hundredths.reserve(count)
  Shares.of_hundredths(hundredths)
}

pub fn Shares.of_hundredths(take hundredths: List<u8>) -> Shares {
  claim result.count() == (old hundredths).size
  claim every index, each in old hundredths {
    if each <= 100 { result.at(index) == F64(each) / 100.0 }
  }

  Shares { values: :hundredths(hundredths) }
}

pub fn Shares.of_fractions(take fractions: List<F64>) -> Shares {
  Shares { values: :fractions(fractions) }
}

pub fn Shares.of(fractions: [F64]) -> Shares {
  var shares = Shares()
  for fraction in fractions { shares.push(fraction) }
  shares
}

pub fn Shares.count(self) -> Size {
  match @values {
    :hundredths(hundredths) => hundredths.size
    :fractions(fractions) => fractions.size
  }
}

pub inline fn Shares.at(self, index: Int) -> F64 {
  match @values {
    :hundredths(hundredths) => fraction_of(hundredths[index])
    :fractions(fractions) => fractions[index]
  }
}

// The same, for any index.
pub spec fn Shares.at_or_zero(self, index: Int) -> F64 {
  if 0 <= index < @count() { @at(index) } else { 0.0 }
}

// Fills `into` with the shares from `start` on.
pub inline fn Shares.copy_to(self, start: Int, edit into: [F64]) {
  claim every k, share in into { identical(share, @at_or_zero(start + k)) }

  match @values {
    :hundredths(hundredths) => {
      for k, each in hundredths[start..start + into.size] { into[k] = fraction_of(each) }
    }
    :fractions(fractions) => into.copy_from(fractions[start..start + into.size])
  }
}

// Fills in rows of 16 shares, which start `stride` apart.
pub simd fn Shares.copy_rows(self, start: Int, stride: Int, edit rows: [[F64; 16]]) {
  claim every index, row in rows {
    every k in 0..16 { identical(row[k], @at_or_zero(start + index * stride + k)) }
  }

  match @values {
    :hundredths(hundredths) => {
      for index, edit row in rows {
        at = start + index * stride
        sixteen = hundredths[at..at + 16]
        var bytes = [u8(0); 16]
        for k in 0..16 { bytes[k] = sixteen[k] }
        for k in 0..16 { row[k] = fraction_of(bytes[k]) }

        // The processor doesn't look ahead in this many rows by itself.
        hundredths.prefetch(at + 96)
      }
    }
    :fractions(fractions) => {
      for index, edit row in rows {
        at = start + index * stride
        row[..].copy_from(fractions[at..at + 16])
      }
    }
  }
}

// Adds a multiple of each share from `start` on to one of the sums.
pub simd fn Shares.add_scaled(self, start: Int, factor: F32, edit sums: [F32]) {
  match @values {
    :hundredths(hundredths) => {
      each_factor = factor / 100.0
      for k, each in hundredths[start..start + sums.size] {
        sums[k] = F32(each).mul_add(each_factor, sums[k])
      }
    }
    :fractions(fractions) => {
      for k, each in fractions[start..start + sums.size] {
        sums[k] = F32(each).mul_add(factor, sums[k])
      }
    }
  }
}

pub simd fn Shares.list(self) -> List<F64> {
  claim result.size == @count() and every index, share in result { identical(share, @at(index)) }

  var fractions = List.filled(@count(), 0.0)
  @copy_to(0, edit fractions)
  fractions
}

// The first index from `start` up to `end` that has any habitat.
pub fn Shares.first_habitat(self, start: Int, end: Int) -> Int? {
  start + try match @values {
    :hundredths(hundredths) => hundredths[start..end].find_where(each => each > 0)
    :fractions(fractions) => fractions[start..end].find_where(each => each > 0.0)
  }
}

pub fn Shares.last_habitat(self, start: Int, end: Int) -> Int? {
  start + try match @values {
    :hundredths(hundredths) => hundredths[start..end].find_last_where(each => each > 0)
    :fractions(fractions) => fractions[start..end].find_last_where(each => each > 0.0)
  }
}

pub fn Shares.has_habitat(self) -> Bool { @first_habitat(0, @count()) is not none }

pub simd fn Shares.sum(self) -> F64 {
  match @values {
    :hundredths(hundredths) => F64(hundredths.sum(each => Int(each))) / 100.0
    :fractions(fractions) => math.sum(fractions)
  }
}

// This is many times slower, and rounds a little differently.
pub fn Shares.sum_in_order(self) -> F64 {
  var total = 0.0
  for index in 0..@count() { total += @at(index) }
  total
}

// Whether these begin with the earlier shares, however either is kept.
pub spec fn Shares.starts_with(self, earlier: Shares) -> Bool {
  earlier.count() <= @count()
    and every index in 0..earlier.count() { identical(@at(index), earlier.at(index)) }
}

pub fn Shares.push(edit self, share: F64) {
  claim @count() == (old self).count() + 1 and @starts_with(old self)
  claim share.is_nan() or @at(@count() - 1) == share

  if edit @values is :hundredths(hundredths) and hundredths_of(share) is some(next) {
    hundredths.push(next)
  } else {
    @add_fractions([share])
  }
}

pub fn Shares.append(edit self, more: Shares) {
  claim @count() == (old self).count() + more.count() and @starts_with(old self)
  claim every index in 0..more.count() {
    identical(@at((old self).count() + index), more.at(index))
  }

  match more.values {
    :hundredths(next) => {
      if edit @values is :hundredths(hundredths) {
        hundredths.extend(next)
      } else {
        @add_fractions(more.list())
      }
    }
    :fractions(next) => @add_fractions(next)
  }
}

fn Shares.add_fractions(edit self, more: [F64]) {
  claim @count() == (old self).count() + more.size and @starts_with(old self)
  claim every index, share in more { identical(@at((old self).count() + index), share) }

  if @values is :hundredths(_) { @values = :fractions(@list()) }
  if edit @values is :fractions(fractions) { fractions.extend(more) }
}
