// An exponential with no branches, for loops over a row. It's within two units in the last place.

// Below this, the answer is taken as 0, which keeps slow subnormal floats out.
const least_power = -700.0

// Adding this rounds a number to a whole one, and leaves its exponent's field in the low bits.
const rounder = 6_755_399_441_055_744.0 + 1023.0

const log2_e = 1.442_695_040_888_963_4
const ln_2 = 0.693_147_180_559_945_3
const ln_2_rest = 2.319_046_813_846_299_6e-17

// e to some power, as `scale * (1 + excess)`, where the scale is a power of two.
pub type Power { scale: F64, excess: F64 }

// The power has to be under 700.
pub inline fn Power.of(power: F64) -> Power {
  x = if power < least_power { least_power } else { power }
  rounded = x.mul_add(log2_e, rounder)
  twos = rounded - rounder
  r = twos.mul_add(-ln_2_rest, twos.mul_add(-ln_2, x))

  // This is Taylor's series, for an r of at most ln(2) / 2.
  var series = r.mul_add(1.0 / 479_001_600.0, 1.0 / 39_916_800.0)
  series = series.mul_add(r, 1.0 / 3_628_800.0).mul_add(r, 1.0 / 362_880.0)
  series = series.mul_add(r, 1.0 / 40_320.0).mul_add(r, 1.0 / 5040.0).mul_add(r, 1.0 / 720.0)
  series = series.mul_add(r, 1.0 / 120.0).mul_add(r, 1.0 / 24.0).mul_add(r, 1.0 / 6.0)
  series = series.mul_add(r, 0.5).mul_add(r, 1.0)
  Power {
    scale: if power < least_power { 0.0 } else { F64.from_bits(rounded.bits() <<% 52) },
    excess: series * r,
  }
}

pub inline fn Power.value(self) -> F64 { @scale.mul_add(@excess, @scale) }

// One minus the value, which is accurate even where the value is near 1.
pub inline fn Power.complement(self) -> F64 { @scale.mul_add(-@excess, 1.0 - @scale) }

pub inline fn exp(power: F64) -> F64 { Power.of(power).value() }
