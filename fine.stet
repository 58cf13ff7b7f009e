// Numbers with 126 bits after the point, for the fractions in handicaps and targets.
//
// Exact fractions would grow longer with each change to the team. These stay one size, and adding
// them loses nothing. Only `ratio` rounds, and 2^56 items' worth of that is under 2^-69.

import big { Integer }

// One, in the units of a fraction.
pub const one: i128 = 1 << 126

// A fraction is multiplied or divided in two halves, so that each step fits in 128 bits.
const half_width: i128 = 1 << 63

pub type Whole = i128 where -one < it < one
pub type Fraction = i128 where 0 <= it < one

// The number `whole` + `fraction` ÷ 2^126. So `whole` is the number rounded down.
pub data Fine { whole: Whole = 0, fraction: Fraction = 0 }

Fine is Ordered

pub inline fn Fine.ratio(numerator: u64, denominator: u64, rounding: Round) -> Fine {
  proved require denominator > 0, rounding == :floor or rounding == :ceiling
  claim if rounding == :floor { result.units() == units_below(numerator, denominator) }
  claim if rounding == :ceiling { result.units() == units_above(numerator, denominator) }

  whole = i128(numerator / denominator)
  upper = i128(numerator % denominator) * half_width
  lower = (upper % denominator) * half_width
    + if rounding == :ceiling { denominator - 1 } else { 0 }
  fraction = (upper / denominator) * half_width + lower / denominator
  prove (whole * one + fraction) * denominator + lower % denominator
    == numerator * one + if rounding == :ceiling { denominator - 1 } else { 0 }
  carry(whole, fraction)
}

pub inline fn Fine.plus(self, other: Fine) -> Fine {
  claim result.units() == @units() + other.units()

  carry(@whole + other.whole, @fraction + other.fraction)
}

pub inline fn Fine.minus(self, other: Fine) -> Fine {
  claim result.units() == @units() - other.units()

  carry(@whole - other.whole - 1, @fraction - other.fraction + one)
}

pub fn Fine.times(self, count: Size) -> Fine {
  claim result.units() == @units() * count

  upper = (@fraction >> 63) * count
  lower = (@fraction & (half_width - 1)) * count
  whole = Whole.of(@whole.checked_mul(count) else one)
    else panic("no run of items makes a number this large")
  Fine { whole }.plus(carry(upper >> 63, (upper & (half_width - 1)) * half_width + lower))
}

// The nearest float. Adding the two parts as floats would round twice, and could miss it.
pub fn Fine.to_float(self) -> F64 {
  @big_units().divide_to_float(Integer.from_i128(one))
    else panic("an i128 is far below the largest float")
}

// The number in units of 2^-126, for arithmetic that a Fine is too small for.
pub fn Fine.big_units(self) -> Integer {
  claim result.value() == @units()

  Integer.from_i128(@whole).shl(126).add(Integer.from_i128(@fraction))
}

// Moves one from `fraction` to the whole part, if it has that much.
inline fn carry(whole: i128, fraction: i128) -> Fine {
  proved require 0 <= fraction, fraction - one < one, whole < i128.max_value()
  claim result.units() == whole * one + fraction

  extra: i128 = if fraction >= one { 1 } else { 0 }
  Fine {
    whole: Whole.of(whole + extra) else panic("no run of items makes a number this large"),
    fraction: fraction - extra * one,
  }
}

// The claims above are written in terms of these definitions, which are never compiled.

// The number in units of 2^-126.
pub spec fn Fine.units(self) -> Int { @whole * one + @fraction }

// A ratio in those units, rounded down.
pub spec fn units_below(numerator: Int, denominator: Int) -> Int {
  if denominator > 0 { (numerator * (1 << 126)).floor_div(denominator) } else { 0 }
}

// The same, rounded up.
pub spec fn units_above(numerator: Int, denominator: Int) -> Int {
  if denominator > 0 {
    (numerator * (1 << 126) + denominator - 1).floor_div(denominator)
  } else {
    0
  }
}
