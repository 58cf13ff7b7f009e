// Numbers with 126 bits after the point, for the fractions in handicaps and targets.
//
// Exact fractions would grow longer with each change to the team. These stay one size, and adding
// them loses nothing. Only `ratio` rounds, and 2^56 items' worth of that is under 2^-69.

// One, in the units of a fraction.
pub const one: i128 = 1 << 126

// A fraction is multiplied or divided in two halves, so that each step fits in 128 bits.
const half_width: i128 = 1 << 63

pub type Whole = i128 where -one < it < one
pub type Fraction = i128 where 0 <= it < one

// The number `whole` + `fraction` ÷ 2^126. So `whole` is the number rounded down.
pub data Fine { whole: Whole = 0, fraction: Fraction = 0 }

Fine is Ordered

pub fn Fine.ratio(numerator: u64, denominator: u64, rounding: Round) -> Fine {
  proved require denominator > 0, rounding == :floor or rounding == :ceiling
  claim if rounding == :floor { result.units() == units_below(numerator, denominator) }
  claim if rounding == :ceiling { result.units() == units_above(numerator, denominator) }

  whole = i128(numerator / denominator)
  upper = i128(numerator % denominator) * half_width
  lower = (upper % denominator) * half_width
    + if rounding == :ceiling { denominator - 1 } else { 0 }
  fraction = (upper / denominator) * half_width + lower / denominator
  prove (whole * one + fraction) * denominator + lower % denominator
    == numerator * one + if rounding == :ceiling { denominator - 1 } else { 0 }
  carry(whole, fraction)
}

pub fn Fine.plus(self, other: Fine) -> Fine {
  claim result.units() == @units() + other.units()

  carry(@whole + other.whole, @fraction + other.fraction)
}

pub fn Fine.minus(self, other: Fine) -> Fine {
  claim result.units() == @units() - other.units()

  carry(@whole - other.whole, @fraction - other.fraction)
}

pub fn Fine.times(self, count: Size) -> Fine {
  claim result.units() == @units() * count

  upper = (@fraction / half_width) * count
  lower = (@fraction % half_width) * count
  whole = @whole.checked_mul(count) else panic("no run of items makes a number this large")
  carry(whole, 0).plus(carry(upper / half_width, (upper % half_width) * half_width + lower))
}

pub fn Fine.to_float(self) -> F64 { F64(@whole) + F64(@fraction) / F64(one) }

// Moves what's over or under in `fraction` to the whole part.
fn carry(whole: i128, fraction: i128) -> Fine {
  claim result.units() == whole * one + fraction

  if whole.checked_add(fraction.floor_div(one)) is some(sum) and Whole.of(sum) is some(fitted) {
    return Fine { whole: fitted, fraction: fraction.floor_mod(one) }
  }

  panic("no run of items makes a number this large")
}

// The claims above are written in terms of these definitions, which are never compiled.

// The number in units of 2^-126.
pub spec fn Fine.units(self) -> Int { @whole * one + @fraction }

// A ratio in those units, rounded down.
pub spec fn units_below(numerator: Int, denominator: Int) -> Int {
  if denominator > 0 { (numerator * (1 << 126)).floor_div(denominator) } else { 0 }
}

// The same, rounded up.
pub spec fn units_above(numerator: Int, denominator: Int) -> Int {
  if denominator > 0 {
    (numerator * (1 << 126) + denominator - 1).floor_div(denominator)
  } else {
    0
  }
}
