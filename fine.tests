import big

fn units_of(number: Fine) -> big.Integer {
  big.Integer.from_i128(number.whole).shl(126).add(big.Integer.from_i128(number.fraction))
}

test "three thirds come to just under or just over one, as they were rounded" {
  expect Fine.ratio(1, 3, :floor).times(3) == Fine { whole: 0, fraction: one - 1 }
  expect Fine.ratio(1, 3, :ceiling).times(3) == Fine { whole: 1, fraction: 2 }
  expect Fine.ratio(1, 3, :ceiling).times(3).to_float() == 1.0
}

test "a negative number's whole part is rounded down" {
  number = Fine {}.minus(Fine.ratio(5, 4, :floor))
  expect number.whole == -2 and number.to_float() == -1.25
  expect Fine { whole: -2 } < number and number < Fine { whole: -1 }
}

test "the arithmetic agrees with big integers" (a: u64, b: u64, divisor: u64, count: Size) {
  denominator = max(divisor, 1)
  rounding: Round = each(:floor, :ceiling)
  x = Fine.ratio(a, denominator, rounding)
  expect units_of(x)
    == big.Integer.from_i128(a).shl(126).div_rounded(big.Integer.from_i128(denominator), rounding)

  y = Fine.ratio(b, 7, :floor)
  expect units_of(x.plus(y)) == units_of(x).add(units_of(y))
  expect units_of(x.minus(y).times(count)) == units_of(x).sub(units_of(y)).mul_int(count)
}
