// What the nudge of 2^-33 does to a target.
part of division

// If the weights are plain shares, it does nothing.
pub proof fn plain_shares_are_not_nudged(division: Division, quota: Quota) {
  require 0 < division.weights < 1 << 32, not division.overfills(quota)

  spec scaled_part = division.items * quota.weight
  claim 0 <= scaled_part - division.low(quota) * division.weights < division.weights
  claim 0 <= division.high(quota) * division.weights - scaled_part < division.weights
}

proof fn nudges_ticks(numerator: Int, denominator: Int, ticks: Int) {
  require denominator > 0, ticks * denominator <= numerator * (1 << 33) < (ticks + 1) * denominator
  claim nudged_down(numerator, denominator) == (ticks + 1).floor_div(1 << 33)

  whole = (ticks + 1).floor_div(1 << 33)
  prove (ticks + 2) * denominator <= (whole + 1) * (1 << 33) * denominator
}
