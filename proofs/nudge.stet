// What the nudge of 2^-33 does to a target.
part of division

// If the weights are plain shares, it does nothing.
pub proof fn plain_shares_are_not_nudged(division: Division, quota: Quota) {
  require division.weights.fraction == 0, quota.weight.fraction == 0
  require 0 < division.weights.whole < 1 << 32, not division.overfills(quota)

  spec shares = division.weights.whole
  spec scaled_target = division.items * quota.weight.whole
  claim 0 <= scaled_target - division.low(quota) * shares < shares
  claim 0 <= division.high(quota) * shares - scaled_target < shares
}
