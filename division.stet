// Turns the destinations' parts into the report's targets, giving none more than it has room for.
//
// A part is a destination's share of the items before caps, and its target is what it should get
// after them. The target is exact until the last step, which rounds it to whole items.

part proofs/full, proofs/nudge

import big { Integer }
import ./fine { Fine }

// What the report needs to know of a destination. The weights are in proportion to the parts, and
// without one it can't have any room.
pub data Quota { name: Text, weight: Fine, room: Size }
  where weight.whole >= 0, weight != Fine {} or room == 0

// Each destination's exact target is `items` × its weight ÷ `weights`, or its room if that's less.
// These are the items and the weights that are left once the destinations that are held to their
// room are out.
pub data Division { items: Size, weights: Fine } where weights.whole >= 0

// A weight may have been rounded, which mustn't tip a whole target over to the next item. So a
// target that's within one tick of a whole number counts as that number. Plain shares add up to
// less than 2^32, so their targets are never that close unless they're whole.
//
// That covers the rounding only if it's small beside each weight, since what a cap can't take may
// scale the others up billions of times. What's owed of an item is at least 2^-32, and is rounded
// by less than 2^-126. So a weight is off by under 2^-94 of itself, and a target of 2^56 items by
// under 2^-38. The weights have to keep all their bits for that.
const ticks_per_item = 1 << 33

pub fn divide(total: Size, quotas: [Quota]) -> Division {
  claim result.is_of(total, quotas)
  claim result.is_team_full() == is_too_many(total, quotas) by {
    full_means_too_many(result, total, quotas)
  }

  // Nobody is held in the first round. Each later one about halves either the weights that are left
  // or the items that don't fit, so there are only dozens, however many caps there are.
  var division = Division { items: 0, weights: Fine { whole: 1 } }
  loop {
    held_items = quotas.sum(each => if division.holds(each) { i128(each.room) } else { 0 })
    next = Division {
      items: Size.of(total - held_items) else panic("holding a target only lowers it"),
      weights: division.free_weights(quotas),
    }

    if next == division { return division }
    division = next
  }
}

// Whether there are more items than all of the destinations have room for.
pub fn Division.is_team_full(self) -> Bool { @weights == Fine {} and @items > 0 }

// The destination's target, in whole items.
pub fn Division.target(self, quota: Quota, rounding: Round) -> Size {
  claim if rounding == :floor { result == @low(quota) }
  claim if rounding == :ceiling { result == @high(quota) }

  if @holds(quota) or @weights == Fine {} { return quota.room }
  scaled_target = quota.weight.times(@items).big_units()
  weights = @weights.big_units()
  items = if rounding == :floor {
    round_down(scaled_target, weights)
  } else {
    round_down(scaled_target.neg(), weights).neg()
  }

  if items.to_int() is some(count) and 0 <= count <= quota.room { return count }
  panic("a target that isn't held is within its room")
}

// The ratio, rounded down from one tick above it.
fn round_down(numerator: Integer, denominator: Integer) -> Integer {
  proved require denominator.value() > 0
  claim result.value() == nudged_down(numerator.value(), denominator.value())

  nudged = numerator.mul_int(ticks_per_item).add(denominator)
  (nudged.div_rem_floor(denominator.mul_int(ticks_per_item)) else panic("it's positive")).quotient
}

// Whether the destination is held to its room, since its weight would give it more.
fn Division.holds(self, quota: Quota) -> Bool {
  claim result == @overfills(quota)

  quota.weight.times(@items) > @weights.times(quota.room)
}

fn Division.free_weights(self, quotas: [Quota]) -> Fine {
  claim result.units() == quotas.sum(each => if @overfills(each) { 0 } else { each.weight.units() })

  var weights = Fine {}
  for each in quotas {
    if not @holds(each) { weights = weights.plus(each.weight) }
  }

  weights
}

// The claims above are written in terms of these definitions, which are never compiled.

// Those that are held have their room, and all the other items are divided among all the others. If
// there are no others, then the team is full, and those items are left over.
pub spec fn Division.is_of(self, total: Int, quotas: [Quota]) -> Bool {
  @items == total - quotas.sum(each => if @overfills(each) { each.room } else { 0 })
    and @weights.units()
      == quotas.sum(each => if @overfills(each) { 0 } else { each.weight.units() })
}

pub spec fn is_too_many(total: Int, quotas: [Quota]) -> Bool {
  quotas.sum(each => each.room) < total
}

pub spec fn Division.overfills(self, quota: Quota) -> Bool {
  @items * quota.weight.units() > quota.room * @weights.units()
}

// The destination's target, rounded down from 2^-33 above its exact value.
pub spec fn Division.low(self, quota: Quota) -> Int {
  if @overfills(quota) or @weights.units() == 0 { return quota.room }
  nudged_down(@items * quota.weight.units(), @weights.units())
}

// The destination's target, rounded up from 2^-33 below its exact value.
pub spec fn Division.high(self, quota: Quota) -> Int {
  if @overfills(quota) or @weights.units() == 0 { return quota.room }
  -nudged_down(-@items * quota.weight.units(), @weights.units())
}

pub spec fn nudged_down(numerator: Int, denominator: Int) -> Int {
  if denominator <= 0 { return 0 }
  (numerator * (1 << 33) + denominator).floor_div(denominator * (1 << 33))
}
