// Divides items among the destinations by weight, giving none more than it has room for.

part proofs/full, proofs/nudge

pub type Weight = i128 where it >= 0

// What the report needs to know of a destination. Without a weight, it can't have any room.
pub data Quota { name: Text, weight: Weight, room: Size } where weight > 0 or room == 0

// Each destination's part is `items` × its weight ÷ `weights`, or its room if that's less. These
// are the items and the weights that are left once the destinations that are held to their room are
// out.
pub data Division { items: Size, weights: Weight }

// A weight may have been rounded, which mustn't tip a whole target over to the next item. So a part
// that's within one tick of a whole number counts as that number. Plain shares add up to less than
// 2^32, so their parts are never that close unless they're whole.
const ticks_per_item: i128 = 1 << 33

pub fn divide(total: Size, quotas: [Quota]) -> Division {
  claim result.is_of(total, quotas)
  claim result.is_team_full() == is_too_many(total, quotas) by {
    full_means_too_many(result, total, quotas)
  }

  // Nobody is held in the first round. Each later one about halves either the weights that are left
  // or the items that don't fit, so there are only dozens, however many caps there are.
  var division = Division { items: 0, weights: 1 }
  loop {
    held_items = quotas.sum(each => if division.holds(each) { i128(each.room) } else { 0 })
    next = Division {
      items: Size.of(total - held_items) else panic("a destination is held to less than its part"),
      weights: division.free_weights(quotas),
    }

    if next == division { return division }
    division = next
  }
}

// Whether there are more items than all of the destinations have room for.
pub fn Division.is_team_full(self) -> Bool { @weights == 0 and @items > 0 }

// The destination's part, in whole items.
pub fn Division.target(self, quota: Quota, rounding: Round) -> Size {
  claim if rounding == :floor { result == @low(quota) }
  claim if rounding == :ceiling { result == @high(quota) }

  if @holds(quota) or @weights == 0 { return quota.room }
  exact = (@items * ticks_per_item).mul_div(quota.weight, @weights, rounding)
  if exact is some(ticks) and 0 <= ticks <= quota.room * ticks_per_item {
    prove if rounding == :floor { @low(quota) == (ticks + 1) / ticks_per_item } by {
      nudges_ticks(@items * quota.weight, @weights, ticks)
    }

    prove if rounding == :ceiling {
      @high(quota) == (ticks + ticks_per_item - 2) / ticks_per_item
    } by {
      nudges_ticks(-@items * quota.weight, @weights, -ticks)
    }

    nudge = if rounding == :floor { 1 } else { ticks_per_item - 2 }
    return Size((ticks + nudge) / ticks_per_item)
  }

  panic("a part that isn't held is within its room")
}

// Whether the destination's part would be more than its room.
fn Division.holds(self, quota: Quota) -> Bool {
  claim result == @overfills(quota)

  if @weights == 0 { return @items > 0 and quota.weight > 0 }
  part = i128(@items).mul_div(quota.weight, @weights, :ceiling) else return true
  part > quota.room
}

fn Division.free_weights(self, quotas: [Quota]) -> Weight {
  claim result == quotas.sum(each => if @overfills(each) { 0 } else { each.weight })

  var weights: Weight = 0
  for each in quotas {
    if @holds(each) { continue }
    weights = weights.checked_add(each.weight) else panic("the weights fit in 128 bits")
  }

  weights
}

// The claims above are written in terms of these definitions, which are never compiled.

// Those that are held have their room, and all the other items are divided among all the others. If
// there are no others, then the team is full, and those items are left over.
pub spec fn Division.is_of(self, total: Int, quotas: [Quota]) -> Bool {
  @items == total - quotas.sum(each => if @overfills(each) { each.room } else { 0 })
    and @weights == quotas.sum(each => if @overfills(each) { 0 } else { each.weight })
}

pub spec fn is_too_many(total: Int, quotas: [Quota]) -> Bool {
  quotas.sum(each => each.room) < total
}

pub spec fn Division.overfills(self, quota: Quota) -> Bool {
  @items * quota.weight > quota.room * @weights
}

// The destination's target, rounded down from 2^-33 above its part.
pub spec fn Division.low(self, quota: Quota) -> Int {
  if @overfills(quota) or @weights == 0 { return quota.room }
  nudged_down(@items * quota.weight, @weights)
}

// The destination's target, rounded up from 2^-33 below its part.
pub spec fn Division.high(self, quota: Quota) -> Int {
  if @overfills(quota) or @weights == 0 { return quota.room }
  -nudged_down(-@items * quota.weight, @weights)
}

pub spec fn nudged_down(numerator: Int, denominator: Int) -> Int {
  if denominator <= 0 { return 0 }
  (numerator * (1 << 33) + denominator).floor_div(denominator * (1 << 33))
}
