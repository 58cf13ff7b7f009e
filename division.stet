// Divides items among the destinations by share, giving none more than its cap has room for.

part proofs/full

import ./quotamatch { Destination }

// Each destination's part is `items` × its share ÷ `shares`, or its room if that's less. These are
// the items and the shares that are left once the destinations that are held to their room are out.
pub data Division { items: Size, shares: Size }

// The destinations have the counts that they started with, so their room is for all of `total`.
pub fn divide(total: Size, destinations: [Destination]) -> Division {
  claim result.is_of(total, destinations)
  claim if destinations.size > 0 { result.is_team_full() == is_too_many(total, destinations) } by {
    full_means_too_many(result, total, destinations)
  }

  // Nobody is held in the first round. Each later one about halves either the shares that are left
  // or the items that don't fit, so there are only dozens, however many caps there are.
  var division = Division { items: 0, shares: 1 }
  loop {
    held_items = destinations.sum(each => i128(division.held_to(each) else 0))
    free_shares =
      destinations.sum(each => if division.held_to(each) is none { i128(each.share) } else { 0 })
    next = Division {
      items: Size.of(total - held_items) else panic("a destination is held to less than its part"),
      shares: Size.of(free_shares) else panic("the shares add up to less than 2^32"),
    }

    if next == division { return division }
    division = next
  }
}

// Whether there are more items than all of the destinations have room for.
pub fn Division.is_team_full(self) -> Bool { @shares == 0 }

// The destination's part, in whole items.
pub fn Division.target(self, destination: Destination, rounding: Round) -> Size {
  claim if rounding == :floor { result == @low(destination) }
  claim if rounding == :ceiling { result == @high(destination) }

  part = @held_to(destination) else @items.mul_div(destination.share, @shares, rounding)
  if part is some(items) and Size.of(items) is some(target) { return target }
  panic("a part is between none of the items and all of them")
}

// The destination's room if its part would be more than that, or else none.
fn Division.held_to(self, destination: Destination) -> Int? {
  room = (try destination.cap) - destination.placed
  if i128(@items) * destination.share > i128(room) * @shares { room } else { none }
}

// The claims above are written in terms of these definitions, which are never compiled.

// Those that are held have their room, and all the other items are divided among all the others. If
// there are no others, then the team is full, and those items are left over.
pub spec fn Division.is_of(self, total: Int, destinations: [Destination]) -> Bool {
  @items == total - destinations.sum(each => if @overfills(each) { room_of(each) } else { 0 })
    and @shares == destinations.sum(each => if @overfills(each) { 0 } else { each.share })
}

pub spec fn is_too_many(total: Int, destinations: [Destination]) -> Bool {
  (every each in destinations { each.cap is not none })
    and destinations.sum(each => room_of(each)) < total
}

pub spec fn Division.overfills(self, destination: Destination) -> Bool {
  destination.cap is not none and @items * destination.share > room_of(destination) * @shares
}

// This only means something for a destination that has a cap.
pub spec fn room_of(destination: Destination) -> Int {
  (destination.cap else 0) - destination.placed
}

// The destination's target, rounded down.
pub spec fn Division.low(self, destination: Destination) -> Int {
  if @overfills(destination) or @shares == 0 { return room_of(destination) }
  (@items * destination.share).floor_div(@shares)
}

// The destination's target, rounded up.
pub spec fn Division.high(self, destination: Destination) -> Int {
  if @overfills(destination) or @shares == 0 { return room_of(destination) }
  (@items * destination.share).ceil_div(@shares)
}
