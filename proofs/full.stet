// Why no shares are left just when there are more items than the whole team has room for.
part of division

proof fn full_means_too_many(division: Division, total: Int, destinations: [Destination]) {
  require division.is_of(total, destinations), destinations.size > 0
  claim (division.shares == 0) == is_too_many(total, destinations)

  if division.shares == 0 {
    // Everyone is held to their room, which can only be so if some items are left over.
    prove division.items > 0
  } else if (every each in destinations { each.cap is not none }) {
    free_parts_fit(division, destinations)
  }
}

// The parts of those that aren't held add up to no more than their room.
proof fn free_parts_fit(division: Division, destinations: [Destination]) {
  require every each in destinations { each.cap is not none }

  held = destinations.sum(each => if division.overfills(each) { room_of(each) } else { 0 })
  free_shares = destinations.sum(each => if division.overfills(each) { 0 } else { each.share })
  claim division.items * free_shares
    <= (destinations.sum(each => room_of(each)) - held) * division.shares

  if destinations.size > 0 {
    free_parts_fit(division, destinations[..destinations.size - 1])
  }
}
