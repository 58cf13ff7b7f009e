// Why no weights are left just when there are more items than the whole team has room for.
part of division

proof fn full_means_too_many(division: Division, total: Int, quotas: [Quota]) {
  require division.is_of(total, quotas)
  claim division.is_team_full() == is_too_many(total, quotas)

  if division.weights.units() > 0 { free_targets_fit(division, quotas) }
}

// The exact targets of those that aren't held add up to no more than their room.
proof fn free_targets_fit(division: Division, quotas: [Quota]) {
  held = quotas.sum(each => if division.overfills(each) { each.room } else { 0 })
  free_weights = quotas.sum(each => if division.overfills(each) { 0 } else { each.weight.units() })
  claim division.items * free_weights
    <= (quotas.sum(each => each.room) - held) * division.weights.units()

  if quotas.size > 0 { free_targets_fit(division, quotas[..quotas.size - 1]) }
}
