// Why a bottleneck, which is a set of positions, makes a true line of the report.
part of reach

spec fn names_of(quotas: [Quota], positions: [Int]) -> [Text] {
  positions.map(position => if quotas.get(position) is some(each) { each.name } else { "" })
}

// Whether each destination in `eligible` has the set at position `set` among its bins.
spec fn has_bin(batches: [Batch], eligible: [u32], set: Int) -> Bool {
  every position in eligible {
    position < batches.size and any bin in batches[position].bins { bin == set }
  }
}

proof fn too_few_is_true(
  tally: Tally,
  quotas: [Quota],
  division: Division,
  targets: [Size],
  batches: [Batch],
  group: Bottleneck,
) {
  require quotas.all_distinct(each => each.name)
  require targets.size == quotas.size, batches.size == targets.size
  require every at, each in quotas { targets[at] == division.low(each) }

  require every at, batch in batches { batch.items == targets[at] }
  require every set, eligible in tally.counts.keys() { has_bin(batches, eligible, set) }
  require is_bottleneck(batches, tally.counts.values(), group)
  claim tally.has_too_few_eligible(
    quotas,
    division,
    names_of(quotas, group.batches),
    sum_at(targets, group.batches),
    sum_at(tally.counts.values(), group.bins),
  )

  names = quotas.map(each => each.name)
  members = names_of(quotas, group.batches)
  entries = tally.counts.entry_list()

  // Every set that has one of the group in it is among the bottleneck's bins.
  prove every set, entry in entries {
    if touches(entry.key, names, members) { group.bins.has(set) }
  }

  compare_sums(
    entries,
    entry => if touches(entry.key, names, members) { entry.value } else { 0 },
    tally.counts.values(),
    group.bins,
  )
  compare_sums(
    quotas,
    each => if members.has(each.name) { division.low(each) } else { 0 },
    targets,
    group.batches,
  )
}

proof fn too_many_is_true(
  tally: Tally,
  quotas: [Quota],
  division: Division,
  targets: [Size],
  batches: [Batch],
  group: Bottleneck,
) {
  require quotas.all_distinct(each => each.name)
  require targets.size == quotas.size, batches.size == tally.counts.size
  require every at, each in quotas { targets[at] == division.high(each) }

  require every set, entry in tally.counts.entry_list() {
    batches[set].items == entry.value and batches[set].bins == entry.key
  }

  require is_bottleneck(batches, targets, group)
  claim tally.has_too_many_exclusive(
    quotas,
    division,
    names_of(quotas, group.bins),
    sum_at(targets, group.bins),
    sum_at(tally.counts.values(), group.batches),
  )

  names = quotas.map(each => each.name)
  members = names_of(quotas, group.bins)
  entries = tally.counts.entry_list()

  // Every set that's among the bottleneck's batches has nobody outside the group.
  prove every set, entry in entries {
    if group.batches.has(set) { is_inside(entry.key, names, members) }
  }

  compare_sums(
    entries,
    entry => if is_inside(entry.key, names, members) { entry.value } else { 0 },
    tally.counts.values(),
    group.batches,
  )
  compare_sums(
    quotas,
    each => if members.has(each.name) { division.high(each) } else { 0 },
    targets,
    group.bins,
  )
}

// No target is above its room, whichever way it's rounded, and so nor is their total.
proof fn targets_fit(found: OutOfReach, quotas: [Quota], division: Division) {
  require found.target
      == quotas.sum(each => if found.destinations.has(each.name) { division.low(each) } else { 0 })
    or found.target
      == quotas.sum(each => if found.destinations.has(each.name) { division.high(each) } else { 0 })

  claim has_room_for(found, quotas)

  prove every each in quotas {
    division.low(each) <= each.room and division.high(each) <= each.room
  }
}

// Compares a sum over a whole list with the sum of some amounts at some of its positions.
proof fn compare_sums<T: Exact>(items: [T], f: fn(T) -> Int, amounts: [Size], positions: [Int]) {
  require items.size <= amounts.size, are_rising_below(positions, items.size)
  claim if (every at, item in items { f(item) <= picked(amounts, positions, at) }) {
    items.sum(f) <= sum_at(amounts, positions)
  }

  claim if (every at, item in items { f(item) >= picked(amounts, positions, at) }) {
    items.sum(f) >= sum_at(amounts, positions)
  }

  if items.size > 0 {
    last = items.size - 1
    rest = if positions.last() == last { positions[..positions.size - 1] } else { positions }
    compare_sums(items[..last], f, amounts, rest)
  }
}

spec fn picked(amounts: [Size], positions: [Int], at: Int) -> Int {
  if positions.has(at) { amounts.get(at) else 0 } else { 0 }
}
