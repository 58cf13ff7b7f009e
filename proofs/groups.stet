// Why a bottleneck, which is a set of positions, makes a true line of the report.
part of reach

spec fn names_of(quotas: [Quota], positions: [Int]) -> [Text] {
  positions.map(position => if quotas.get(position) is some(each) { each.name } else { "" })
}

// Whether each destination in `eligible` asks the set at position `set` for items.
spec fn asks(senders: [Sender], eligible: [u32], set: Int) -> Bool {
  every position in eligible {
    position < senders.size and any receiver in senders[position].receivers { receiver == set }
  }
}

proof fn too_few_is_true(
  tally: Tally,
  quotas: [Quota],
  division: Division,
  targets: [Size],
  senders: [Sender],
  group: Bottleneck,
) {
  require quotas.all_distinct(each => each.name)
  require targets.size == quotas.size, senders.size == targets.size
  require every at, each in quotas { targets[at] == division.low(each) }

  require every at, sender in senders { sender.amount == targets[at] }
  require every set, eligible in tally.counts.keys() { asks(senders, eligible, set) }
  require is_bottleneck(senders, tally.counts.values(), group)
  claim tally.has_too_few_eligible(
    quotas,
    division,
    names_of(quotas, group.senders),
    sum_at(targets, group.senders),
    sum_at(tally.counts.values(), group.receivers),
  )

  names = quotas.map(each => each.name)
  members = names_of(quotas, group.senders)
  entries = tally.counts.entry_list()

  // Every set that has one of the group in it is among the bottleneck's receivers.
  prove every set, entry in entries {
    if touches(entry.key, names, members) { group.receivers.has(set) }
  }

  compare_sums(
    entries,
    entry => if touches(entry.key, names, members) { entry.value } else { 0 },
    tally.counts.values(),
    group.receivers,
  )
  compare_sums(
    quotas,
    each => if members.has(each.name) { division.low(each) } else { 0 },
    targets,
    group.senders,
  )
}

proof fn too_many_is_true(
  tally: Tally,
  quotas: [Quota],
  division: Division,
  targets: [Size],
  senders: [Sender],
  group: Bottleneck,
) {
  require quotas.all_distinct(each => each.name)
  require targets.size == quotas.size, senders.size == tally.counts.size
  require every at, each in quotas { targets[at] == division.high(each) }

  require every set, entry in tally.counts.entry_list() {
    senders[set].amount == entry.value and senders[set].receivers == entry.key
  }

  require is_bottleneck(senders, targets, group)
  claim tally.has_too_many_exclusive(
    quotas,
    division,
    names_of(quotas, group.receivers),
    sum_at(targets, group.receivers),
    sum_at(tally.counts.values(), group.senders),
  )

  names = quotas.map(each => each.name)
  members = names_of(quotas, group.receivers)
  entries = tally.counts.entry_list()

  // Every set that's among the bottleneck's senders has nobody outside the group.
  prove every set, entry in entries {
    if group.senders.has(set) { is_inside(entry.key, names, members) }
  }

  compare_sums(
    entries,
    entry => if is_inside(entry.key, names, members) { entry.value } else { 0 },
    tally.counts.values(),
    group.senders,
  )
  compare_sums(
    quotas,
    each => if members.has(each.name) { division.high(each) } else { 0 },
    targets,
    group.receivers,
  )
}

// No target is above its room, whichever way it's rounded, and so nor is their total.
proof fn targets_fit(found: OutOfReach, quotas: [Quota], division: Division) {
  require found.target
      == quotas.sum(each => if found.destinations.has(each.name) { division.low(each) } else { 0 })
    or found.target
      == quotas.sum(each => if found.destinations.has(each.name) { division.high(each) } else { 0 })

  claim has_room_for(found, quotas)

  prove every each in quotas {
    division.low(each) <= each.room and division.high(each) <= each.room
  }
}

// Compares a sum over a whole list with the sum of some amounts at some of its positions.
proof fn compare_sums<T: Exact>(items: [T], f: fn(T) -> Int, amounts: [Size], positions: [Int]) {
  require items.size <= amounts.size, are_rising_below(positions, items.size)
  claim if (every at, item in items { f(item) <= picked(amounts, positions, at) }) {
    items.sum(f) <= sum_at(amounts, positions)
  }

  claim if (every at, item in items { f(item) >= picked(amounts, positions, at) }) {
    items.sum(f) >= sum_at(amounts, positions)
  }

  if items.size > 0 {
    last = items.size - 1
    rest = if positions.last() == last { positions[..positions.size - 1] } else { positions }
    compare_sums(items[..last], f, amounts, rest)
  }
}

spec fn picked(amounts: [Size], positions: [Int], at: Int) -> Int {
  if positions.has(at) { amounts.get(at) else 0 } else { 0 }
}
