// Works out which targets no assignment could have met, from who was eligible for each item.
//
// It gets the targets from division.stet, and then asks bottlenecks.stet two questions, each about
// fitting batches into bins. Can every target be made up from the items that it was eligible for?
// And can every item go to someone without taking them over their target?

part proofs/groups

import ./bottlenecks { Bottleneck, are_rising_below, is_bottleneck, sum_at }
import ./division { Division, Quota, divide, is_too_many }
import ./lookup { id_of, item_at }
import ./packing { Batch }

pub type Problem = too_few_eligible | too_many_exclusive

// Destinations that can't all meet their targets, however the items are assigned. This is either a
// group, or one of its members that's out of reach even alone, whose miss is part of the group's.
pub data OutOfReach {
  problem: Problem,
  destinations: List<Text>,
  // Their targets added up, in items. Each is first rounded in the direction that's easier to meet.
  target: Size,
  // The closest that they could get. That's how many items were eligible for any of them if there
  // were too few, or for nobody else if there were too many.
  closest: Size,
}

pub OutOfReach is Shown {
  fn text(self) -> Text {
    wanted = "{@destinations.join(" + ")} should get {@target.with_noun("item", "items")}"
    match @problem {
      :too_few_eligible => "{wanted}, but can get at most {@closest.with_commas()}"
      :too_many_exclusive => "{wanted}, but {@closest.with_commas()} can go nowhere else"
    }
  }
}

// How many items have arrived with each set of eligible destinations. A set is a list of the
// destinations' positions, in rising order.
pub type Tally { counts: Map<List<u32>, Size>, pub readonly total: Size }
  claim @total == @counts.values().sum()

pub fn Tally.new() -> Tally { Tally { counts: Map(), total: 0 } }

pub fn Tally.add(edit self, take eligible: List<u32>) {
  claim @total == old @total + (if (old eligible).is_empty() { 0 } else { 1 })
  claim every names: List<Text>, group: List<Text> {
    @eligible_for(names, group)
      == (old self).eligible_for(names, group)
        + (if touches(old eligible, names, group) { 1 } else { 0 })
  }

  claim every names: List<Text>, group: List<Text> {
    @only_for(names, group)
      == (old self).only_for(names, group)
        + (if not (old eligible).is_empty() and is_inside(old eligible, names, group) {
          1
        } else {
          0
        })
  }

  // An item that nobody can take is no part of anyone's target.
  if eligible.is_empty() { return }
  eligible.sort()
  @counts.get_or_insert(eligible, 0) += 1
  @total += 1
}

// If all the lower targets can be met, and all the upper ones can, then one assignment meets both
// (the Mendelsohn-Dulmage theorem). So these two searches miss nothing.
pub fn Tally.out_of_reach(self, quotas: [Quota]) -> List<OutOfReach> {
  proved require quotas.all_distinct(quota => quota.name)
  claim every found in result { @bears_out(found, quotas, divide(@total, quotas)) }

  claim every found in result { has_room_for(found, quotas) } by {
    targets_fit(found, quotas, divide(@total, quotas))
  }

  claim if is_too_many(@total, quotas) {
    every found in result { found.problem == :too_few_eligible }
  }

  division = divide(@total, quotas)
  too_few = @too_few_eligible(quotas, division)

  // A full team has too many items whoever is eligible for them.
  if division.is_team_full() { return too_few }
  too_few + @too_many_exclusive(quotas, division)
}

// Each destination's target is a batch. Its bins are the sets that it's in, and each of those is as
// large as the number of items that came with it.
fn Tally.too_few_eligible(self, quotas: [Quota], division: Division) -> List<OutOfReach> {
  proved require quotas.all_distinct(quota => quota.name)
  claim every found in result { @bears_out(found, quotas, division) }
  claim every found in result { found.problem == :too_few_eligible }

  targets = quotas.map(quota => division.target(quota, :floor))
  var batches = targets.map(items => Batch { items, bins: [] })
  spec sets = @counts.keys()
  for set, eligible in @counts.keys() {
    invariant every done in 0..set { has_bin(batches, sets[done], done) }

    set_id = id_of(set)
    for position in eligible {
      invariant batches.size == targets.size,
        every at, batch in batches { batch.items == targets[at] }

      item_at(edit batches, position).bins.push(set_id)
    }
  }

  counts = @counts.values()
  groups = bottlenecks.find(batches, counts)
    .flat_map(group => [group] + members_with_too_few(batches, counts, group))
  prove every group in groups {
    @has_too_few_eligible(
      quotas,
      division,
      names_of(quotas, group.batches),
      sum_at(targets, group.batches),
      sum_at(counts, group.bins),
    )
  } by {
    too_few_is_true(self, quotas, division, targets, batches, group)
  }

  groups.map(group => OutOfReach {
    problem: :too_few_eligible,
    destinations: names_at(quotas, group.batches),
    target: total_at(targets, group.batches),
    closest: total_at(counts, group.bins),
  })
}

// The members that were eligible for fewer items than their own targets. A group of one has none,
// since its own line says that.
fn members_with_too_few(batches: [Batch], counts: [Size], group: Bottleneck) -> List<Bottleneck> {
  claim every member in result { is_bottleneck(batches, counts, member) }

  if group.batches.size == 1 { return [] }
  group.batches.filter_map(position => bottlenecks.alone(batches, counts, position))
}

// Each set's items are a batch. Its bins are its destinations, each as large as its target.
fn Tally.too_many_exclusive(self, quotas: [Quota], division: Division) -> List<OutOfReach> {
  proved require quotas.all_distinct(quota => quota.name)
  claim every found in result { @bears_out(found, quotas, division) }

  targets = quotas.map(quota => division.target(quota, :ceiling))
  batches = @counts.map((eligible, items) => Batch { items, bins: eligible })
  counts = @counts.values()
  groups = bottlenecks.find(batches, targets)
    .flat_map(group => [group] + members_with_too_many(batches, targets, group))
  prove every group in groups {
    @has_too_many_exclusive(
      quotas,
      division,
      names_of(quotas, group.bins),
      sum_at(targets, group.bins),
      sum_at(counts, group.batches),
    )
  } by {
    too_many_is_true(self, quotas, division, targets, batches, group)
  }

  groups.map(group => OutOfReach {
    problem: :too_many_exclusive,
    destinations: names_at(quotas, group.bins),
    target: total_at(targets, group.bins),
    closest: total_at(counts, group.batches),
  })
}

// The members that had more items to themselves than their own targets. Those items are a set of
// one, and the sets are in the order that they arrived, which isn't the destinations' order.
fn members_with_too_many(batches: [Batch], targets: [Size], group: Bottleneck) -> List<Bottleneck> {
  claim every member in result { is_bottleneck(batches, targets, member) }

  if group.bins.size == 1 { return [] }
  group.batches
    .filter(set => item_at(batches, set).bins.size == 1)
    .filter_map(set => bottlenecks.alone(batches, targets, set))
    .sorted_by(member => member.bins)
}

fn names_at(quotas: [Quota], positions: [Int]) -> List<Text> {
  claim result == names_of(quotas, positions)

  positions.map(position => item_at(quotas, position).name)
}

fn total_at(amounts: [Size], positions: [Int]) -> Size {
  claim result == sum_at(amounts, positions)

  total = positions.sum(position => i128(item_at(amounts, position)))
  Size.of(total) else panic("a group's total is at most the number of items")
}

// The claims above are written in terms of these definitions, which are never compiled. `names` has
// the name of the destination at each position, and a `group` is some of those names.

// How many items were eligible for at least one of the group. Knowing that for every group is the
// same as knowing how many items came with each set.
pub spec fn Tally.eligible_for(self, names: [Text], group: [Text]) -> Int {
  @counts.entry_list().sum(entry => if touches(entry.key, names, group) { entry.value } else { 0 })
}

// How many items were eligible for nobody outside the group.
pub spec fn Tally.only_for(self, names: [Text], group: [Text]) -> Int {
  @counts.entry_list()
    .sum(entry => if is_inside(entry.key, names, group) { entry.value } else { 0 })
}

// Whether a line of the report is true of the items that were tallied.
pub spec fn Tally.bears_out(self, found: OutOfReach, quotas: [Quota], division: Division) -> Bool {
  match found.problem {
    :too_few_eligible =>
      @has_too_few_eligible(quotas, division, found.destinations, found.target, found.closest)
    :too_many_exclusive =>
      @has_too_many_exclusive(quotas, division, found.destinations, found.target, found.closest)
  }
}

pub spec fn Tally.has_too_few_eligible(
  self,
  quotas: [Quota],
  division: Division,
  group: [Text],
  target: Int,
  closest: Int,
) -> Bool {
  @eligible_for(quotas.map(each => each.name), group) <= closest < target
    and target == quotas.sum(each => if group.has(each.name) { division.low(each) } else { 0 })
}

pub spec fn Tally.has_too_many_exclusive(
  self,
  quotas: [Quota],
  division: Division,
  group: [Text],
  target: Int,
  closest: Int,
) -> Bool {
  @only_for(quotas.map(each => each.name), group) >= closest > target
    and target == quotas.sum(each => if group.has(each.name) { division.high(each) } else { 0 })
}

// Whether the group has room for its target.
pub spec fn has_room_for(found: OutOfReach, quotas: [Quota]) -> Bool {
  found.target <= quotas.sum(each => if found.destinations.has(each.name) { each.room } else { 0 })
}

pub spec fn is_inside(set: [u32], names: [Text], group: [Text]) -> Bool {
  every position in set { position < names.size and group.has(names[position]) }
}

pub spec fn touches(set: [u32], names: [Text], group: [Text]) -> Bool {
  any position in set { position < names.size and group.has(names[position]) }
}
