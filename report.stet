// The report on what's out of reach starts here. It passes through five files, in this order:
//
// 1. This one counts each item as it arrives. For a report, it gives each destination a `Quota`,
//    which has its room, and a weight that's in proportion to its part of those items.
// 2. reach.stet keeps the `Tally` of who was eligible, runs the next steps, and writes the lines.
// 3. division.stet turns the quotas into targets, giving nobody more than their room.
// 4. bottlenecks.stet is given the targets and the tally as batches and bins. It finds the groups
//    of batches that don't fit, and checks each one.
// 5. packing.stet does the search for that, by fitting as many items into the bins as it can.
part of quotamatch

// `owed` is what a share of 1 is owed of the item.
fn Matcher.count_for_report(edit self, scores: Scores, owed: Fine) {
  proved require @has_eligible(scores)
  claim identical(self, Matcher { ..old self, arrivals: @arrivals, meters: @meters })
  claim @meters.fall == old @meters.fall
    and @meters.placed_per_share == old @meters.placed_per_share
  claim @meters.counted_per_share.units() == (old @meters).counted_per_share.units() + owed.units()
  claim @items_seen() == (old self).items_seen() + 1
  claim every group: List<Text> {
    @items_eligible_for(group)
      == (old self).items_eligible_for(group)
        + (if @is_eligible_for(scores, group) { 1 } else { 0 })
  }

  claim every group: List<Text> {
    @items_only_for(group)
      == (old self).items_only_for(group) + (if @is_only_for(scores, group) { 1 } else { 0 })
  }

  positions = @positions_on_duty(scores)
  prove every group: List<Text> {
    reach.touches(positions, @names(), group) == @is_eligible_for(scores, group)
  }

  prove every group: List<Text> {
    reach.is_inside(positions, @names(), group) == @is_only_for(scores, group)
  }

  @arrivals.add(positions)
  @meters.counted_per_share = @meters.counted_per_share.plus(owed)
  @meters.counted = @arrivals.total
}

fn Matcher.positions_on_duty(self, scores: Scores) -> List<u32> {
  claim every position in result {
    position < @by_name.size and scores.has(@names()[position]) and @is_on_duty(@names()[position])
  }

  claim every name, _ in scores {
    if @is_on_duty(name) {
      any position in result { position < @by_name.size and @names()[position] == name }
    }
  }

  var positions = List<u32>()
  positions.reserve(scores.size)
  for name, _ in scores {
    position = @by_name.position(name) else panic("preview checked the names")
    if not @by_name.value_at(position).is_paused { positions.push(u32(position)) }
  }

  positions
}

// The targets that eligibility has ruled out, for the items that this matcher has seen. A target is
// a share of the items that arrived while the destination was on duty, but no more than it has room
// for, and what doesn't fit is shared among the others. It's empty if those items could have been
// assigned so that each destination got its target, rounded up or down. Scores play no part.
//
// Each group is followed by those of its members that are out of reach even alone.
//
// This solves two flow problems, so call it for a report, and not for each item.
pub fn Matcher.out_of_reach(self) -> List<OutOfReach> {
  claim every found in result {
    @arrivals.bears_out(found, @quotas(), divide(@arrivals.total, @quotas()))
  }

  claim every found in result { reach.has_room_for(found, @quotas()) }

  // A team that's simply full isn't blamed for the items that it has no room for.
  claim if is_too_many(@items_seen(), @quotas()) {
    every found in result { found.problem == :too_few_eligible }
  }

  @arrivals.out_of_reach(@quotas())
}

internal fn Matcher.quotas(self) -> List<Quota> {
  claim result.size == @by_name.size
  claim every at, quota in result { @is_quota_of(quota, @by_name.values()[at]) }

  // The weights are in just the same proportion as the parts, however small those are.
  claim every at, quota in result {
    every other_at, other in result {
      quota.weight.units() * @by_name.values()[other_at].account(@meters).part
        == other.weight.units() * @by_name.values()[at].account(@meters).part
    }
  } by {
    weights_follow_parts(self, quota, @by_name.values()[at], other, @by_name.values()[other_at])
  }

  // If every item was divided by the present shares, they're the weights, and nothing is rounded.
  is_by_share = @by_name.all((_, each) => each.part_offset == Fine {})
  @by_name.map(
    (_, each) => each.quota(
      if is_by_share { Fine { whole: each.duty_share() } } else { each.part(@meters) },
      @meters,
    )
  )
}

// The claims above are written in terms of these definitions, which are never compiled.

// How many items have arrived that had an eligible destination.
pub spec fn Matcher.items_seen(self) -> Int { @arrivals.total }

// How many of them were eligible for at least one of the group.
pub spec fn Matcher.items_eligible_for(self, group: [Text]) -> Int {
  @arrivals.eligible_for(@names(), group)
}

pub spec fn Matcher.is_eligible_for(self, scores: Scores, group: [Text]) -> Bool {
  any name, _ in scores { @is_on_duty(name) and group.has(name) }
}

// How many of them were eligible for nobody outside the group.
pub spec fn Matcher.items_only_for(self, group: [Text]) -> Int {
  @arrivals.only_for(@names(), group)
}

pub spec fn Matcher.is_only_for(self, scores: Scores, group: [Text]) -> Bool {
  @has_eligible(scores) and every name, _ in scores {
    if @is_on_duty(name) { group.has(name) }
  }
}

// Whether every item so far was divided among those who are now on duty, by their present shares.
pub spec fn Matcher.is_by_share(self) -> Bool {
  every _, each in @by_name { each.part_offset.units() == 0 }
}

// The weight is the destination's part, or its share if the parts are in proportion to those.
internal spec fn Matcher.is_quota_of(self, quota: Quota, each: Member) -> Bool {
  quota.name == each.name
    and quota.room == each.room(@meters)
    and quota.weight.units()
      == if @is_by_share() { each.duty_share() * (1 << 126) } else { each.account(@meters).part }
}
