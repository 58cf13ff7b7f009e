// Sends each lead, ticket or record to its best match, while giving the destinations their target
// shares.
//
// Each destination has a handicap, which is subtracted from its scores. It rises while the
// destination gets more than its share and falls while it gets less, so it settles where the
// destination wins just often enough.

pub module

part setup
part placing
part saving
part standings
part changes
part moves
part proofs/counts
part proofs/saving
part proofs/lead
part proofs/targets
part proofs/weights

import ./division { Quota, divide, is_too_many }
import ./fine { units_above, units_below }
import ./member { Account, Member, Meters }
import ./pricing { Pricing, handicap_by_count, per_share, target_by_count }
import ./reach

must only panic explicitly

// Shares and the step have 32 bits each, so that a handicap's whole part fits in 128 bits at any
// count.
pub const max_total_share = 0xffff_ffff
pub type Share = Int where 1 <= it <= max_total_share

// How many points of handicap each item adds, for a winner with an average share.
pub type Step = Int where 1 <= it <= 0xffff_ffff

pub data Destination {
  name: Text,
  // Its target, relative to the others. Shares of 3 and 1 mean 75% and 25%.
  share: Share = 1,
  // The most items that it may ever have.
  cap: Size? = none,
  // How many items it has. Set this to carry on from an earlier run.
  placed: Size = 0,
  // A paused destination is treated as left out of every item's scores.
  is_paused: Bool = false,
  // What it has learned, if the counts no longer say that. `Matcher.destinations` fills this in.
  carried: Carried? = none,
}

// Whether its cap allows another item, even if it's paused.
pub fn Destination.has_room(self) -> Bool { is_below_cap(@placed, @cap) }

internal fn is_below_cap(placed: Size, cap: Size?) -> Bool {
  most = cap else return true
  placed < most
}

pub type OutOfReach = reach.OutOfReach
pub type Problem = reach.Problem

pub type Matcher {
  by_name: Map<Text, Member>,
  step: Step,
  total_share: Share,
  // The total share of those that are on duty, and of those that also have room.
  duty_share: Size,
  open_share: Size,
  meters: Meters = Meters {},
  // How many items the destinations have in all.
  pub readonly placed: Size,
  // The score given up for balance, over all the items that this matcher has placed.
  pub readonly given_up: i128 = 0,
  arrivals: reach.Tally,
} where 1 <= by_name.size <= total_share
  // Hard caps are never exceeded.
  claim every _, member in @by_name {
    if member.cap is some(cap) { member.placed <= cap }
  }

  // Its starting count is some of its items, so the report's room is never negative.
  claim every _, member in @by_name { member.starting_count <= member.placed }

  // A name in an item's scores means the destination that was given with that name.
  claim every name, member in @by_name { member.name == name }

  // The totals agree with the destinations, so no item is lost or counted twice.
  claim @placed == @by_name.values().sum(member => member.placed)
  claim @total_share == @by_name.values().sum(member => member.share)
  claim @duty_share == @by_name.values().sum(member => member.duty_share())
  claim @open_share == @by_name.values().sum(member => member.open_share())

  // The meters' copy of the tally's total is never stale.
  claim @meters.counted == @arrivals.total

  // Two Ints differ by less than 2^64, so this total can't overflow.
  claim 0 <= @given_up <= @placed * (1 << 64)

fn Matcher.pricing(self) -> Pricing {
  Pricing { step: @step, size: u32(@by_name.size), total_share: @total_share, placed: @placed }
}

// `owed` is what a share of 1 is owed of the item.
fn Matcher.count_for_report(edit self, scores: Scores, owed: Fine) {
  proved require @has_eligible(scores)
  claim identical(self, Matcher { ..old self, arrivals: @arrivals, meters: @meters })
  claim @meters.fall == old @meters.fall
    and @meters.placed_per_share == old @meters.placed_per_share
  claim @meters.counted_per_share.units() == (old @meters).counted_per_share.units() + owed.units()
  claim @items_seen() == (old self).items_seen() + 1
  claim every group: List<Text> {
    @items_eligible_for(group)
      == (old self).items_eligible_for(group)
        + (if @is_eligible_for(scores, group) { 1 } else { 0 })
  }

  claim every group: List<Text> {
    @items_only_for(group)
      == (old self).items_only_for(group) + (if @is_only_for(scores, group) { 1 } else { 0 })
  }

  positions = @positions_on_duty(scores)
  prove every group: List<Text> {
    reach.touches(positions, @names(), group) == @is_eligible_for(scores, group)
  }

  prove every group: List<Text> {
    reach.is_inside(positions, @names(), group) == @is_only_for(scores, group)
  }

  @arrivals.add(positions)
  @meters.counted_per_share = @meters.counted_per_share.plus(owed)
  @meters.counted = @arrivals.total
}

fn Matcher.positions_on_duty(self, scores: Scores) -> List<u32> {
  claim every position in result {
    position < @by_name.size and scores.has(@names()[position]) and @is_on_duty(@names()[position])
  }

  claim every name, _ in scores {
    if @is_on_duty(name) {
      any position in result { position < @by_name.size and @names()[position] == name }
    }
  }

  var positions = List<u32>()
  positions.reserve(scores.size)
  for name, _ in scores {
    position = @by_name.position(name) else panic("preview checked the names")
    if not @by_name.value_at(position).is_paused { positions.push(u32(position)) }
  }

  positions
}

// The targets that eligibility has ruled out, for the items that this matcher has seen. A target is
// a share of the items that arrived while the destination was on duty, but no more than it has room
// for, and what doesn't fit is shared among the others. It's empty if those items could have been
// assigned so that each destination got its target, rounded up or down. Scores play no part.
//
// Each group is followed by those of its members that are out of reach even alone.
//
// This solves two flow problems, so call it for a report, and not for each item.
pub fn Matcher.out_of_reach(self) -> List<OutOfReach> {
  claim every found in result {
    @arrivals.bears_out(found, @quotas(), divide(@arrivals.total, @quotas()))
  }

  claim every found in result { reach.has_room_for(found, @quotas()) }

  // A team that's simply full isn't blamed for the items that it has no room for.
  claim if is_too_many(@items_seen(), @quotas()) {
    every found in result { found.problem == :too_few_eligible }
  }

  @arrivals.out_of_reach(@quotas())
}

internal fn Matcher.quotas(self) -> List<Quota> {
  claim result.size == @by_name.size
  claim every at, quota in result { @is_quota_of(quota, @by_name.values()[at]) }

  // The weights are in just the same proportion as the parts, however small those are.
  claim every at, quota in result {
    every other_at, other in result {
      quota.weight.units() * @by_name.values()[other_at].account(@meters).part
        == other.weight.units() * @by_name.values()[at].account(@meters).part
    }
  } by {
    weights_follow_parts(self, quota, @by_name.values()[at], other, @by_name.values()[other_at])
  }

  // If every item was divided by the present shares, they're the weights, and nothing is rounded.
  is_by_share = @by_name.all((_, each) => each.part_offset == Fine {})
  @by_name.map(
    (_, each) => each.quota(
      if is_by_share { Fine { whole: each.duty_share() } } else { each.part(@meters) },
      @meters,
    )
  )
}

// The claims above are written in terms of these definitions, which are never compiled.

pub spec fn Matcher.names(self) -> [Text] { @by_name.keys() }

pub spec fn Matcher.knows(self, name: Str) -> Bool { @by_name.has(name) }

pub spec fn Matcher.has_room_at(self, name: Str) -> Bool {
  member = @by_name.get(name) else return false
  if member.cap is some(cap) { member.placed < cap } else { true }
}

pub spec fn Matcher.is_on_duty(self, name: Str) -> Bool {
  @by_name.get(name) is some(each) and not each.is_paused
}

pub spec fn Matcher.is_open(self, name: Str) -> Bool { @is_on_duty(name) and @has_room_at(name) }

pub spec fn Matcher.adjusted(self, name: Str, score: Int) -> Int {
  score - @account(name).handicap.floor_div(1 << 126)
}

internal spec fn Matcher.account(self, name: Str) -> Account {
  each = @by_name.get(name)
    else return Account { handicap: 0, target: 0, part: 0, items_on_duty: 0 }
  each.account(@meters)
}

// Whether every item so far was divided among those who are now on duty, by their present shares.
pub spec fn Matcher.is_by_share(self) -> Bool {
  every _, each in @by_name { each.part_offset.units() == 0 }
}

// The weight is the destination's part, or its share if the parts are in proportion to those.
internal spec fn Matcher.is_quota_of(self, quota: Quota, each: Member) -> Bool {
  quota.name == each.name
    and quota.room == each.room(@meters)
    and quota.weight.units()
      == if @is_by_share() { each.duty_share() * (1 << 126) } else { each.account(@meters).part }
}

pub spec fn Matcher.count(self, name: Str) -> Int {
  if @by_name.get(name) is some(each) { each.placed } else { 0 }
}

// How many items have arrived that had an eligible destination.
pub spec fn Matcher.items_seen(self) -> Int { @arrivals.total }

// How many of them were eligible for at least one of the group.
pub spec fn Matcher.items_eligible_for(self, group: [Text]) -> Int {
  @arrivals.eligible_for(@names(), group)
}

pub spec fn Matcher.is_eligible_for(self, scores: Scores, group: [Text]) -> Bool {
  any name, _ in scores { @is_on_duty(name) and group.has(name) }
}

// How many of them were eligible for nobody outside the group.
pub spec fn Matcher.items_only_for(self, group: [Text]) -> Int {
  @arrivals.only_for(@names(), group)
}

pub spec fn Matcher.is_only_for(self, scores: Scores, group: [Text]) -> Bool {
  @has_eligible(scores) and every name, _ in scores {
    if @is_on_duty(name) { group.has(name) }
  }
}
