// Sends each lead, ticket or record to its best match, while giving the destinations their target
// shares.
//
// Each destination has a handicap, which is subtracted from its scores. It rises while the
// destination gets more than its share and falls while it gets less, so it settles where the
// destination wins just often enough.

pub module

part setup
part saving
part standings
part changes
part moves
part proofs/counts
part proofs/saving
part proofs/lead
part proofs/targets
part proofs/weights

import ./division { Quota, divide, is_too_many }
import ./fine { units_above, units_below }
import ./member { Account, Member, Meters }
import ./pricing { Pricing, handicap_by_count, per_share, target_by_count }
import ./reach

must only panic explicitly

// Shares and the step have 32 bits each, so that a handicap's whole part fits in 128 bits at any
// count.
pub const max_total_share = 0xffff_ffff
pub type Share = Int where 1 <= it <= max_total_share

// How many points of handicap each item adds, for a winner with an average share.
pub type Step = Int where 1 <= it <= 0xffff_ffff

pub data Destination {
  name: Text,
  // Its target, relative to the others. Shares of 3 and 1 mean 75% and 25%.
  share: Share = 1,
  // The most items that it may ever have.
  cap: Size? = none,
  // How many items it has. Set this to carry on from an earlier run.
  placed: Size = 0,
  // A paused destination is treated as left out of every item's scores.
  is_paused: Bool = false,
  // What it has learned, if the counts no longer say that. `Matcher.destinations` fills this in.
  carried: Carried? = none,
}

// Whether its cap allows another item, even if it's paused.
pub fn Destination.has_room(self) -> Bool { is_below_cap(@placed, @cap) }

internal fn is_below_cap(placed: Size, cap: Size?) -> Bool {
  most = cap else return true
  placed < most
}

// An item's score for each destination that's eligible for it, by name. Higher is better.
pub type Scores = Map<Text, Int>

pub data Placement {
  destination: Text,
  score: Int,
  // How much higher the best eligible destination with room scored. This is the price of balance,
  // so it leaves out a better destination that was full.
  given_up: i128,
}

pub type Unplaced = none_eligible | all_full
pub type Outcome = placed(Placement) | unplaced(Unplaced)

pub type OutOfReach = reach.OutOfReach
pub type Problem = reach.Problem

pub data UnknownDestination { name: Text }

UnknownDestination is Shown {
  fn text(self) -> Text { "no destination is named {@name}" }
}

pub type Matcher {
  by_name: Map<Text, Member>,
  step: Step,
  total_share: Share,
  // The total share of those that are on duty, and of those that also have room.
  duty_share: Size,
  open_share: Size,
  meters: Meters = Meters {},
  // How many items the destinations have in all.
  pub readonly placed: Size,
  // The score given up for balance, over all the items that this matcher has placed.
  pub readonly given_up: i128 = 0,
  arrivals: reach.Tally,
} where 1 <= by_name.size <= total_share
  // Hard caps are never exceeded.
  claim every _, member in @by_name {
    if member.cap is some(cap) { member.placed <= cap }
  }

  // Its starting count is some of its items, so the report's room is never negative.
  claim every _, member in @by_name { member.starting_count <= member.placed }

  // A name in an item's scores means the destination that was given with that name.
  claim every name, member in @by_name { member.name == name }

  // The totals agree with the destinations, so no item is lost or counted twice.
  claim @placed == @by_name.values().sum(member => member.placed)
  claim @total_share == @by_name.values().sum(member => member.share)
  claim @duty_share == @by_name.values().sum(member => member.duty_share())
  claim @open_share == @by_name.values().sum(member => member.open_share())

  // The meters' copy of the tally's total is never stale.
  claim @meters.counted == @arrivals.total

  // Two Ints differ by less than 2^64, so this total can't overflow.
  claim 0 <= @given_up <= @placed * (1 << 64)

fn Matcher.pricing(self) -> Pricing {
  Pricing { step: @step, size: u32(@by_name.size), total_share: @total_share, placed: @placed }
}

// Says where an item would go, and changes nothing.
pub fn Matcher.preview(self, scores: Scores) -> Outcome fails UnknownDestination {
  claim fails == not @knows_all(scores)
  claim if fails UnknownDestination(error) { scores.has(error.name) and not @knows(error.name) }
  claim if succeeds { @is_right(scores, result) }
  claim if succeeds and result is :placed(placement) {
    @is_top_score(scores, placement.score + placement.given_up)
  }

  var leader: Bid? = none, top_score = Int.min_value(), is_anyone_on_duty = false
  for name, score in scores {
    invariant every seen, _ in scores { _rest.has(seen) or @by_name.has(seen) }
    invariant is_anyone_on_duty
      == any seen, _ in scores { not _rest.has(seen) and @is_on_duty(seen) }
    invariant if leader is some(bid) {
      scores.get(bid.name) == bid.score
        and @is_open(bid.name)
        and bid.adjusted == @adjusted(bid.name, bid.score)
    }

    invariant every seen, its_score in scores {
      if not _rest.has(seen) and @is_open(seen) {
        leader is some(bid) and @prefers(bid.name, bid.score, seen, its_score)
      }
    }

    invariant every seen, its_score in scores {
      if not _rest.has(seen) and @is_open(seen) { its_score <= top_score }
    }

    invariant if leader is none {
      top_score == Int.min_value()
    } else {
      any seen, its_score in scores { @is_open(seen) and its_score == top_score }
    }

    member = @by_name.get(name) else fail UnknownDestination { name }
    if member.is_paused { continue }
    is_anyone_on_duty = true
    if not member.has_room() { continue }
    top_score = max(top_score, score)
    bid = Bid { name, score, adjusted: i128(score) - @handicap_of(member) }
    if leader is some(other) and not bid.beats(other) { continue }
    leader = bid
  }

  winner = leader else return :unplaced(if is_anyone_on_duty { :all_full } else { :none_eligible })
  given_up = i128(top_score) - winner.score
  :placed(Placement { destination: winner.name, score: winner.score, given_up })
}

// Places an item, which nudges the handicaps.
pub fn Matcher.assign(edit self, scores: Scores) -> Outcome fails UnknownDestination {
  claim fails == not (old self).knows_all(scores)
  claim if fails UnknownDestination(error) { scores.has(error.name) and not @knows(error.name) }
  claim if succeeds { (old self).is_right(scores, result) }
  claim if succeeds and result is :placed(placement) {
    (old self).is_top_score(scores, placement.score + placement.given_up)
  }

  // The winner gets one more item, and no other count, share, cap or pause changes.
  claim if succeeds and result is :placed(placement) {
    @placed == old @placed + 1
      and @has_one_more(old self, placement.destination)
      and @given_up == old @given_up + placement.given_up
  } else {
    identical(self, Matcher { ..old self, arrivals: @arrivals, meters: @meters })
  }

  // Each handicap and target moves by just what the rules say.
  claim if succeeds {
    every name, _ in old @by_name { @account(name) == (old self).account_after(name, result) }
  }

  claim if fails { identical(self, old self) }

  // The item is tallied once, for just the destinations that were eligible, whether or not they had
  // room. `out_of_reach` rests on this.
  claim if succeeds {
    @items_seen() == (old self).items_seen() + (if @has_eligible(scores) { 1 } else { 0 })
  }

  claim if succeeds {
    every group: List<Text> {
      @items_eligible_for(group)
        == (old self).items_eligible_for(group)
          + (if @is_eligible_for(scores, group) { 1 } else { 0 })
    }
  }

  claim if succeeds {
    every group: List<Text> {
      @items_only_for(group)
        == (old self).items_only_for(group) + (if @is_only_for(scores, group) { 1 } else { 0 })
    }
  }

  // The destinations stay in the order that they were given.
  claim @names() == (old self).names()

  outcome = @preview(scores)
  if outcome is :unplaced(:none_eligible) { return outcome }
  owed = per_share(Share.of(@duty_share) else panic("someone is on duty"))
  @count_for_report(scores, owed)
  prove every name, each in old @by_name {
    was = (old self).account(name)
    @account(name) == Account {
      ..was,
      part: was.part + owed.units() * each.duty_share(),
      items_on_duty: was.items_on_duty + if each.is_paused { 0 } else { 1 },
    }
  }

  prove every name, _ in old @by_name {
    if outcome is :placed(placement) {
      @handicap_change(name, placement.destination)
        == (old self).handicap_change(name, placement.destination)
    }
  }

  if outcome is :placed(placement) { @place(placement, owed) }
  outcome
}

// `owed` is what a share of 1 is owed of the item.
fn Matcher.count_for_report(edit self, scores: Scores, owed: Fine) {
  proved require @has_eligible(scores)
  claim identical(self, Matcher { ..old self, arrivals: @arrivals, meters: @meters })
  claim @meters.fall == old @meters.fall
    and @meters.placed_per_share == old @meters.placed_per_share
  claim @meters.counted_per_share.units() == (old @meters).counted_per_share.units() + owed.units()
  claim @items_seen() == (old self).items_seen() + 1
  claim every group: List<Text> {
    @items_eligible_for(group)
      == (old self).items_eligible_for(group)
        + (if @is_eligible_for(scores, group) { 1 } else { 0 })
  }

  claim every group: List<Text> {
    @items_only_for(group)
      == (old self).items_only_for(group) + (if @is_only_for(scores, group) { 1 } else { 0 })
  }

  positions = @positions_on_duty(scores)
  prove every group: List<Text> {
    reach.touches(positions, @names(), group) == @is_eligible_for(scores, group)
  }

  prove every group: List<Text> {
    reach.is_inside(positions, @names(), group) == @is_only_for(scores, group)
  }

  @arrivals.add(positions)
  @meters.counted_per_share = @meters.counted_per_share.plus(owed)
  @meters.counted = @arrivals.total
}

fn Matcher.place(edit self, placement: Placement, owed: Fine) {
  proved require @is_open(placement.destination), 0 <= placement.given_up < 1 << 64
  claim @has_one_more(old self, placement.destination) and @names() == (old self).names()
  claim @placed == old @placed + 1 and @given_up == old @given_up + placement.given_up
  claim identical(@arrivals, old @arrivals)
  claim every name, each in old @by_name {
    was = (old self).account(name)
    @account(name) == Account {
      ..was,
      handicap: was.handicap + (old self).handicap_change(name, placement.destination),
      target: was.target + owed.units() * each.duty_share(),
    }
  }

  pricing = @pricing()
  open_share = Share.of(@open_share) else panic("the winner is open")
  @meters.fall = @meters.fall.plus(pricing.fall(open_share))
  @meters.placed_per_share = @meters.placed_per_share.plus(owed)
  edit winner = @by_name[placement.destination]
  winner.win(pricing.rise(winner.share), @meters)
  if not winner.has_room() { @open_share -= winner.share }
  @placed += 1
  @given_up += placement.given_up
}

fn Matcher.positions_on_duty(self, scores: Scores) -> List<u32> {
  claim every position in result {
    position < @by_name.size and scores.has(@names()[position]) and @is_on_duty(@names()[position])
  }

  claim every name, _ in scores {
    if @is_on_duty(name) {
      any position in result { position < @by_name.size and @names()[position] == name }
    }
  }

  var positions = List<u32>()
  positions.reserve(scores.size)
  for name, _ in scores {
    position = @by_name.position(name) else panic("preview checked the names")
    if not @by_name.value_at(position).is_paused { positions.push(u32(position)) }
  }

  positions
}

// The targets that eligibility has ruled out, for the items that this matcher has seen. A target is
// a share of the items that arrived while the destination was on duty, but no more than it has room
// for, and what doesn't fit is shared among the others. It's empty if those items could have been
// assigned so that each destination got its target, rounded up or down. Scores play no part.
//
// Each group is followed by those of its members that are out of reach even alone.
//
// This solves two flow problems, so call it for a report, and not for each item.
pub fn Matcher.out_of_reach(self) -> List<OutOfReach> {
  claim every found in result {
    @arrivals.bears_out(found, @quotas(), divide(@arrivals.total, @quotas()))
  }

  claim every found in result { reach.has_room_for(found, @quotas()) }

  // A team that's simply full isn't blamed for the items that it has no room for.
  claim if is_too_many(@items_seen(), @quotas()) {
    every found in result { found.problem == :too_few_eligible }
  }

  @arrivals.out_of_reach(@quotas())
}

internal fn Matcher.quotas(self) -> List<Quota> {
  claim result.size == @by_name.size
  claim every at, quota in result { @is_quota_of(quota, @by_name.values()[at]) }

  // The weights are in just the same proportion as the parts, however small those are.
  claim every at, quota in result {
    every other_at, other in result {
      quota.weight.units() * @by_name.values()[other_at].account(@meters).part
        == other.weight.units() * @by_name.values()[at].account(@meters).part
    }
  } by {
    weights_follow_parts(self, quota, @by_name.values()[at], other, @by_name.values()[other_at])
  }

  // If every item was divided by the present shares, they're the weights, and nothing is rounded.
  is_by_share = @by_name.all((_, each) => each.part_offset == Fine {})
  @by_name.map(
    (_, each) => each.quota(
      if is_by_share { Fine { whole: each.duty_share() } } else { each.part(@meters) },
      @meters,
    )
  )
}

type Bid { name: Str, score: Int, adjusted: i128 }

// A tie goes to the higher score, so that none is given up for nothing, and then to the first name,
// so that the order of the scores doesn't matter.
fn Bid.beats(self, other: Bid) -> Bool {
  if @adjusted != other.adjusted { return @adjusted > other.adjusted }
  if @score != other.score { return @score > other.score }
  @name < other.name
}

// The claims above are written in terms of these definitions, which are never compiled.

pub spec fn Matcher.names(self) -> [Text] { @by_name.keys() }

pub spec fn Matcher.knows(self, name: Str) -> Bool { @by_name.has(name) }

pub spec fn Matcher.knows_all(self, scores: Scores) -> Bool {
  every name, _ in scores { @by_name.has(name) }
}

pub spec fn Matcher.has_room_at(self, name: Str) -> Bool {
  member = @by_name.get(name) else return false
  if member.cap is some(cap) { member.placed < cap } else { true }
}

pub spec fn Matcher.is_on_duty(self, name: Str) -> Bool {
  @by_name.get(name) is some(each) and not each.is_paused
}

pub spec fn Matcher.is_open(self, name: Str) -> Bool { @is_on_duty(name) and @has_room_at(name) }

// Whether any of the item's destinations is on duty.
pub spec fn Matcher.has_eligible(self, scores: Scores) -> Bool {
  any name, _ in scores { @is_on_duty(name) }
}

pub spec fn Matcher.adjusted(self, name: Str, score: Int) -> Int {
  score - @account(name).handicap.floor_div(1 << 126)
}

internal spec fn Matcher.account(self, name: Str) -> Account {
  each = @by_name.get(name)
    else return Account { handicap: 0, target: 0, part: 0, items_on_duty: 0 }
  each.account(@meters)
}

// Step × average share ÷ its share, in units of 2^-126.
pub spec fn Matcher.rise(self, name: Str) -> Int {
  opaque
  each = @by_name.get(name) else return 0
  units_above(@step * @total_share, @by_name.size * each.share)
}

// Step × average share ÷ the total share of those that are open.
pub spec fn Matcher.fall(self) -> Int {
  units_below(@step * @total_share, @by_name.size * @open_share)
}

pub spec fn Matcher.handicap_change(self, name: Str, winner: Str) -> Int {
  (if name == winner { @rise(name) } else { 0 }) - (if @is_open(name) { @fall() } else { 0 })
}

// What the destination's account will be, after an item with this outcome.
internal spec fn Matcher.account_after(self, name: Str, outcome: Outcome) -> Account {
  opaque
  was = @account(name)
  each = @by_name.get(name) else return was
  if each.is_paused or outcome is :unplaced(:none_eligible) { return was }
  owed = units_above(1, @duty_share) * each.share
  counted = Account { ..was, part: was.part + owed, items_on_duty: was.items_on_duty + 1 }
  :placed(winner) = outcome else return counted
  Account {
    ..counted,
    handicap: was.handicap + @handicap_change(name, winner.destination),
    target: was.target + owed,
  }
}

// Whether every item so far was divided among those who are now on duty, by their present shares.
pub spec fn Matcher.is_by_share(self) -> Bool {
  every _, each in @by_name { each.part_offset.units() == 0 }
}

// The weight is the destination's part, or its share if the parts are in proportion to those.
internal spec fn Matcher.is_quota_of(self, quota: Quota, each: Member) -> Bool {
  quota.name == each.name
    and quota.room == each.room(@meters)
    and quota.weight.units()
      == if @is_by_share() { each.duty_share() * (1 << 126) } else { each.account(@meters).part }
}

// Whether the rule puts `name` at least as high as `other`.
pub spec fn Matcher.prefers(self, name: Str, score: Int, other: Str, other_score: Int) -> Bool {
  lead = @adjusted(name, score) - @adjusted(other, other_score)
  lead > 0 or (lead == 0 and (score > other_score or (score == other_score and name <= other)))
}

// An item goes to the eligible destination with room that has the highest adjusted score, and is
// unplaced only if there's none.
pub spec fn Matcher.is_right(self, scores: Scores, outcome: Outcome) -> Bool {
  match outcome {
    :placed(placement) => scores.get(placement.destination) == placement.score
      and @is_open(placement.destination)
      and every name, score in scores {
        if @is_open(name) {
          @prefers(placement.destination, placement.score, name, score)
        }
      }
    :unplaced(:none_eligible) => not @has_eligible(scores)
    :unplaced(:all_full) => @has_eligible(scores) and every name, _ in scores { not @is_open(name) }
  }
}

pub spec fn Matcher.count(self, name: Str) -> Int {
  if @by_name.get(name) is some(each) { each.placed } else { 0 }
}

// Whether `top` is the highest score of an eligible destination with room.
pub spec fn Matcher.is_top_score(self, scores: Scores, top: Int) -> Bool {
  (any name, score in scores { @is_open(name) and score == top }) and every name, score in scores {
    if @is_open(name) { score <= top }
  }
}

pub spec fn Matcher.has_one_more(self, before: Matcher, winner: Str) -> Bool {
  @step == before.step
    and @total_share == before.total_share
    and @by_name.size == before.by_name.size
    and every name, was in before.by_name {
      @by_name.get(name) is some(now)
        and now.name == was.name
        and now.share == was.share
        and now.cap == was.cap
        and now.is_paused == was.is_paused
        and now.starting_count == was.starting_count
        and now.placed == was.placed + (if name == winner { 1 } else { 0 })
    }
}

// How many items have arrived that had an eligible destination.
pub spec fn Matcher.items_seen(self) -> Int { @arrivals.total }

// How many of them were eligible for at least one of the group.
pub spec fn Matcher.items_eligible_for(self, group: [Text]) -> Int {
  @arrivals.eligible_for(@names(), group)
}

pub spec fn Matcher.is_eligible_for(self, scores: Scores, group: [Text]) -> Bool {
  any name, _ in scores { @is_on_duty(name) and group.has(name) }
}

// How many of them were eligible for nobody outside the group.
pub spec fn Matcher.items_only_for(self, group: [Text]) -> Int {
  @arrivals.only_for(@names(), group)
}

pub spec fn Matcher.is_only_for(self, scores: Scores, group: [Text]) -> Bool {
  @has_eligible(scores) and every name, _ in scores {
    if @is_on_duty(name) { group.has(name) }
  }
}
