// Chooses where an item goes, and nudges the handicaps once it's placed.
part of quotamatch

// An item's score for each destination that's eligible for it, by name. Higher is better.
pub type Scores = Map<Text, Int>

pub data Placement {
  destination: Text,
  score: Int,
  // How much higher the best eligible destination with room scored. This is the price of balance,
  // so it leaves out a better destination that was full.
  given_up: i128,
}

pub type Unplaced = none_eligible | all_full
pub type Outcome = placed(Placement) | unplaced(Unplaced)

pub data UnknownDestination { name: Text }

UnknownDestination is Shown {
  fn text(self) -> Text { "no destination is named {@name}" }
}

// What an open destination offers for an item, before and after its handicap.
type Bid { name: Str, score: Int, adjusted: i128 }

// A tie goes to the higher score, so that none is given up for nothing, and then to the first name,
// so that the order of the scores doesn't matter.
fn Bid.beats(self, other: Bid) -> Bool {
  if @adjusted != other.adjusted { return @adjusted > other.adjusted }
  if @score != other.score { return @score > other.score }
  @name < other.name
}

// Says where an item would go, and changes nothing.
pub fn Matcher.preview(self, scores: Scores) -> Outcome fails UnknownDestination {
  claim fails == not @knows_all(scores)
  claim if fails UnknownDestination(error) { scores.has(error.name) and not @knows(error.name) }
  claim if succeeds { @is_right(scores, result) }
  claim if succeeds and result is :placed(placement) {
    @is_top_score(scores, placement.score + placement.given_up)
  }

  var leader: Bid? = none, top_score = Int.min_value(), is_anyone_on_duty = false
  for name, score in scores {
    invariant every seen, _ in scores { _rest.has(seen) or @by_name.has(seen) }
    invariant is_anyone_on_duty
      == any seen, _ in scores { not _rest.has(seen) and @is_on_duty(seen) }
    invariant if leader is some(bid) {
      scores.get(bid.name) == bid.score
        and @is_open(bid.name)
        and bid.adjusted == @adjusted(bid.name, bid.score)
    }

    invariant every seen, its_score in scores {
      if not _rest.has(seen) and @is_open(seen) {
        leader is some(bid) and @prefers(bid.name, bid.score, seen, its_score)
      }
    }

    invariant every seen, its_score in scores {
      if not _rest.has(seen) and @is_open(seen) { its_score <= top_score }
    }

    invariant if leader is none {
      top_score == Int.min_value()
    } else {
      any seen, its_score in scores { @is_open(seen) and its_score == top_score }
    }

    member = @by_name.get(name) else fail UnknownDestination { name }
    if member.is_paused { continue }
    is_anyone_on_duty = true
    if not member.has_room() { continue }
    top_score = max(top_score, score)
    bid = Bid { name, score, adjusted: i128(score) - @handicap_of(member) }
    if leader is some(other) and not bid.beats(other) { continue }
    leader = bid
  }

  winner = leader else return :unplaced(if is_anyone_on_duty { :all_full } else { :none_eligible })
  given_up = i128(top_score) - winner.score
  :placed(Placement { destination: winner.name, score: winner.score, given_up })
}

// Places an item, which nudges the handicaps.
pub fn Matcher.assign(edit self, scores: Scores) -> Outcome fails UnknownDestination {
  claim fails == not (old self).knows_all(scores)
  claim if fails UnknownDestination(error) { scores.has(error.name) and not @knows(error.name) }
  claim if succeeds { (old self).is_right(scores, result) }
  claim if succeeds and result is :placed(placement) {
    (old self).is_top_score(scores, placement.score + placement.given_up)
  }

  // The winner gets one more item, and no other count, share, cap or pause changes.
  claim if succeeds and result is :placed(placement) {
    @placed == old @placed + 1
      and @has_one_more(old self, placement.destination)
      and @given_up == old @given_up + placement.given_up
  } else {
    identical(self, Matcher { ..old self, arrivals: @arrivals, meters: @meters })
  }

  // Each handicap and target moves by just what the rules say.
  claim if succeeds {
    every name, _ in old @by_name { @account(name) == (old self).account_after(name, result) }
  }

  claim if fails { identical(self, old self) }

  // The item is tallied once, for just the destinations that were eligible, whether or not they had
  // room. `out_of_reach` rests on this.
  claim if succeeds {
    @items_seen() == (old self).items_seen() + (if @has_eligible(scores) { 1 } else { 0 })
  }

  claim if succeeds {
    every group: List<Text> {
      @items_eligible_for(group)
        == (old self).items_eligible_for(group)
          + (if @is_eligible_for(scores, group) { 1 } else { 0 })
    }
  }

  claim if succeeds {
    every group: List<Text> {
      @items_only_for(group)
        == (old self).items_only_for(group) + (if @is_only_for(scores, group) { 1 } else { 0 })
    }
  }

  // The destinations stay in the order that they were given.
  claim @names() == (old self).names()

  outcome = @preview(scores)
  if outcome is :unplaced(:none_eligible) { return outcome }
  owed = per_share(Share.of(@duty_share) else panic("someone is on duty"))
  @count_for_report(scores, owed)
  prove every name, each in old @by_name {
    was = (old self).account(name)
    @account(name) == Account {
      ..was,
      part: was.part + owed.units() * each.duty_share(),
      items_on_duty: was.items_on_duty + if each.is_paused { 0 } else { 1 },
    }
  }

  prove every name, _ in old @by_name {
    if outcome is :placed(placement) {
      @handicap_change(name, placement.destination)
        == (old self).handicap_change(name, placement.destination)
    }
  }

  if outcome is :placed(placement) { @place(placement, owed) }
  outcome
}

fn Matcher.place(edit self, placement: Placement, owed: Fine) {
  proved require @is_open(placement.destination), 0 <= placement.given_up < 1 << 64
  claim @has_one_more(old self, placement.destination) and @names() == (old self).names()
  claim @placed == old @placed + 1 and @given_up == old @given_up + placement.given_up
  claim identical(@arrivals, old @arrivals)
  claim every name, each in old @by_name {
    was = (old self).account(name)
    @account(name) == Account {
      ..was,
      handicap: was.handicap + (old self).handicap_change(name, placement.destination),
      target: was.target + owed.units() * each.duty_share(),
    }
  }

  pricing = @pricing()
  open_share = Share.of(@open_share) else panic("the winner is open")
  @meters.fall = @meters.fall.plus(pricing.fall(open_share))
  @meters.placed_per_share = @meters.placed_per_share.plus(owed)
  edit winner = @by_name[placement.destination]
  winner.win(pricing.rise(winner.share), @meters)
  if not winner.has_room() { @open_share -= winner.share }
  @placed += 1
  @given_up += placement.given_up
}

// The claims above are written in terms of these definitions, which are never compiled.

// First, where an item goes.

pub spec fn Matcher.knows_all(self, scores: Scores) -> Bool {
  every name, _ in scores { @by_name.has(name) }
}

// Whether any of the item's destinations is on duty.
pub spec fn Matcher.has_eligible(self, scores: Scores) -> Bool {
  any name, _ in scores { @is_on_duty(name) }
}

// Whether the rule puts `name` at least as high as `other`.
pub spec fn Matcher.prefers(self, name: Str, score: Int, other: Str, other_score: Int) -> Bool {
  lead = @adjusted(name, score) - @adjusted(other, other_score)
  lead > 0 or (lead == 0 and (score > other_score or (score == other_score and name <= other)))
}

// An item goes to the eligible destination with room that has the highest adjusted score, and is
// unplaced only if there's none.
pub spec fn Matcher.is_right(self, scores: Scores, outcome: Outcome) -> Bool {
  match outcome {
    :placed(placement) => scores.get(placement.destination) == placement.score
      and @is_open(placement.destination)
      and every name, score in scores {
        if @is_open(name) {
          @prefers(placement.destination, placement.score, name, score)
        }
      }
    :unplaced(:none_eligible) => not @has_eligible(scores)
    :unplaced(:all_full) => @has_eligible(scores) and every name, _ in scores { not @is_open(name) }
  }
}

// Whether `top` is the highest score of an eligible destination with room.
pub spec fn Matcher.is_top_score(self, scores: Scores, top: Int) -> Bool {
  (any name, score in scores { @is_open(name) and score == top }) and every name, score in scores {
    if @is_open(name) { score <= top }
  }
}

// Then, what it does to the counts and the accounts.

pub spec fn Matcher.has_one_more(self, before: Matcher, winner: Str) -> Bool {
  @step == before.step
    and @total_share == before.total_share
    and @by_name.size == before.by_name.size
    and every name, was in before.by_name {
      @by_name.get(name) is some(now)
        and now.name == was.name
        and now.share == was.share
        and now.cap == was.cap
        and now.is_paused == was.is_paused
        and now.starting_count == was.starting_count
        and now.placed == was.placed + (if name == winner { 1 } else { 0 })
    }
}

// Step × average share ÷ its share, in units of 2^-126.
pub spec fn Matcher.rise(self, name: Str) -> Int {
  opaque
  each = @by_name.get(name) else return 0
  units_above(@step * @total_share, @by_name.size * each.share)
}

// Step × average share ÷ the total share of those that are open.
pub spec fn Matcher.fall(self) -> Int {
  units_below(@step * @total_share, @by_name.size * @open_share)
}

pub spec fn Matcher.handicap_change(self, name: Str, winner: Str) -> Int {
  (if name == winner { @rise(name) } else { 0 }) - (if @is_open(name) { @fall() } else { 0 })
}

// What the destination's account will be, after an item with this outcome.
internal spec fn Matcher.account_after(self, name: Str, outcome: Outcome) -> Account {
  opaque
  was = @account(name)
  each = @by_name.get(name) else return was
  if each.is_paused or outcome is :unplaced(:none_eligible) { return was }
  owed = units_above(1, @duty_share) * each.share
  counted = Account { ..was, part: was.part + owed, items_on_duty: was.items_on_duty + 1 }
  :placed(winner) = outcome else return counted
  Account {
    ..counted,
    handicap: was.handicap + @handicap_change(name, winner.destination),
    target: was.target + owed,
  }
}
