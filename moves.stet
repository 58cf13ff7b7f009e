// Moves, which hand items that were already placed from one destination to another.
part of quotamatch

pub type MoveError =
  | unknown_name(Text)
  | too_few_items(Text)
  | receiver_paused(Text)
  | over_cap(Text)

MoveError is Shown {
  fn text(self) -> Text {
    match self {
      :unknown_name(name) => "no destination is named {name}"
      :too_few_items(name) => "{name} doesn't have that many items"
      :receiver_paused(name) => "{name} is paused, and can't be given items"
      :over_cap(name) => "{name} would have more items than its cap"
    }
  }
}

// Hands items from one destination to another, and moves both handicaps to match. The caller
// vouches that the receiver suits them. Anyone can give, but the receiver has to be on duty and
// have room for them all.
pub fn Matcher.move(edit self, giver: Str, receiver: Str, count: Size = 1) fails MoveError {
  claim succeeds == (old self).can_move(giver, receiver, count)
  claim if fails MoveError(error) { (old self).is_fault_of_move(error, giver, receiver, count) }
  claim if fails or count == 0 or giver == receiver {
    identical(self, old self)
  } else {
    @has_moved(old self, giver, receiver, count)
  }

  // No item is lost or made, and nobody else is touched. `placed` is the total of the counts.
  claim @is_same_but_for_two(old self, giver, receiver)

  // A paused destination gets nothing.
  claim every name, was in old @by_name {
    if was.is_paused { @count(name) <= was.placed }
  }

  from = @by_name.get(giver) else fail :unknown_name(giver)
  to = @by_name.get(receiver) else fail :unknown_name(receiver)
  if count > from.placed { fail :too_few_items(giver) }
  if count == 0 or giver == receiver { return }
  if to.is_paused { fail :receiver_paused(receiver) }
  if to.cap is some(cap) and to.placed + count > cap { fail :over_cap(receiver) }

  // The giver's items from this matcher go first.
  starting_items = max(count - (from.placed - from.starting_count), 0)
  pricing = @pricing()
  handicap = from.handicap(@meters)
  lowered = handicap.minus(pricing.relief(from.share, from.placed, handicap).times(count))
  raised = to.handicap(@meters).plus(pricing.rise(to.share).times(count))
  gave = from.recounted(from.placed - count, from.starting_count - starting_items, lowered, @meters)
  got = to.recounted(to.placed + count, to.starting_count + starting_items, raised, @meters)
  @open_share =
    @open_share - from.open_share() - to.open_share() + gave.open_share() + got.open_share()
  @by_name[giver] = gave
  @by_name[receiver] = got
}

// The claims above are written in terms of these definitions, which are never compiled.

pub spec fn Matcher.can_move(self, giver: Str, receiver: Str, count: Int) -> Bool {
  @knows(giver)
    and @knows(receiver)
    and count <= @count(giver)
    and (count == 0
      or giver == receiver
      or (@is_on_duty(receiver) and not @would_overfill(receiver, count)))
}

pub spec fn Matcher.would_overfill(self, name: Str, count: Int) -> Bool {
  @by_name.get(name) is some(each) and each.cap is some(cap) and each.placed + count > cap
}

pub spec fn Matcher.is_fault_of_move(
  self,
  error: MoveError,
  giver: Str,
  receiver: Str,
  count: Int,
) -> Bool {
  match error {
    :unknown_name(name) => (name == giver or name == receiver) and not @knows(name)
    :too_few_items(name) => name == giver and @knows(name) and count > @count(name)
    :receiver_paused(name) => name == receiver and @knows(name) and not @is_on_duty(name)
    :over_cap(name) => name == receiver and @would_overfill(name, count)
  }
}

// Whether the totals, the report's items, the order and every other destination are as they were.
pub spec fn Matcher.is_same_but_for_two(self, before: Matcher, one: Str, other: Str) -> Bool {
  identical(self, Matcher { ..before, by_name: @by_name, open_share: @open_share })
    and @names() == before.names()
    and every name, was in before.by_name {
      name == one or name == other or @by_name.get(name) == was
    }
}

// Whether the two have the counts and handicaps that the move gives them, and all else that they
// had. The giver's starting count falls only as far as it must, to stay within its count.
internal spec fn Matcher.has_moved(
  self,
  before: Matcher,
  giver: Str,
  receiver: Str,
  count: Int,
) -> Bool {
  from = before.by_name.get(giver) else return false
  to = before.by_name.get(receiver) else return false
  gave = @by_name.get(giver) else return false
  got = @by_name.get(receiver) else return false
  gave.has_terms_of(from)
    and got.has_terms_of(to)
    and gave.placed == from.placed - count
    and got.placed == to.placed + count
    and gave.starting_count == min(from.starting_count, gave.placed)
    and gave.starting_count + got.starting_count == from.starting_count + to.starting_count
    and @account(giver) == before.account(giver).raised(-before.relief(giver) * count)
    and @account(receiver) == before.account(receiver).raised(before.rise(receiver) * count)
}

// Step × average share ÷ its share, in units of 2^-126. It's rounded down, unless the handicap is
// the one that its count gives.
pub spec fn Matcher.relief(self, name: Str) -> Int {
  each = @by_name.get(name) else return 0
  by_count = handicap_by_count(@step, @by_name.size, @total_share, @placed, each.share, each.placed)
  if @account(name).handicap == by_count { return @rise(name) }
  units_below(@step * @total_share, @by_name.size * each.share)
}
