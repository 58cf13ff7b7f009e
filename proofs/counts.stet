// Why the counts give the handicaps, until the first change or full destination.
part of quotamatch

// The handicap in whole points, as the README gives it: step × surplus × average share ÷ its share.
pub spec fn Matcher.surplus_handicap(self, name: Str) -> Int {
  each = @by_name.get(name) else return 0
  surplus = each.placed * @total_share - @placed * each.share
  (surplus * @step).floor_div(@by_name.size * each.share)
}

pub spec fn Matcher.is_all_open(self) -> Bool {
  every name, _ in @by_name { @is_open(name) }
}

// Whether `self` is what `before` became, with an item that had this outcome.
internal spec fn Matcher.follows(self, before: Matcher, outcome: Outcome) -> Bool {
  @names() == before.names()
    and (every name, _ in before.by_name { @account(name) == before.account_after(name, outcome) })
    and if outcome is :placed(winner) {
      @has_one_more(before, winner.destination) and @placed == before.placed + 1
    } else {
      identical(self, Matcher { ..before, arrivals: @arrivals, meters: @meters })
    }
}

internal proof fn counts_stay_enough(before: Matcher, after: Matcher, outcome: Outcome) {
  require after.follows(before, outcome)
  claim if after.is_all_open() { before.is_all_open() }
  claim if before.is_all_open() and before.are_counts_enough() { after.are_counts_enough() }

  if before.is_all_open() and before.are_counts_enough() {
    prove every each in before.by_name.values() { before.is_open(each.name) and each.is_open() }
    open_shares_add_up(before.by_name.values())
    prove before.open_share == before.total_share, before.duty_share == before.total_share
    prove every name, each in after.by_name { after.is_by_count(each) } by {
      one_stays_by_count(before, after, outcome, name)
    }
  }
}

proof fn one_stays_by_count(before: Matcher, after: Matcher, outcome: Outcome, name: Str) {
  require after.follows(before, outcome), after.knows(name), before.is_open(name)
  require before.open_share == before.total_share, before.duty_share == before.total_share
  require before.is_by_count(before.by_name[name])
  claim after.is_by_count(after.by_name[name])

  was = before.account(name)
  now = after.account(name)
  prove now == before.account_after(name, outcome)
  if outcome is :placed(winner) {
    prove now.handicap == was.handicap + before.handicap_change(name, winner.destination)
    prove now.target == was.target + units_above(1, before.total_share) * before.by_name[name].share
  }
}

internal proof fn move_keeps_counts_enough(
  before: Matcher,
  after: Matcher,
  giver: Str,
  receiver: Str,
  count: Int,
) {
  require before.are_counts_enough(), after.is_same_but_for_two(before, giver, receiver)
  require after.has_moved(before, giver, receiver, count)
  claim after.are_counts_enough()

  prove after.by_name.size == before.by_name.size
  prove before.is_by_count(before.by_name[giver]), before.is_by_count(before.by_name[receiver])
  prove before.relief(giver) == before.rise(giver)
  prove after.is_by_count(after.by_name[giver]) by { unfold before.rise(giver) }
  prove after.is_by_count(after.by_name[receiver]) by { unfold before.rise(receiver) }
}

proof fn open_shares_add_up(all: [Member]) {
  require every each in all { each.is_open() }
  claim all.sum(each => each.open_share()) == all.sum(each => each.share)
  claim all.sum(each => each.duty_share()) == all.sum(each => each.share)
}

// All the rounding in 2^56 items is too little to reach the next point.
internal proof fn counts_give_handicap(matcher: Matcher, name: Str) {
  require matcher.are_counts_enough(), matcher.knows(name)
  claim every score: Int {
    matcher.adjusted(name, score) == score - matcher.surplus_handicap(name)
  }

  each = matcher.by_name[name]
  prove matcher.is_by_count(each)
  rounding_is_harmless(
    matcher.step, matcher.by_name.size, matcher.total_share, matcher.placed, each.share,
    each.placed,
  )
}

proof fn rounding_is_harmless(
  step: Int,
  size: Int,
  total_share: Int,
  total: Int,
  share: Int,
  placed: Int,
) {
  require step > 0, 0 < size < 1 << 32, 0 < share < 1 << 32, total_share > 0
  require 0 <= total <= 1 << 56, 0 <= placed <= 1 << 56
  claim handicap_by_count(step, size, total_share, total, share, placed).floor_div(1 << 126)
    == ((placed * total_share - total * share) * step).floor_div(size * share)

  divisor = size * share
  rise = units_above(step * total_share, divisor)
  fall = units_below(step * total_share, size * total_share)
  rise_error = rise * divisor - step * total_share * (1 << 126)
  fall_error = step * (1 << 126) - fall * size
  prove 0 < divisor < 1 << 64
  prove 0 <= rise_error < divisor
  prove 0 <= fall_error * total_share < size * total_share
  prove 0 <= fall_error < size

  // Each kind of rounding adds up to far less than a point.
  prove 0 <= rise_error * placed <= 1 << 120
  prove 0 <= fall_error * share * total <= 1 << 120
  same_quotient(
    rise * placed - fall * total,
    (placed * total_share - total * share) * step,
    divisor,
  )
}

proof fn same_quotient(units: Int, exact: Int, divisor: Int) {
  require divisor > 0, 0 <= units * divisor - exact * (1 << 126) < 1 << 126
  claim units.floor_div(1 << 126) == exact.floor_div(divisor)

  whole = exact.floor_div(divisor)
  prove (units - whole * (1 << 126)) * divisor >= 0
  prove ((whole + 1) * (1 << 126) - units) * divisor > 0
}
