// The terms and the steps of the law that the destinations get their shares. Each stays close to
// every other, and its surplus is the sum of how far it's ahead of each of them.
part of quotamatch

pub spec fn Matcher.has_no_caps(self) -> Bool {
  every _, member in @by_name { member.cap is none }
}

// Whether the item is eligible for every destination, with no two scores more than `spread` apart.
pub spec fn Matcher.is_open_to_all(self, scores: Scores, spread: Int) -> Bool {
  @knows_all(scores)
    and (every name in @names() { scores.has(name) })
    and every _, score in scores {
      every _, other in scores { score - other <= spread }
    }
}

// Let `slack` be (spread + 1) ÷ step, and `weight` be the destination's share ÷ the average share.
// This says that it's over its target by less than weight × slack + 1 items, and under it by less
// than weight × (slack + 1). Both sides are multiplied out, so that nothing is rounded.
pub spec fn Matcher.is_near_target(self, name: Str, spread: Int) -> Bool {
  member = @by_name.get(name) else return false
  surplus = member.placed * @total_share - @placed * member.share
  weight = @by_name.size * member.share
  surplus * @step < weight * (spread + 1) + @total_share * @step
    and -surplus * @step < weight * (spread + 1 + @step)
}

internal spec fn Matcher.is_balanced(self, spread: Int) -> Bool {
  every name, _ in @by_name {
    every rival, _ in @by_name { @ahead(name, rival) <= @most_ahead(name, rival, spread) }
  }
}

internal proof fn starts_balanced(matcher: Matcher, spread: Int) {
  require matcher.placed == 0, spread >= 0
  claim matcher.is_balanced(spread)
}

internal proof fn stays_balanced(
  before: Matcher,
  after: Matcher,
  scores: Scores,
  outcome: Outcome,
  spread: Int,
) {
  require before.is_balanced(spread), before.has_no_caps(), before.is_open_to_all(scores, spread)
  require before.are_counts_enough(), before.is_all_open()
  require before.is_right(scores, outcome), after.names() == before.names()
  require if outcome is :placed(winner) { after.has_one_more(before, winner.destination) }
  claim outcome is :placed(_), after.has_no_caps(), after.is_all_open(), after.is_balanced(spread)

  prove scores.has(before.names()[0]), before.is_open(before.names()[0])

  if outcome is :placed(winner) {
    prove every name, _ in after.by_name { before.knows(name) }
    prove every name, _ in after.by_name {
      every rival, _ in after.by_name {
        after.ahead(name, rival) <= after.most_ahead(name, rival, spread)
      }
    } by {
      one_more_stays_close(before, after, scores, winner, name, rival, spread)
    }
  }
}

internal proof fn balanced_is_near_target(matcher: Matcher, name: Str, spread: Int) {
  require matcher.is_balanced(spread), matcher.knows(name)
  claim matcher.is_near_target(name, spread)

  a = matcher.by_name[name]
  all = matcher.by_name.values()
  scale = matcher.total_share * matcher.step
  allowance = (spread + 1) * all.size * a.share
  prove every b in all { is_pair_close(a, b, scale, allowance) } by {
    pair_is_close(matcher, name, b.name, spread)
  }

  pairs_add_up(a, all, scale, allowance)
}

spec fn is_pair_close(a: Member, b: Member, scale: Int, allowance: Int) -> Bool {
  ahead = a.placed * b.share - b.placed * a.share
  (ahead - b.share) * scale < allowance * b.share
    and (-ahead - a.share) * scale < allowance * b.share
}

proof fn pair_is_close(matcher: Matcher, name: Str, rival: Str, spread: Int) {
  require matcher.is_balanced(spread), matcher.knows(name), matcher.knows(rival)
  claim is_pair_close(
    matcher.by_name[name],
    matcher.by_name[rival],
    matcher.total_share * matcher.step,
    (spread + 1) * matcher.by_name.size * matcher.by_name[name].share,
  )

  a = matcher.by_name[name]
  b = matcher.by_name[rival]
  scale = matcher.total_share * matcher.step
  limit = (spread + 1) * matcher.by_name.size * a.share * b.share
  below_quotient(matcher.ahead(name, rival) - b.share, scale, limit)
  below_quotient(matcher.ahead(rival, name) - a.share, scale, limit)
}

proof fn pairs_add_up(a: Member, all: [Member], scale: Int, allowance: Int) {
  require every b in all { is_pair_close(a, b, scale, allowance) }

  spec total = all.sum(b => b.share)
  spec surplus = a.placed * total - all.sum(b => b.placed) * a.share
  claim (surplus - total) * scale + all.size <= allowance * total
  claim (-surplus - all.size * a.share) * scale + all.size <= allowance * total

  if all.size > 0 {
    pairs_add_up(a, all[..all.size - 1], scale, allowance)
    prove is_pair_close(a, all[all.size - 1], scale, allowance)
  }
}
