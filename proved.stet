// Laws about several calls. This file is only here for its proofs, and users can't import it.
import ./division { Division, Quota, divide }
import ./quotamatch {
  Destination, Matcher, OutOfReach, Step, is_valid_setup, Outcome, Scores, higher_is_within_lead,
  is_rivaled, one_more_stays_close, starts_balanced, stays_balanced, balanced_is_near_target,
}

// Adding the same whole number to all of an item's scores changes neither where it goes nor the
// score given up. The two items may list their destinations in different orders.
pub fn shift_changes_nothing(
  matcher: Matcher,
  scores: Scores,
  shifted: Scores,
  shift: i128,
) -> Bool {
  proved require matcher.knows_all(scores)
  proved require every name, score in scores {
    shifted.get(name) is some(new) and new == score + shift
  }

  proved require every name, _ in shifted { scores.has(name) }
  claim succeeds and result

  var one = matcher, other = matcher
  match (one.assign(scores), other.assign(shifted)) {
    (:placed(a), :placed(b)) => {
      // Each winner is at least as good as the other, and the top scores differ by the shift too.
      // Without these steps, the proof takes a long search.
      prove matcher.prefers(a.destination, a.score, b.destination, b.score - shift)
      prove matcher.prefers(b.destination, b.score, a.destination, a.score + shift)
      prove a.score + a.given_up + shift <= b.score + b.given_up
      prove a.score + a.given_up + shift >= b.score + b.given_up
      a.destination == b.destination and a.given_up == b.given_up
    }
    (:unplaced(a), :unplaced(b)) => a == b
    else => false
  }
}

// `preview` returns just what `assign` would.
pub fn preview_matches_assign(edit matcher: Matcher, scores: Scores) -> Bool {
  proved require matcher.knows_all(scores)
  claim succeeds and result

  previewed = matcher.preview(scores)
  matcher.assign(scores) == previewed
}

// A matcher can be rebuilt from its destinations, and then makes the same choice for the next item.
pub fn rebuilding_changes_nothing(matcher: Matcher, step: Step, scores: Scores) -> Bool {
  proved require matcher.has_step(step), matcher.placed <= 1 << 55, matcher.knows_all(scores)
  claim succeeds and result

  rebuilt = Matcher.new(matcher.destinations(), step)
  rebuilt.destinations() == matcher.destinations()
    and rebuilt.preview(scores) == matcher.preview(scores)
}

// A favorite isn't swamped. It never gets an item that a rival could have taken, once it's further
// ahead of that rival than its lead in score pays for.
pub fn favorite_is_not_swamped(edit matcher: Matcher, scores: Scores, rival: Str) -> Outcome {
  claim if succeeds and result is :placed(winner) and scores.get(rival) is some(rival_score) {
    if (old matcher).is_open(rival) {
      (old matcher).is_within_lead(winner.destination, rival, winner.score - rival_score)
    }
  }

  spec before = matcher
  outcome = matcher.assign(scores)
  if outcome is :placed(winner) and scores.get(rival) is some(rival_score) {
    prove if before.is_open(rival) {
      before.is_within_lead(winner.destination, rival, winner.score - rival_score)
    } by {
      higher_is_within_lead(before, winner.destination, winner.score, rival, rival_score)
    }
  }

  outcome
}

// The same holds over a stream of any length, with other destinations, unplaced items and refused
// ones mixed in. If the rival is eligible whenever the favorite is, scores at most `lead` less, and
// still has room at the end, then the favorite ends at most one item past what that lead pays for,
// or else no further ahead than it began.
pub fn favorite_stays_close(
  edit matcher: Matcher,
  items: [Scores],
  favorite: Str,
  rival: Str,
  lead: i128,
) {
  proved require matcher.knows(favorite), matcher.knows(rival)
  proved require every scores in items { is_rivaled(scores, favorite, rival, lead) }
  spec limit =
    max((old matcher).ahead(favorite, rival), (old matcher).most_ahead(favorite, rival, lead))
  claim if matcher.is_open(rival) { matcher.ahead(favorite, rival) <= limit }

  for scores in items {
    invariant matcher.knows(favorite), matcher.knows(rival)
    invariant matcher.most_ahead(favorite, rival, lead) <= limit

    // A rival that's full stays full, so one that has room now had room for every earlier item.
    invariant if matcher.is_open(rival) { matcher.ahead(favorite, rival) <= limit }

    spec before = matcher
    outcome = matcher.assign(scores) catch _ { continue }
    if outcome is :placed(winner) {
      proof one_more_stays_close(before, matcher, scores, winner, favorite, rival, lead)
    }
  }
}

// The destinations get their shares. If none has a cap, each item is eligible for all of them, and
// no two of an item's scores are more than `spread` apart, then every item is placed, and every
// destination ends near its target. How near doesn't depend on the number of items, or their order.
pub fn targets_are_met(edit matcher: Matcher, items: [Scores], spread: i128) {
  proved require matcher.placed == 0, matcher.has_no_caps(), spread >= 0
  proved require every scores in items { matcher.is_open_to_all(scores, spread) }
  claim succeeds and matcher.placed == items.size
  claim every name in (old matcher).names() { matcher.is_near_target(name, spread) }

  proof starts_balanced(matcher, spread)
  for at, scores in items {
    invariant matcher.placed == at, matcher.names() == (old matcher).names()

    // Each item keeps the matcher balanced, and that's what puts it near its targets at the end.
    invariant matcher.has_no_caps(), matcher.is_balanced(spread)

    spec before = matcher
    prove before.is_open_to_all(scores, spread)
    outcome = matcher.assign(scores)
    proof stays_balanced(before, matcher, scores, outcome, spread)
  }

  prove every name in matcher.names() { matcher.is_near_target(name, spread) } by {
    balanced_is_near_target(matcher, name, spread)
  }
}

// A target is reported as out of reach only if no assignment could have met it. `choices` is any
// assignment at all, which names an eligible destination for each item.
pub fn no_assignment_beats_the_report(
  destinations: [Destination],
  step: Step,
  items: [Scores],
  choices: [Text],
) -> List<OutOfReach> {
  proved require is_valid_setup(destinations), choices.size == items.size
  proved require every scores in items {
    every name, _ in scores { destinations.any(each => each.name == name) }
  }

  proved require every at, scores in items { scores.has(choices[at]) }
  claim succeeds and every found in result {
    misses(
      choices,
      found,
      plain_quotas(destinations, items.size),
      divide(items.size, plain_quotas(destinations, items.size)),
    )
  }

  var matcher = Matcher.new(destinations, step)
  for at, scores in items {
    invariant matcher.started_with(destinations), matcher.items_seen() == at
    invariant every group: List<Text> {
      matcher.items_only_for(group)
        <= choices[..at].count(name => group.has(name))
        <= matcher.items_eligible_for(group)
    }

    _ = matcher.assign(scores)
  }

  matcher.out_of_reach()
}

// The shares, and the room that the caps leave for `total` items.
pub fn plain_quotas(destinations: [Destination], total: Size) -> List<Quota> {
  destinations.map(each => Quota {
    name: each.name,
    weight: each.share,
    room: if each.cap is some(cap) { min(cap - each.placed, total) } else { total },
  })
}

// Whether this assignment misses the group's target, and comes no closer than the report says.
pub spec fn misses(
  choices: [Text],
  found: OutOfReach,
  quotas: [Quota],
  division: Division,
) -> Bool {
  given = choices.count(name => found.destinations.has(name))
  match found.problem {
    :too_few_eligible => given <= found.closest < found.target
      and found.target == quotas.sum(each => if found.destinations.has(each.name) {
        division.low(each)
      } else {
        0
      })
    :too_many_exclusive => given >= found.closest > found.target
      and found.target == quotas.sum(each => if found.destinations.has(each.name) {
        division.high(each)
      } else {
        0
      })
  }
}

// The report never says that anyone should get more than their cap has room for, whatever items
// have arrived.
pub fn report_stays_within_caps(
  destinations: [Destination],
  step: Step,
  items: [Scores],
) -> List<OutOfReach> {
  proved require is_valid_setup(destinations)
  claim succeeds and every found in result { is_within_caps(found, destinations) }

  var matcher = Matcher.new(destinations, step)
  for scores in items {
    _ = matcher.assign(scores) catch _ { continue }
  }

  matcher.out_of_reach()
}

// Whether the group's caps, less the counts that it started with, leave room for its target.
pub spec fn is_within_caps(found: OutOfReach, destinations: [Destination]) -> Bool {
  (any each in destinations { found.destinations.has(each.name) and each.cap is none })
    or found.target
      <= destinations.sum(each => if found.destinations.has(each.name) and each.cap is some(cap) {
        cap - each.placed
      } else {
        0
      })
}
