// Laws about several calls. This file is only here for its proofs, and users can't import it.
import ./division { Division, Quota, divide }
import ./fine { Fine }
import ./quotamatch {
  Destination, Matcher, OutOfReach, Step, is_valid_setup, Outcome, Scores, higher_is_within_lead,
  is_rivaled, one_more_stays_close, starts_balanced, stays_balanced, balanced_is_near_target,
  counts_give_handicap, counts_stay_enough, gap_moves_by_rise, move_keeps_counts_enough,
  saved_alike, saved_setup_is_valid,
}

// Adding the same whole number to all of an item's scores changes neither where it goes nor the
// score given up. The two items may list their destinations in different orders.
pub fn shift_changes_nothing(
  matcher: Matcher,
  scores: Scores,
  shifted: Scores,
  shift: i128,
) -> Bool {
  proved require matcher.knows_all(scores)
  proved require every name, score in scores {
    shifted.get(name) is some(new) and new == score + shift
  }

  proved require every name, _ in shifted { scores.has(name) }
  claim succeeds and result

  var one = matcher, other = matcher
  match (one.assign(scores), other.assign(shifted)) {
    (:placed(a), :placed(b)) => {
      // Each winner is at least as good as the other, and the top scores differ by the shift too.
      // Without these steps, the proof takes a long search.
      prove matcher.prefers(a.destination, a.score, b.destination, b.score - shift)
      prove matcher.prefers(b.destination, b.score, a.destination, a.score + shift)
      prove a.score + a.given_up + shift <= b.score + b.given_up
      prove a.score + a.given_up + shift >= b.score + b.given_up
      a.destination == b.destination and a.given_up == b.given_up
    }
    (:unplaced(a), :unplaced(b)) => a == b
    else => false
  }
}

// `preview` returns just what `assign` would.
pub fn preview_matches_assign(edit matcher: Matcher, scores: Scores) -> Bool {
  proved require matcher.knows_all(scores)
  claim succeeds and result

  previewed = matcher.preview(scores)
  matcher.assign(scores) == previewed
}

// A matcher can be rebuilt from its destinations, and then makes the same choice for the next item.
pub fn rebuilding_changes_nothing(matcher: Matcher, step: Step, scores: Scores) -> Bool {
  proved require matcher.has_step(step), matcher.placed <= 1 << 55, matcher.knows_all(scores)
  claim succeeds and result

  saved = matcher.destinations()
  proof saved_setup_is_valid(matcher, saved)
  rebuilt = Matcher.new(saved, step)
  prove rebuilt.is_like(matcher) by { saved_alike(rebuilt, matcher, saved) }
  rebuilt.destinations() == matcher.destinations()
    and rebuilt.preview(scores) == matcher.preview(scores)
}

// Until the first change or full destination, each handicap is exactly step × surplus × average
// share ÷ its share, rounded down, and the counts are all that's saved.
pub fn counts_give_the_handicaps(
  destinations: [Destination],
  step: Step,
  items: [Scores],
) -> Matcher {
  proved require is_valid_setup(destinations), every each in destinations { each.carried is none }
  claim succeeds
    and if result.is_all_open() {
      result.are_counts_enough() and every name in result.names() {
        result.adjusted(name, 0) == -result.surplus_handicap(name)
      }
    }

  var matcher = Matcher.new(destinations, step)
  for scores in items {
    invariant if matcher.is_all_open() { matcher.are_counts_enough() }

    spec before = matcher
    outcome = matcher.assign(scores) catch _ { continue }
    proof counts_stay_enough(before, matcher, outcome)
  }

  prove if matcher.is_all_open() {
    every name in matcher.names() { matcher.adjusted(name, 0) == -matcher.surplus_handicap(name) }
  } by {
    prove every name in matcher.names() {
      matcher.adjusted(name, 0) == -matcher.surplus_handicap(name)
    } by {
      counts_give_handicap(matcher, name)
    }
  }

  matcher
}

// If the counts were all that had to be saved, they still are after a move. So each handicap is
// then exactly the one that its new surplus gives.
pub fn counts_are_enough_after_a_move(
  edit matcher: Matcher,
  giver: Str,
  receiver: Str,
  count: Size,
) -> List<Destination> {
  proved require matcher.are_counts_enough(), matcher.can_move(giver, receiver, count)
  claim succeeds and every each in result { each.carried is none }
  claim every name in matcher.names() {
    matcher.adjusted(name, 0) == -matcher.surplus_handicap(name)
  } by {
    counts_give_handicap(matcher, name)
  }

  spec before = matcher
  matcher.move(giver, receiver, count)
  prove if count > 0 and giver != receiver { matcher.are_counts_enough() } by {
    move_keeps_counts_enough(before, matcher, giver, receiver, count)
  }

  matcher.destinations()
}

// A paused destination gets nothing, and is owed nothing for that time. Whatever items arrive, it
// comes back with the count, the handicap, the target and the part in the report that it left with.
pub fn a_pause_is_not_owed_for(edit matcher: Matcher, name: Str, items: [Scores]) {
  proved require matcher.knows(name)
  claim succeeds and matcher.is_on_duty(name)
  claim matcher.count(name) == (old matcher).count(name)
    and matcher.account(name) == (old matcher).account(name)

  matcher.pause(name)
  for scores in items {
    invariant matcher.knows(name), not matcher.is_on_duty(name)
    invariant matcher.count(name) == (old matcher).count(name),
      matcher.account(name) == (old matcher).account(name)

    spec before = matcher
    outcome = matcher.assign(scores) catch _ { continue }

    // Without this step, the proof takes a long search.
    prove before.account_after(name, outcome) == before.account(name) by {
      unfold before.account_after(name, outcome)
    }
  }

  matcher.resume(name)
}

// A favorite isn't swamped. It never gets an item that a rival could have taken, once it's further
// ahead of that rival than its lead in score pays for.
pub fn favorite_is_not_swamped(edit matcher: Matcher, scores: Scores, rival: Str) -> Outcome {
  claim if succeeds and result is :placed(winner) and scores.get(rival) is some(rival_score) {
    if (old matcher).is_open(rival) {
      (old matcher).gap(winner.destination, rival) < (winner.score - rival_score + 1) * (1 << 126)
        and if (old matcher).are_counts_enough() {
          (old matcher).is_within_lead(winner.destination, rival, winner.score - rival_score)
        }
    }
  }

  spec before = matcher
  outcome = matcher.assign(scores)
  if outcome is :placed(winner) and scores.get(rival) is some(rival_score) {
    prove if before.is_open(rival) and before.are_counts_enough() {
      before.is_within_lead(winner.destination, rival, winner.score - rival_score)
    } by {
      higher_is_within_lead(before, winner.destination, winner.score, rival, rival_score)
    }
  }

  outcome
}

// The same holds over a stream of any length, after any changes, with other destinations, caps that
// fill, unplaced items and refused ones mixed in. If the rival is eligible whenever the favorite
// is, scores at most `lead` less, and is still open at the end, then the favorite ends at most one
// item past what that lead pays for, or else no further ahead than it began.
pub fn favorite_stays_close_after_changes(
  edit matcher: Matcher,
  items: [Scores],
  favorite: Str,
  rival: Str,
  lead: i128,
) {
  proved require matcher.knows(favorite), matcher.knows(rival)
  proved require every scores in items { is_rivaled(scores, favorite, rival, lead) }
  spec limit = max(
    (old matcher).gap(favorite, rival),
    (lead + 1) * (1 << 126) - 1 + (old matcher).rise(favorite),
  )
  claim if matcher.is_open(rival) { matcher.gap_since(old matcher, favorite, rival) <= limit }

  for scores in items {
    invariant matcher.knows(favorite), matcher.knows(rival)
    invariant matcher.rise(favorite) == (old matcher).rise(favorite),
      matcher.rise(rival) == (old matcher).rise(rival)

    // One that's full stays full, so one that's open now was open for every earlier item.
    invariant if matcher.is_open(rival) { matcher.gap_since(old matcher, favorite, rival) <= limit }
    invariant if matcher.is_open(rival) and matcher.is_open(favorite) {
      matcher.gap_since(old matcher, favorite, rival) == matcher.gap(favorite, rival)
    }

    spec before = matcher
    outcome = matcher.assign(scores) catch _ { continue }
    proof gap_moves_by_rise(before, matcher, scores, outcome, favorite, rival, lead)
    prove matcher.gap_since(old matcher, favorite, rival)
        - before.gap_since(old matcher, favorite, rival)
      == matcher.gap_since(before, favorite, rival) - before.gap(favorite, rival)
  }
}

// Until the first change or full destination, that limit can be given in counts alone.
pub fn favorite_stays_close(
  edit matcher: Matcher,
  items: [Scores],
  favorite: Str,
  rival: Str,
  lead: i128,
) {
  proved require matcher.knows(favorite), matcher.knows(rival)
  proved require matcher.are_counts_enough()
  proved require every scores in items { is_rivaled(scores, favorite, rival, lead) }
  spec limit =
    max((old matcher).ahead(favorite, rival), (old matcher).most_ahead(favorite, rival, lead))
  claim if matcher.is_all_open() { matcher.ahead(favorite, rival) <= limit }

  for scores in items {
    invariant matcher.knows(favorite), matcher.knows(rival)
    invariant matcher.most_ahead(favorite, rival, lead) <= limit

    invariant if matcher.is_all_open() {
      matcher.are_counts_enough() and matcher.ahead(favorite, rival) <= limit
    }

    spec before = matcher
    outcome = matcher.assign(scores) catch _ { continue }
    proof counts_stay_enough(before, matcher, outcome)
    if outcome is :placed(winner) {
      prove if matcher.is_all_open() { matcher.ahead(favorite, rival) <= limit } by {
        one_more_stays_close(before, matcher, scores, winner, favorite, rival, lead)
      }
    }
  }
}

// The destinations get their shares. If none has a cap, each item is eligible for all of them, and
// no two of an item's scores are more than `spread` apart, then every item is placed, and every
// destination ends near its target. How near doesn't depend on the number of items, or their order.
pub fn targets_are_met(edit matcher: Matcher, items: [Scores], spread: i128) {
  proved require matcher.placed == 0, matcher.has_no_caps(), spread >= 0
  proved require matcher.are_counts_enough(), matcher.is_all_open()
  proved require every scores in items { matcher.is_open_to_all(scores, spread) }
  claim succeeds and matcher.placed == items.size
  claim every name in (old matcher).names() { matcher.is_near_target(name, spread) }

  proof starts_balanced(matcher, spread)
  for at, scores in items {
    invariant matcher.placed == at, matcher.names() == (old matcher).names()

    // Each item keeps the matcher balanced, and that's what puts it near its targets at the end.
    invariant matcher.has_no_caps(), matcher.is_balanced(spread)
    invariant matcher.are_counts_enough(), matcher.is_all_open()

    spec before = matcher
    prove before.is_open_to_all(scores, spread)
    outcome = matcher.assign(scores)
    proof stays_balanced(before, matcher, scores, outcome, spread)
    proof counts_stay_enough(before, matcher, outcome)
  }

  prove every name in matcher.names() { matcher.is_near_target(name, spread) } by {
    balanced_is_near_target(matcher, name, spread)
  }
}

// A target is reported as out of reach only if no assignment could have met it. `choices` is any
// assignment at all, which names an eligible destination for each item.
pub fn no_assignment_beats_the_report(
  destinations: [Destination],
  step: Step,
  items: [Scores],
  choices: [Text],
) -> List<OutOfReach> {
  proved require is_valid_setup(destinations), choices.size == items.size
  proved require every each in destinations { not each.is_paused }
  proved require every scores in items {
    every name, _ in scores { destinations.any(each => each.name == name) }
  }

  proved require every at, scores in items { scores.has(choices[at]) }
  claim succeeds and every found in result {
    misses(
      choices,
      found,
      plain_quotas(destinations, items.size),
      divide(items.size, plain_quotas(destinations, items.size)),
    )
  }

  var matcher = Matcher.new(destinations, step)
  for at, scores in items {
    invariant matcher.started_with(destinations), matcher.items_seen() == at
    invariant every group: List<Text> {
      matcher.items_only_for(group)
        <= choices[..at].count(name => group.has(name))
        <= matcher.items_eligible_for(group)
    }

    _ = matcher.assign(scores)

    // Without this step, the proof takes a long search.
    prove every name, _ in scores { matcher.is_on_duty(name) }
  }

  quotas = matcher.quotas()
  plain = plain_quotas(destinations, items.size)
  prove every at in 0..plain.size { quotas[at] == plain[at] }
  prove quotas == plain
  matcher.out_of_reach()
}

// The shares, and the room that the caps leave for `total` items.
fn plain_quotas(destinations: [Destination], total: Size) -> List<Quota> {
  destinations.map(each => Quota {
    name: each.name,
    weight: Fine { whole: each.share },
    room: if each.cap is some(cap) { min(cap - each.placed, total) } else { total },
  })
}

// Whether this assignment misses the group's target, and comes no closer than the report says.
pub spec fn misses(
  choices: [Text],
  found: OutOfReach,
  quotas: [Quota],
  division: Division,
) -> Bool {
  given = choices.count(name => found.destinations.has(name))
  match found.problem {
    :too_few_eligible => given <= found.closest < found.target
      and found.target == quotas.sum(each => if found.destinations.has(each.name) {
        division.low(each)
      } else {
        0
      })
    :too_many_exclusive => given >= found.closest > found.target
      and found.target == quotas.sum(each => if found.destinations.has(each.name) {
        division.high(each)
      } else {
        0
      })
  }
}

// The report never says that anyone should get more than their cap has room for, whatever items
// have arrived.
pub fn report_stays_within_caps(
  destinations: [Destination],
  step: Step,
  items: [Scores],
) -> List<OutOfReach> {
  proved require is_valid_setup(destinations)
  claim succeeds and every found in result { is_within_caps(found, destinations) }

  var matcher = Matcher.new(destinations, step)
  for scores in items {
    invariant matcher.started_with(destinations)

    _ = matcher.assign(scores) catch _ { continue }
  }

  quotas = matcher.quotas()
  report = matcher.out_of_reach()
  prove every found in report { is_within_caps(found, destinations) } by {
    room_is_within_caps(found.destinations, quotas, destinations)
  }

  report
}

proof fn room_is_within_caps(group: [Text], quotas: [Quota], destinations: [Destination]) {
  require quotas.size == destinations.size,
    every at, each in destinations {
      quotas[at].name == each.name
        and if each.cap is some(cap) { quotas[at].room <= cap - each.placed }
    }

  claim (any each in destinations { group.has(each.name) and each.cap is none })
    or quotas.sum(each => if group.has(each.name) { each.room } else { 0 })
      <= destinations.sum(each => if group.has(each.name) and each.cap is some(cap) {
        cap - each.placed
      } else {
        0
      })

  if quotas.size > 0 {
    room_is_within_caps(group, quotas[..quotas.size - 1], destinations[..quotas.size - 1])
  }
}

// Whether the group's caps, less the counts that it started with, leave room for its target.
pub spec fn is_within_caps(found: OutOfReach, destinations: [Destination]) -> Bool {
  (any each in destinations { found.destinations.has(each.name) and each.cap is none })
    or found.target
      <= destinations.sum(each => if found.destinations.has(each.name) and each.cap is some(cap) {
        cap - each.placed
      } else {
        0
      })
}
