// Laws about several calls. This file is only here for its proofs, and users can't import it.
import ./quotamatch { Matcher, Outcome, Scores, higher_is_within_lead }

// Adding the same whole number to all of an item's scores changes neither where it goes nor the
// score given up. The two items may list their destinations in different orders.
pub fn shift_changes_nothing(
  matcher: Matcher,
  scores: Scores,
  shifted: Scores,
  shift: i128,
) -> Bool {
  proved require matcher.knows_all(scores)
  proved require every name, score in scores {
    shifted.get(name) is some(new) and new == score + shift
  }

  proved require every name, _ in shifted { scores.has(name) }
  claim succeeds and result

  var one = matcher, other = matcher
  match (one.assign(scores), other.assign(shifted)) {
    (:placed(a), :placed(b)) => a.destination == b.destination and a.given_up == b.given_up
    (:unplaced(a), :unplaced(b)) => a == b
    else => false
  }
}

// A favorite isn't swamped. It never gets an item that a rival could have taken, once it's further
// ahead of that rival than its lead in score pays for.
pub fn favorite_is_not_swamped(edit matcher: Matcher, scores: Scores, rival: Str) -> Outcome {
  claim if succeeds and result is :placed(winner) and scores.get(rival) is some(rival_score) {
    if (old matcher).has_room_at(rival) {
      (old matcher).is_within_lead(winner.destination, rival, winner.score - rival_score)
    }
  }

  spec before = matcher
  outcome = matcher.assign(scores)
  if outcome is :placed(winner) and scores.get(rival) is some(rival_score) {
    prove if before.has_room_at(rival) {
      before.is_within_lead(winner.destination, rival, winner.score - rival_score)
    } by {
      higher_is_within_lead(before, winner.destination, winner.score, rival, rival_score)
    }
  }

  outcome
}
