// The terms that the laws on a favorite are stated in, and the arithmetic behind those laws.
part of quotamatch

// Whether `name` is ahead of `rival` by no more than a lead of `points` pays for. With equal
// shares, that's points ÷ step items. Otherwise each count is first multiplied by average share ÷
// share.
pub spec fn Matcher.is_within_lead(self, name: Str, rival: Str, points: Int) -> Bool {
  a = @by_name.get(name) else return false
  b = @by_name.get(rival) else return false
  (a.placed * b.share - b.placed * a.share) * @total_share * @step
    < (points + 1) * @by_name.size * a.share * b.share
}

// How far `name` is ahead of `rival`, with each one's count weighted by the other's share.
pub spec fn Matcher.ahead(self, name: Str, rival: Str) -> Int {
  a = @by_name.get(name) else return 0
  b = @by_name.get(rival) else return 0
  a.placed * b.share - b.placed * a.share
}

// The furthest ahead that a lead of `points` can put `name`. That's one item past the last position
// that's within that lead.
pub spec fn Matcher.most_ahead(self, name: Str, rival: Str, points: Int) -> Int {
  a = @by_name.get(name) else return 0
  b = @by_name.get(rival) else return 0
  b.share + ((points + 1) * @by_name.size * a.share * b.share - 1).floor_div(@total_share * @step)
}

// How far the destination's handicap is above its rival's, in units of 2^-126.
pub spec fn Matcher.gap(self, name: Str, rival: Str) -> Int {
  @account(name).handicap - @account(rival).handicap
}

// The gap that there was `before`, widened by each item that `name` has had since, and narrowed by
// each that its rival has.
pub spec fn Matcher.gap_since(self, before: Matcher, name: Str, rival: Str) -> Int {
  before.gap(name, rival)
    + (@count(name) - before.count(name)) * before.rise(name)
    - (@count(rival) - before.count(rival)) * before.rise(rival)
}

// Whether the rival could take this item if the favorite could, and for at most `lead` less.
pub spec fn is_rivaled(scores: Scores, favorite: Str, rival: Str, lead: Int) -> Bool {
  score = scores.get(favorite) else return true
  scores.get(rival) is some(rival_score) and score - rival_score <= lead
}

// A destination whose adjusted score is at least a rival's is within its lead of that rival.
internal proof fn higher_is_within_lead(
  matcher: Matcher,
  name: Str,
  score: Int,
  rival: Str,
  rival_score: Int,
) {
  require matcher.are_counts_enough(), matcher.is_open(name), matcher.is_open(rival)
  require matcher.adjusted(name, score) >= matcher.adjusted(rival, rival_score)
  claim matcher.is_within_lead(name, rival, score - rival_score)

  counts_give_handicap(matcher, name)
  counts_give_handicap(matcher, rival)
  a = matcher.by_name[name]
  b = matcher.by_name[rival]
  size = matcher.by_name.size
  x = (a.placed * matcher.total_share - matcher.placed * a.share) * matcher.step
  y = (b.placed * matcher.total_share - matcher.placed * b.share) * matcher.step
  quotients_are_close(x, size * a.share, y, size * b.share, score - rival_score)
}

// A placement leaves a favorite no further ahead than it was, or than its lead can put it.
internal proof fn one_more_stays_close(
  before: Matcher,
  after: Matcher,
  scores: Scores,
  winner: Placement,
  favorite: Str,
  rival: Str,
  lead: Int,
) {
  require before.are_counts_enough()
  require before.knows(favorite), before.knows(rival), is_rivaled(scores, favorite, rival, lead)
  require before.is_right(scores, :placed(winner)), after.has_one_more(before, winner.destination)
  claim after.most_ahead(favorite, rival, lead) == before.most_ahead(favorite, rival, lead)
  claim if after.is_open(rival) {
    after.ahead(favorite, rival)
      <= max(before.ahead(favorite, rival), before.most_ahead(favorite, rival, lead))
  }

  if winner.destination == favorite and after.is_open(rival) {
    a = before.by_name[favorite]
    b = before.by_name[rival]
    higher_is_within_lead(before, favorite, winner.score, rival, scores[rival])
    prove before.is_within_lead(favorite, rival, lead)
    below_quotient(
      before.ahead(favorite, rival),
      before.total_share * before.step,
      (lead + 1) * before.by_name.size * a.share * b.share,
    )
  }
}

// An item moves the gap between two that are open by just the rise of whichever of them won it, and
// the favorite wins only while that gap is within its lead.
internal proof fn gap_moves_by_rise(
  before: Matcher,
  after: Matcher,
  scores: Scores,
  outcome: Outcome,
  favorite: Str,
  rival: Str,
  lead: Int,
) {
  require before.knows(favorite), before.knows(rival), is_rivaled(scores, favorite, rival, lead)
  require before.is_right(scores, outcome), after.follows(before, outcome)
  claim after.rise(favorite) == before.rise(favorite),
    after.rise(rival) == before.rise(rival),
    before.rise(rival) >= 0
  claim if after.is_open(rival) { before.is_open(rival) }
  claim if after.is_open(favorite) { before.is_open(favorite) }
  claim every name in [favorite, rival] {
    after.count(name)
      == before.count(name) + if outcome is :placed(to) and to.destination == name { 1 } else { 0 }
  }

  claim if before.is_open(rival) and before.is_open(favorite) {
    after.gap(favorite, rival) == after.gap_since(before, favorite, rival)
  }

  claim if before.is_open(rival) and outcome is :placed(to) and to.destination == favorite {
    before.is_open(favorite) and before.gap(favorite, rival) < (lead + 1) * (1 << 126)
  }

  // Without these steps, the proof takes a long search.
  prove after.account(favorite) == before.account_after(favorite, outcome)
  prove after.account(rival) == before.account_after(rival, outcome)

  if before.is_open(rival) and before.is_open(favorite) and outcome is :placed(to) {
    prove after.gap(favorite, rival) - before.gap(favorite, rival)
      == before.handicap_change(favorite, to.destination)
        - before.handicap_change(rival, to.destination)
  }
}

// With equal shares, the limit comes to lead ÷ step + 1 items.
pub proof fn equal_shares_limit(matcher: Matcher, favorite: Str, rival: Str, lead: Int) {
  require matcher.knows(favorite), matcher.knows(rival)
  require every _, each in matcher.by_name { each.share == matcher.by_name[rival].share }
  claim (matcher.ahead(favorite, rival) <= matcher.most_ahead(favorite, rival, lead))
    == (matcher.by_name[favorite].placed - matcher.by_name[rival].placed
      <= lead.floor_div(matcher.step) + 1)

  share = matcher.by_name[rival].share
  prove matcher.total_share == matcher.by_name.size * share
  prove matcher.by_name[favorite].share == share
  equal_share_quotients(
    matcher.by_name[favorite].placed - matcher.by_name[rival].placed - 1,
    share,
    matcher.total_share,
    matcher.step,
    lead,
  )
}

proof fn equal_share_quotients(gap: Int, share: Int, total: Int, step: Int, lead: Int) {
  require share > 0, total > 0, step > 0
  claim (gap * share <= ((lead + 1) * total * share - 1).floor_div(total * step))
    == (gap <= lead.floor_div(step))

  below_quotient(gap * share, total * step, (lead + 1) * total * share)
  below_quotient(gap, step, lead + 1)
}

proof fn below_quotient(x: Int, divisor: Int, limit: Int) {
  require divisor > 0
  claim (x <= (limit - 1).floor_div(divisor)) == (x * divisor < limit)
}

proof fn quotients_are_close(x: Int, p: Int, y: Int, q: Int, gap: Int) {
  require p > 0, q > 0, x.floor_div(p) - y.floor_div(q) <= gap
  claim x * q - y * p < (gap + 1) * p * q

  i = x.floor_div(p)
  j = y.floor_div(q)
  prove x < (i + 1) * p and y >= j * q
}
