import random
import ./tests/helpers {
  after_a_fills_its_cap, counts, handicaps, item_for, send, team, with_two_paused,
}

test "an item goes to its best eligible destination" {
  var matcher = team("a b c", step: 1)
  expect send(edit matcher, 1, Scores.of_pairs([("a", 1), ("b", 9), ("c", 5)])) == "b"
  expect send(edit matcher, 1, Scores.of_pairs([("a", -9), ("c", -5)])) == "c"
  expect send(edit matcher, 1, item_for("")) == "none_eligible"
  expect counts(matcher) == [0, 1, 1]
}

test "a tie goes to the first name, however the scores are listed" {
  var matcher = team("b a", step: 1)
  expect send(edit matcher, 1, item_for(each("a b", "b a"))) == "a"
}

test "names sort by their bytes, so capitals come first and accents last" {
  var matcher = team("é z a B")
  expect send(edit matcher, 4, item_for("é z a B")) == "B a z é"
}

test "a full destination is passed over, however well it scores" {
  var matcher = Matcher.new(
    [
      Destination { name: "a", cap: 2 },
      Destination { name: "b", cap: 1 },
      Destination { name: "c", cap: 0 },
    ],
    step: 1,
  )

  item = Scores.of_pairs([("a", 900), ("b", 1), ("c", 999)])
  expect send(edit matcher, 4, item) == "a a b all_full"
}

test "an item that names an unknown destination is refused, and changes nothing" {
  var matcher = team("a", step: 1)
  before = matcher
  expect send(edit matcher, 1, item_for("a z")) fails UnknownDestination { name: "z" }
  expect matcher == before
}

test "destinations that make no sense are refused" {
  a = Destination { name: "a" }
  expect Matcher.new([], step: 1) fails :no_destinations
  expect Matcher.new([a, a], step: 1) fails :duplicate_name("a")
  expect Matcher.new([Destination { ..a, cap: 1, placed: 2 }], step: 1) fails :over_cap("a")

  largest = Destination { name: "b", share: max_total_share }
  expect Matcher.new([a, largest], step: 1) fails :shares_too_large
  expect Matcher.new([Destination { ..a, placed: 1 << 56 }], step: 1) fails :counts_too_large
}

test "the shares can add up to 2^32 - 1, and no more" {
  most = (1 << 32) - 1
  expect Matcher.new([Destination { name: "a", share: most }], step: 1) succeeds

  a = Destination { name: "a", share: each(1, 1 << 31, most - 1) }
  expect Matcher.new([a, Destination { name: "b", share: most - a.share }], step: 1) succeeds
  expect Matcher.new(
    [a, Destination { name: "b", share: most - a.share + 1 }],
    step: 1,
  ) fails :shares_too_large
}

test "the starting counts can add up to 2^55, and no more" {
  most = 1 << 55
  a = Destination { name: "a", placed: each(0, 1, 1 << 54, most) }
  var matcher = Matcher.new([a, Destination { name: "b", placed: most - a.placed }], step: 1)
  expect Matcher.new(
    [a, Destination { name: "b", placed: most - a.placed + 1 }],
    step: 1,
  ) fails :counts_too_large

  // The limit is only on where a matcher starts.
  expect send(edit matcher, 1, item_for("b")) == "b" and matcher.placed == most + 1
}

test "a destination can start at its cap, and no higher" {
  cap: Size = each(0, 1, 1_000)
  var matcher = Matcher.new([Destination { name: "a", cap, placed: cap }], step: 1)
  expect send(edit matcher, 1, item_for("a")) == "all_full"
  expect Matcher.new([Destination { name: "a", cap, placed: cap + 1 }], step: 1) fails :over_cap(
    "a"
  )
}

test "a share or a step can be from 1 to 2^32 - 1" {
  for number in [1, (1 << 32) - 1] {
    expect Share.of(number) == number and Step.of(number) == number
  }

  for number in [-1, 0, 1 << 32] { expect Share.of(number) is none and Step.of(number) is none }
}

test "names that differ only in case are two destinations" {
  var matcher = team("Ana ana", step: 1)
  expect send(edit matcher, 1, item_for("ana")) == "ana" and counts(matcher) == [0, 1]
  expect send(edit matcher, 1, item_for("ANA")) fails UnknownDestination { name: "ANA" }
}

test "a refusal says what's wrong" {
  expect "{SetupError.no_destinations}" == "there has to be at least one destination"
  expect "{SetupError.duplicate_name("a")}" == "two destinations are named a"
  expect "{SetupError.over_cap("a")}" == "a already has more items than its cap"
  expect "{SetupError.shares_too_large}" == "the shares add up to more than 4294967295"
  expect "{SetupError.counts_too_large}"
    == "the destinations already have more than 36028797018963968 items"
  expect "{UnknownDestination { name: "z" }}" == "no destination is named z"
}

test "a favorite wins until its handicap outweighs its lead" {
  var matcher = team("a b", step: 10)
  sent = send(edit matcher, 6, Scores.of_pairs([("a", 80), ("b", 60)]))

  // The third item is a tie at 70, which goes to the higher score.
  expect sent == "a a a b a b"
  expect matcher.handicap("a") == 10 and matcher.handicap("b") == -10
  expect matcher.handicap("z") is none
}

test "a favorite gets exactly as far ahead as the proved limit, and no further" {
  lead = each(0, 1, 29, 30, 31)
  step = each(1, 7, 30)
  var matcher = team("a b c", step), furthest = 0
  for at in 0..200 {
    _ = send(edit matcher, 1, Scores.of_pairs([("a", lead), ("b", 0)]))
    if at % 3 == 0 { _ = send(edit matcher, 1, item_for("c")) }
    furthest = max(furthest, counts(matcher)[0] - counts(matcher)[1])
  }

  expect furthest == lead / step + 1
}

test "the destinations get their shares, though the smallest is the favorite" {
  var rng = random.new(1)
  var matcher = Matcher.new(
    [
      Destination { name: "a", share: 10 },
      Destination { name: "b", share: 30 },
      Destination { name: "c", share: 60 },
    ],
    step: 1,
  )

  for _ in 0..20_000 {
    item = Scores.of_pairs([("a", 40 + rng.below(60)), ("b", rng.below(80)), ("c", rng.below(60))])
    _ = matcher.assign(item)
  }

  for at, target in [2_000, 6_000, 12_000] { expect (counts(matcher)[at] - target).abs() <= 50 }
}

test "what a full destination can't take is spread in proportion to the other shares" {
  var matcher = Matcher.new(
    [
      Destination { name: "a", share: 10 },
      Destination { name: "b", share: 40 },
      Destination { name: "c", share: 50, cap: 0 },
    ],
    step: 1,
  )

  _ = send(edit matcher, 1000, item_for("a b c"))
  expect counts(matcher) == [200, 800, 0]
}

test "a full destination's handicap stands still, and the others share the fall" {
  matcher = after_a_fills_its_cap()
  expect handicaps(matcher) == [4, -2, -2]
  expect Matcher.new(matcher.destinations(), step: 6).standings() == matcher.standings()
}

test "the most extreme scores, shares and counts are exact" {
  var matcher = Matcher.new(
    [
      Destination { name: "a", share: 1, placed: 1 << 55 },
      Destination { name: "b", share: max_total_share - 1 },
    ],
    step: 0xffff_ffff,
  )

  expect matcher.handicap("a") == i128(1 << 55) * 0xffff_ffff * 0x7fff_ffff
  item = Scores.of_pairs([("a", Int.max_value()), ("b", Int.min_value())])
  expect send(edit matcher, 1, item) == "b"
  expect matcher.given_up == i128(Int.max_value()) - Int.min_value()
}

test "the score given up is measured from the best destination with room" {
  var matcher = Matcher.new(
    [Destination { name: "a" }, Destination { name: "b" }, Destination { name: "full", cap: 0 }],
    step: 50,
  )

  scores = Map<Text, Int>.of_pairs([("a", 80), ("b", 60), ("full", 99)])
  to_a = Outcome.placed(Placement { destination: "a", score: 80, given_up: 0 })
  to_b = Outcome.placed(Placement { destination: "b", score: 60, given_up: 20 })
  expect List.filled_by(4, _ => matcher.assign(scores)) == [to_a, to_b, to_a, to_b]
  expect matcher.given_up == 40
}

// Returns the most that the scores could add up to, if a had to get exactly `count` of the items.
fn best_in_hindsight(items: [(Int, Int)], count: Size) -> Int {
  gains = items.map(((a, b)) => a - b).sorted()
  items.sum(((_, b)) => b) + gains.last_items(count).sum()
}

test "balancing costs little more than it would with every item known in advance" {
  var rng = random.new(each(1..=5)), matcher = team("a b", step: 1), total = 0
  items = List.filled_by(10_000, _ => (30 + rng.below(70), rng.below(70)))
  for (a, b) in items {
    total += if send(edit matcher, 1, Scores.of_pairs([("a", a), ("b", b)])) == "a" { a } else { b }
  }

  expect total + matcher.given_up == items.sum(((a, b)) => max(a, b))
  expect (counts(matcher)[0] - 5_000).abs() <= 30

  // That's a third of a point for each item. Taking turns would lose about twelve.
  expect best_in_hindsight(items, 5_000) - total <= items.size / 3
}

type Points = Int where -20 <= it <= 20
type SmallShare = Int where 1 <= it <= 5
type SmallCount = Int where 0 <= it <= 5

const three_names: List<Text> = ["c", "a", "b"]

fn three_destinations(settings: [(SmallShare, SmallCount?); 3]) -> List<Destination> {
  List.filled_by(3, at => {
    (share, cap) = settings[at]
    Destination { name: three_names[at], share, cap: cap.map(items => Size(items)) }
  })
}

fn scores_of(item: [Points?; 3], shift: Int = 0) -> Scores {
  var scores = Scores()
  for at, points in item {
    if points is some(score) { scores[three_names[at]] = score + shift }
  }

  scores
}

test "shifting each item's scores, even to the ends of Int, changes nothing that's learned" (
  settings: [(SmallShare, SmallCount?); 3],
  items: List<[Points?; 3]>,
) {
  var plain = Matcher.new(three_destinations(settings), step: 3), shifted = copy plain
  shifts = [Int.max_value() - 20, -7, Int.min_value() + 20]
  for at, item in items {
    _ = plain.assign(scores_of(item))
    _ = shifted.assign(scores_of(item, shifts[at % 3]))
    expect shifted == plain
  }
}

test "the standings set each destination beside its target" {
  matcher = Matcher.new(
    [Destination { name: "b", share: 3, placed: 4 }, Destination { name: "a", cap: 6, placed: 6 }],
    step: 10,
  )

  // The surplus of 3.5 items is scaled by the average share, which is 2, over each one's own.
  expect matcher.standings() == [
    Standing { name: "b", placed: 4, target: 7.5, handicap: -24, has_room: true },
    Standing { name: "a", placed: 6, target: 2.5, handicap: 70, has_room: false },
  ]
}

test "having room is only about the cap, in the saved destinations and in the standings" {
  matcher = with_two_paused()
  expect matcher.destinations().map(each => each.has_room()) == [true, false, true]
  expect matcher.standings().map(each => each.has_room) == [true, false, true]
}

test "a matcher that's rebuilt from its destinations carries on as if it had never stopped" (
  settings: [(SmallShare, SmallCount?); 3],
  items: List<[Points?; 3]>,
) {
  var matcher = Matcher.new(three_destinations(settings), step: 3), rebuilt = copy matcher
  for item in items {
    rebuilt = Matcher.new(rebuilt.destinations(), step: 3)
    expect rebuilt.assign(scores_of(item)) == matcher.assign(scores_of(item))
    expect rebuilt.standings() == matcher.standings()
  }
}

test "a destination that was away is favored until it has caught up" {
  var matcher = team("a b", step: 1)
  _ = send(edit matcher, 100, item_for("a"))
  expect send(edit matcher, 100, item_for("a b")).words().all(winner => winner == "b")
  _ = send(edit matcher, 100, item_for("a b"))
  expect counts(matcher) == [150, 150]
}

test "twenty uneven destinations get their shares, when each is eligible only half the time" {
  var rng = random.new(each(1..=3))
  var matcher =
    Matcher.new(List.filled_by(20, at => Destination { name: "{at}", share: at + 1 }), step: 1)
  for _ in 0..20_000 {
    var scores = Scores()
    for at in 0..20 {
      // The smaller the share, the better the scores.
      if rng.chance(0.5) { scores["{at}"] = rng.below(60) + 40 - 2 * at }
    }

    _ = matcher.assign(scores)
  }

  expect matcher.out_of_reach().is_empty()
  for standing in matcher.standings() {
    expect (F64(standing.placed) - standing.target).abs() <= 0.05 * standing.target
  }
}

// The starting count at which a destination is neither ahead of the others nor behind them. This is
// for testing how `Matcher.new` reads counts. The way to add someone to a team is `join`.
fn even_count(others: [Destination], share: Share) -> Size {
  share * others.sum(each => each.placed) / others.sum(each => each.share)
}

test "a destination whose starting count is even doesn't take items that it's the worst for" {
  others = [Destination { name: "a", placed: 10_000 }, Destination { name: "b", placed: 10_000 }]
  even = Destination { name: "even", placed: even_count(others, 1) }
  var matcher = Matcher.new(others + [even], step: 1)
  _ = send(edit matcher, 200, Scores.of_pairs([("a", 100), ("b", 100), ("even", 0)]))
  expect counts(matcher)[2] - even.placed == 0
}

type Rounds = Int where 0 <= it <= 1_000_000

test "a destination whose starting count is even gets just its share of the next items" (
  shares: [SmallShare; 4],
  rounds: Rounds,
  full_count: SmallCount,
) {
  others = List.filled_by(2, at => Destination {
    name: three_names[at],
    share: shares[at],
    placed: shares[at] * rounds,
  })

  full = Destination { name: "full", share: shares[2], cap: full_count, placed: full_count }
  even = Destination { name: "even", share: shares[3], placed: even_count(others, shares[3]) }
  var matcher = Matcher.new(others + [full, even], step: 100)
  scores = Map.of(matcher.destinations(), each => (each.name, 0))
  for _ in 0..10 * (shares[0] + shares[1] + shares[3]) { _ = matcher.assign(scores) }
  expect counts(matcher)[3] - even.placed == 10 * shares[3]
}

test "a large share that's never used makes the step larger for the others" (
  items: List<(Points, Points)>,
) {
  // The idle destination raises the average share from 1 to 10.
  pair = [Destination { name: "a" }, Destination { name: "b" }]
  var crowded = Matcher.new(pair + [Destination { name: "idle", share: 28, cap: 0 }], step: 1)
  var alone = Matcher.new(pair, step: 10)
  for (a, b) in items {
    item = Scores.of_pairs([("a", a), ("b", b)])
    expect send(edit crowded, 1, item) == send(edit alone, 1, item)
  }
}

type LargeShare = Int where 1 <= it <= 1 << 30
type LargeCount = Int where 0 <= it <= 1 << 53

test "until a destination is full, the counts give the standings and are all that's saved" (
  starts: [(LargeShare, LargeCount); 3],
  step: Step,
  items: List<[Points?; 3]>,
) {
  var expected = List.filled_by(3, at => Destination {
    name: three_names[at],
    share: starts[at].0,
    placed: starts[at].1,
  })

  var matcher = Matcher.new(expected, step)
  total_share = expected.sum(each => Int(each.share))
  for item in items {
    if matcher.assign(scores_of(item)) is :placed(to) {
      for edit each in expected {
        if each.name == to.destination { each.placed += 1 }
      }
    }

    expect matcher.destinations() == expected
    for at, standing in matcher.standings() {
      share = expected[at].share
      surplus = i128(standing.placed) * total_share - i128(matcher.placed) * share
      expect standing.handicap == (surplus * step).floor_div(3 * share)
      expect standing.target == F64(matcher.placed) * F64(share) / F64(total_share)
    }
  }
}
