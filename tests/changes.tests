// Examples of pausing, resuming, joining, levelling, and setting a share or a cap. The step is 6
// and the shares are 1, unless others are given.
import quotamatch {
  ChangeError, Destination, Matcher, Placement, Scores, Standing, max_total_share,
}
import ./helpers { after_a_fills_its_cap, counts, handicaps, item_for, report, send, targets, team }

fn item_scoring(a: Int, b: Int, c: Int) -> Scores {
  Scores.of_pairs([("a", a), ("b", b), ("c", c)])
}

fn with_c_on_holiday() -> Matcher {
  var matcher = team("a b c")
  expect send(edit matcher, 3, item_scoring(10, 0, 0)) == "a a b"
  expect handicaps(matcher) == [6, 0, -6]
  matcher.pause("c")
  _ = send(edit matcher, 100, item_scoring(0, 0, 50))
  matcher
}

test "a paused destination gets nothing, and is owed nothing when it returns" {
  var matcher = with_c_on_holiday()
  expect counts(matcher) == [52, 51, 0] and handicaps(matcher) == [6, 0, -6]
  expect targets(matcher) == [51.0, 51.0, 1.0] and matcher.given_up == 10
  expect send(edit matcher, 1, item_for("c")) == "none_eligible"

  if each(false, true) {
    saved = matcher.standings()
    matcher = Matcher.new(matcher.destinations(), step: 6)
    expect matcher.standings() == saved
  }

  expect matcher.standings().map(each => each.is_paused) == [false, false, true]
  matcher.resume("c")
  expect send(edit matcher, 6, item_for("a b c")) == "c b c a b c"
}

test "a new share counts from when it's set" {
  var matcher = team("a b")
  _ = send(edit matcher, 1_000, item_for("a b"))
  matcher.set_share("a", 3)
  expect counts(matcher) == [500, 500] and handicaps(matcher) == [0, 0]
  expect send(edit matcher, 8, item_for("a b")) == "a b a a a b a a"
  expect targets(matcher) == [506.0, 502.0]
}

fn with_c_left_out() -> Matcher {
  var matcher = team("a b c")
  _ = send(edit matcher, 60, item_for("a b"))
  expect handicaps(matcher) == [60, 60, -120]
  matcher
}

test "a newcomer starts with the middle handicap, and is owed nothing" {
  var matcher = with_c_left_out()
  matcher.join("d")
  expect matcher.standings()[3]
    == Standing { name: "d", placed: 0, target: 0.0, handicap: 60, has_room: true }
  expect send(edit matcher, 6, item_for("a b d")) == "a b d a b d"
  expect handicaps(matcher) == [63, 63, -129, 63]
}

test "a newcomer takes the higher middle of those that are open, or of all if none is" {
  var matcher = with_c_on_holiday()
  is_anyone_open = each(true, false)
  if not is_anyone_open {
    matcher.pause("a")
    matcher.set_cap("b", 51)
  }

  matcher.join("d")
  expect matcher.handicap("d") == if is_anyone_open { 6 } else { 0 }
}

test "a newcomer with no room gets nothing and costs no score, but counts in the average share" {
  var matcher = team("a b")
  matcher.join("n", share: 4, cap: 0)
  expect matcher.assign(Scores.of_pairs([("a", 0), ("b", 0), ("n", 99)]))
    == :placed(Placement { destination: "a", score: 0, given_up: 0 })
  expect handicaps(matcher) == [6, -6, 0] and report(matcher).is_empty()
}

test "a newcomer is refused for a name that's taken, or too large a share" {
  var matcher = with_c_on_holiday()
  before = matcher
  expect matcher.join("c") fails :name_taken("c")
  expect matcher.join("d", share: max_total_share - 2) fails :shares_too_large
  expect matcher == before
  expect matcher.join("d", share: max_total_share - 3) succeeds
}

test "levelling writes off a shortfall, and changes nothing else" {
  var matcher = with_c_left_out()
  before = report(matcher)
  matcher.level("c", colleague: "a")
  expect handicaps(matcher) == [60, 60, 60] and counts(matcher) == [30, 30, 0]
  expect targets(matcher) == [20.0, 20.0, 20.0] and report(matcher) == before
  expect send(edit matcher, 6, item_for("a b c")) == "a b c a b c"
}

test "whoever is levelled takes the fraction too, even from a colleague who's paused" {
  var matcher = team("a b c", step: 1)
  _ = send(edit matcher, 1, item_for("a"))
  matcher.pause("a")
  matcher.level("b", colleague: "a")
  expect handicaps(matcher) == [0, 0, -1]
  _ = send(edit matcher, 1, item_for("b"))
  expect handicaps(matcher) == [0, 1, -1]
}

test "removing a cap that has long been full doesn't flood its destination" {
  var matcher = after_a_fills_its_cap()
  before = matcher
  expect matcher.set_cap("a", 1) fails :cap_below_count("a")
  expect matcher == before

  matcher.set_cap("a", none)
  expect send(edit matcher, 6, item_for("a b c")) == "b c a b c a"
}

test "a cap can be set to the count, and the report then holds its destination to that" {
  var matcher = team("a b")
  _ = send(edit matcher, 2, item_for("a b"))
  _ = send(edit matcher, 8, item_for("b"))
  expect report(matcher)[0] == "a should get 5 items, but can get at most 2"
  matcher.set_cap("a", 1)
  expect report(matcher).is_empty() and send(edit matcher, 1, item_for("a")) == "all_full"
}

test "a share and a cap that are set during a pause count from the return" {
  var matcher = team("a b")
  _ = send(edit matcher, 4, item_for("a b"))
  matcher.pause("b")
  matcher.set_share("b", 3)
  matcher.set_cap("b", 5)
  expect send(edit matcher, 2, item_for("a b")) == "a a" and handicaps(matcher) == [0, 0]

  matcher.resume("b")
  expect send(edit matcher, 6, item_for("a b")) == "a b b b a a"
  expect counts(matcher) == [7, 5] and targets(matcher) == [5.5, 6.5]
  expect not matcher.standings()[1].has_room and report(matcher).is_empty()
}

test "a share can be raised until the total, with those who are paused, is at the limit" {
  var matcher = team("a b")
  matcher.pause("b")
  matcher.set_share("a", max_total_share - 1)
  before = matcher
  expect matcher.set_share("a", max_total_share) fails :shares_too_large
  expect matcher.set_share("b", 2) fails :shares_too_large
  expect matcher == before
}

test "the report divides each item among those who were on duty for it" {
  var matcher = team("a b c")
  _ = send(edit matcher, 30, item_for("a b c"))
  matcher.pause("c")
  _ = send(edit matcher, 100, item_for("a b c"))
  expect report(matcher).is_empty()

  matcher.resume("c")
  _ = send(edit matcher, 90, item_for("a b"))
  expect report(matcher) == [
    "c should get 40 items, but can get at most 30",
    "a + b should get 180 items, but 190 can go nowhere else",
  ]
}

test "the report gives a newcomer no more room than the items since it joined" {
  var matcher = Matcher.new([Destination { name: "a", cap: 10 }], step: 6)
  _ = send(edit matcher, 100, item_for("a"))
  matcher.join("b")
  _ = send(edit matcher, 20, item_for("a b"))
  expect counts(matcher) == [10, 20] and report(matcher).is_empty()

  _ = send(edit matcher, 10, item_for("a"))
  expect report(matcher) == ["b should get 30 items, but can get at most 20"]
}

test "what a cap can't take is shared by parts, even with someone who was paused by then" {
  var matcher = team("a b c")
  matcher.set_cap("a", 10)
  _ = send(edit matcher, 10, item_for("c"))
  _ = send(edit matcher, 20, item_for("a b"))
  matcher.pause("c")
  expect report(matcher).is_empty()

  _ = send(edit matcher, 100, item_for("a b c"))
  expect report(matcher)[0] == "c should get 17 items, but can get at most 10"

  // However much more the cap can't take, c's target stops at the 30 that it was on duty for.
  matcher.set_share("a", 100)
  _ = send(edit matcher, 1_000, item_for("a b c"))
  expect report(matcher)[0] == "c should get 30 items, but can get at most 10"
}

test "a pause after every item loses no fractions" {
  var matcher =
    Matcher.new([Destination { name: "a", share: 3 }, Destination { name: "b" }], step: 1)
  var steady = copy matcher
  for _ in 0..400 {
    expect send(edit matcher, 1, item_for("a b")) == send(edit steady, 1, item_for("a b"))
    matcher.pause("a")
    matcher.resume("a")
  }

  expect (counts(matcher)[0] - 300).abs() <= 1 and matcher == steady
}

test "a paused destination's target doesn't move even in its last bit" {
  var matcher = team("a b c")
  _ = send(edit matcher, 5, item_for("a b c"))
  expect targets(matcher)[1] == 5.0 / 3.0
  matcher.pause("b")
  _ = send(edit matcher, 4, item_for("a b c"))
  expect targets(matcher)[1] == 5.0 / 3.0
}

test "saved destinations keep what they carry, beside one that has just a count" {
  saved = with_c_on_holiday().destinations()
  matcher = Matcher.new(saved + [Destination { name: "d", placed: 17 }], step: each(6, 12))
  expect handicaps(matcher)[..3] == [6, 0, -6] and targets(matcher) == [51.0, 51.0, 1.0, 30.0]
  expect Matcher.new(matcher.destinations(), step: 6).handicap("d") == matcher.handicap("d")
  expect Matcher.new(saved + [Destination { name: "d", placed: 17 }], step: 6).handicap("d") == -78
}

test "changes move no handicap, even with the most extreme shares, counts and step" {
  var matcher = Matcher.new(
    [
      Destination { name: "a", placed: 1 << 55 },
      Destination { name: "b", share: max_total_share - 2 },
    ],
    step: 0xffff_ffff,
  )

  _ = send(edit matcher, 3, item_for("a"))
  before = handicaps(matcher)
  matcher.pause("b")
  matcher.set_share("b", 1)
  matcher.set_share("a", max_total_share - 2)
  matcher.join("c")
  matcher.resume("b")
  expect handicaps(matcher) == before + [before[0]]
  expect report(matcher) == [
    "b should get 2 items, but can get at most 0",
    "a should get 1 item, but 3 can go nowhere else",
  ]
}

test "everyone can be paused at once" {
  var matcher = team("a b")
  _ = send(edit matcher, 1, item_for("a b"))
  for name in ["a", "b"] { matcher.pause(name) }
  before = matcher
  expect send(edit matcher, 1, item_for("a b")) == "none_eligible" and matcher == before
  expect handicaps(matcher) == [3, -3] and report(matcher).is_empty()
  expect Matcher.new(matcher.destinations(), step: 6).standings() == matcher.standings()
}

test "an item is unplaced as all full if those who are on duty are" {
  var matcher = Matcher.new(
    [Destination { name: "a", cap: 0 }, Destination { name: "b", is_paused: true }],
    step: 6,
  )

  expect send(edit matcher, 1, item_for("a b")) == "all_full"
}

test "a change to an unknown name is refused, and changes nothing" {
  var matcher = with_c_on_holiday()
  before = matcher
  expect matcher.pause("z") fails :unknown_name("z")
  expect matcher.resume("z") fails :unknown_name("z")
  expect matcher.set_share("z", 2) fails :unknown_name("z")
  expect matcher.set_cap("z", none) fails :unknown_name("z")
  expect matcher.level("z", colleague: "a") fails :unknown_name("z")
  expect matcher.level("a", colleague: "z") fails :unknown_name("z")
  expect matcher == before
}

test "setting what's already so changes nothing" {
  var matcher = with_c_on_holiday()
  before = matcher
  matcher.pause("c")
  matcher.resume("a")
  matcher.set_share("b", 1)
  matcher.set_cap("b", none)
  matcher.level("a", colleague: "a")
  expect matcher == before
}

test "a refused change says what's wrong" {
  expect "{ChangeError.unknown_name("z")}" == "no destination is named z"
  expect "{ChangeError.name_taken("a")}" == "a destination is already named a"
  expect "{ChangeError.cap_below_count("a")}" == "a already has more items than that cap"
  expect "{ChangeError.shares_too_large}" == "the shares would add up to more than 4294967295"
}
