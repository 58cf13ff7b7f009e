// Examples of handing placed items to a colleague. The step is 6 and the shares are 1, unless
// others are given.
import quotamatch { Destination, Matcher, MoveError, Scores, max_total_share }
import ./helpers {
  after_a_fills_its_cap, counts, handicaps, item_for, report, send, targets, team, with_two_paused,
}

fn after_items(names: Str, count: Size) -> Matcher {
  var matcher = team(names)
  _ = send(edit matcher, count, item_for(names))
  matcher
}

test "a move shifts two counts and handicaps, and later items make up for it" {
  var matcher = after_items("a b c", 30)
  matcher.move("a", "b", 2)
  expect counts(matcher) == [8, 12, 10] and handicaps(matcher) == [-12, 12, 0]
  expect targets(matcher) == [10.0, 10.0, 10.0] and matcher.placed == 30
  expect send(edit matcher, 6, item_for("a b c")) == "a a a c a c"
}

test "after a move, the counts are still all that's saved" {
  var matcher =
    Matcher.new([Destination { name: "a", share: 3 }, Destination { name: "b" }], step: 6)
  _ = send(edit matcher, 40, item_for("a b"))
  expect counts(matcher) == [30, 10]
  matcher.move("a", "b", 3)
  expect handicaps(matcher) == [-12, 36]
  expect matcher.destinations()
    == [Destination { name: "a", share: 3, placed: 27 }, Destination { name: "b", placed: 13 }]
  expect handicaps(Matcher.new(matcher.destinations(), step: 6)) == [-12, 36]
}

test "a move leaves the score given up and the report's items alone" {
  var matcher = team("a b")
  _ = send(edit matcher, 3, Scores.of_pairs([("a", 10), ("b", 0)]))
  _ = send(edit matcher, 7, item_for("a"))
  lines: List<Text> = [
    "b should get 5 items, but can get at most 3",
    "a should get 5 items, but 7 can go nowhere else",
  ]

  expect counts(matcher) == [9, 1] and matcher.given_up == 10 and report(matcher) == lines
  matcher.move("a", "b", 4)
  expect counts(matcher) == [5, 5] and handicaps(matcher) == [0, 0]
  expect matcher.given_up == 10 and report(matcher) == lines
}

test "a move that's refused, of none or to the giver changes nothing" {
  var matcher = after_items("a b", 10)
  before = matcher
  expect matcher.move("a", "z", 1) fails :unknown_name("z")
  expect matcher.move("z", "a", 1) fails :unknown_name("z")
  expect matcher.move("z", "z", 0) fails :unknown_name("z")
  expect matcher.move("a", "b", 6) fails :too_few_items("a")
  expect matcher.move("a", "a", 6) fails :too_few_items("a")
  matcher.move("a", "b", 0)
  matcher.move("a", "a", 5)
  expect matcher == before

  matcher.move("a", "b", 5)
  expect counts(matcher) == [0, 10] and handicaps(matcher) == [-30, 30]
}

test "a move with several faults is refused for the first" {
  var matcher = with_two_paused()
  expect matcher.move("y", "z", 3) fails :unknown_name("y")
  expect matcher.move("a", "z", 3) fails :unknown_name("z")
  expect matcher.move("a", "b", 3) fails :too_few_items("a")
  expect matcher.move("a", "b", 2) fails :receiver_paused("b")
  matcher.resume("b")
  expect matcher.move("a", "b", 2) fails :over_cap("b")
}

test "a full giver has room again" {
  var matcher = after_a_fills_its_cap()
  matcher.move("a", "b")
  expect counts(matcher) == [1, 33, 32] and handicaps(matcher) == [-2, 4, -2]
  expect send(edit matcher, 4, item_for("a b c")) == "a c b c"
}

test "someone who has left can give, and their handicap falls" {
  var matcher = after_items("a b c", 30)
  matcher.pause("c")
  matcher.move("c", "a", 4)
  expect counts(matcher) == [14, 10, 6] and handicaps(matcher) == [24, 0, -24]
  expect send(edit matcher, 6, item_for("a b c")) == "b b b b a b"
}

test "items beyond this matcher's pass between the starting counts, which set the report's room" {
  var matcher = Matcher.new(
    [Destination { name: "a", cap: 12, placed: 10 }, Destination { name: "b" }],
    step: 6,
  )
  _ = send(edit matcher, 2, item_for("a"))
  matcher.move("a", "b", 8)
  expect counts(matcher) == [4, 8]
  matcher.set_cap("a", 7)
  _ = send(edit matcher, 10, item_for("a"))
  expect counts(matcher) == [7, 8]
  expect report(matcher) == [
    "b should get 9 items, but can get at most 0",
    "a should get 3 items, but 12 can go nowhere else",
  ]

  // Six of b's eight are now its starting count, so this cap leaves it room for two.
  matcher.set_cap("b", 8)
  expect report(matcher) == ["b should get 2 items, but can get at most 0"]
}

test "after a rebuild, giving items away makes room in the report" {
  var matcher = after_items("a b", 8)
  matcher.set_cap("a", 5)
  matcher = Matcher.new(matcher.destinations(), step: 6)
  _ = send(edit matcher, 10, item_for("b"))
  expect report(matcher) == [
    "a should get 1 item, but can get at most 0",
    "b should get 9 items, but 10 can go nowhere else",
  ]

  matcher.move("a", "b", 3)
  expect report(matcher) == [
    "a should get 4 items, but can get at most 0",
    "b should get 6 items, but 10 can go nowhere else",
  ]
}

test "a team ends level, though one of eight hands a fifth of their leads to another" {
  var matcher = team("a b c d e f g h"), leads_for_a = 0
  for _ in 0..8_000 {
    if send(edit matcher, 1, item_for("a b c d e f g h")) != "a" { continue }
    leads_for_a += 1
    if leads_for_a % 5 == 0 { matcher.move("a", "b") }
  }

  expect counts(matcher).all(count => (count - 1_000).abs() <= 1)
}

test "a move can fill its receiver's cap, but is refused whole if it would pass it" {
  var matcher = after_items("a b", 10)
  matcher.set_cap("b", 7)
  before = matcher
  expect matcher.move("a", "b", 3) fails :over_cap("b")
  expect matcher == before

  matcher.move("a", "b", 2)
  matcher.move("a", "b", 0)
  matcher.move("b", "b", 7)
  expect send(edit matcher, 3, item_for("a b")) == "a a a"
  expect counts(matcher) == [6, 7] and handicaps(matcher) == [-12, 12]
}

test "a paused destination gets nothing by a move" {
  var matcher = after_items("a b", 10)
  matcher.pause("b")
  before = matcher
  expect matcher.move("a", "b") fails :receiver_paused("b")
  matcher.move("a", "b", 0)
  matcher.move("b", "b", 5)
  expect matcher == before
}

test "a giver's handicap isn't a point low when its thirds add up to a whole" {
  var matcher = after_items("a b", 10)
  matcher.set_share("a", 9)
  matcher.move("a", "b", 3)
  expect handicaps(matcher) == [-10, 90]
}

test "the counts are still enough when each item is worth a fraction" {
  var matcher = Matcher.new(
    [Destination { name: "a", share: 9, placed: 9 }, Destination { name: "b", placed: 1 }],
    step: 6,
  )

  matcher.move("a", "b", 3)
  expect handicaps(matcher) == [-10, 90]
  expect matcher.destinations().all(each => each.carried is none)
}

test "the most items can be moved and moved back, with the most extreme shares and step" {
  var matcher = Matcher.new(
    [
      Destination { name: "a", placed: 1 << 55 },
      Destination { name: "b", share: max_total_share - 1 },
    ],
    step: 0xffff_ffff,
  )

  before = matcher
  matcher.move("a", "b", 1 << 55)
  expect matcher.destinations().map(each => each.placed) == [0, 1 << 55]
  expect matcher.handicap("a") == -(i128(0xffff_ffff) << 54)
  matcher.move("b", "a", 1 << 55)
  expect matcher == before
}

test "a refused move says what's wrong" {
  expect "{MoveError.unknown_name("z")}" == "no destination is named z"
  expect "{MoveError.too_few_items("a")}" == "a doesn't have that many items"
  expect "{MoveError.receiver_paused("b")}" == "b is paused, and can't be given items"
  expect "{MoveError.over_cap("b")}" == "b would have more items than its cap"
}
