// What the tests that use a whole matcher share. Names are written with spaces between them.
import quotamatch { Destination, Matcher, Scores, Step }

// Destinations with shares of 1 and no caps.
pub fn equal_shares(names: Str) -> List<Destination> {
  names.words().map(name => Destination { name })
}

pub fn team(names: Str, step: Step = 6) -> Matcher { Matcher.new(equal_shares(names), step) }

// An item that scores 0 for each of these names.
pub fn item_for(names: Str) -> Scores { Map.of(names.words().list(), name => ("{name}", 0)) }

// Sends the same item several times, and says where each went.
pub fn send(edit matcher: Matcher, count: Size, scores: Scores) -> Text {
  List
    .filled_by(count, _ => match matcher.assign(scores) {
      :placed(placement) => placement.destination
      :unplaced(reason) => Text(reason.name)
    })
    .join(" ")
}

// a, b and c after 66 items for all of them, where a has a cap of 2.
pub fn after_a_fills_its_cap() -> Matcher {
  var matcher = Matcher.new(
    [Destination { name: "a", cap: 2 }, Destination { name: "b" }, Destination { name: "c" }],
    step: 6,
  )

  _ = send(edit matcher, 66, item_for("a b c"))
  expect counts(matcher) == [2, 32, 32] and handicaps(matcher) == [4, -2, -2]
  matcher
}

// a starts with 2 items, b is paused with a cap of 0, and c is paused with a cap of 1.
pub fn with_two_paused() -> Matcher {
  Matcher.new(
    [
      Destination { name: "a", placed: 2 },
      Destination { name: "b", cap: 0, is_paused: true },
      Destination { name: "c", cap: 1, is_paused: true },
    ],
    step: 6,
  )
}

pub fn counts(matcher: Matcher) -> List<Int> { matcher.standings().map(each => Int(each.placed)) }
pub fn handicaps(matcher: Matcher) -> List<i128> { matcher.standings().map(each => each.handicap) }
pub fn targets(matcher: Matcher) -> List<F64> { matcher.standings().map(each => each.target) }
pub fn report(matcher: Matcher) -> List<Text> { matcher.out_of_reach().map(line => "{line}") }
