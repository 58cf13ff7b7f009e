// What the tests of changes and of moves share.
import quotamatch { Destination, Matcher, Scores }

pub fn team(names: Str) -> Matcher {
  Matcher.new(names.words().map(name => Destination { name }), step: 6)
}

// An item that scores 0 for each of these names.
pub fn item_for(names: Str) -> Scores { Map.of(names.words().list(), name => ("{name}", 0)) }

// Sends the same item several times, and says where each went.
pub fn send(edit matcher: Matcher, count: Size, scores: Scores) -> Text {
  List
    .filled_by(count, _ => match matcher.assign(scores) {
      :placed(placement) => placement.destination
      :unplaced(reason) => Text(reason.name)
    })
    .join(" ")
}

pub fn counts(matcher: Matcher) -> List<Int> { matcher.standings().map(each => Int(each.placed)) }
pub fn handicaps(matcher: Matcher) -> List<i128> { matcher.standings().map(each => each.handicap) }
pub fn targets(matcher: Matcher) -> List<F64> { matcher.standings().map(each => each.target) }
pub fn report(matcher: Matcher) -> List<Text> { matcher.out_of_reach().map(line => "{line}") }
