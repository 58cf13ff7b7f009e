fn send(edit matcher: Matcher, scores: List<(Text, Int)>) -> Text {
  match matcher.assign(Map.of_pairs(scores)) {
    :placed(placement) => placement.destination
    :unplaced(reason) => reason.name
  }
}

test "an item goes to its best eligible destination" {
  var matcher = Matcher.new(["a", "b", "c"].map(name => Destination { name }))
  expect send(edit matcher, [("a", 1), ("b", 9), ("c", 5)]) == "b"
  expect send(edit matcher, [("a", -9), ("c", -5)]) == "c"
  expect send(edit matcher, []) == "none_eligible"
  expect matcher.destinations().map(destination => destination.placed) == [0, 1, 1]
}

test "a tie goes to the first name, however the scores are listed" {
  var matcher = Matcher.new(["b", "a"].map(name => Destination { name }))
  expect send(
    edit matcher,
    if each(true, false) { [("a", 5), ("b", 5)] } else { [("b", 5), ("a", 5)] },
  ) == "a"
}

test "a full destination is passed over, however well it scores" {
  var matcher = Matcher.new([
    Destination { name: "a", cap: 2 },
    Destination { name: "b", cap: 1 },
    Destination { name: "c", cap: 0 },
  ])

  sent = List.filled_by(4, _ => send(edit matcher, [("a", 900), ("b", 1), ("c", 999)]))
  expect sent == ["a", "a", "b", "all_full"]
}

test "an item that names an unknown destination is refused, and changes nothing" {
  var matcher = Matcher.new([Destination { name: "a" }])
  before = matcher
  expect send(edit matcher, [("a", 9), ("z", 1)]) fails UnknownDestination { name: "z" }
  expect matcher == before
}

test "destinations that make no sense are refused" {
  a = Destination { name: "a" }
  expect Matcher.new([]) fails :no_destinations
  expect Matcher.new([a, a]) fails :duplicate_name("a")
  expect Matcher.new([Destination { ..a, cap: 1, placed: 2 }]) fails :over_cap("a")
}
