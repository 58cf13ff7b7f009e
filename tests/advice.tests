// What README.md says of levelling, leavers and the report's limits, with and without its advice.
import quotamatch { Destination, Matcher, Scores, Share }
import ./helpers { counts, handicaps, item_for, report, send, team }

// Checks who gets the next items for a, b and `name`, if it's levelled with a and if it isn't.
fn check_levelling(take matcher: Matcher, name: Str) {
  item = item_for("a b {name}")
  var levelled = copy matcher
  levelled.level(name, colleague: "a")
  expect send(edit levelled, 6, item) == "a b {name} a b {name}"
  expect send(edit matcher, 50, item).words().all(winner => winner == name)
}

test "a returner is flooded unless they're levelled, though the team has no regions" {
  var matcher = team("a b c d")
  _ = send(edit matcher, 30, item_for("a b c"))
  matcher.pause("c")
  _ = send(edit matcher, 300, item_for("a b c"))
  matcher.resume("c")
  check_levelling(matcher, "c")
}

test "so is a newcomer" {
  var matcher = team("a b x y z")
  _ = send(edit matcher, 100, item_for("a b"))
  matcher.join("n")
  check_levelling(matcher, "n")
}

test "so is someone whose cap is lifted" {
  var matcher = team("a b c d")
  matcher.set_cap("c", 10)
  _ = send(edit matcher, 330, item_for("a b c"))
  matcher.set_cap("c", none)
  check_levelling(matcher, "c")
}

fn team_of_fifties(names: [Text]) -> Matcher {
  Matcher.new(names.map(name => Destination { name, share: 50 }), step: 1)
}

test "small idle shares weaken the balancing" {
  (idle_share, split) = each((50, [515, 485]), (1, [638, 362]))
  leavers = List.filled_by(20, at => "leaver {at}")
  var matcher = team_of_fifties(["a", "b"] + leavers)
  for name in leavers {
    matcher.pause(name)
    matcher.set_share(name, idle_share)
  }

  _ = send(edit matcher, 1_000, Scores.of_pairs([("a", 30), ("b", 0)]))
  expect counts(matcher)[..2] == split
}

test "a leaver's items are priced at the share that they have when they're moved" {
  (share, expected) = each((50, [i128(100), 0, -100]), (1, [67, 0, -3_367]))
  var matcher = team_of_fifties(["a", "b", "c"])
  _ = send(edit matcher, 300, item_for("a b c"))
  expect counts(matcher) == [100, 100, 100]
  matcher.pause("c")
  matcher.set_share("c", share)
  matcher.move("c", "a", count: 100)
  expect handicaps(matcher) == expected
}

test "moving items back restores the standings, but not always the report" {
  var matcher = Matcher.new(
    [
      Destination { name: "a", cap: 10, placed: 10 },
      Destination { name: "b", cap: 20 },
      Destination { name: "c" },
    ],
    step: 6,
  )

  for name in ["b", "c"] { _ = send(edit matcher, 10, item_for(name)) }
  before = matcher
  matcher.move("a", "b", count: 8)
  matcher.move("b", "a", count: 8)
  expect matcher.standings() == before.standings()
  expect report(before).is_empty()
  expect report(matcher).has("a should get 6 items, but can get at most 0")
}

test "an unplaced item that's sent again counts twice in the report, unless it was only previewed" {
  is_previewed = each(false, true)
  var matcher = team("a b")
  matcher.set_cap("a", 5)
  for name in ["a", "b"] {
    for _ in 0..10 {
      if is_previewed and matcher.preview(item_for(name)) is :unplaced(_) { continue }
      _ = matcher.assign(item_for(name))
    }
  }

  matcher.set_cap("a", none)
  _ = send(edit matcher, 5, item_for("a"))
  expect counts(matcher) == [10, 10] and report(matcher).is_empty() == is_previewed
}

// d and e have shares of 1 and caps of 50. a and b leave early, and every item is for everyone.
fn report_after_leavers(uncapped_share: Share) -> List<Text> {
  var matcher = team("a b c d e")
  for name in ["a", "b", "c"] { matcher.set_share(name, uncapped_share) }
  for name in ["d", "e"] { matcher.set_cap(name, 50) }
  _ = send(edit matcher, 100, item_for("a b c d e"))
  for name in ["a", "b"] { matcher.pause(name) }
  _ = send(edit matcher, 10_000, item_for("a b c d e"))
  report(matcher)
}

test "a cap's overflow can make a shift seem short, unless the capped shares match the caps" {
  expect report_after_leavers(1)[0] == "a + b should get 116 items, but can get at most 100"
  expect report_after_leavers(200).is_empty()
}
