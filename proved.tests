// These call each law on real items, to show that its conditions can be met. They also state its
// limit in items, as the README does, where the claim has it multiplied out.

type SmallShare = Int where 1 <= it <= 20
type SmallStep = Int where 1 <= it <= 12
type Points = Int where 0 <= it <= 10
type Repeats = Int where 1 <= it <= 30

const names: List<Text> = ["a", "b", "c"]

fn matcher_of(shares: [SmallShare; 3], step: SmallStep) -> Matcher {
  Matcher.new(List.filled_by(3, at => Destination { name: names[at], share: shares[at] }), step)
}

fn scores_of(points: [Points; 3], shift: Int = 0) -> Scores {
  Map.of_pairs(List.filled_by(3, at => (names[at], points[at] + shift)))
}

// Long runs of one item are what push a destination furthest from its target.
fn stream_of(runs: [([Points; 3], Repeats); 4]) -> List<Scores> {
  runs.flat_map(((points, repeats)) => List.filled(repeats, scores_of(points)))
}

test "a shifted item goes to the same place" (shares: [SmallShare; 3], points: [Points; 3]) {
  expect shift_changes_nothing(matcher_of(shares, 1), scores_of(points), scores_of(points, -7), -7)
}

test "a preview and a rebuilt matcher both agree with the next placement" (
  shares: [SmallShare; 3],
  items: List<[Points; 3]>,
) {
  var matcher = matcher_of(shares, 2)
  for points in items {
    expect rebuilding_changes_nothing(matcher, 2, scores_of(points))
    expect preview_matches_assign(edit matcher, scores_of(points))
  }
}

test "with equal shares, a favorite ends at most lead / step + 1 items ahead" (
  step: SmallStep,
  runs: [([Points; 3], Repeats); 4],
) {
  var matcher = matcher_of([5, 5, 5], step)
  favorite_stays_close(edit matcher, stream_of(runs), "a", "b", lead: 10)
  standings = matcher.standings()
  expect standings[0].placed - standings[1].placed <= 10 / step + 1
}

test "that limit holds while another cap fills, and from when a rival is levelled" (
  step: SmallStep,
  cap: Repeats,
  earlier: [([Points; 3], Repeats); 4],
  runs: [([Points; 3], Repeats); 4],
) {
  var matcher = matcher_of([1, 5, 5], step)
  for scores in stream_of(earlier) { _ = matcher.assign(scores) }
  matcher.set_share("a", 5)
  matcher.level("b", colleague: "a")
  before = matcher.standings()
  matcher.set_cap("c", before[2].placed + cap)
  favorite_stays_close_after_changes(edit matcher, stream_of(runs), "a", "b", lead: 10)
  gains = List.filled_by(2, at => matcher.standings()[at].placed - before[at].placed)
  expect gains[0] - gains[1] <= 10 / step + 1
}

test "a destination comes back from a pause with the standing that it had" (
  shares: [SmallShare; 3],
  earlier: [([Points; 3], Repeats); 4],
  runs: [([Points; 3], Repeats); 4],
) {
  team = List.filled_by(3, at => Destination { name: names[at], share: shares[at] })
  var matcher = counts_give_the_handicaps(team, 3, stream_of(earlier))
  before = matcher.standings()[1]
  a_pause_is_not_owed_for(edit matcher, "b", stream_of(runs))
  expect matcher.standings()[1] == before
}

test "a team that has moved items is saved as just its counts" (
  shares: [SmallShare; 3],
  runs: [([Points; 3], Repeats); 4],
) {
  team = List.filled_by(3, at => Destination { name: names[at], share: shares[at], placed: 7 })
  var matcher = counts_give_the_handicaps(team, 5, stream_of(runs))
  var expected = matcher.destinations()
  expected[0].placed -= 7
  expected[2].placed += 7
  expect counts_are_enough_after_a_move(edit matcher, "a", "c", 7) == expected
}

test "destinations that are always eligible end near their targets" (
  shares: [SmallShare; 3],
  step: SmallStep,
  runs: [([Points; 3], Repeats); 4],
) {
  var matcher = matcher_of(shares, step)
  targets_are_met(edit matcher, stream_of(runs), spread: 10)
  slack = 11.0 / F64(step)
  for at, standing in matcher.standings() {
    weight = F64(3 * shares[at]) / F64(shares.sum(share => Int(share)))
    expect -weight * (slack + 1.0) < F64(standing.placed) - standing.target < weight * slack + 1.0
  }
}

test "the best assignment comes just as close as the report says" {
  items = List.filled_by(10, at => if at < 2 {
    Scores.of_pairs([("a", 0), ("b", 0)])
  } else {
    Scores.of_pairs([("b", 0)])
  })

  choices = List.filled_by(10, at => if at < 2 { names[0] } else { names[1] })
  destinations = [Destination { name: "a" }, Destination { name: "b" }]
  expect no_assignment_beats_the_report(destinations, 1, items, choices) == [
    OutOfReach { problem: :too_few_eligible, destinations: ["a"], target: 5, closest: 2 },
    OutOfReach { problem: :too_many_exclusive, destinations: ["b"], target: 5, closest: 8 },
  ]
}

test "a destination that's never eligible is short of just what its cap has room for" {
  destinations = [Destination { name: "a", cap: 5, placed: 2 }, Destination { name: "b" }]
  items = List.filled(20, Scores.of_pairs([("b", 0)])) + [Scores.of_pairs([("unknown", 0)])]
  expect report_stays_within_caps(destinations, 1, items) == [
    OutOfReach { problem: :too_few_eligible, destinations: ["a"], target: 3, closest: 0 },
    OutOfReach { problem: :too_many_exclusive, destinations: ["b"], target: 17, closest: 20 },
  ]
}
