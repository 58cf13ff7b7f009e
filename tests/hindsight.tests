// Compares the total score with the best that was possible, had every item been known in advance.
import graph
import quotamatch { Destination, Matcher, Scores, Step }
import random

const top_score = 100
const item_count = 3_000

// The most that the scores could add up to, if each destination had to end with the count that it
// has here. It's the cheapest flow that takes every item to a destination.
fn best_in_hindsight(items: [Scores], destinations: [Destination]) -> Int {
  nodes =
    Map.of_pairs(List.filled_by(destinations.size, at => (destinations[at].name, items.size + at)))
  source = items.size + destinations.size
  sink = source + 1
  var edges = List<(Int, Int)>(), capacities = List<u32>(), costs = List<u32>()
  for at, scores in items {
    edges.push((source, at))
    capacities.push(1)
    costs.push(0)
    for name, score in scores {
      edges.push((at, nodes[name]))
      capacities.push(1)
      costs.push(u32(top_score - score))
    }
  }

  for destination in destinations {
    edges.push((nodes[destination.name], sink))
    capacities.push(u32(destination.placed))
    costs.push(0)
  }

  network = graph.Network.from_edges(sink + 1, edges) else panic("the network is small")
  flow = network.min_cost_flow(source, sink, capacities, costs, items.size)
  expect flow.total == items.size
  top_score * items.size - Int(flow.cost(costs))
}

test "the best in hindsight can pass over an item's best score" {
  items = [
    Scores.of_pairs([("a", 90), ("b", 80)]),
    Scores.of_pairs([("a", 70), ("b", 10)]),
    Scores.of_pairs([("b", 5)]),
  ]
  expect best_in_hindsight(items, [
    Destination { name: "a", placed: 1 },
    Destination { name: "b", placed: 2 },
  ]) == 80 + 70 + 5
}

// How a destination is set up and scored. It scores from `low` to `low + 60`, and is eligible
// for that fraction of the items.
data Profile { share: Int, low: Int, eligible: F64 = 1.0, cap: Size? = none }

// `lost` is how far the total score fell short of the best in hindsight.
data Run { matcher: Matcher, lost: Int }

fn run(team: [Profile], step: Step, seed: Int) -> Run {
  var rng = random.new(seed), items = List<Scores>(), total = 0
  var matcher = Matcher.new(
    List.filled_by(team.size, at => Destination {
      name: "{at}",
      share: team[at].share,
      cap: team[at].cap,
    }),
    step,
  )
  while items.size < item_count {
    var scores = Scores()
    for at, profile in team {
      if rng.chance(profile.eligible) { scores["{at}"] = profile.low + rng.below(61) }
    }

    :placed(to) = matcher.assign(scores) else continue
    total += scores[to.destination]
    items.push(scores)
  }

  Run { matcher, lost: best_in_hindsight(items, matcher.destinations()) - total }
}

// Each item jolts the handicaps by about a step, which in theory costs less than half a step for
// each item. These runs lose up to 0.4 points with a step of 1, and 0.9 with a step of 4.
fn Run.is_close_to_best(self, step: Step) -> Bool { 0 <= @lost <= item_count * step / 2 }

// A lead of 40 points holds a destination about 40 / step items from its target.
fn Run.is_near_targets(self, step: Step) -> Bool {
  @matcher.standings().all(each => (F64(each.placed) - each.target).abs() <= 48.0 / F64(step))
}

const uneven_team: List<Profile> = [
  Profile { share: 1, low: 40 },
  Profile { share: 3, low: 20 },
  Profile { share: 6, low: 0 },
]

test "uneven shares cost little, though the smallest has the best scores" {
  step = each(1, 4)
  outcome = run(uneven_team, step, seed: each(1..=3))
  expect outcome.is_close_to_best(step) and outcome.is_near_targets(step)
}

test "eight uneven destinations cost little, when each is eligible only half the time" {
  step = each(1, 4)
  team = List.filled_by(8, at => Profile { share: at + 1, low: 35 - 5 * at, eligible: 0.5 })
  outcome = run(team, step, seed: each(1..=3))
  expect outcome.is_close_to_best(step) and outcome.is_near_targets(step)
}

test "a target that's out of reach doesn't spoil the other choices" {
  step = each(1, 4)
  team = [
    Profile { share: 3, low: 40 },
    Profile { share: 3, low: 20 },
    Profile { share: 3, low: 10 },
    Profile { share: 1, low: 30, eligible: 0.05 },
  ]
  outcome = run(team, step, seed: each(1..=3))
  expect outcome.is_close_to_best(step)
  expect outcome.matcher.out_of_reach().any(group => group.destinations == ["3"])
}

fn team_with_cap(cap: Size) -> List<Profile> {
  [Profile { share: 1, low: 40, cap }, Profile { share: 1, low: 20 }, Profile { share: 1, low: 0 }]
}

test "a cap at the target costs little" {
  step = each(1, 4)
  outcome = run(team_with_cap(item_count / 3), step, seed: each(1..=3))
  expect outcome.is_close_to_best(step) and outcome.is_near_targets(step)
}

// The matcher can't know how many items will come, so it doesn't save room for better ones.
test "a cap at half the target fills early, and costs up to two points for each item" {
  outcome = run(team_with_cap(item_count / 6), step: 1, seed: each(1..=3))
  expect outcome.matcher.destinations()[0].placed == item_count / 6
  expect 0 <= outcome.lost <= 2 * item_count
}

test "these comparisons would catch a matcher that only took turns" {
  outcome = run(uneven_team, step: 1_000, seed: 1)
  expect outcome.lost > 8 * item_count
}
