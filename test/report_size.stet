// Holds the report on what's out of reach to limits on time and memory, where the sets of eligible
// destinations are large and overlap.
import quotamatch { Destination, Matcher, OutOfReach, Scores }
import random
import tasks { Limits, StopReport }

// These are the owner's limits, for teams of up to 4,000.
const owner_limits = Limits { cpu: :total(5s), memory: 2_000_000_000 }

fn team_of(size: Size) -> List<Destination> {
  List.filled_by(size, at => Destination { name: "d{at}" })
}

fn item_for(eligible: [Destination]) -> Scores { Map.of(eligible, each => (each.name, 0)) }

// The report, or none if it went over a limit.
fn report_within(limits: Limits, title: Str, matcher: Matcher) -> List<OutOfReach>? {
  start = Clock.monotonic()
  lines = tasks.isolated(limits, () => matcher.out_of_reach()) catch StopReport(stop) {
    Console.print("{title}: stopped, {stop}")
    return none
  }

  Console.print("{title}: {lines.size} lines in {Clock.monotonic() - start}")
  lines
}

// A large group is written as its first and last names, and its size.
fn brief(line: OutOfReach) -> Text {
  names = line.destinations
  if names.size <= 2 { return "{line}" }
  "{OutOfReach { ..line, destinations: ["{names[0]} to {names[names.size - 1]} ({names.size})"] }}"
}

fn has_report(title: Str, matcher: Matcher, expected: [Str]) -> Bool {
  lines = (report_within(owner_limits, title, matcher) else return false).map(brief)
  for line in lines { Console.print("  {line}") }
  lines.join("\n") == expected.join("\n")
}

fn passes_one_item_for_each_tier() -> Bool {
  team = team_of(4_000)
  var matcher = Matcher.new(team, step: 1)
  for size in 1..=team.size { _ = matcher.assign(item_for(team[..size])) }
  if not has_report("4,000 tiers", matcher, []) { return false }
  for _ in 0..2 { _ = matcher.assign(item_for(team[..1])) }
  has_report("and two more items", matcher, ["d0 should get 2 items, but 3 can go nowhere else"])
}

// `absence` is the chance that a destination is left out of an item of its tier.
fn passes_random_tiers(size: Size, items: Size, absence: F64, expected: [Str]) -> Bool {
  team = team_of(size)
  var matcher = Matcher.new(team, step: 1), rng = random.new(1)
  for _ in 0..items {
    tier = team[..rng.below(size) + 1]
    _ = matcher.assign(item_for(tier.filter(_ => absence == 0.0 or not rng.chance(absence))))
  }

  has_report("{items} items in {size} tiers", matcher, expected)
}

fn passes_peer_review(size: Size, items: Size) -> Bool {
  team = team_of(size)
  var matcher = Matcher.new(team, step: 1), rng = random.new(1), scores = item_for(team)
  for _ in 0..items {
    author = team[rng.below(size)].name
    scores.swap_remove(author)
    _ = matcher.assign(scores)
    scores[author] = 0
  }

  has_report("{items} items by {size} authors", matcher, [])
}

fn main() -> u8 {
  results = [
    passes_one_item_for_each_tier(),
    passes_random_tiers(2_000, 20_000, absence: 0.0, [
      "d605 to d1999 (1395) should get 13,950 items, but can get at most 13,833",
      "d0 to d604 (605) should get 6,050 items, but 6,167 can go nowhere else",
      "d0 should get 10 items, but 11 can go nowhere else",
    ]),
    passes_random_tiers(1_000, 50_000, absence: 0.1, [
      "d999 should get 49 items, but can get at most 41",
      "d0 to d793 (794) should get 39,700 items, but 39,882 can go nowhere else",
    ]),
    passes_peer_review(2_000, 50_000),
    passes_peer_review(3_000, 30_000),
  ]

  if results.has(false) { 1 } else { 0 }
}
