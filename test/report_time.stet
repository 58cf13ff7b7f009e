// Times the report on what's out of reach, on a million items. Each time is set against the time
// for sets that are scattered at random, as the benchmark's are, so any machine can run this.
import quotamatch { Destination, Matcher, Scores }
import random

const item_count = 1_000_000
const destination_count = 1_000
const eligible_count = 7
const most_times_slower = 4

// `pick` draws an eligible destination for an item that arrives at the given position.
fn time_report(pick: fn(edit random.Rng, Int) -> Int) -> Duration {
  // The last share is 5% larger than the first.
  destinations = List.filled_by(destination_count, at => Destination {
    name: "queue {at}",
    share: 20 * destination_count + at,
  })

  var matcher = Matcher.new(destinations, step: 1), rng = random.new(1)
  for _ in 0..item_count {
    position = rng.below(destination_count)
    var scores = Scores()
    while scores.size < eligible_count { scores[destinations[pick(edit rng, position)].name] = 0 }
    _ = matcher.assign(scores)
  }

  start = Clock.monotonic()
  groups = matcher.out_of_reach()
  took = Clock.monotonic() - start
  Console.print("Found {groups.size} groups in {took}")
  took
}

fn main() -> u8 {
  scattered = time_report((edit rng, _) => rng.below(destination_count))
  by_territory = time_report((edit rng, position) => {
    rng.between(max(position - 7, 0), min(position + 7, destination_count - 1))
  })

  if by_territory <= scattered * most_times_slower { 0 } else { 1 }
}
