// Times a million items over a thousand destinations. Each item has its own random set of eligible
// destinations, so the sets never repeat. The scripts in test/ time other layouts.
import quotamatch { Destination, Matcher, Scores }
import random

const item_count = 1_000_000
const destination_count = 1_000
const eligible_count = 10

fn main() {
  destinations =
    List.filled_by(destination_count, at => Destination { name: "queue {at}", share: 1 + at % 30 })
  var matcher = Matcher.new(destinations, step: 1), rng = random.new(1)
  start = Clock.monotonic()
  for _ in 0..item_count {
    var scores = Scores()
    while scores.size < eligible_count {
      scores[destinations[rng.below(destination_count)].name] = rng.below(100)
    }

    _ = matcher.assign(scores)
  }

  assigned = Clock.monotonic()
  Console.print("Placed {matcher.placed} items in {assigned - start}")
  groups = matcher.out_of_reach()
  Console.print("Found {groups.size} groups out of reach in {Clock.monotonic() - assigned}")
}
