// Times the report on what's out of reach, for many ways that eligibility can be laid out. Each
// time is set against the time for sets that are scattered at random, as the benchmark's are, so
// any machine can run this.
import quotamatch { Destination, Matcher, Scores }
import random

const eligible_count = 7
const most_times_slower = 4

// Each item arrives at a position, and its eligible destinations are drawn from anywhere, from
// those that are near it, or from those that are at or above it.
type Layout = scattered | line | ring | grid | tiers

// Mixed caps are drawn from nothing to three times the average target, so that what one can't take
// fills others. Tight ones go up to just under twice the average, which leaves the team full.
type Caps = no | mixed | tight

data Stream {
  layout: Layout,
  items: Int,
  destinations: Int,
  // The last share is this many percent larger than the first, so items have to shift toward it.
  slope: Int = 0,
  is_in_order: Bool = false,
  caps: Caps = :no,
}

Stream is Shown {
  fn text(self) -> Text {
    order = if @is_in_order { "in order" } else { "shuffled" }
    "{@layout.name}, {@items} items {order}, {@destinations} destinations, slope {@slope}%, {@caps.name} caps"
  }
}

fn Stream.draw_eligible(self, edit rng: random.Rng, position: Int) -> Int {
  last = @destinations - 1
  match @layout {
    :scattered => rng.between(0, last)
    :line => rng.between(max(position - 7, 0), min(position + 7, last))
    :ring => (position + rng.below(15)) % @destinations
    :grid => (position + rng.below(4) + rng.below(4) * @destinations.isqrt()) % @destinations
    :tiers => rng.between(min(position, last - eligible_count), last)
  }
}

fn Stream.draw_cap(self, edit rng: random.Rng) -> Size? {
  match @caps {
    :no => none
    :mixed => Size(rng.between(0, 3 * @items / @destinations))
    :tight => Size(rng.between(0, 19 * @items / (10 * @destinations)))
  }
}

fn Stream.time_report(self) -> Duration {
  var rng = random.new(1)
  destinations = List.filled_by(@destinations, at => Destination {
    name: "queue {at}",
    share: 100 * @destinations + @slope * at,
    cap: @draw_cap(edit rng),
  })

  var matcher = Matcher.new(destinations, step: 1)
  for at in 0..@items {
    position = if @is_in_order { at * @destinations / @items } else { rng.below(@destinations) }
    var scores = Scores()
    while scores.size < eligible_count {
      scores[destinations[@draw_eligible(edit rng, position)].name] = 0
    }

    _ = matcher.assign(scores)
  }

  start = Clock.monotonic()
  groups = matcher.out_of_reach()
  took = Clock.monotonic() - start
  Console.print("{self}: {groups.size} groups in {took}")
  took
}

// Returns how many of the streams are too slow. They all have to be the same size.
fn count_slow(streams: [Stream]) -> Int {
  usual = Stream {
    layout: :scattered,
    items: streams[0].items,
    destinations: streams[0].destinations,
  }.time_report()

  streams.count(stream => stream.time_report() > usual * most_times_slower)
}

fn main() -> u8 {
  territories = Stream { layout: :line, items: 1_000_000, destinations: 1_000, slope: 5 }
  var slow = count_slow([territories]), rng = random.new(1)
  for destinations in [1_000, 4_000] {
    slow += count_slow(Layout.all.map(layout => Stream {
      layout,
      items: 300_000,
      destinations,
      slope: [0, 5, 20, 100][rng.below(4)],
      is_in_order: rng.chance(0.3),
    }))
  }

  slow += count_slow(Layout.all.flat_map(layout => [Caps.mixed, :tight].map(caps => Stream {
    layout,
    items: 200_000,
    destinations: 4_000,
    caps,
  })))

  Console.print("{slow} took more than {most_times_slower} times as long as scattered sets")
  if slow == 0 { 0 } else { 1 }
}
