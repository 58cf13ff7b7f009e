// Times the report on up to a million small sets of eligible destinations, such as territories.
// Each time is set against the time for sets that are scattered at random, as the benchmark's are,
// so any machine can run this.
import random
import ./streams { Caps, SmallSets, Stream }

const most_times_slower = 4

fn time_of(stream: Stream) -> Duration {
  (stream.run().time_report() else panic("it has no limits to go over")).took
}

// Returns how many of the streams are too slow. They all have to be the same size.
fn count_slow(streams: [Stream]) -> Int {
  Stream { team_size, draws, .. } = streams[0]
  usual = time_of(Stream { layout: :small(:scattered), team_size, draws })
  streams.count(stream => time_of(stream) > usual * most_times_slower)
}

fn main() -> u8 {
  territories = Stream { layout: :small(:line), team_size: 1_000, draws: 1_000_000, slope: 5 }
  var slow = count_slow([territories]), rng = random.new(1)
  for team_size in [1_000, 4_000] {
    slow += count_slow(SmallSets.all.map(sets => Stream {
      layout: :small(sets),
      team_size,
      draws: 300_000,
      slope: [0, 5, 20, 100][rng.below(4)],
      is_in_order: rng.chance(0.3),
    }))
  }

  slow += count_slow(SmallSets.all.flat_map(sets => [Caps.mixed, :tight].map(caps => Stream {
    layout: :small(sets),
    team_size: 4_000,
    draws: 200_000,
    caps,
  })))

  Console.print("{slow} took more than {most_times_slower} times as long as scattered sets")
  if slow == 0 { 0 } else { 1 }
}
