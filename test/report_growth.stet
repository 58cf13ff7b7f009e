// Checks that the report's time and memory stay in proportion to the team and the different sets
// seen, for many ways that large sets can overlap. The time is set against that for sets that are
// scattered at random, so any machine can run this.
import quotamatch { Destination, Matcher, Scores }
import random
import tasks { Limits, StopReport }

const team_size = 1_200
const most_times_slower = 10

// The memory that's allowed for each destination and each different set, and for each name in one.
const bytes_per_entry = 1_000
const bytes_per_name = 64

// Who can take an item that arrives at some position in the team.
type Layout = scattered | tiers | two_skills | ranges | all_but_author

// There's one item for each position in order, or several times as many at random positions. With
// repeats, each of those comes up to 60 times.
type Arrivals = in_order | at_random | with_repeats

data Stream {
  layout: Layout,
  arrivals: Arrivals,
  // The chance that a destination is left out of an item that it could take.
  absence: F64 = 0.0,
  // The last share is this many percent larger than the first.
  slope: Int = 0,
  has_caps: Bool = false,
}

fn Stream.draw_eligible(self, edit rng: random.Rng, position: Int) -> List<Int> {
  width = rng.below(team_size / 2)
  suited = List.filled_by(team_size, at => Int(at)).filter(at => match @layout {
    :scattered => rng.chance(0.5)
    :tiers => at <= position
    :two_skills => at / 40 <= position / 40 and at % 40 <= position % 40
    :ranges => position <= at <= position + width
    :all_but_author => at != position
  })

  suited.filter(_ => not rng.chance(@absence))
}

// A matcher that has seen a stream, the different sets in it, and the names in those sets.
data Run { matcher: Matcher, sets: Int, names: Int }

fn Stream.run(self, edit rng: random.Rng) -> Run {
  (draws, most_repeats) = match @arrivals {
    :in_order => (team_size, 1)
    :at_random => (8 * team_size, 1)
    :with_repeats => (team_size / 2, 60)
  }

  average = draws * (1 + most_repeats) / (2 * team_size)
  team = List.filled_by(team_size, at => Destination {
    name: "d{at}",
    share: 100 * team_size + @slope * at,
    cap: if @has_caps { Size(rng.between(0, 3 * average)) } else { none },
  })

  var matcher = Matcher.new(team, step: 1), sets = Set<List<Int>>()
  for at in 0..draws {
    position = if @arrivals == :in_order { at } else { rng.below(team_size) }
    eligible = @draw_eligible(edit rng, position)
    scores = Scores.of(eligible, each => (team[each].name, 0))
    for _ in 0..rng.between(1, most_repeats) { _ = matcher.assign(scores) }
    sets.add(eligible)
  }

  Run { matcher, sets: sets.size, names: sets.keys().sum(set => set.size) }
}

// How long the report took, or none if it needed more memory than the sets allow.
fn Run.time_report(self) -> Duration? {
  memory = bytes_per_entry * (team_size + @sets) + bytes_per_name * @names
  start = Clock.monotonic()
  _ = tasks.isolated(Limits { memory }, () => @matcher.out_of_reach()) catch StopReport(_) {
    return none
  }

  Clock.monotonic() - start
}

// Every layout with every kind of arrivals, both plain and with a variation that's drawn at random.
fn draw_streams(edit rng: random.Rng) -> List<Stream> {
  Layout.all.flat_map(layout => Arrivals.all.flat_map(arrivals => [
    Stream { layout, arrivals },
    Stream {
      layout,
      arrivals,
      absence: [0.01, 0.1][rng.below(2)],
      slope: [0, 5, 100][rng.below(3)],
      has_caps: rng.chance(0.3),
    },
  ]))
}

fn main() -> u8 {
  var rng = random.new(1), failures = 0
  usual = Stream { layout: :scattered, arrivals: :at_random }.run(edit rng)
  usual_time = usual.time_report() else return 1
  for stream in draw_streams(edit rng) {
    run = stream.run(edit rng)

    // Even a small run is allowed the usual time, since a busy machine can't time anything shorter.
    allowed = max(usual_time * most_times_slower * run.names / usual.names, usual_time)
    took = run.time_report()
    verdict = if took is some(time) { "{time} of {allowed}" } else { "too much memory" }
    Console.print("{stream}: {verdict}")
    if not (took is some(time) and time <= allowed) { failures += 1 }
  }

  Console.print("{failures} were out of proportion")
  if failures == 0 { 0 } else { 1 }
}
