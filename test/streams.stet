// What the scripts that time the report share. It makes a team, sends it a stream of items, and
// times the report on them.
import quotamatch { Destination, Matcher, OutOfReach, Scores }
import random
import tasks { Limits, StopReport }

// How many destinations are eligible for each item, in the layouts that have small sets.
const small_set_size = 7

// Who can take an item that arrives at some position in the team. A small set is drawn from
// anywhere, from those that are near the position, or from those that are at or above it.
pub type SmallSets = scattered | line | ring | grid | at_or_above

// A large set has all who suit the item. That's about half the team at random, nested tiers, tiers
// of two skills at once, a range that starts at the position, or peer review.
pub type LargeSets = random_half | at_or_below | two_skills | ranges | all_but_author

pub type Layout = small(SmallSets) | large(LargeSets)

// Mixed caps are drawn from nothing to three times the average target, so that what one can't take
// fills others. Tight ones go up to just under twice the average, which leaves the team full.
pub type Caps = no | mixed | tight

pub data Stream {
  layout: Layout,
  team_size: Size,
  // How many items are drawn. Each of them arrives from once to `most_repeats` times.
  draws: Size,
  most_repeats: Size = 1,
  // Whether their positions go through the team in order. Otherwise they're random.
  is_in_order: Bool = false,
  // The chance that a destination is left out of an item that it could take.
  absence: F64 = 0.0,
  // The last share is this many percent larger than the first, so items have to shift toward it.
  slope: Int = 0,
  caps: Caps = :no,
}

// A matcher that has seen a stream, the different sets in it, and the names in those sets.
pub data Run { title: Text, matcher: Matcher, sets: Size, names: Int }

// The destinations are named d0, d1 and so on. A stream gives the same items every time.
pub fn Stream.run(self) -> Run {
  var rng = random.new(1)
  team = List.filled_by(@team_size, at => Destination {
    name: "d{at}",
    share: 100 * @team_size + @slope * at,
    cap: @draw_cap(edit rng),
  })

  var matcher = Matcher.new(team, step: 1), sets = Set<List<Int>>()
  for at in 0..@draws {
    position = if @is_in_order { at * @team_size / @draws } else { rng.below(@team_size) }
    eligible = @draw_eligible(edit rng, position)
    scores = Scores.of(eligible, each => (team[each].name, 0))
    repeats = if @most_repeats == 1 { 1 } else { rng.between(1, @most_repeats) }
    for _ in 0..repeats { _ = matcher.assign(scores) }
    sets.add(eligible)
  }

  Run { title: "{self}", matcher, sets: sets.size, names: sets.keys().sum(set => set.size) }
}

fn Stream.draw_cap(self, edit rng: random.Rng) -> Size? {
  items = @draws * (1 + @most_repeats) / 2
  match @caps {
    :no => none
    :mixed => Size(rng.between(0, 3 * items / @team_size))
    :tight => Size(rng.between(0, 19 * items / (10 * @team_size)))
  }
}

// The positions of those who can take the item, in rising order.
fn Stream.draw_eligible(self, edit rng: random.Rng, position: Int) -> List<Int> {
  var eligible = match @layout {
    :small(sets) => sets.draw(edit rng, position, @team_size)
    :large(sets) => sets.draw(edit rng, position, @team_size)
  }

  if @absence > 0.0 { eligible.retain(_ => not rng.chance(@absence)) }
  eligible
}

fn SmallSets.draw(self, edit rng: random.Rng, position: Int, team_size: Size) -> List<Int> {
  last = team_size - 1
  var eligible = List<Int>()
  while eligible.size < small_set_size {
    eligible.push_unique(match self {
      :scattered => rng.between(0, last)
      :line => rng.between(max(position - 7, 0), min(position + 7, last))
      :ring => (position + rng.below(15)) % team_size
      :grid => (position + rng.below(4) + rng.below(4) * team_size.isqrt()) % team_size
      :at_or_above => rng.between(min(position, last - small_set_size), last)
    })
  }

  eligible.sorted()
}

fn LargeSets.draw(self, edit rng: random.Rng, position: Int, team_size: Size) -> List<Int> {
  width = if self == :ranges { rng.below(team_size / 2) } else { 0 }
  List.filled_by(team_size, at => Int(at)).filter(at => match self {
    :random_half => rng.chance(0.5)
    :at_or_below => at <= position
    :two_skills => at / 40 <= position / 40 and at % 40 <= position % 40
    :ranges => position <= at <= position + width
    :all_but_author => at != position
  })
}

pub data TimedReport { lines: List<OutOfReach>, took: Duration }

// Makes the report, and prints how that went. Returns none if it went over a limit.
pub fn Run.time_report(self, limits: Limits? = none) -> TimedReport? {
  start = Clock.monotonic()

  // Only limits need a task. Its fresh heap adds to each time, which would hide a slow layout.
  lines = if limits is some(most) {
    tasks.isolated(most, () => @matcher.out_of_reach()) catch StopReport(stop) {
      Console.print("{@title}: stopped, {stop}")
      return none
    }
  } else {
    @matcher.out_of_reach()
  }

  took = Clock.monotonic() - start
  Console.print("{@title}: {lines.size} lines in {took}")
  TimedReport { lines, took }
}
