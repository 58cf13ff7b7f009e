// Times placing while thousands of caps fill, changes after a long history, and large moves. Each
// time is set against the same work without the caps, the history or the size, so any machine can
// run this.
import quotamatch { Destination, Matcher, Scores }
import random

const most_times_slower = 3

fn team_of(size: Size, cap: Size?) -> Matcher {
  team = List.filled_by(size, at => Destination { name: "{at}", share: 1 + at % 30, cap })
  Matcher.new(team, step: 1)
}

fn place(edit matcher: Matcher, edit rng: random.Rng, team_size: Size) {
  var scores = Scores()
  while scores.size < 5 { scores["{rng.below(team_size)}"] = rng.below(100) }
  _ = matcher.assign(scores)
}

fn time_placing(cap: Size?) -> Duration {
  var matcher = team_of(50_000, cap), rng = random.new(1)
  start = Clock.monotonic()
  for _ in 0..300_000 { place(edit matcher, edit rng, 50_000) }
  took = Clock.monotonic() - start
  full = matcher.standings().count(each => not each.has_room)
  Console.print("Placed {matcher.placed} items and filled {full} caps in {took}")
  took
}

// Each round places an item and makes every kind of change but a join.
fn change(edit matcher: Matcher, edit rng: random.Rng, rounds: Size) {
  for round in 0..rounds {
    name = "{rng.below(1_000)}"
    matcher.pause(name)
    place(edit matcher, edit rng, 1_000)
    matcher.resume(name)
    matcher.set_share(name, rng.between(1, 1_000_000))
    matcher.set_cap(name, if round % 2 == 0 { 1 << 40 } else { none })
    matcher.level(name, colleague: "{rng.below(1_000)}")
  }
}

fn time_changes(earlier_rounds: Size) -> Duration {
  var matcher = team_of(1_000, none), rng = random.new(1)
  change(edit matcher, edit rng, earlier_rounds)
  start = Clock.monotonic()
  change(edit matcher, edit rng, 50_000)
  for at in 0..500 { matcher.join("newcomer {at}") }
  took = Clock.monotonic() - start
  Console.print("Changed the team after {earlier_rounds} earlier rounds in {took}")
  took
}

fn time_moves(count: Size) -> Duration {
  team = List.filled_by(1_000, at => Destination {
    name: "{at}",
    share: 1 + at % 30,
    placed: 1_000_000_000_000,
  })

  var matcher = Matcher.new(team, step: 1), rng = random.new(1)
  start = Clock.monotonic()
  for _ in 0..500_000 {
    matcher.move("{rng.below(1_000)}", "{rng.below(1_000)}", count)
  }

  took = Clock.monotonic() - start
  Console.print("Made 500,000 moves of {count.with_noun("item", "items")} in {took}")
  took
}

fn main() -> u8 {
  is_placing_quick = time_placing(cap: 6) <= time_placing(cap: none) * most_times_slower
  is_changing_quick = time_changes(500_000) <= time_changes(0) * most_times_slower
  is_moving_quick = time_moves(1_000_000_000) <= time_moves(1) * most_times_slower
  if is_placing_quick and is_changing_quick and is_moving_quick { 0 } else { 1 }
}
