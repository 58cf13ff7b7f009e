// Holds the report to 5 seconds and 2 GB, on nested tiers and peer review among up to 4,000
// destinations, and checks what it says. Unlike the other scripts' limits, these don't scale with
// the machine.
import quotamatch { OutOfReach, Scores }
import tasks { Limits }
import ./streams { Run, Stream }

const limits = Limits { cpu: :total(5s), memory: 2_000_000_000 }

// A large group is written as its first and last names, and its size.
fn brief(line: OutOfReach) -> Text {
  names = line.destinations
  if names.size <= 2 { return "{line}" }
  "{OutOfReach { ..line, destinations: ["{names[0]} to {names[names.size - 1]} ({names.size})"] }}"
}

fn has_report(run: Run, expected: [Str]) -> Bool {
  lines = (run.time_report(limits) else return false).lines.map(brief)
  for line in lines { Console.print("  {line}") }
  lines.join("\n") == expected.join("\n")
}

fn tiers(team_size: Size, draws: Size) -> Stream {
  Stream { layout: :large(:at_or_below), team_size, draws }
}

fn peer_review(team_size: Size, draws: Size) -> Stream {
  Stream { layout: :large(:all_but_author), team_size, draws }
}

fn passes_one_item_for_each_tier() -> Bool {
  var run = Stream { ..tiers(4_000, draws: 4_000), is_in_order: true }.run()
  if not has_report(run, []) { return false }
  run.title = "and two more items"
  for _ in 0..2 { _ = run.matcher.assign(Scores.of_pairs([("d0", 0)])) }
  has_report(run, ["d0 should get 2 items, but 3 can go nowhere else"])
}

fn main() -> u8 {
  results = [
    passes_one_item_for_each_tier(),
    has_report(tiers(2_000, draws: 20_000).run(), [
      "d605 to d1999 (1395) should get 13,950 items, but can get at most 13,833",
      "d0 to d604 (605) should get 6,050 items, but 6,167 can go nowhere else",
      "d0 should get 10 items, but 11 can go nowhere else",
    ]),
    has_report(Stream { ..tiers(1_000, draws: 50_000), absence: 0.1 }.run(), [
      "d999 should get 49 items, but can get at most 41",
      "d0 to d793 (794) should get 39,700 items, but 39,882 can go nowhere else",
    ]),
    has_report(peer_review(2_000, draws: 50_000).run(), []),
    has_report(peer_review(3_000, draws: 30_000).run(), []),
  ]

  if results.has(false) { 1 } else { 0 }
}
