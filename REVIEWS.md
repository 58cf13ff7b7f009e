# Reviews

## 2027-01-09, at f219f2a
One bug, in the report's time and memory. No wrong answer, panic or lost item was seen. The bug has
since been fixed, and test/report_size.stet has its input.

### What was tried
- About 14,000 random runs from a caller of my own, against a separate model with exact fractions
  and another library's maximum flow. They mixed items, moves, every change and rebuilds, on teams
  that start with 1 to 70 destinations. They had many ties, caps of 0, pauses from the start, names
  that aren't ASCII, the largest scores, step and shares, and starting counts up to 2^54. Every
  choice, refusal, standing and report agreed.
- The report's time on 19 layouts, such as chains, rings, stars, trees, grids and tiers, most of
  them with 100,000 destinations. All took under 8 s but nested tiers (below) and long overlapping
  ranges, which took 28 s with 3,333 destinations.
- Saving `destinations()` as JSON and reading it back, which lost nothing.

### Bug: with many nested tiers, `out_of_reach()` takes most of a minute and over 10 GB
**Input.** Make 4,000 destinations, d0 to d3999, with shares of 1, no caps and a step of 1. For each
k from 0 to 3,999, assign one item that scores 0 for d0 to dk, as when a ticket can go to anyone who
is senior enough. Then call `out_of_reach()`, in a program built by `stet build`.

**Right answer.** An empty report, in a few seconds. README.md says that it "takes about as long if
the sets are territories or tiers", and that this is tested up to 4,000 destinations. With sets of
the same sizes drawn at random, it takes 2.2 s and 0.9 GB.

**What it did.** The report was right, but took 46 s and 11.4 GB, which would end the caller on many
machines. Placing the items took half a second. It grows quickly with the team:

| Destinations, and tiers | Items | Report | Peak memory | Random sets of such sizes |
|-|-|-|-|-|
| 1,000 | 10 for each tier | 0.8 s | 0.2 GB | 0.07 s, 0.06 GB |
| 2,000 | 10 for each tier | 5.5 s | 1.5 GB | 0.4 s, 0.2 GB |
| 4,000 | 1 for each tier | 46 s | 11.4 GB | 2.2 s, 0.9 GB |
| 3,000 | 45,000, each of a random tier | 53 s | 13.3 GB | 1.1 s, 0.5 GB |

With 4,000 destinations in only 1,000 tiers, 4,000 items took under a second.

### Settled by the owner
None of these changed any behavior. README.md gives each, and tests/ has the examples.

1. **A returner can be flooded, even in a team with no separate regions.** Always level them.
2. **A move that's undone can still change the report.** That's a limit.
3. **A leaver's share prices the items that they hand on.** Move their items first.
4. **A reassignment to someone who's full or paused can't be recorded.** It's still refused.

## 2027-01-09, at 5ba99b3
A second look at the same code, where the first didn't go. Two bugs, both in the report: its time
and memory on another kind of input, and a line that's missed with a share in the billions. No wrong
placement, panic or lost item was seen. Both bugs have since been fixed, and their inputs are in
test/report_size.stet and tests/changes.tests.

### What was tried
- The report's time where each item has many eligible destinations, in teams of 200 to 3,000:
  skills, distances, shifts, tiers with absences, and everyone but one.
- 3,000 random reports on 33 to 200 destinations, with large sets that repeat up to 300 times, caps,
  pauses and new shares. Every line, and their order, agreed with exact fractions and another
  library's maximum flow.
- Input built so that the rounding of many parts adds up, and the gaps that README.md names.
- Adding the package with `stet add`, and the tests as JavaScript and as Wasm, which pass.
- Growing a team to 20,000 by `join`, with ten items after each, which took 26 s.

### Bug 1: if anyone but its author can take an item, `out_of_reach()` needs many GB
**Input.** Make 2,000 destinations, with shares of 1, no caps and a step of 1. For each of 50,000
items, draw an author by `rng.below(2_000)` from `random.new(1)`, and score 0 for everyone else, as
in peer review. Then call `out_of_reach()`, in a program built by `stet build`.

**Right answer.** An empty report, in a second or two. There are only 2,000 different sets. If the
authors take turns, the same sets and as many items take 0.5 s and 0.4 GB.

**What it did.** The report was right, but took 41 s and 8 GB. With 3,000 destinations, I stopped it
as it neared 15 GB. With more items, it's quick again:

| Destinations | Items | Authors at random | Authors in turn |
|-|-|-|-|
| 1,000 | 10,000 | 2.5 s, 0.7 GB | 0.2 s, 0.1 GB |
| 2,000 | 20,000 | 25 s, 5 GB | 0.6 s, 0.4 GB |
| 2,000 | 50,000 | 41 s, 8 GB | 0.5 s, 0.4 GB |
| 2,000 | 120,000 | 1.6 s, 0.6 GB | 2.1 s, 0.7 GB |
| 3,000 | 30,000 | stopped after 35 s, near 15 GB | 1.6 s, 1.1 GB |

There are no tiers here, so try any cure for the first review's bug on this too. That one was still
open, and also shows in a smaller team. With 1,000 tiers, 50,000 items of random tiers, and each
destination left out of a tenth of them, it took 26 s and 2.4 GB.

### Bug 2: beside a share in the billions, the report can be empty though a target is out of reach
It's allowed input, but an unlikely one, and the miss is one item.

**Input.** Start with big, which has a share of 3,000,000,000 and a cap of 0, and j, which has a
share of 1. For each k from 0 to 999, `join` tk with a share of 1, assign one item, and pause tk.
The first 501 items are for j alone, and each of the others is for j and tk.

**Right answer.** "j should get 500 items, but 501 can go nowhere else". big has no room, and j and
tk have equal parts of each item, so j's target is exactly 500. Rule 7 in NOTES.md says that an
empty report means that every target could have been met. The report does give that line if big's
share is 1,000, a million or a billion.

**What it did.** The report was empty. So it was with a share of 4,000,000,000.

### Settled by the owner
None of these changed any behavior. README.md gives each, and tests/ has the examples.

1. **An unplaced item that's sent again counts twice in the report.** Preview it first.
2. **A newcomer, or someone whose cap is lifted, can be flooded too.** Always level them.
3. **Setting leavers' shares to 1 weakens the balancing for everyone.** Leave a leaver's share
   alone, or lower it to a typical one if it's far above that.
4. **The report can blame eligibility though every item was scored for everyone.** The limit of the
   items that arrived on duty is for each destination alone. Lower a capped share to match its cap.
