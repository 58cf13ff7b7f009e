# Reviews

## 2027-01-09, at f219f2a
One bug, in the report's time and memory. No wrong answer, panic or lost item was seen.

### What was tried
- About 14,000 random runs from a caller of my own, against a separate model with exact fractions
  and another library's maximum flow. They mixed items, moves, every change and rebuilds, on teams
  that start with 1 to 70 destinations. They had many ties, caps of 0, pauses from the start, names
  that aren't ASCII, the largest scores, step and shares, and starting counts up to 2^54. Every
  choice, refusal, standing and report agreed.
- The report's time on 19 layouts, such as chains, rings, stars, trees, grids and tiers, most of
  them with 100,000 destinations. All took under 8 s but nested tiers (below) and long overlapping
  ranges, which took 28 s with 3,333 destinations.
- Saving `destinations()` as JSON and reading it back, which lost nothing.

### Bug: with many nested tiers, `out_of_reach()` takes most of a minute and over 10 GB
**Input.** Make 4,000 destinations, d0 to d3999, with shares of 1, no caps and a step of 1. For each
k from 0 to 3,999, assign one item that scores 0 for d0 to dk, as when a ticket can go to anyone who
is senior enough. Then call `out_of_reach()`, in a program built by `stet build`.

**Right answer.** An empty report, in a few seconds. README.md says that it "takes about as long if
the sets are territories or tiers", and that this is tested up to 4,000 destinations. With sets of
the same sizes drawn at random, it takes 2.2 s and 0.9 GB.

**What it did.** The report was right, but took 46 s and 11.4 GB, which would end the caller on many
machines. Placing the items took half a second. It grows quickly with the team:

| Destinations, and tiers | Items | Report | Peak memory | Random sets of such sizes |
|-|-|-|-|-|
| 1,000 | 10 for each tier | 0.8 s | 0.2 GB | 0.07 s, 0.06 GB |
| 2,000 | 10 for each tier | 5.5 s | 1.5 GB | 0.4 s, 0.2 GB |
| 4,000 | 1 for each tier | 46 s | 11.4 GB | 2.2 s, 0.9 GB |
| 3,000 | 45,000, each of a random tier | 53 s | 13.3 GB | 1.1 s, 0.5 GB |

With 4,000 destinations in only 1,000 tiers, 4,000 items took under a second.

### For the owner to decide
These follow the rules as they're written, but could hurt a user. The step is 6, shares are 1 and
scores are 0, unless others are given.

1. **A returner can be flooded, even in a team with no separate regions.** Take the demo's team,
   step and scores, without the cap. Dee is seldom eligible, so the others' handicaps keep rising,
   and a paused one's is left behind. After 5,000 leads, pause Cy for 10,000. Cy then gets 457 of
   the next 500, or 140 if levelled with Ben. README.md advises levelling a returner only where
   regions share no items. Should it advise that always, or should a pause keep one's place?
2. **A move that's undone can still change the report.** a starts with 10 and has a cap of 10, b has
   a cap of 20, and c has none. Ten items arrive for b alone and ten for c alone, and the report is
   empty. Move 8 from a to b, and then 8 back. The standings are as they were, but the report has
   three lines, such as "a should get 6 items, but can get at most 0", though a is full. The
   starting counts are now 2 and 8. Should there be a way to undo a mistaken move?
3. **A leaver's share prices the items that they hand on.** a, b and c have shares of 50 and 100
   items each, and the step is 1. Pause c, set its share to 1 as README.md advises, and move its 100
   to a. Its handicap falls to -3,367, where its old share would give -100. If c does come back, at
   a share of 50, it takes 3,367 items in a row. Should README.md say to move the items first?
4. **A reassignment to someone who's full or paused can't be recorded.** These are the two open
   questions in NOTES.md. With 5 items each and a cap of 5 on b, moving 1 from a to b is refused,
   and so it is if b is paused. The ticket lists neither refusal. If the manager has already handed
   the lead over, the counts stay wrong until the caller lifts the cap or pause and tries again.

## 2027-01-09, at 5ba99b3
A second look at the same code, where the first didn't go. Two bugs, both in the report: its time
and memory on another kind of input, and a line that's missed with a share in the billions. No wrong
placement, panic or lost item was seen.

### What was tried
- The report's time where each item has many eligible destinations, in teams of 200 to 3,000:
  skills, distances, shifts, tiers with absences, and everyone but one.
- 3,000 random reports on 33 to 200 destinations, with large sets that repeat up to 300 times, caps,
  pauses and new shares. Every line, and their order, agreed with exact fractions and another
  library's maximum flow.
- Input built so that the rounding of many parts adds up, and the gaps that README.md names.
- Adding the package with `stet add`, and the tests as JavaScript and as Wasm, which pass.
- Growing a team to 20,000 by `join`, with ten items after each, which took 26 s.

### Bug 1: if anyone but its author can take an item, `out_of_reach()` needs many GB
**Input.** Make 2,000 destinations, with shares of 1, no caps and a step of 1. For each of 50,000
items, draw an author by `rng.below(2_000)` from `random.new(1)`, and score 0 for everyone else, as
in peer review. Then call `out_of_reach()`, in a program built by `stet build`.

**Right answer.** An empty report, in a second or two. There are only 2,000 different sets. If the
authors take turns, the same sets and as many items take 0.5 s and 0.4 GB.

**What it did.** The report was right, but took 41 s and 8 GB. With 3,000 destinations, I stopped it
as it neared 15 GB. With more items, it's quick again:

| Destinations | Items | Authors at random | Authors in turn |
|-|-|-|-|
| 1,000 | 10,000 | 2.5 s, 0.7 GB | 0.2 s, 0.1 GB |
| 2,000 | 20,000 | 25 s, 5 GB | 0.6 s, 0.4 GB |
| 2,000 | 50,000 | 41 s, 8 GB | 0.5 s, 0.4 GB |
| 2,000 | 120,000 | 1.6 s, 0.6 GB | 2.1 s, 0.7 GB |
| 3,000 | 30,000 | stopped after 35 s, near 15 GB | 1.6 s, 1.1 GB |

There are no tiers here, so try any cure for the first review's bug on this too. That one is still
open, and also shows in a smaller team. With 1,000 tiers, 50,000 items of random tiers, and each
destination left out of a tenth of them, it took 26 s and 2.4 GB.

### Bug 2: beside a share in the billions, the report can be empty though a target is out of reach
It's allowed input, but an unlikely one, and the miss is one item.

**Input.** Start with big, which has a share of 3,000,000,000 and a cap of 0, and j, which has a
share of 1. For each k from 0 to 999, `join` tk with a share of 1, assign one item, and pause tk.
The first 501 items are for j alone, and each of the others is for j and tk.

**Right answer.** "j should get 500 items, but 501 can go nowhere else". big has no room, and j and
tk have equal parts of each item, so j's target is exactly 500. Rule 7 in NOTES.md says that an
empty report means that every target could have been met. The report does give that line if big's
share is 1,000, a million or a billion.

**What it did.** The report was empty. So it was with a share of 4,000,000,000.

### For the owner to decide
These follow the rules as they're written, but could hurt a user. The step is 1, shares are 1 and
scores are 0, unless others are given.

1. **An unplaced item that's sent again counts twice in the report.** a has a cap of 5, and b has
   none. Ten items arrive for a alone and ten for b alone, so five are unplaced. Remove a's cap, and
   the report is empty. Send those five again, and both have their target of 10, but the report now
   says "b should get 12 items, but can get at most 10" and "a should get 13 items, but 15 can go
   nowhere else". Should README.md say to `preview` first if an item may be sent again?
2. **A newcomer, or someone whose cap is lifted, can be flooded too.** The first review found this
   of a returner. a and b are eligible for every item, and x, y and z each for 5%, with random
   scores from 0 to 100. After 5,000 items, n joins, eligible like a and b. It gets 883 of the next
   1,000, and a and b get none. In the demo, remove Cy's cap after 15,000 leads, and Cy gets 468 of
   the next 500. Should README.md advise levelling after every join or lifted cap?
3. **Setting leavers' shares to 1 weakens the balancing for everyone.** a and b have shares of 50,
   and a leads by 30 points. Of 1,000 items, they get 515 and 485. Beside 20 leavers whose shares
   were set to 1, as README.md advises, they get 638 and 362. README.md warns only of a large idle
   share. Should leavers be left out of the average share?
4. **The report can blame eligibility though every item was scored for everyone.** Of a, b, c, d and
   e, the last two have caps of 50. After 100 items a and b leave, and 10,000 more arrive. Both had
   just their standings' target of 20, but the report says "a + b should get 116 items, but can get
   at most 100". The ticket's limit holds for each alone. Should it hold for a group as well?
