# Reviews

## 2027-01-09, at f219f2a
One bug, in the report's time and memory. No wrong answer, panic or lost item was seen.

### What was tried
- About 14,000 random runs from a caller of my own, against a separate model with exact fractions
  and another library's maximum flow. They mixed items, moves, every change and rebuilds, on teams
  that start with 1 to 70 destinations. They had many ties, caps of 0, pauses from the start, names
  that aren't ASCII, the largest scores, step and shares, and starting counts up to 2^54. Every
  choice, refusal, standing and report agreed.
- The report's time on 19 layouts, such as chains, rings, stars, trees, grids and tiers, most of
  them with 100,000 destinations. All took under 8 s but nested tiers (below) and long overlapping
  ranges, which took 28 s with 3,333 destinations.
- Saving `destinations()` as JSON and reading it back, which lost nothing.

### Bug: with many nested tiers, `out_of_reach()` takes most of a minute and over 10 GB
**Input.** Make 4,000 destinations, d0 to d3999, with shares of 1, no caps and a step of 1. For each
k from 0 to 3,999, assign one item that scores 0 for d0 to dk, as when a ticket can go to anyone who
is senior enough. Then call `out_of_reach()`, in a program built by `stet build`.

**Right answer.** An empty report, in a few seconds. README.md says that it "takes about as long if
the sets are territories or tiers", and that this is tested up to 4,000 destinations. With sets of
the same sizes drawn at random, it takes 2.2 s and 0.9 GB.

**What it did.** The report was right, but took 46 s and 11.4 GB, which would end the caller on many
machines. Placing the items took half a second. It grows quickly with the team:

| Destinations, and tiers | Items | Report | Peak memory | Random sets of such sizes |
|-|-|-|-|-|
| 1,000 | 10 for each tier | 0.8 s | 0.2 GB | 0.07 s, 0.06 GB |
| 2,000 | 10 for each tier | 5.5 s | 1.5 GB | 0.4 s, 0.2 GB |
| 4,000 | 1 for each tier | 46 s | 11.4 GB | 2.2 s, 0.9 GB |
| 3,000 | 45,000, each of a random tier | 53 s | 13.3 GB | 1.1 s, 0.5 GB |

With 4,000 destinations in only 1,000 tiers, 4,000 items took under a second.

### For the owner to decide
These follow the rules as they're written, but could hurt a user. The step is 6, shares are 1 and
scores are 0, unless others are given.

1. **A returner can be flooded, even in a team with no separate regions.** Take the demo's team,
   step and scores, without the cap. Dee is seldom eligible, so the others' handicaps keep rising,
   and a paused one's is left behind. After 5,000 leads, pause Cy for 10,000. Cy then gets 457 of
   the next 500, or 140 if levelled with Ben. README.md advises levelling a returner only where
   regions share no items. Should it advise that always, or should a pause keep one's place?
2. **A move that's undone can still change the report.** a starts with 10 and has a cap of 10, b has
   a cap of 20, and c has none. Ten items arrive for b alone and ten for c alone, and the report is
   empty. Move 8 from a to b, and then 8 back. The standings are as they were, but the report has
   three lines, such as "a should get 6 items, but can get at most 0", though a is full. The
   starting counts are now 2 and 8. Should there be a way to undo a mistaken move?
3. **A leaver's share prices the items that they hand on.** a, b and c have shares of 50 and 100
   items each, and the step is 1. Pause c, set its share to 1 as README.md advises, and move its 100
   to a. Its handicap falls to -3,367, where its old share would give -100. If c does come back, at
   a share of 50, it takes 3,367 items in a row. Should README.md say to move the items first?
4. **A reassignment to someone who's full or paused can't be recorded.** These are the two open
   questions in NOTES.md. With 5 items each and a cap of 5 on b, moving 1 from a to b is refused,
   and so it is if b is paused. The ticket lists neither refusal. If the manager has already handed
   the lead over, the counts stay wrong until the caller lifts the cap or pause and tries again.
