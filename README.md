# quotamatch
Sending each lead, ticket or record to its best-scoring destination usually swamps a few favorites.
This package learns a handicap for each destination, so that sending every item to its best
*adjusted* match also gives the destinations their target shares.

Add it with `stet add DIR local/quotamatch`, where DIR is this folder.

```stet
import local/quotamatch { Destination, Matcher }

fn main() {
  team = [Destination { name: "Ana", share: 50 }, Destination { name: "Ben", share: 50, cap: 100 }]
  var matcher = Matcher.new(team, step: 10)

  for _ in 0..4 {
    // Give a score for each destination that's eligible, and leave out the others.
    match matcher.assign(Map.of_pairs([("Ana", 80), ("Ben", 65)])) {
      :placed(to) => Console.print("{to.destination}, giving up {to.given_up}")
      :unplaced(reason) => Console.print("unplaced: {reason.name}")
    }
  }

  for group in matcher.out_of_reach() { Console.print("out of reach: {group}") }
}
```
```text
Ana, giving up 0
Ana, giving up 0
Ben, giving up 15
Ana, giving up 0
```
demo/main.stet is a longer example, with a cap that fills and a target that's out of reach.

| Call | What it does |
|-|-|
| `Matcher.new(destinations, step)` | Fails if there are no destinations, two have one name, one is already over its cap, or a total is over the limits below. |
| `assign(scores)` | Places an item, and returns its destination, its score and the score given up. Or it says that the item is unplaced, as `:none_eligible` or `:all_full`. It fails if a name is unknown. |
| `preview(scores)` | Returns what `assign` would, and changes nothing. |
| `standings()` | Each destination's count, target and handicap, and whether it has room. |
| `handicap(name)` | The points that will be subtracted from that destination's next score. |
| `out_of_reach()` | The targets that eligibility has ruled out. |
| `destinations()` | The destinations with their counts, to carry on from later. |
| `placed`, `given_up` | Running totals of the items placed and the score given up. |

## How it balances
A destination's *surplus* is the items that it has, less its share of all that have been placed.

    handicap = step × surplus × average share ÷ its share, rounded down

So a favorite's handicap rises until it wins just often enough. A tie in adjusted score goes to the
higher score, and then to the name that sorts first.

**Start with a step of about a hundredth of the range of your scores,** such as 1 for scores from 0
to 100. Multiply coarser scores, such as one to five stars, by 25 first. With equal shares, a
favorite that leads by 30 points stays about 30 ÷ step items ahead, however many arrive. So a larger
step keeps closer to the targets, which matters if there are few items, and gives up more score.

A destination that's full or seldom eligible still counts in the average share. If its share is
large, the others act as if the step were larger, and give up more score. Beside an idle share of
28, two shares of 1 act as if it were ten times as large.

The score *given up* is how much higher the best eligible destination with room scored. A better one
that was full doesn't count, since the cap cost that score and balance didn't.

A cap isn't paced, since the matcher doesn't know how many items will come. One that's below the
destination's target fills early, and leaves no room for better items that arrive later. If you know
roughly how many items to expect, lower the share to match the cap.

## Targets that are out of reach
`out_of_reach()` looks at who was eligible for each item so far, and returns the groups that no
assignment could have served, whatever the scores.
- `:too_few_eligible`, as in "Ana + Ben should get 50 items, but can get at most 30". Two people who
  depend on the same few items are reported, even if either could meet their target alone.
- `:too_many_exclusive`, as in "Cy should get 50 items, but 70 can go nowhere else".

One cause often shows as both. A miss that's only rounding isn't reported.

A member of a group that's out of reach even alone also gets a line of its own, of the same kind.
That means that it was eligible for fewer items than its target, or that more than its target could
go nowhere else. These lines come straight after their group's, in the order that the destinations
were given. A group of one has just one line.
```text
small + big should get 550 items, but can get at most 450
small should get 100 items, but can get at most 1
```
**A member's miss is part of its group's, so don't add the two.** Here the group is 100 items short,
and 99 of those are small's.

The report's targets allow for caps. A destination's *room* is its cap less the count that it
started with in this matcher, and is unlimited if it has no cap.
- The items that this matcher has seen are divided by share, including those that found every
  eligible destination full. A destination whose exact part is more than its room has its room as
  its target. What's left is divided again among the others, until no part is more than its room.
- Only then is each target rounded: down for `:too_few_eligible`, and up for `:too_many_exclusive`.
- If there are more items than the whole team has room for, each target is its room, and there are
  no `:too_many_exclusive` lines. The team is simply full.

So with equal shares and 900 leads, Ana's cap of 50 gives her a target of 50, and Ben and Cy 425
each. She's short even alone only if she was eligible for fewer than 50.

The standings' targets are plain shares of all the items placed, including carried-over ones. So
after a cap fills or a rebuild, either can show a miss that the other doesn't.

## Carrying on, and changing the destinations
All that's learned is in each destination's `placed` count. Save `matcher.destinations()` and pass
it to `Matcher.new` to carry on, with other shares, caps or destinations if you like. The new
matcher's `given_up` and `out_of_reach()` start afresh.

Shortfalls are never forgotten, so a destination that's new, was long ineligible or has had its
share raised wins nearly all that it can until it has caught up. To avoid that, start it level with
the others:

    placed = its share × the others' total count ÷ the others' total share

Leave out of those totals any destination that's full or far behind. The `target` in its standing is
too low a start, since the start itself raises the targets. A cap counts all of `placed`, so raise
the cap by as much as you raise the count.

## Size and limits
A score can be any Int. The step, and the total of the shares, can be from 1 to 2^32 - 1, and the
starting counts can add up to 2^55. Those limits keep the arithmetic exact.

A matcher keeps a count for each different set of eligible destinations that it has seen. If the
sets seldom repeat, that grows with the items, so rebuild a long-lived matcher now and then. In
bench/main.stet, a million items each have their own set of 10 out of 1,000 destinations. Placing
them takes about a second and 100 MB, and `out_of_reach()` then takes 4 seconds and 400 MB more.
It takes about as long if the sets are territories or tiers. With 100,000 destinations, it can take
half a minute.

## What's proved
Each of these holds for every input, in calls that don't panic.

**Setting up**
- `Matcher.new` accepts every setup but those that its row in the table lists, and a refusal names a
  fault that the setup has. The matcher starts with the names, shares, caps and counts given.

**Placing an item**
- An item goes to the eligible destination with room that has the highest adjusted score, and is
  unplaced only if there's none. It's refused only if it names an unknown destination, and the
  refusal gives that name. `preview` returns what `assign` would.
- No destination ever has more than its cap.
- Adding the same whole number to all of an item's scores changes neither where it goes nor the
  score given up. Nor does listing the scores in another order.
- A placed item adds one to its destination's count and no other. An unplaced item changes no count
  of a destination, and a refused one changes nothing.
- The score given up is as described above, and `given_up` is its total.
- `handicap` and `standings()` give the handicaps that are used. The standings also have the right
  names, order, counts and room.
- A matcher that's rebuilt from its `destinations()`, with the same step and at most 2^55 items,
  makes the same choice for the next item.

**Over a stream of any length, in any order**
- A favorite never gets an item that a rival could take, once it's further ahead of that rival than
  its lead in score pays for. So it ends at most one item past that point, or else no further ahead
  than it began. With equal shares, that's lead ÷ step + 1 items ahead. This needs the rival to be
  eligible whenever the favorite is, and to have room throughout.
- The destinations get their shares. Let *slack* be (spread + 1) ÷ step, where no two scores of one
  item are more than *spread* apart, and let *weight* be a destination's share ÷ the average share.
  It's over its target by less than weight × slack + 1 items, and under it by less than
  weight × (slack + 1). This needs counts that start at zero, no caps, and every item to be eligible
  for every destination.

**The report on what's out of reach**
- Each item that has an eligible destination is tallied once, for just those destinations, even if
  they're all full. Refused items and carried-over counts aren't tallied.
- Before it's rounded, each target is the same number of items for each share, or the destination's
  room if that's less. They add up to the tallied items, unless the team has no room for that many.
  Then each is its room, and no line is `:too_many_exclusive`.
- No line asks for more than its destinations have room for.
- A group or a member that's reported really is out of reach. A line's `target` is the total of its
  destinations' rounded targets, and no assignment of the tallied items gets closer to it than
  `closest`. This rests on a check that runs on every call (see below). It doesn't show that a group
  or a member is ever reported, which is only tested.

## What's checked as it runs
- The search inside `out_of_reach()` isn't proved. Each group and member that it finds is checked by
  a function that is, and the call panics if one is wrong.
- Positions and totals inside `assign` and `out_of_reach()`, and counts, which stop at 2^56.
  `out_of_reach()` can also panic on so many sets that its search would need tens of GB.
- A share or a step that's out of range panics where it's passed in.

## What's only tested
- That `out_of_reach()` misses nothing, so that an empty report means that the targets could have
  been met within the caps, and that some assignment does reach `closest`, caps aside. It's compared
  with trying every assignment of up to 20 items to four destinations, with caps, carried-over
  counts and refused items, and with trying every group of eight destinations, with caps and up to
  2,400 items. Its search is also compared with the graph package's maximum flow, on up to 100
  destinations, and it finds each of a dozen groups that were planted among 289.
- That each destination that's out of reach even alone has just one line of its own, in the right
  place. That's compared with counting its items by hand, in those teams of four and eight.
- That shares come close to their targets on random streams in which eligibility varies, and that
  what a full destination can't take is spread in proportion.
- That the total score is close to the best in hindsight for the same counts. On a few random
  streams with up to eight destinations, uneven shares and partial eligibility, it's within half a
  step for each item. With three equal shares, a cap at half of the favorite's target, a step of 1
  and scores from 0 to 100, it's within two points for each item. Neither is a limit: where most of
  the share belongs to a destination that fills early, the loss can be six points for each item.
- That `out_of_reach()` is about as quick for territories and tiers as for sets that are drawn at
  random, with up to 4,000 destinations, and where all of those have caps.
- That a destination that's started level with the others gets just its share from then on.
- The `target` in the standings, the wording of messages, and that a rebuilt matcher goes on making
  the same choices after its first.
