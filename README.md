# quotamatch
Sending each lead, ticket or record to its best-scoring destination usually swamps a few favorites.
This package learns a handicap for each destination, so that sending every item to its best
*adjusted* match also gives the destinations their target shares.

Add it with `stet add DIR local/quotamatch`, where DIR is this folder.

```stet
import local/quotamatch { Destination, Matcher }

fn main() {
  team = [Destination { name: "Ana", share: 50 }, Destination { name: "Ben", share: 50, cap: 100 }]
  var matcher = Matcher.new(team, step: 10)

  for _ in 0..4 {
    // Give a score for each destination that's eligible, and leave out the others.
    match matcher.assign(Map.of_pairs([("Ana", 80), ("Ben", 65)])) {
      :placed(to) => Console.print("{to.destination}, giving up {to.given_up}")
      :unplaced(reason) => Console.print("unplaced: {reason.name}")
    }
  }

  for group in matcher.out_of_reach() { Console.print("out of reach: {group}") }
}
```
```text
Ana, giving up 0
Ana, giving up 0
Ben, giving up 15
Ana, giving up 0
```
demo/main.stet is a longer example, with a cap that fills and a target that's out of reach.

| Call | What it does |
|-|-|
| `Matcher.new(destinations, step)` | Fails if there are no destinations, two have one name, one is already over its cap, or a total is over the limits below. |
| `assign(scores)` | Places an item, and returns its destination, its score and the score given up. Or it says that the item is unplaced, as `:none_eligible` or `:all_full`. It fails if a name is unknown. |
| `preview(scores)` | Returns what `assign` would, and changes nothing. |
| `standings()` | Each destination's count, target and handicap, and whether it has room or is paused. |
| `handicap(name)` | The points that will be subtracted from that destination's next score. |
| `out_of_reach()` | The targets that eligibility has ruled out. |
| `destinations()` | The destinations with all that's been learned, to carry on from later. |
| `pause`, `resume`, `set_share`, `set_cap`, `join`, `level` | Change the team while it runs. See below. |
| `move(giver, receiver, count)` | Hands placed items to a colleague. See below. |
| `placed`, `given_up` | Running totals of the items placed and the score given up. |

## How it balances
A destination is *on duty* unless it's paused, and *open* if it also has room. Each placed item:
- raises the winner's handicap by step × average share ÷ its share, and
- lowers every open destination's, the winner's included, by step × average share ÷ the total share
  of those that were open when the item arrived.

Other handicaps stand still. Fractions are carried, and a handicap is rounded down when it's used or
shown. Until the first change or full destination, that comes to

    handicap = step × surplus × average share ÷ its share, rounded down

where its *surplus* is the items that it has, less its share of all that have been placed.

So a favorite's handicap rises until it wins just often enough. A tie in adjusted score goes to the
higher score, and then to the name that sorts first.

**Start with a step of about a hundredth of the range of your scores,** such as 1 for scores from 0
to 100. Multiply coarser scores, such as one to five stars, by 25 first. With equal shares, a
favorite that leads by 30 points stays about 30 ÷ step items ahead, however many arrive. So a larger
step keeps closer to the targets, which matters if there are few items, and gives up more score.

A destination that's paused, full or seldom eligible still counts in the average share. If its share
is large, the others act as if the step were larger, and give up more score. Beside an idle share of
28, two shares of 1 act as if it were ten times as large. If its share is small, they act as if the
step were smaller, and a favorite gets further ahead.

The score *given up* is how much higher the best eligible destination with room scored. A better one
that was full doesn't count, since the cap cost that score and balance didn't.

A cap isn't paced, since the matcher doesn't know how many items will come. One that's below the
destination's target fills early, and leaves no room for better items that arrive later. If you know
roughly how many items to expect, lower the share to match the cap.

## Changing the team
A change counts from when it's made. It moves no count, and no handicap but that of whoever joins or
is levelled. The report and the score given up carry on.

| Call | What it does |
|-|-|
| `pause(name)`, `resume(name)` | A paused destination is treated as left out of every item's scores, so you can go on scoring it. It's owed nothing for that time. Everyone may be paused at once. |
| `set_share(name, share)` | Sets its share of the items from now on. |
| `set_cap(name, cap)` | Sets its cap, or removes it if that's `none`. |
| `join(name, share, cap)` | Adds a newcomer at the end, on duty, with a count of 0. The share is 1 and there's no cap, unless you give them. |
| `level(name, colleague)` | Gives it the colleague's handicap, and changes nothing else. |

A change fails with a `ChangeError` for an unknown name, a newcomer's name that's taken, a cap below
the count, or shares that total more than the limit below. Then nothing has changed, and nor has it
if you set what's already so.

A newcomer starts with the middle handicap of the open destinations, or of all if none is open. Of
two middle ones, it takes the higher.

**After a join, a return or a lifted cap, level that person with a colleague who takes the same kind
of items and was open all along.**
```stet fragment
// Ana takes the same kind of leads as these three, and has never been paused or full.
matcher.join("Eve", share: 50)
matcher.level("Eve", colleague: "Ana")

matcher.resume("Cy")
matcher.level("Cy", colleague: "Ana")

matcher.set_cap("Ben", none)
matcher.level("Ben", colleague: "Ana")
```
Otherwise they can be flooded, and win nearly every item that they're eligible for, hundreds in a
row. Or they can get none for as long. That's because handicaps drift in any team where some are
eligible more often than others. The handicap of someone who's paused or full is left behind, and
the middle one may belong to someone with other work. The matcher can't know who their peers are.

A destination that's on duty but left out of the scores builds up a shortfall, and then wins nearly
all that it can until it has caught up. Pause it instead, or level it to write the shortfall off.

Someone who leaves is paused for good. Their share still counts in the average and toward the limit.
**Move their items first. Then leave their share alone, unless it's far above their colleagues', in
which case lower it to a typical one.** Don't make it tiny:
- Small idle shares weaken the balancing, as large ones strengthen it. Take two shares of 50, a step
  of 1 and a favorite that leads by 30 points. Beside twenty leavers with shares of 50, they split
  1,000 items 515 to 485. If the leavers' shares are 1, it's 638 to 362.
- A move is priced at the giver's present share. If that was just cut from 50 to 1, handing on 100
  items can lower their handicap by thousands, and they'd be flooded if they came back.

A standing's target grows only with the items placed while that destination is on duty. Each is
divided among those on duty, full or not, by the shares then in force.

## Handing items to a colleague
If a manager reassigns items that were already placed, tell the matcher, so that later items make up
for it. You vouch that the receiver suits them.
```stet fragment
matcher.move("Ana", "Ben")  // One item, from Ana to Ben.
matcher.move("Ana", "Ben", count: 20)
```
The giver's count falls by that number, and the receiver's rises by it. For each item, the giver's
handicap falls and the receiver's rises by step × average share ÷ its own share, at today's shares.
Anyone who has items can give them, even if they're paused or full, and their handicap falls all the
same. Nobody else's count or handicap moves, and nor do the total placed, the standings' targets or
the score given up.

A move fails with a `MoveError` for an unknown name, or more items than the giver has. Otherwise,
moving none, or to the giver itself, changes nothing. **Any other move also fails if the receiver is
paused, or would end over its cap,** so resume it or raise its cap first. A move that fails has
moved nothing.

The report's items stay as they are, so it still goes by who was eligible when each arrived. It can
say that someone can get at most 3, though moves have given them 5. The giver's items from this
matcher go first. Any more come off the count that it started with, and add to the receiver's
starting count, and the report's room follows those counts. So moving items back doesn't always
restore the starting counts, and the report may differ afterward.

A move isn't a change to the team. If the counts were all that had to be saved, they still are.

## Targets that are out of reach
`out_of_reach()` looks at who was eligible for each item so far, and returns the groups that no
assignment could have served, whatever the scores.
- `:too_few_eligible`, as in "Ana + Ben should get 50 items, but can get at most 30". Two people who
  depend on the same few items are reported, even if either could meet their target alone.
- `:too_many_exclusive`, as in "Cy should get 50 items, but 70 can go nowhere else".

One cause often shows as both. A miss that's only rounding isn't reported.

A member of a group that's out of reach even alone also gets a line of its own, of the same kind.
That means that it was eligible for fewer items than its target, or that more than its target could
go nowhere else. These lines come straight after their group's, in the order that the destinations
were given. A group of one has just one line.
```text
small + big should get 550 items, but can get at most 450
small should get 100 items, but can get at most 1
```
**A member's miss is part of its group's, so don't add the two.** Here the group is 100 items short,
and 99 of those are small's.

The report's targets allow for changes and caps. A destination's *room* is the number of the
report's items that arrived while it was on duty, or its present cap less its starting count, if
that's less. The starting count is the one that it came to this matcher with, as moves have left it.
- Each item that this matcher has seen is divided among those on duty when it arrived, by the shares
  then in force. That includes items that found every eligible destination full, but not those that
  had none on duty. A destination's parts are added up.
- A destination whose exact part is more than its room has its room as its target. What's left is
  divided again among the others, in proportion to their parts, until no part is more than its room.
- Only then is each target rounded: down for `:too_few_eligible`, and up for `:too_many_exclusive`.
- If there are more items than the whole team has room for, each target is its room, and there are
  no `:too_many_exclusive` lines. The team is simply full.

So with equal shares and 900 leads, Ana's cap of 50 gives her a target of 50, and Ben and Cy 425
each. She's short even alone only if she was eligible for fewer than 50.

What a cap can't take may raise a paused destination's target in the report, but only up to the
number of items that arrived while it was on duty. Its handicap and standing don't move. That limit
holds for each destination alone, and not for a group. So a cap's overflow can make a whole shift
seem short, though every item was scored for everyone. Lowering the capped share to match the cap
avoids that.

An unplaced item that's sent again counts twice in the report. If you might send one again,
`preview` it first, and only `assign` it once it would be placed.

The standings' targets don't allow for caps, and are of the items placed, including carried-over
ones. So after a cap fills or a rebuild, either can show a miss that the other doesn't.

## Saving and carrying on
Save every field of `matcher.destinations()`, and pass them to `Matcher.new` with the same step. The
new matcher keeps their pauses, handicaps and standings, and makes the same choices. Its `given_up`
and `out_of_reach()` start afresh.

Until the first change or full destination, the counts hold all that's been learned. Once they
don't, each destination also has its handicap and target in `carried`, and keeps those whatever
step, shares or others it's given with. One that's given with just a count starts with the handicap
that its surplus gives, and with its plain share of all the counts as its target. So to add someone
or change a share, make the matcher first, and then make the change as described above.

## Size and limits
A score can be any Int. The step, and the total of the shares, can be from 1 to 2^32 - 1, and the
starting counts can add up to 2^55. Handicaps and targets are carried to 126 binary places,
so all the rounding in a matcher's life is far below a millionth.

Placing an item takes no longer when it fills a cap. `join` sorts the team's handicaps, and the
other changes take the same short time in any team. So does a move, of any number of items.

A matcher keeps a count for each different set of eligible destinations that it has seen. If the
sets seldom repeat, that grows with the items, so rebuild a long-lived matcher now and then. In
bench/main.stet, a million items each have their own set of 10 out of 1,000 destinations. Placing
them takes about a second and 100 MB, and `out_of_reach()` then takes 2 seconds and 400 MB more.
It can take twice as long if the sets are territories. With 100,000 destinations and a few million
sets, it can take ten seconds.

The report's memory is in proportion to the team and the sizes of the different sets, however they
overlap. With 4,000 nested tiers, or peer review among 3,000, it takes under a second and 300 MB.

## What's proved
Each of these holds for every input, in calls that don't panic.

A *target* here is the one in the standings, except in the list on the report. Turning it into the
float that's shown is only tested. A *part* is a destination's share of the report's items, before
caps. The report's own targets also depend on room, so a cap or a move can change them for anyone,
even someone who's paused.

**Setting up**
- `Matcher.new` accepts every setup but those that its row in the table lists, and a refusal names a
  fault that the setup has. The matcher starts with the names, shares, caps, counts and pauses
  given, and with the handicaps and targets that they carry or that their counts give.

**Placing an item**
- An item goes to the open, eligible destination that has the highest adjusted score, and is
  unplaced only if there's none. It's refused only if it names an unknown destination, and the
  refusal gives that name. `preview` returns what `assign` would.
- No destination ever has more than its cap.
- Adding the same whole number to all of an item's scores changes neither where it goes nor the
  score given up. Nor does listing the scores in another order.
- A placed item adds one to its destination's count and no other. An unplaced item changes no count
  of a destination, and a refused one changes nothing.
- An item moves each handicap and target by just what the rules above say, to 126 binary places.
- The score given up is as described above, and `given_up` is its total.
- `handicap` and `standings()` give the handicaps that are used. The standings also have the right
  names, order, counts, room and pauses.
- A matcher that's rebuilt from its `destinations()`, with the same step and at most 2^55 items,
  has the same destinations, with their pauses, handicaps and targets, and makes the same choice for
  the next item.

**Changing the team**
- A change is refused just when the list above says, and then changes nothing. Nor does setting
  what's already so.
- A pause, a resume, a share or a cap sets just that. It moves nobody's count, handicap, target or
  part, nor the score given up or the report's items.
- `level` gives one destination its colleague's handicap, and moves nothing else.
- `join` adds the newcomer last, on duty, with nothing placed or owed, and moves nothing else. Its
  handicap is that of someone who's open, if anyone is. That it's the middle one is only tested.

**Moving items**
- A move is refused just when the section on moves says, for a reason that's true, and then changes
  nothing. Nor does moving none, or to the giver itself.
- Otherwise the giver loses just the items that the receiver gains, and their handicaps and starting
  counts move as that section says, to 126 binary places for each item. No other destination
  changes. Nor does any share, cap, pause, target or part, the total placed, the score given up or
  the report's items.
- No move takes a destination over its cap, or adds to the count of one that's paused.
- If the counts were all that had to be saved, they still are, and each handicap is exactly the one
  that its new surplus gives.

**Over a stream of items of any length, in any order, with no changes or moves among them**
- A paused destination gets nothing, and comes back with the handicap, the target and the part that
  it left with. The others' handicaps may have risen meanwhile, so it can still win a long run of
  items unless you level it.
- In a new matcher that's given nothing `carried` and nobody paused, each handicap is exactly the
  one that its surplus gives, and the counts are all that has to be saved, until someone is full.
- A favorite isn't swamped. Take a rival that stays open and is eligible whenever the favorite is,
  and let *lead* be the most that the favorite outscores it by. The favorite gets no item while its
  handicap is lead + 1 or more above the rival's. So it ends at most one item past that point, or
  else no further ahead than it began. If the shares are equal, nobody is paused or full, and the
  counts are all that has to be saved, that limit is lead ÷ step + 1 items more than the rival.
- The destinations get their shares. Let *slack* be (spread + 1) ÷ step, where no two scores of one
  item are more than *spread* apart, and let *weight* be a destination's share ÷ the average share.
  It's over its target by less than weight × slack + 1 items, and under it by less than
  weight × (slack + 1). This needs a fresh start from zero, no caps, pauses or changes, and every
  item to be eligible for every destination.

**The report on what's out of reach**
- Each item that has an eligible destination on duty is tallied once, for just those destinations,
  even if they're all full. Refused items and carried-over counts aren't tallied.
- Before it's rounded, each target is the same multiple of the destination's part, or its room if
  that's less. They add up to the tallied items, unless the team has no room for that many. Then
  each is its room, and no line is `:too_many_exclusive`. Without changes, the parts are the exact
  shares. After one, they're used with all of their 126 binary places, and a target within 2^-33 of
  a whole number counts as that number. That this covers the parts' rounding is only tested.
- No line asks for more than its destinations' room, as the report counts it. That takes off only
  their starting counts, so a line can name someone who's now full.
- A group or a member that's reported really is out of reach. A line's `target` is the total of its
  destinations' rounded targets, and no assignment of the tallied items gets closer to it than
  `closest`. This rests on a check that runs on every call (see below). It doesn't show that a group
  or a member is ever reported, which is only tested.

## What's checked as it runs
- The search inside `out_of_reach()` isn't proved. Each group and member that it finds is checked by
  a function that is, and the call panics if one is wrong.
- Positions and totals inside `assign` and `out_of_reach()`, and counts, which stop at 2^56. A
  `carried` that's made up by hand can overflow, if it's near 2^126. So can a handicap after
  hundreds of moves of about 2^55 items, with the largest step and shares, and changes between them.
  `out_of_reach()` can also panic on so many sets that its search would need tens of GB.
- A share or a step that's out of range panics where it's passed in.

## What's only tested
- That all the rules work together through changes and moves. A model with exact fractions is run
  through moves and every kind of change, on up to five destinations with starting counts and with
  shares large and small. Each choice, standing and report has to agree with it, and a matcher
  that's saved and made again along the way has to make the same choices and have the same
  standings.
- That `out_of_reach()` misses nothing, so that an empty report means that the targets could have
  been met within the caps, and that some assignment does reach `closest`, caps aside. It's compared
  with trying every assignment of up to 20 items to four destinations, with caps, carried-over
  counts and refused items, and with trying every group of eight destinations, with caps and up to
  2,400 items. Its search is also compared with the graph package's maximum flow, on up to 100
  destinations, and it finds each of a dozen groups that were planted among 289.
- That the report is exact to the item beside a share of any size that has no room, while up to
  2,000 others take turns on duty.
- That each destination that's out of reach even alone has just one line of its own, in the right
  place. That's compared with counting its items by hand, in those teams of four and eight.
- That shares come close to their targets on random streams in which eligibility varies, and that
  what a full destination can't take is spread in proportion.
- That the total score is close to the best in hindsight for the same counts. On a few random
  streams with up to eight destinations, uneven shares and partial eligibility, it's within half a
  step for each item. With three equal shares, a cap at half of the favorite's target, a step of 1
  and scores from 0 to 100, it's within two points for each item. Neither is a limit: where most of
  the share belongs to a destination that fills early, the loss can be six points for each item.
- That `out_of_reach()` is about as quick for territories and tiers as for sets that are drawn at
  random, with up to 4,000 destinations, and where all of those have caps.
- That its time and memory stay in proportion where large sets overlap, as tiers, skills, ranges or
  peer review, among 1,200 destinations. For tiers and peer review among up to 4,000, it has to take
  under 5 seconds and 2 GB.
- That placing is about as quick while 40,000 caps fill, and that changes are about as quick after
  half a million earlier rounds of them. That moving a billion items is about as quick as moving
  one.
- That a destination that's given a count level with the others' gets just its share from then on.
- What the advice on levelling and on leavers does, in a few examples.
- The `target` in the standings as a float, the reason that a refused change gives, the wording of
  messages, and that a rebuilt matcher goes on making the same choices after its first.
