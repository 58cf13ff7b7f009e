# quotamatch
This package sends leads, tickets or other items to the people or queues that suit them best, while
giving each of those *destinations* its share of the work.

Always choosing the best score usually swamps a few favorites. So a matcher learns a *handicap* for
each destination, and subtracts it from that destination's scores. A favorite's handicap rises until
it wins just often enough.

## A first program
In your own Stet project, run `stet add DIR local/quotamatch`, where DIR is this folder. Then put
this in src/main.stet, and run it with `stet run`.

```stet
import local/quotamatch { Destination, Matcher }

fn main() {
  team = [Destination { name: "Ana", share: 50 }, Destination { name: "Ben", share: 50, cap: 100 }]
  var matcher = Matcher.new(team, step: 10)

  for _ in 0..4 {
    match matcher.assign(Map.of_pairs([("Ana", 80), ("Ben", 65)])) {
      :placed(to) => Console.print("{to.destination}, giving up {to.given_up}")
      :unplaced(reason) => Console.print("unplaced: {reason.name}")
    }
  }

  for line in matcher.out_of_reach() { Console.print("out of reach: {line}") }
}
```
```text
Ana, giving up 0
Ana, giving up 0
Ben, giving up 15
Ana, giving up 0
```
Ana is the better match every time. But after two items her handicap outweighs her lead of 15
points, so Ben gets the third. demo/main.stet is a longer example, with a cap that fills and a
target that's out of reach.

## Everyday use
### Setting up
`Matcher.new(destinations, step)` takes the *team*, in which each destination has a name, a share
and perhaps a cap. Shares are relative, so 3 and 1 mean 75% and 25%. A cap is the most items that a
destination may have in all. The call fails if there are no destinations, two have one name, one is
already over its cap, or a total is over the [limits](#limits).

The step says how far each item moves a handicap. **Start with a step of about a hundredth of the
range of your scores,** such as 1 for scores from 0 to 100. Multiply coarser scores, such as one to
five stars, by 25 first. With equal shares, a favorite that leads by 30 points stays about 30 ÷ step
items ahead, however many arrive. So a larger step keeps closer to the targets, which matters if
there are few items, and gives up more score.

A cap isn't paced, since the matcher doesn't know how many items will come. One that's below the
destination's target fills early, and leaves no room for better items that arrive later. If you know
roughly how many items to expect, lower the share to match the cap.

### Placing items
Call `assign(scores)` with a score for each destination that's *eligible* for the item, and leave
out the others. It fails if a name is unknown. `preview(scores)` returns what `assign` would, and
changes nothing.

A destination is *on duty* unless it's paused, and *open* if it's also below its cap. The item goes
to the open, eligible destination whose score is highest once its handicap is subtracted. A tie goes
to the higher score, and then to the name that sorts first.

You get back the destination, its score and the score *given up*, which is how much higher the best
open, eligible destination scored. A better one that was full doesn't count, since the cap cost that
score and balance didn't.

If nobody can take the item, it's unplaced, as `:none_eligible` or `:all_full`. It moves no
handicap, and the matcher doesn't keep it. If you might send it again, `preview` it first, and only
`assign` it once it would be placed. Otherwise it counts twice in the report on what's out of reach.

### Seeing how it's going
`standings()` gives each destination's count, target and handicap, and says whether it has room or
is paused. `handicap(name)` gives the points that will be subtracted from one destination's next
score. The fields `placed` and `given_up` are running totals of the items and the score given up.

`out_of_reach()` is the *report*. It looks at who was eligible for each item so far, and returns the
groups whose targets no assignment could have met, whatever the scores. Its lines are of two kinds,
and one cause often shows as both.
- A `:too_few_eligible` line reads "Ana + Ben should get 50 items, but can get at most 30". Two
  people who depend on the same few items are reported, even if either could meet their target
  alone.
- A `:too_many_exclusive` line reads "Cy should get 50 items, but 70 can go nowhere else".

A member of a group that's out of reach even alone also gets a line of its own. **Its miss is part
of its group's, so don't add the two.** Here the group is 100 items short, and 99 are small's.
```text
small + big should get 550 items, but can get at most 450
small should get 100 items, but can get at most 1
```

### Changing the team
A *change* counts from when it's made. It moves no count, and no handicap but that of whoever joins
or is levelled. The report and the score given up carry on, and setting what's already so changes
nothing.
- `pause(name)` treats a destination as left out of every item's scores until `resume(name)`, so you
  can go on scoring it. It's owed nothing for that time. Everyone may be paused at once.
- `set_share(name, share)` sets its share of the items from now on.
- `set_cap(name, cap)` sets its cap, or removes it if that's `none`.
- `join(name, share, cap)` adds a newcomer at the end, on duty, with a count of 0. The share is 1
  and there's no cap, unless you give them.
- `level(name, colleague)` gives it the colleague's handicap, and changes nothing else.

A change fails with a `ChangeError` for an unknown name, a newcomer's name that's taken, a cap below
the count, or shares that total more than the limit. Then nothing has changed.

**After a join, a return or a lifted cap, level that person with a colleague who takes the same kind
of items and was open all along.** Otherwise they can be *flooded*, and win nearly every item that
they're eligible for, hundreds in a row. Or they can get none for as long.
```stet fragment
// Ana takes the same kind of leads as Eve, and has never been paused or full.
matcher.join("Eve", share: 50)
matcher.level("Eve", colleague: "Ana")
```
A destination that's on duty but left out of the scores builds up a shortfall, and then wins nearly
all that it can until it has caught up. Pause it instead, or level it to write the shortfall off.

Someone who leaves is paused for good. **Move their items first. Then leave their share alone,
unless it's far above their colleagues', in which case lower it to a typical one.**

### Handing items to a colleague
If a manager reassigns items that were already placed, tell the matcher, so that later items make up
for it. You vouch that the receiver suits them.
```stet fragment
matcher.move("Ana", "Ben")  // One item, from Ana to Ben.
matcher.move("Ana", "Ben", count: 20)
```
The giver's count and handicap fall, and the receiver's rise. Anyone who has items can give them,
even if they're paused or full, and giving makes room under a cap again.

A *move* fails with a `MoveError` for an unknown name, or more items than the giver has. Otherwise,
moving none, or to the giver itself, changes nothing. **Any other move also fails if the receiver is
paused, or would end over its cap,** so resume it or raise its cap first. A move that fails has
moved nothing.

### Saving and carrying on
Save every field of `matcher.destinations()`. To *rebuild* the matcher, pass them to `Matcher.new`
with the same step. It keeps their pauses, handicaps and standings, and makes the same choices. Its
`given_up` and its report start afresh. To add someone or change a share, rebuild first, and then
make the change.

## What's proved and what's tested
### What's proved
The compiler proves each of these for every input, in calls that don't panic. Some refer to the
[fine points](#fine-points), which give the exact rules.

- **Caps hold.** No destination ever has more than its cap.
- **Each item goes where the rule says,** and is unplaced only if no eligible destination is open.
  The score given up and its total are right, and `preview` agrees with `assign`.
- **Only the differences between an item's scores matter.** Adding the same whole number to all of
  them changes neither where it goes nor the score given up. Nor does listing them in another order.
- **No item is lost or counted twice.** A placed item adds one to its destination's count and no
  other, and an unplaced one adds to none. A giver loses just the items that the receiver gains.
- **A setup, an item, a change or a move is refused just when this page says,** and a refusal
  changes nothing. For all but a change, the reason that's given is true.
- **A matcher starts with the destinations that it's given,** and with the handicaps and targets
  that they carry or that their counts give.
- **An item moves each handicap and each standing's target by just what the fine points say,** to
  the precision that they're carried in. `handicap` and `standings()` give the handicaps that are
  used, and the standings have the right names, order, counts, room and pauses.
- **A change does just what's listed for it,** and moves nobody's target in the standings or part in
  the report. A newcomer is owed nothing, and has the handicap of someone who's open, if anyone is.
- **A move changes two counts, starting counts and handicaps as the fine points say.** It leaves
  alone all that they list, and every share, cap, pause and part. It never adds to the count of
  someone who's paused, and moving none, or to the giver itself, changes nothing.
- **A paused destination gets no items.** If only items arrive meanwhile, it comes back with the
  handicap, the standing's target and the part that it left with.
- **A favorite isn't swamped, and the destinations get their shares,** within the bounds and on the
  conditions in [How close it keeps](#how-close-it-keeps).
- **A rebuilt matcher is like the one that was saved,** if it has the same step and at most 2^55
  items. It has the same destinations, pauses, handicaps and targets, and makes the same choice for
  the next item.
- **The counts give the handicaps** of a new matcher that's given nothing `carried` and nobody
  paused, and are all that has to be saved, through any items until someone is full. A move keeps
  that so.
- **The report counts the right items,** each once, for just its eligible destinations that were on
  duty. Its targets follow from the parts and the room as the fine points say, and no line asks for
  more than its destinations' room. A team that's simply full has no `:too_many_exclusive` line.

### What's checked as it runs
- **Whoever is reported really is out of reach.** A line's `target` is the total of its
  destinations' rounded targets, and no assignment of the report's items gets closer to it than
  `closest`. The search isn't proved. A proved function checks each group and member that it finds,
  on every call, and the call panics if one is wrong.
- Positions and totals inside `assign` and `out_of_reach()` are checked too, and so are the
  [limits](#limits).

### What's only tested
- **The report misses nothing.** So an empty one means that the targets could have been met within
  the caps, and some assignment does reach `closest`, caps aside. It's compared with trying every
  assignment of up to 20 items to four destinations, with caps, starting counts and refused items,
  and with trying every group of eight destinations, with caps and up to 2,400 items. In those
  teams, whoever is out of reach even alone has just one line, in the right place. The search is
  also compared with the graph package's maximum flow, on up to 100 destinations, and it finds each
  of a dozen groups that were planted among 289.
- **Rounding doesn't tip one of the report's targets.** It's exact to the item beside a share of any
  size that has no room, while up to 2,000 others take turns on duty.
- **All the rules work together.** A model with exact fractions is run through moves and every kind
  of change, on up to five destinations with starting counts and with shares large and small. Each
  choice, standing and report has to agree with it. A matcher that's rebuilt along the way has to go
  on making the same choices, with the same standings.
- **Shares come close to their targets when eligibility varies,** on random streams. What a full
  destination can't take is spread in proportion, and one whose starting count is even with the
  others' gets just its share from then on.
- **The total score is close to the best in hindsight** for the same counts. On a few random streams
  with up to eight destinations, uneven shares and partial eligibility, it's within half a step for
  each item. With three equal shares, a cap at half of the favorite's target, a step of 1 and scores
  from 0 to 100, it's within two points for each item. Neither is a limit: where most of the share
  belongs to a destination that fills early, the loss can be six points for each item.
- **The report stays quick.** It's about as quick for territories and tiers as for sets that are
  drawn at random, with up to 4,000 destinations, and where all of those have caps. Its time and
  memory stay in proportion where large sets overlap, as tiers, skills, ranges or peer review, among
  1,200 destinations. For tiers and peer review among up to 4,000, it has to take under 5 seconds
  and 2 GB.
- **The other calls stay quick.** Placing is timed while 40,000 caps fill, changes after half a
  million earlier rounds of them, and moving a billion items against moving one.
- **The smaller things have tests of their own.** They are the advice on levelling and on leavers,
  that a newcomer's handicap is the middle one, the standings' targets as floats, the reason for a
  refused change, which of a move's faults is given, the order of the report's lines,
  `Destination.has_room` and the wording of messages.

## Fine points
### How handicaps and targets move
Each placed item raises the winner's handicap by step × average share ÷ its share. It also lowers
every open destination's, the winner's included, by step × average share ÷ the total share of those
that were open when the item arrived. Other handicaps stand still. So the items that one destination
can't take are spread over the others in proportion to their shares.

Handicaps and targets are carried to 126 binary places, so all the rounding in a matcher's life is
far below a millionth. A handicap is rounded down when it's used or shown. Until the first change or
full destination, it comes to

    handicap = step × surplus × average share ÷ its share, rounded down

where its *surplus* is the items that it has, less its share of all that have been placed.

A standing's target grows only with the items placed while that destination is on duty. Each is
divided among those on duty, full or not, by the shares then in force.

A newcomer starts with the middle handicap of the open destinations, or of all if none is open. Of
two middle ones, it takes the higher. Levelling is still needed because handicaps drift in any team
where some are eligible more often than others. The handicap of someone who's paused or full is left
behind, and the middle one may belong to someone with other work. The matcher can't know who their
peers are.

### Idle shares
A destination that's paused, full or seldom eligible still counts in the average share. If its share
is large, the others act as if the step were larger, and give up more score. Beside an idle share of
28, two shares of 1 act as if it were ten times as large.

If its share is small, they act as if the step were smaller, and a favorite gets further ahead. So
don't make a leaver's share tiny. Take two shares of 50, a step of 1 and a favorite that leads by 30
points. Beside twenty leavers with shares of 50, they split 1,000 items 515 to 485. If the leavers'
shares are 1, it's 638 to 362.

### How close it keeps
These bounds hold over a stream of items of any length, in any order, with no changes or moves among
them.

Take a favorite, and a rival that stays open and is eligible whenever the favorite is. Let *lead* be
the most that the favorite outscores it by. The favorite gets no item while its handicap is lead + 1
or more above the rival's. So it ends at most one item past that point, or else no further ahead
than it began. If the shares are equal, nobody is paused or full, and the counts are all that has to
be saved, that limit is lead ÷ step + 1 items more than the rival.

Now take a fresh start from zero, with no caps, pauses or changes, where every item is eligible for
every destination. Let *slack* be (spread + 1) ÷ step, where no two scores of one item are more than
*spread* apart, and let *weight* be a destination's share ÷ the average share. It's over its
standing's target by less than weight × slack + 1 items, and under it by less than
weight × (slack + 1).

### What a move does
For each item, the giver's handicap falls and the receiver's rises by step × average share ÷ its own
share, even if the giver is paused or full. Nobody else's count or handicap moves, and nor do the
total placed, the standings' targets, the score given up or the report's items.

A move is priced at today's shares, which is why a leaver's items should be moved first. If the
giver's share was just cut from 50 to 1, handing on 100 items can lower their handicap by thousands,
and they'd be flooded if they came back.

A destination's *starting count* is the one that it came to this matcher with. The giver's items
from this matcher go first, and any more pass from its starting count to the receiver's. So moving
items back doesn't always restore the starting counts, and the report may differ afterward.

### The report's targets
The report's items are those that this matcher has seen. That includes items that found every
eligible destination full, but not refused ones, those that had none on duty, or starting counts.
It goes by who was eligible when each arrived, so it can say that someone can get at most 3, though
moves have given them 5.

A destination's *room* in the report is the number of those items that arrived while it was on duty,
or its present cap less its starting count, if that's less. So a line can name someone who's now
full, and a cap or a move can change anyone's target here. The targets are found in four steps.
1. Each item is divided among those on duty when it arrived, by the shares then in force. What a
   destination gets of them all is its *part*, which takes no account of caps.
2. Each target starts as the part. One that's more than its room is held to that room, and what's
   left is divided again among the others, in proportion to their parts, until all of them fit.
3. If there are more items than the whole team has room for, each target is its room, and there are
   no `:too_many_exclusive` lines. The team is simply full.
4. Only then is each target rounded, down for `:too_few_eligible` and up for `:too_many_exclusive`,
   so a miss that's only rounding isn't reported. Without changes, the parts are exact. After one,
   they keep all of their binary places, and a target within 2^-33 of a whole number counts as that
   number.

So with equal shares and 900 leads, Ana's cap of 50 gives her a target of 50, and Ben and Cy 425
each. She's short even alone only if she was eligible for fewer than 50.

A member is out of reach even alone if it was eligible for fewer items than its target, or if more
than its target could go nowhere else. Its line is of the same kind as its group's. These lines come
straight after the group's, in the order that the destinations were given, and a group of one has
just one line.

What a cap can't take may raise a paused destination's target here, up to its room, though its
handicap and standing don't move. That limit holds for each destination alone, and not for a group.
So a cap's overflow can make a whole shift seem short, though every item was scored for everyone.
Lowering the capped share to match the cap avoids that.

The standings' targets don't allow for caps, and are of the items placed, including starting counts.
So after a cap fills or a rebuild, either they or the report can show a miss that the other doesn't.

### What's saved
Until the first change or full destination, the counts hold all that's been learned, and a move
isn't a change. Once they don't, each destination also has its handicap and target in `carried`, and
keeps those whatever step, shares or others it's given with. One that's given with just a count
starts with the handicap that its surplus gives, and with its plain share of all the counts as its
target.

### Limits
A score can be any Int. The step, each share and the total of the shares, including those of people
who are paused, can be from 1 to 2^32 - 1. A share or a step that's out of range panics where it's
passed in. The starting counts can add up to 2^55, and a count stops with a panic at 2^56.

A `carried` that's made up by hand can overflow and panic, if it's near 2^126. So can a handicap
after hundreds of moves of about 2^55 items, with the largest step and shares, and changes between
them. `out_of_reach()` can also panic on so many sets that its search would need tens of GB.

### Time and memory
Placing an item takes no longer when it fills a cap. `join` sorts the team's handicaps, and the
other changes take the same short time in any team. So does a move, of any number of items.

A matcher keeps a count for each different set of eligible destinations that it has seen. If the
sets seldom repeat, that grows with the items, so rebuild a long-lived matcher now and then. In
bench/main.stet, a million items each have their own set of 10 out of 1,000 destinations. Placing
them takes about a second and 100 MB, and `out_of_reach()` then takes 2 seconds and 400 MB more.
It can take twice as long if the sets are territories. With 100,000 destinations and a few million
sets, it can take ten seconds.

The report's memory is in proportion to the team and the sizes of the different sets, however they
overlap. With 4,000 nested tiers, or peer review among 3,000, it takes under a second and 300 MB.
