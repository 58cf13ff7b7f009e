# Notes

## Open questions
- **What does a cap count?** The spec doesn't say that items ever leave. A cap counts all that a
  destination has been given.
- **What are the targets shares of?** Of all the items placed so far, and not of a recent window. So
  a destination that was ineligible for a while is favored afterward, until it has caught up. A
  change of shares applies to the past too: going from 50/50 to 55/45 after 100,000 items sends the
  next 11,000 one way, whatever they score. `Matcher.new` could level the counts instead.
- **Should the report survive a rebuild?** The targets in rule 7 are shares of the items that this
  matcher has seen. So a rebuilt matcher is silent about a shortfall from before, and one that's
  rebuilt for each request never reports anything useful. It can also report a target that its
  standings show as met. Carrying the report over would mean saving the tally of eligible sets too.
- **Should a full destination still count in the average share?** It does, so a large one makes the
  step larger for the others, and that costs score. Leaving it out would move every handicap when it
  fills.
- **Should a cap below the target be paced?** It isn't, so it fills early, which has cost up to six
  points for each item. Pacing would need the number of items to expect.

## Rules that must always hold
1. An item goes to the eligible destination with room that has the highest adjusted score. It's
   reported as unplaced only if there's no such destination.
2. No destination is ever given more than its cap.
3. Adding the same whole number to all of an item's scores never changes where it goes.
4. No item is lost or counted twice, and one that's refused changes nothing.
5. A favorite isn't swamped: while another destination could take its items, it gets only a bounded
   number of items ahead.
6. The score reported as given up is what the item really lost to balancing.
7. A target is reported as out of reach only if no assignment could have met it. If nothing is
   reported, some assignment within the caps could have met them all, leaving items unplaced only if
   the whole team is full.
8. The report never says that anyone should get more than their cap has room for.
9. A destination that's out of reach even alone always has a line of its own. In a team that's simply
   full, that's only one that was eligible for too few.

## Other rules
- A share can't be zero. To pause a destination, leave it out of the scores, or set its cap to its
  count.
- Items that one destination can't take are spread over the others in proportion to their shares.
- An unplaced item moves no handicap, and isn't kept to be tried again.
- The report on what's out of reach counts an item whose eligible destinations were all full, but
  not one that had none.
- Names are compared exactly, so "Ana" and "ana" are two destinations.
