# Notes

## Open questions
- **What does a cap count?** The spec doesn't say that items ever leave. A cap counts all that a
  destination has been given.
- **What are the targets shares of?** Of all the items placed so far, and not of a recent window. So
  a destination that was ineligible for a while is favored afterward, until it has caught up.
- **Should the report on what's out of reach allow for caps and carried-over counts?** The spec
  speaks only of eligibility, so the targets in rule 7 are shares of the items that this matcher has
  seen, and its assignments ignore caps. So an empty report doesn't mean that the caps allow the
  targets. And a rebuilt matcher can report a target that its standings show as met, when the new
  items only made up for the counts that were carried over.

## Rules that must always hold
1. An item goes to the eligible destination with room that has the highest adjusted score. It's
   reported as unplaced only if there's no such destination.
2. No destination is ever given more than its cap.
3. Adding the same whole number to all of an item's scores never changes where it goes.
4. No item is lost or counted twice, and one that's refused changes nothing.
5. A favorite isn't swamped: while another destination could take its items, it gets only a bounded
   number of items ahead.
6. The score reported as given up is what the item really lost to balancing.
7. A target is reported as out of reach only if no assignment could have met it, and if nothing is
   reported, some assignment could have met them all.

## Other rules
- A share can't be zero. To pause a destination, leave it out of the scores, or set its cap to its
  count.
- Items that one destination can't take are spread over the others in proportion to their shares.
- An unplaced item moves no handicap, and isn't kept to be tried again.
- The report on what's out of reach counts an item whose eligible destinations were all full, but
  not one that had none. So its targets can be higher than those in the standings.
- Names are compared exactly, so "Ana" and "ana" are two destinations.
