# Notes

## Open questions
None.

## Rules that must always hold
1. An item goes to the eligible destination with room that has the highest adjusted score. It's
   reported as unplaced only if there's no such destination.
2. No destination is ever given more than its cap.
3. Adding the same whole number to all of an item's scores never changes where it goes.
4. No item is lost or counted twice, and one that's refused changes nothing.
5. A favorite isn't swamped: while another destination could take its items, it gets only a bounded
   number of items ahead.
6. The score reported as given up is what the item really lost to balancing.
7. A target is reported as out of reach only if no assignment could have met it. If nothing is
   reported, some assignment within the caps could have met them all, leaving items unplaced only if
   the whole team is full.
8. The report never says that anyone should get more than their cap has room for.
9. A destination that's out of reach even alone always has a line of its own. In a team that's
   simply full, that's only one that was eligible for too few.

## Other rules
- A cap counts all that a destination has been given, and isn't paced.
- A full destination counts in the average share.
- `Matcher.new` takes counts as they're given, and its shares apply to them too. Its report starts
  afresh.
- The standings' targets are plain shares of all the items placed.
- A share can't be zero. To pause a destination, leave it out of the scores, or set its cap to its
  count.
- Items that one destination can't take are spread over the others in proportion to their shares.
- An unplaced item moves no handicap, and isn't kept to be tried again.
- The report on what's out of reach counts an item whose eligible destinations were all full, but
  not one that had none.
- In the report, groups with too few items come first, in the order of their first destinations.
  Those with too many follow, in the order that their first items arrived.
- Names are compared exactly, so "Ana" and "ana" are two destinations.
