# Notes

## Open questions
- Should what a cap can't take go to someone who was paused when it arrived? The ticket adds up the
  parts first and applies the caps afterward, and the report does just that. Say that a has a cap of
  10, and c is paused after 30 items for a, b and c. After 100 more, c's target in the report has
  gone from 10 to 17, which looks like being owed for the pause (rule 11). It can never pass the 30
  that arrived while c was on duty, and c's handicap and standing don't move.

## Rules that must always hold
1. An item goes to the eligible destination with room that has the highest adjusted score. It's
   reported as unplaced only if there's no such destination. One that's paused isn't eligible.
2. No destination is ever given more than its cap.
3. Adding the same whole number to all of an item's scores never changes where it goes.
4. No item is lost or counted twice. An item or a change that's refused changes nothing, and nor
   does setting what's already so.
5. A favorite isn't swamped: while another destination could take its items, it gets only a bounded
   number of items ahead between one change and the next.
6. The score reported as given up is what the item really lost to balancing.
7. A target is reported as out of reach only if no assignment could have met it. If nothing is
   reported, some assignment within the caps could have met them all, leaving items unplaced only if
   the whole team is full. The caps are those that now stand.
8. The report never says that anyone should get more than their cap has room for, or more than
   arrived while they were on duty.
9. A destination that's out of reach even alone always has a line of its own. In a team that's
   simply full, that's only one that was eligible for too few.
10. A change moves no count, and no handicap but that of whoever joins or is levelled.
11. A paused destination gets nothing, and is owed nothing for that time.
12. Until the first change or full destination, the handicaps and targets are just those that the
    counts give, and the counts are all that has to be saved.
13. A matcher that's made from saved destinations, with the same step, keeps their pauses, handicaps
    and standings, and makes the same choices.

## Other rules
- A cap counts all that a destination has been given, and isn't paced.
- A destination that's full or paused counts in the average share, and its handicap stands still.
- `Matcher.new` takes counts as they're given, and its shares apply to those that come with just a
  count. Its report starts afresh.
- A standing's target grows with the items placed while it's on duty, even if it's full.
- A share can't be zero.
- A paused destination keeps its name, and its share counts toward the limit. It can be changed or
  levelled like any other, and so can a full one. Either can be the colleague.
- Whoever joins or is levelled takes the fraction of the handicap too.
- The standings' `has_room` is only about the cap, so it can be true of someone who's paused.
- Items that one destination can't take are spread over the others in proportion to their shares.
- An unplaced item moves no handicap, and isn't kept to be tried again.
- The report on what's out of reach counts an item whose eligible destinations were all full, but
  not one that had none on duty.
- After a change, a target in the report that's within 2^-33 of a whole number counts as that
  number.
- In the report, groups with too few items come first, in the order of their first destinations.
  Those with too many follow, in the order that their first items arrived.
- Names are compared exactly, so "Ana" and "ana" are two destinations.
