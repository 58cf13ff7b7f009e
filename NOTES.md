# Notes

## Open questions
None.

## Rules that must always hold
1. An item goes to the eligible destination with room that has the highest adjusted score. It's
   reported as unplaced only if there's no such destination. One that's paused isn't eligible.
2. No destination ever has more than its cap, whether its items were placed or moved there.
3. Adding the same whole number to all of an item's scores never changes where it goes.
4. No item is lost or counted twice. An item, a change or a move that's refused changes nothing, and
   nor does setting what's already so.
5. A favorite isn't swamped: while another destination could take its items, it gets only a bounded
   number of items ahead between one change or move and the next.
6. The score reported as given up is what the item really lost to balancing.
7. A target is reported as out of reach only if no assignment could have met it. If nothing is
   reported, some assignment within the caps could have met them all, whatever the shares, leaving
   items unplaced only if the whole team is full. The caps and starting counts are those that now
   stand, and an item is eligible only for those that it was scored for, wherever it was moved
   later.
8. The report never says that anyone should get more than their cap has room for, or more than
   arrived while they were on duty.
9. A destination that's out of reach even alone always has a line of its own. In a team that's
   simply full, that's only one that was eligible for too few.
10. A change moves no count, and no handicap but that of whoever joins or is levelled.
11. A paused destination gets nothing, even by a move, and is owed nothing for that time. In the
    report alone, what a cap can't take may raise its target, up to the items that arrived while it
    was on duty.
12. Until the first change or full destination, the handicaps and targets are just those that the
    counts give, and the counts are all that has to be saved. A move doesn't count as a change.
13. A matcher that's made from saved destinations, with the same step, keeps their pauses, handicaps
    and standings, and makes the same choices.
14. A move loses no item and makes none, and happens whole or not at all.
15. A move touches no count or handicap but the giver's and the receiver's. It leaves the total
    placed, the standings' targets, the score given up and the report's items as they are.
16. The report's memory stays in proportion to the team and the different sets seen, however they
    overlap.

## Other rules
- A cap counts all that a destination has, and isn't paced. Giving items away makes room again.
- A destination that's full or paused counts in the average share, and no item that arrives moves
  its handicap.
- For each item that's moved, the giver's handicap falls and the receiver's rises by step × average
  share ÷ its own share, at today's shares. The giver may be paused or full.
- A giver's items from this matcher go first. The rest pass from its starting count to the
  receiver's.
- A move is checked for the giver's name, the receiver's, and then the giver's count. After that,
  moving none or to the giver itself is accepted, even if the receiver is paused or full.
- `Matcher.new` takes counts as they're given, and its shares apply to those that come with just a
  count. Its report starts afresh.
- A standing's target grows with the items placed while it's on duty, even if it's full.
- A share can't be zero.
- A paused destination keeps its name, and its share counts toward the limit. It can be changed or
  levelled like any other, and so can a full one. Either can be the colleague.
- Whoever joins or is levelled takes the fraction of the handicap too.
- The standings' `has_room` is only about the cap, so it can be true of someone who's paused.
- Items that one destination can't take are spread over the others in proportion to their shares.
- An unplaced item moves no handicap, and isn't kept to be tried again.
- The report on what's out of reach counts an item whose eligible destinations were all full, but
  not one that had none on duty.
- After a change, a target in the report that's within 2^-33 of a whole number counts as that
  number.
- In the report, groups with too few items come first, in the order of their first destinations.
  Those with too many follow, in the order that their first items arrived.
- Names are compared exactly, so "Ana" and "ana" are two destinations.
