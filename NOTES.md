# Notes

## Open questions
None.

## Rules that must always hold
1. An item goes to the eligible destination with room that has the highest adjusted score. It's
   reported as unplaced only if there's no such destination.
2. No destination ever has more than its cap, whether its items were placed or moved there.
3. Adding the same whole number to all of an item's scores never changes where it goes.
4. No item is lost, made up or counted twice. An item, a change or a move happens whole or not at
   all, and setting what's already so changes nothing.
5. A favorite isn't swamped: while another destination could take its items, it gets only a bounded
   number of items ahead between one change or move and the next.
6. The score reported as given up is what the item really lost to balancing.
7. A paused destination isn't eligible. It gets nothing, even by a move, and is owed nothing for
   that time. In the report alone, what a cap can't take may raise its target.
8. A change moves no count, and no handicap but that of whoever joins or is levelled. A move touches
   no count or handicap but the giver's and the receiver's, and leaves the standings' targets, the
   score given up and the report's items as they are.
9. A matcher that's made from saved destinations, with the same step, keeps their pauses, handicaps
   and standings, and makes the same choices. Until the first change or full destination, the counts
   alone give the handicaps and targets, and are all that has to be saved, even after moves.
10. A target is reported as out of reach only if no assignment could have met it. If nothing is
    reported, some assignment within the caps could have met them all, whatever the shares, leaving
    items unplaced only if the whole team is full. The caps and starting counts are those that now
    stand, and an item is eligible only for those that it was scored for, wherever it was moved
    later.
11. The report never says that anyone should get more than their cap has room for, or more than
    arrived while they were on duty.
12. A destination that's out of reach even alone always has a line of its own. In a team that's
    simply full, that's only one that was eligible for too few.
13. The report's memory stays in proportion to the team and the different sets seen, however they
    overlap.

## Other rules
- Names are compared exactly, so "Ana" and "ana" are two destinations. They sort by their bytes.
- A paused destination keeps its name. It can be changed or levelled like any other, and so can a
  full one. Either can be the colleague.
- Whoever joins or is levelled takes the fraction of the handicap too.
- `has_room` is only about the cap, so it can be true of someone who's paused.
- A move with several faults is refused for the first of these: the giver's name, the receiver's,
  the giver's count, the receiver's pause and its cap.
- In the report, groups with too few items come first, in the order of their first destinations.
  Those with too many follow, in the order that their first items arrived.
