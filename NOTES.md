# Notes

## Open questions
None.

## Rules that must always hold
1. An accepted innings gives every batter their runs and any balls faced, every bowler their figures
   and the team its total, exactly as the book has them.
2. A batter who has left is never at the crease again under that name. Only one who is `retired` can
   resume under another, and they're never at the crease with themselves.
3. An over is six valid balls from one bowler, and another bowls the next from the other end. A delivery
   that must be bowled again never counts toward the six.
4. The batters swap ends after odd runs. Penalty runs never swap them, and count in the team's total
   and nowhere else.
5. Nothing is bowled once the score has reached the book's `target`, or after its `overs`.
6. Nobody is run out, or out obstructing, on a boundary or the winning ball.
7. A guess is never passed off as a fact: whatever differs between two fitting sequences is marked
   as inferred, and nothing else is. Records are compared at the same number, and situations at the
   same moment.
8. A book is refused only if it can't be read or no sequence fits it.
9. A situation is exactly what the printed records before it come to. So playing on from `next` ends
   with the book's own figures, and a batter who has left has the book's balls faced.

## Other rules
- Only the last over of the innings may be unfinished.
- An over with no valid ball counts as an over begun, against `overs`. Being the only over, or having
  the last wicket in it, doesn't excuse it from needing its number.
- A maiden is a complete over with nothing charged to the bowler, so byes don't spoil one.
- Only a stumping or a hit wicket can be the bowler's wicket from a wide.
- After a run out or an obstruction, the new batter may be at either end.
- A retirement appears as `out` or `also_out` on the ball before it. `retired` isn't a wicket.
  `retired out` is, but it counts as a retirement for the order of `out` and `also_out`.
- Only the exact ending ` (resumed)`, with one space and in lower case, ties two batters' lines
  together. It means nothing in a bowler's name.
- A resumed line that only comes in after the last ball still needs a missed delivery before it.
- Two batters can't share a name, and nor can two bowlers.
- Among fitting sequences, the search first tries to keep bowlers in their spells, to spread unmarked
  byes and penalty runs through the innings, and to leave batters uncrossed. The same book always
  gives the same records.
- An award may be of any number of runs from 1, and not only five.
- Byes, leg byes and penalty runs count toward the target, so any of them can make a ball the winning
  one. A batter may retire on that ball, or be the bowler's wicket.
- A moment has one digit after its point, so `3.` and `3.05` are badly written. That's found before
  the book is read. A book that doesn't fit exits with 1, however late the moment is.
- An innings with no deliveries has no moments: `--at all` lists none, and `--at 0` exits with 2.
- `needed` is inferred only if the runs are in doubt, and `at` and `balls_left` never are.
- After five million positions the search says once, on standard error, that numbering some overs
  would help.
- A number in a book can be at most 4,294,967,295. Nothing is printed for a book that's refused.
