# Notes

## Open questions
None.

## Rules that must always hold
1. An accepted innings gives every batter their runs and any balls faced, every bowler their figures
   and the team its total, exactly as the book has them.
2. A batter who has left, whether dismissed or retired, is never at the crease again under that name.
3. A delivery that must be bowled again never counts toward the six.
4. The batters swap ends after odd runs, and the bowling changes ends after six valid balls.
5. A guess is never passed off as a fact: whatever differs between two fitting sequences is marked
   as inferred, and nothing else is. Records are compared at the same number, and situations at the
   same moment.
6. A book is refused only if it can't be read or no sequence fits it.
7. One bowler bowls the whole of an over, and another bowls the next.
8. Penalty runs count in the team's total and nowhere else, and never swap the batters.
9. Nothing is bowled once the score has reached the book's `target`, or after its `overs`.
10. A situation is exactly what the printed records before it come to, so playing on from `next` ends
    with the book's own figures.
11. Asking for situations changes nothing else in the output.
12. Once a batter has left, every situation gives them the balls faced that the book does. If it's
    certain that they've left, that isn't marked as inferred.
13. Nobody is run out, or out obstructing, on a boundary or the winning ball.
14. A batter is never at the crease with himself, and one who was dismissed never resumes.

## Other rules
- Only the last over of the innings may be unfinished.
- An over with no valid ball needs its number even if it's the only over, or the last wicket fell in it.
- A book whose balls faced fit no sequence is refused, even if that batter is not out.
- A maiden is a complete over with nothing charged to the bowler, so byes don't spoil one.
- Only a stumping or a hit wicket can be the bowler's wicket from a wide.
- After a run out or an obstruction, the new batter may be at either end.
- A retirement appears as `out` or `also_out` on the ball before it. `retired` isn't a wicket, and
  `retired out` is.
- Only the exact ending ` (resumed)`, with one space and in lower case, ties two batters' lines
  together. It means nothing in a bowler's name.
- A resumed line that only comes in after the last ball still needs a missed delivery before it.
- Two dismissals on one ball don't fit. For that rule and for the order of `out` and `also_out`,
  `retired out` is a retirement.
- Two batters can't share a name, and nor can two bowlers.
- Among fitting sequences, the search first tries to keep bowlers in their spells, to spread unmarked
  byes and penalty runs through the innings, and to leave batters uncrossed. The same book always
  gives the same records.
- An award may be of any number of runs from 1, and not only five.
- Byes, leg byes and penalty runs count toward the target, so any of them can make a ball the winning
  one. A batter may retire on that ball, or be the bowler's wicket.
- An over of nothing but wides and no-balls counts as an over begun, against `overs`.
- A moment has one digit after its point, so `3.` and `3.05` are badly written. That's found before
  the book is read. A book that doesn't fit exits with 1, however late the moment is.
- An innings with no deliveries has no moments: `--at all` lists none, and `--at 0` exits with 2.
- `needed` is inferred only if the runs are in doubt, and `at` and `balls_left` never are.
- After five million positions the search says once, on standard error, that numbering some overs
  would help.
- A number in a book can be at most 4,294,967,295. Nothing is printed for a book that's refused.
