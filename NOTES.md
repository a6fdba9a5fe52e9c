# Notes

## Open questions
None.

## Rules that must always hold
1. An accepted innings gives every batter their runs, every bowler their figures and the team its
   total, exactly as the book has them.
2. A batter who has left, whether dismissed or retired, is never at the crease again.
3. A delivery that must be bowled again never counts toward the six.
4. The batters swap ends after odd runs, and the bowling changes ends after six valid balls.
5. A guess is never passed off as a fact: whatever differs between two fitting sequences is marked
   as inferred, and nothing else is.
6. A book is refused only if it can't be read or no sequence fits it.
7. One bowler bowls the whole of an over, and another bowls the next.
8. Penalty runs count in the team's total and nowhere else, and never swap the batters.

## Other rules
- Only the last over of the innings may be unfinished.
- A maiden is a complete over with nothing charged to the bowler, so byes don't spoil one.
- Only a stumping or a hit wicket can be the bowler's wicket from a wide.
- After a run out or an obstruction, the new batter may be at either end.
- A retirement appears as `out` or `also_out` on the ball before it. `retired` isn't a wicket, and
  `retired out` is. A batter who comes back needs a second line under another name, such as
  "Ames (resumed)".
- Two dismissals on one ball don't fit. For that rule and for the order of `out` and `also_out`,
  `retired out` is a retirement.
- Two batters can't share a name, and nor can two bowlers.
- Among fitting sequences, the search first tries to keep bowlers in their spells, to spread unmarked
  byes and penalty runs through the innings, and to leave batters uncrossed. The same book always
  gives the same records.
- An award may be of any number of runs from 1, and not only five.
- After five million positions the search says once, on standard error, that numbering some overs
  would help.
- A number in a book can be at most 4,294,967,295. Nothing is printed for a book that's refused.
