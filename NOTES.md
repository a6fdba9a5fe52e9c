# Notes

## Open questions
- The spec gives no format for a scorebook or for the records. Both are ours, and README.md has them.
- Which year's Laws apply? A wide or a no-ball costs one run on top of any that are taken, and is
  charged to the bowler, as it is today. A book from before 2000 may count them differently, and then
  won't add up until it's adjusted.
- Can the book's order be trusted? We take it that the first batter listed faced the first ball, and
  that bowlers are listed as they came on. Neither is marked as inferred. With the openers the wrong way
  round, about 3% of made-up books were accepted with wrong records, and the rest were refused.
- Are the rarer events needed? A book has no way to record these, and the search doesn't consider
  them. Some give wrong records that aren't marked. The rates are for made-up books of 20 overs.
  - Two batters leaving between the same two balls, as when one retires as the other is bowled: wrong
    in half of the books. The second is shown at the crease for another ball or more, and may face
    one. Allowing it needs a record that can have two `out`s, and would mark more as inferred.
  - Five penalty runs, entered as byes: wrong in over a quarter, since the batters are made to swap
    ends. It needs a mark and a column of its own.
  - A short run: wrong in about 4%. It needs a mark.
  - An over of five balls: refused, unless it fits as the last of the innings, where it's then put.
  - An over of seven, an over that two bowlers shared, "hit the ball twice", "handled the ball" and
    "timed out": always refused.
- Should the search give up at some limit of time or memory? It doesn't, so that a book is refused
  only if nothing fits. README.md has the costs.

## Rules that must always hold
1. An accepted innings gives every batter their runs, every bowler their figures and the team its
   total, exactly as the book has them.
2. A dismissed batter never faces another ball.
3. A delivery that must be bowled again never counts toward the six.
4. The batters swap ends after odd runs, and the bowling changes ends after six valid balls.
5. A guess is never passed off as a fact: whatever differs between two fitting sequences is marked
   as inferred, and nothing else is.
6. A book is refused only if it can't be read or no sequence fits it.
7. One bowler bowls the whole of an over, and another bowls the next.

## Other rules
- Only the last over of the innings may be unfinished.
- A maiden is a complete over with nothing charged to the bowler, so byes don't spoil one.
- Only a stumping or a hit wicket can be the bowler's wicket from a wide.
- After a run out or an obstruction, the new batter may be at either end.
- A retirement appears as `out` on the ball before it. `retired` isn't a wicket, and `retired out`
  is. A batter who comes back needs a second line under another name, such as "Ames (resumed)".
- Two batters can't share a name, and nor can two bowlers.
- Among fitting sequences, the search first tries to keep bowlers in their spells, to spread unmarked
  byes through the innings, and to leave batters uncrossed. The same book always gives the same
  records.
- The search has no limit on time or memory. After five million positions it says once, on standard
  error, that numbering some overs would help.
- A number in a book can be at most 4,294,967,295. Nothing is printed for a book that's refused.
