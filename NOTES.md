# Notes

## Open questions
- The spec gives no format for a scorebook or for the records. Both are ours.
- Which year's Laws apply? We score as they do today: a wide or a no-ball costs one run on top of
  any that are taken, and is charged to the bowler.

## Rules that must always hold
1. An accepted innings gives every batter their runs, every bowler their figures and the team its
   total, exactly as the book has them.
2. A dismissed batter never faces another ball.
3. A delivery that must be bowled again never counts toward the six.
4. The batters swap ends after odd runs, and the bowling changes ends after six valid balls.
5. A guess is never passed off as a fact: whatever differs between two fitting sequences is marked
   as inferred, and nothing else is.
6. A book is refused only if it can't be read or no sequence fits it.
