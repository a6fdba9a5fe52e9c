# The leg bye has to come last, or the match would have been won sooner.
batter Ames | not out |  | 4
  4
batter Birch | not out |  | 0
bowler Khan | 0.4-0-4-0
  . 4 . .
leg-byes 1
target 5
total 5/0
