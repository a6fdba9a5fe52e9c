batter Ede | bowled | Ames | 4 | fell at 6 | 4 balls
  4
batter Frost | not out |  | 1 | 1 ball
  1
batter Gale | not out |  | 1 | 1 ball
  1
bowler Ames | 1-0-6-1
  . . 4 W 1 1
byes 2
overs 1
target 8
total 8/1
