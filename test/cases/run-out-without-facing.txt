batter Ede | not out |  | 6 | 2 balls
  2 4
batter Frost | run out |  | 0 | fell at 2 | 0 balls
batter Gale | lbw | Ames | 0 | fell at 2 | 1 ball
batter Hart | not out |  | 1 | 1 ball
  1
bowler Ames | 0.4-0-7-1
  2 W 1 4
total 7/2
