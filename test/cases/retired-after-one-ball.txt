batter Ede | retired |  | 4 | fell at 4 | 1 ball
  4
batter Frost | not out |  | 0 | 0 balls
batter Gale | not out |  | 8 | 2 balls
  2 6
bowler Ames | 0.3-0-12-0
  4 2 6
total 12/0
