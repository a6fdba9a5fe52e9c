batter Ede | bowled | Ames | 6 | fell at 7 | 3 balls
  4 2
batter Frost | not out |  | 2 | 2 balls
  2
batter Gale | not out |  | 1 | 1 ball
  1
bowler Ames | 1-0-10-1
  4 wd 2 W 1 2 .
total 10/1
