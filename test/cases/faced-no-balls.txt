batter Ede | caught | Ames | 4 | 3 balls
  4
batter Frost | not out |  | 0
batter Gale | not out |  | 2
  2
bowler Ames | 0.3-0-9-1
  nb+4 wd nb W . 2
catches never-cross
total 9/1
