batter Ames | retired |  | 1
  1
batter Birch | caught | Khan | 0
batter Cole | run out |  | 1
  1
batter Ames (resumed) | not out |  | 1
  1
bowler Khan | 0.4-0-3-1
  1 W 1 1
catches never-cross
total 3/2
