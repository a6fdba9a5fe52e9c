batter Ames | retired |  | 2 | fell at 2
  2
batter Birch | run out |  | 0 | fell at 2
batter Cole | not out |  | 1
  1
batter Dunn | not out |  | 6
  6
bowler Khan | 0.3-0-9-0
  2 1 6
total 9/1
