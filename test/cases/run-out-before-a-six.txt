batter Ames | not out |  | 6
  6
batter Birch | run out |  | 0
batter Cole | not out |  | 0
bowler Khan | 0.2-0-6-0
  . 6
total 6/1
