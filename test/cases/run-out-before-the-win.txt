batter Ames | not out |  | 1
  1
batter Birch | run out |  | 0
batter Cole | not out |  | 0
bowler Khan | 0.2-0-1-0
  . 1
target 1
total 1/1
