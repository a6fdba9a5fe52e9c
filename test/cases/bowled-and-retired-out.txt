batter Ames | bowled | Khan | 0 | fell at 0
batter Birch | retired out |  | 0 | fell at 0
batter Cole | not out |  | 4
  4
batter Dunn | not out |  | 0
bowler Khan | 0.2-0-4-1
  W 4
total 4/2
