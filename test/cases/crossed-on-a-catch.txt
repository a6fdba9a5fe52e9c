batter Ames | caught | Khan | 0
batter Birch | not out |  | 0
batter Cole | not out |  | 0
bowler Khan | 0.2-0-0-1
  W .
total 0/1
