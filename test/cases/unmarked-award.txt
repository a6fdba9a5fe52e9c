batter Ames | bowled | Khan | 4 | fell at 4
  4
batter Birch | not out |  | 0
batter Cole | not out |  | 1
  1
bowler Khan | 0.3-0-5-1
  4 W 1
penalties 5
total 10/1
