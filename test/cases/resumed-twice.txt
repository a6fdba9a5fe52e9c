batter Ames | retired |  | 2 | fell at 2
  2
batter Birch | not out |  | 0
batter Cole | bowled | Khan | 0
batter Ames (resumed) | retired |  | 4 | fell at 6
  4
batter Dunn | lbw | Khan | 0
batter Ames (resumed) (resumed) | not out |  | 6
  6
bowler Khan | 0.5-0-12-2
  2 W 4 W 6
total 12/2
