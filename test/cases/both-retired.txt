batter Ames | retired |  | 1 | fell at 3
  1
batter Birch | retired out |  | 2 | fell at 3
  2
batter Cole | not out |  | 0
batter Dunn | not out |  | 4
  4
bowler Khan | 1-0-3-0
  . . . . 1 2
bowler Lee | 0.1-0-4-0
  4
total 7/1
