batter Ames | not out |  | 4
  4
batter Birch | not out |  | 0
bowler Khan | 1-0-4-0
  . . 4 . . .
bowler Lee | 0-0-1-0
  wd
target 5
total 5/0
