batter Ames | not out |  | 4
  4
batter Birch | not out |  | 0
bowler Khan | 1-0-4-0
  . . 4 . . .
bowler Lee | 0-0-2-0
  2: nb wd
total 6/0
