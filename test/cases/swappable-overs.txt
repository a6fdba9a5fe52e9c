batter Ames | not out |  | 0
batter Birch | not out |  | 0
bowler Khan | 2-2-0-0
  . . . . . .
  . . . . . .
bowler Lee | 1-1-0-0
  . . . . . .
bowler Moss | 1-0-1-0
  . wd . . . . .
total 1/0
