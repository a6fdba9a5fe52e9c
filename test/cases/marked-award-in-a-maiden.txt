batter Ames | not out |  | 0
batter Birch | not out |  | 2
  2
bowler Khan | 1-1-0-0
  . . .+p5 . . .
bowler Lee | 0.1-0-2-0
  2
penalties 5
total 7/0
