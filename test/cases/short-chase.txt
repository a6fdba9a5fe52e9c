batter Ames | bowled | Lee | 4 | fell at 7
  4
batter Birch | not out |  | 7
  1 6
batter Cole | not out |  | 1
  1
bowler Khan | 1-1-0-0
  . . . . . .
bowler Lee | 0.4-0-15-1
  wd nb+1 4 W wd 1 6
overs 2
target 13
total 15/1
