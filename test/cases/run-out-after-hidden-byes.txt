batter Ames | not out |  | 0
batter Birch | run out |  | 0 | fell at 4
batter Cole | not out |  | 0
bowler Khan | 0.2-0-0-0
  . .
byes 4
total 4/1
