batter Ames | obstructing the field |  | 0
batter Birch | not out |  | 4
  4
batter Cole | not out |  | 0
bowler Khan | 0.2-0-13-0
  wd+3 4 nb+4 .
byes 4
total 17/1
