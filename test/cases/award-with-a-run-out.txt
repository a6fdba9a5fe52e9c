batter Ames | run out |  | 1 | fell at 8
  1
batter Birch | not out |  | 0
batter Cole | not out |  | 2
  2
bowler Khan | 0.1-0-5-0
  wd nb+1+p5 2
penalties 5
total 10/1
