batter Ames | bowled | Khan | 0
batter Birch | retired |  | 0 | fell at 1
batter Cole | not out |  | 4
  4
batter Dunn | not out |  | 0
bowler Khan | 0.2-0-5-1
  wd W 4+p5
penalties 5
overs 1
target 12
total 10/1
