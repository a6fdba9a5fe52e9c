batter Ames | hit wicket | Khan | 0
batter Birch | stumped | Khan | 0
batter Cole | not out |  | 0
batter Dunn | not out |  | 2
  2
bowler Khan | 0.4-0-4-2
  b2 lb1 wd+W nb+b1 W 2
byes 2 1
leg-byes 1
total 8/2
