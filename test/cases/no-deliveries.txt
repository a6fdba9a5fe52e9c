batter Ames | not out |  | 0
batter Birch | not out |  | 0
total 0/0
