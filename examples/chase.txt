# Nether Stoke need 15 from two overs
batter Ede   | bowled  | Ames | 5 | fell at 10
  4 1
batter Frost | not out |      | 8
  2 2 4
batter Gale  | not out |      | 1
  1

bowler Cole | 1-0-7-0
  4 . 1 . 2 .
bowler Ames | 0.5-0-8-1
  wd W 1 . 2 4

byes 2
overs 2
target 15
total 17/1
