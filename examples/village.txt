# Little Wold's three overs against Nether Stoke
batter Ames  | caught  | Khan | 7  | fell at 22
  4 1 2
batter Birch | run out |      | 13 | fell at 25
  2 6 4 1
batter Cole  | not out |      | 2
  1 1
batter Dunn  | not out |      | 3
  3

bowler Khan | 2-0-13-1
  . 4 . 1 . 2
  W 1 1 1 . 3
bowler Lee  | 1-0-14-0
  2 wd . . nb+6 . 4 .

leg-byes 1
total 28/2
