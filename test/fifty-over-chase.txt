# A made-up chase that is full of unmarked byes, with no over numbers or falls.
batter A0 | bowled | B0 | 10
  2 3 4 1
batter A1 | bowled | B2 | 28
  1 1 1 6 4 1 1 1 4 1 4 1 1 1
batter A2 | caught | B2 | 6
  1 2 1 2
batter A3 | run out |  | 57
  1 2 2 1 6 1 4 2 1 1 1 2 1 4 4 2 2 1 1 1 3 2 1 6 4 1
batter A4 | caught | B2 | 7
  1 1 4 1
batter A5 | caught | B4 | 5
  2 2 1
batter A6 | lbw | B3 | 31
  3 1 1 1 1 2 1 1 1 1 1 1 4 1 1 1 4 1 1 1 1 1
batter A7 | not out |  | 40
  1 1 1 4 4 1 2 6 3 2 2 1 3 6 2 1
batter A8 | not out |  | 6
  1 1 2 1 1
bowler B0 | 7.0-0-26-1
  2 . . . . 3
  . . 1 . . .
  . . . nb W . .
  2 . 1 . 1 wd .
  . . . . . 6
  4 . . 1 1 1
  . 1 . . . .
bowler B1 | 10.0-1-44-0
  . 4 1 . . .
  . . . . . .
  . 1 1 . . .
  . nb . wd . 1 . 1
  2 . . 1 . .
  . . 1 . . 2
  . . 1 4 . .
  . 1 . 1 1 1
  1 4 . . 4 .
  . 4 wd 1 1 1 nb .
bowler B2 | 14.0-1-51-3
  . . . 2 W .
  1 . . . . 2
  . . . 1 . .
  4 1 2 . . .
  1 6 . . 1 W
  4 . 2 . 1 .
  . . 1 . . .
  nb . . . 2 1 .
  W . 2 2 1 .
  . . 1 . . 1
  . . . 1 3 .
  . . . . . .
  . . . . 1 .
  . . . 6 . .
bowler B3 | 7.0-0-25-1
  . . 4 1 . .
  . . . . 1 .
  . . . . 1 .
  2 nb . 2 1 . W
  1 . . . . 3
  . . wd . . 2 .
  . 1 2 1 . 1
bowler B4 | 6.0-1-28-1
  . . 1 . . 1
  4 . 1 . . .
  4 4 . 2 . 2
  . nb W . 3 1 .
  . . . . . .
  . . 1 . . 3
bowler B5 | 6.0-0-27-0
  . 6 . . . .
  . . 1 . 1 .
  1 . 1 . nb . .
  1 4 . 1 . .
  . . 1 . . .
  1 . 2 6 . .
byes 1 1 1 1 1 1 2 4 4 2 1 4 2 1 1 4 4 1 1 4 4 2 2
leg-byes 1 4 4 2 1 1 4 1 4 4 2 4 1 1 1 4 1 1 1 4 2 1 1 1 4 1 4 1 2 2 4 1 2 2 4 4 2
penalties 5 5
overs 50
target 344
total 344/7
