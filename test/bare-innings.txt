# A made-up first-class innings: no over is numbered, no fall of wicket is given, and most of the
# byes are unmarked.
batter Batter 0 | stumped | Bowler 1 | 0
batter Batter 1 | run out |  | 39
  1 1 1 1 1 1 4 2 3 1 1 1 1 1 1 4 1 6 1 4 2
batter Batter 2 | caught | Bowler 0 | 11
  2 4 1 1 1 1 1
batter Batter 3 | caught | Bowler 0 | 1
  1
batter Batter 4 | obstructing the field |  | 77
  2 3 1 1 1 1 1 4 2 3 4 4 1 1 1 1 2 4 2 1 4 1 1 1 1 1 1 6 4 1 6 6 4
batter Batter 5 | run out |  | 4
  4
batter Batter 6 | obstructing the field |  | 23
  1 1 1 4 4 1 1 6 3 1
batter Batter 7 | hit wicket | Bowler 3 | 70
  3 1 1 1 1 2 4 1 4 1 2 4 1 4 2 4 2 1 2 1 4 1 1 1 4 1 1 1 1 6 1 2 4
batter Batter 8 | caught | Bowler 1 | 73
  2 1 2 1 1 1 1 2 2 1 4 1 4 4 1 1 2 1 1 1 2 1 1 1 1 1 4 1 2 6 4 1 2 3 4 2 3
batter Batter 9 | not out |  | 29
  6 4 1 6 1 6 4 1
batter Batter 10 | retired |  | 13
  4 2 4 1 2
bowler Bowler 0 | 19.0-3-66-2
  . . . . . .
  1 2 . . . .
  . . 1 . 1 .
  . 1 . . . .
  . 1 wd . . 2 3
  1 . 1 . . .
  . . . . . 1
  . 1 1 1 . W
  . . 1 1 W .
  4 . . 2 nb . 4
  . . 1 2 3 .
  . . . . . .
  . . . . . 2
  4 . . . 4 1
  . . . 1 . .
  . . . 6 . .
  . . . . . .
  nb . . . 2 1 1
  . . . 4 . 1
bowler Bowler 1 | 36.1-7-114-2
  . 1 . W . .
  1 . . 4 . .
  . 1 . . . 1
  . 4 . . . .
  . . 1 . . .
  . . . . . .
  . . . 1 . .
  . . . . 4 .
  . . . 6 1 .
  . . . . . .
  1 . . . . .
  . 1 . . . .
  . . . . . 4
  . . . . . .
  b1 . . 4 . .
  . 1 . . . .
  2 4 2 1 . .
  1 . . . . .
  1 . . 1 . .
  . . lb1 3 1 .
  . 1 . . . .
  . . . . 1 .
  3 1 . . 1 6
  . . . 1 . .
  . . 6 4 . .
  . . . . . .
  . . . . 2 .
  . . . 2 . .
  . . . . . .
  . 4 . . 2 4
  1 2 . . . .
  2 . 2 . 1 .
  . . . . . .
  wd . 2 . 3 4 .
  . . . . . .
  . . . W . 4
  2
bowler Bowler 2 | 11.0-3-36-0
  1 . . . 1 1
  . . . 1 . .
  1 . . 4 1 .
  . . . . . .
  . . . . . .
  . wd . 2 . . .
  1 1 . . 4 .
  . . . . . .
  . 4 . . . .
  . . 2 3 . .
  . 1 . 2 4 1
bowler Bowler 3 | 15.0-2-54-1
  . . . . 1 .
  nb+1 3 . 4 . . .
  . . . . . .
  . . . 4 . .
  . . . . . nb+1 .
  . 1 . . . .
  . 1 1 . . 1
  . . . 4 . 1
  . . . . . .
  . . 4 4 . .
  . . . 1 1 .
  . . nb . 4 . .
  . . . 1 . .
  1 . . . . 6
  . 2 4 . . W
bowler Bowler 4 | 11.0-4-29-0
  . 1 . . . .
  6 . 4 . . .
  . . . wd . . .
  . . . 1 . .
  . . . . . .
  . . . . . .
  2 . 1 . . .
  . . . 1 4 .
  . . . . . .
  6 . . 1 1 lb2
  . . . . . .
bowler Bowler 5 | 12.0-2-53-0
  . . . . b1 .
  2 . . . nb+4 1 .
  . 1 lb1 1 2 .
  . . . . . .
  1 1 wd . 1 . .
  1 1 . . . .
  . . . 1 . .
  1 . . . . 6
  . . . . . 1
  . nb 1 . . 1 4
  . . 2 . 6 .
  . . . 4 1 6
byes 1 1 1
leg-byes 1 1 1 1 1 4 1 1 1 2
total 369/9
catches never-cross

