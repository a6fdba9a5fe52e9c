# A made-up innings of two days, as a traditional book has it: no over is numbered, no fall of wicket
# is given, and none of the 32 byes and leg byes is marked.
batter B0 | caught | K1 | 120
  1 4 1 4 1 2 4 2 1 1 1 1 4 1 1 1 4 1 1 1 4 1 1 1 1 1 1 2 6 1 1 1 4 1 4 1 6 2 1 4 4 4 1 4 1 1 4 3 4 2 4 2 4 1
batter B1 | caught | K4 | 75
  4 1 4 4 1 2 1 4 1 1 1 4 4 1 4 2 1 1 2 4 3 1 1 4 2 1 6 1 1 1 4 1 1 1
batter B2 | caught | K0 | 21
  1 2 1 1 6 2 4 1 2 1
batter B3 | caught | K0 | 41
  3 1 2 3 4 1 2 2 1 2 1 1 1 4 1 1 4 1 1 1 4
batter B4 | caught | K1 | 29
  1 2 1 1 4 1 2 1 6 1 1 4 1 2 1
batter B5 | lbw | K2 | 46
  4 1 1 4 1 1 1 2 2 1 1 1 1 1 1 1 1 1 1 1 3 1 3 1 1 1 2 4 1 1
batter B6 | caught | K2 | 126
  2 4 1 1 1 2 1 1 1 2 1 4 4 1 2 1 1 1 1 2 1 1 1 1 1 2 4 2 1 4 4 4 4 4 4 4 1 1 1 1 1 2 4 3 2 4 1 1 6 1 1 4 4 2 1 4 1 4
batter B7 | caught | K0 | 9
  1 1 4 1 1 1
batter B8 | lbw | K0 | 33
  2 1 3 1 4 4 4 1 1 4 1 1 1 1 4
batter B9 | not out |  | 8
  1 4 1 1 1
batter B10 | caught | K0 | 0
bowler K0 | 53.2-8-182-5
  . . . . 1 .
  . 4 1 . 1 .
  4 . 4 . . .
  . . . . . wd .
  . . . 2 1 .
  . . . . . .
  . . 1 . 1 .
  . . . . . .
  . . . . . .
  . . . . . .
  . 1 . . . .
  4 . . . 1 .
  nb . . . . 1 .
  . 4 1 . . .
  1 . . . . .
  . . . . . 2
  . . . 1 2 .
  . . . . 6 .
  . 2 4 . . .
  . 1 1 . . .
  . W . . . .
  . . . . 3 .
  1 2 . 3 . .
  . 2 . 2 . 1
  . 1 . . . .
  . . . . . 4
  . 1 . 1 . .
  . . 4 1 . .
  . . . . . 4
  . . . . 4 .
  W . . . . 1
  . . . . 4 .
  . . . . . .
  . . . . 1 .
  . . . 2 . .
  . 1 1 . . .
  . . . . . .
  1 W . . . .
  . . . . . .
  4 4 . . 4 4
  4 . . 4 . .
  . 4 4 . . .
  . 4 1 . . 1
  1 . . . 4 .
  . . . 2 . .
  . 1 . . . 4
  . . . 2 . .
  . . . 4 . 1
  1 . . 1 4 .
  . W . . . 1
  . . . 1 4 1
  . 4 . 4 . .
  4 . 1 . . .
  . W
bowler K1 | 27.0-0-83-2
  4 . . wd . . .
  4 . . . . .
  . . 1 1 . 2
  . . . 4 2 .
  . 4 . . nb . .
  1 . 1 . . .
  . . 1 . . .
  . . . . . 1
  . 4 . 2 . .
  1 . . 1 . .
  . . . . wd . .
  . . . . . 2
  . . . . . 4
  . . . . . 1
  1 . . 2 1 .
  . . 1 . 1 .
  4 . 1 . . .
  . . . . 2 .
  W . . . 4 .
  . . 1 2 . .
  . . . 4 . .
  . . 4 . . 1
  . . . 1 nb . .
  1 W . . . .
  2 . . . . .
  . . . . . 4
  . . . . . 1
bowler K2 | 52.0-10-155-2
  4 4 . wd . . .
  . . 1 1 . 4
  nb 1 1 . . . .
  . . . . . .
  . . . 3 1 1
  . . . . . .
  . . . . . .
  . 4 . . . .
  . 4 1 . . .
  . . . . . .
  . . . 1 1 .
  . . 1 . . .
  . . 4 1 . 4
  . 2 . . 1 .
  1 . . . 1 .
  . . 4 1 . .
  . 6 . . 2 .
  1 nb 1 . . . .
  1 . . . . .
  4 . . . . .
  . . . . . .
  . . . . 2 .
  . 1 . . . .
  4 . . . nb . .
  2 . 1 . . .
  . 1 . . . .
  . . . . . 1
  . . . . . 4
  3 . 1 . . .
  . . . . 4 .
  . . . 1 . .
  . 1 1 1 . .
  . . . . W 1
  4 . . 1 1 .
  . . . . 1 1
  . . . . . .
  2 1 1 . . 3
  2 4 . 2 . 1
  . . . . . .
  . . . . . 1
  . . . . 4 .
  1 1 . 1 . .
  . . . 1 . .
  . . . . . .
  . . . 1 3 .
  1 . . . . .
  . . . . . .
  . . . . . 6
  . . . . . .
  1 . 1 . . .
  . . 1 2 . 1
  4 . . W nb . .
bowler K3 | 10.0-0-31-0
  . 1 . . 6 .
  1 . . . . .
  1 . . . . 1
  1 . . 1 . 1
  . . 1 . . .
  . . 1 . 1 .
  2 . 1 . 1 .
  . . . 4 . .
  1 . . 4 . .
  . 2 . . . .
bowler K4 | 23.0-5-45-1
  . . . . . 1
  . nb . 1 . . .
  . W . 1 . .
  . 1 1 . . .
  . . . . 6 .
  . . . . . .
  . . 1 . . .
  2 . 1 . . .
  . . . . . .
  . . . . . .
  1 . . 2 . 4
  . . . . . .
  . . . . . 2
  . . . . 2 .
  . . . . 1 .
  . . 1 . . .
  . . . . 1 .
  1 1 . . . .
  . . . . 1 .
  . . 3 nb . 2 .
  1 . 3 . . 1
  . . . . . .
  . . . 1 . .
bowler K5 | 7.0-0-25-0
  . . . 1 1 .
  . . 4 . 1 1
  . . . . 6 .
  1 . . . . .
  1 4 1 . . .
  1 . . . . .
  . 1 . 2 . .
byes 4 1 1 1 1 1 1 1 1 1
leg-byes 4 4 2 2 1 1 2 4 2 1 1 4 4 4 1 1 1 2 1 1 1 1
total 579/10
