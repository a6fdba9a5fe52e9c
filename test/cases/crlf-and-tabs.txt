# Four maidens
batter Ames | not out |  | 0
batter Birch | not out |  | 0
bowler Khan | 2-2-0-0
	. . . . . .
	. . . . . .
bowler Lee | 1-1-0-0
	. . . . . .
bowler Moss | 1-1-0-0
	3: . . . . . .
total 0/0
