{
  "total": {"runs":17,"wickets":1},
  "deliveries": [
    {"number":1,"over":1,"ball":1,"score":{"runs":0,"wickets":0},"bowler":"Khan","striker":"Ames","non_striker":"Birch","call":"wide","bat_runs":0,"extras":{"wides":4,"no_balls":0,"byes":0,"leg_byes":0},"out":{"batter":"Ames","how":"obstructing"},"inferred":[]},
    {"number":2,"over":1,"ball":1,"score":{"runs":4,"wickets":1},"bowler":"Khan","striker":"Birch","non_striker":"Cole","call":"fair","bat_runs":4,"extras":{"wides":0,"no_balls":0,"byes":0,"leg_byes":0},"out":null,"inferred":[]},
    {"number":3,"over":1,"ball":2,"score":{"runs":8,"wickets":1},"bowler":"Khan","striker":"Birch","non_striker":"Cole","call":"no_ball","bat_runs":0,"extras":{"wides":0,"no_balls":5,"byes":0,"leg_byes":0},"out":null,"inferred":[]},
    {"number":4,"over":1,"ball":2,"score":{"runs":13,"wickets":1},"bowler":"Khan","striker":"Birch","non_striker":"Cole","call":"fair","bat_runs":0,"extras":{"wides":0,"no_balls":0,"byes":4,"leg_byes":0},"out":null,"inferred":[]}
  ],
  "inferred_stretches": []
}
