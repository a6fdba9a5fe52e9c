{
  "total": {"runs":10,"wickets":1},
  "deliveries": [
    {"number":1,"over":1,"ball":1,"score":{"runs":0,"wickets":0},"bowler":"Khan","striker":"Ames","non_striker":"Birch","call":"wide","bat_runs":0,"extras":{"wides":1,"no_balls":0,"byes":0,"leg_byes":0},"out":null,"inferred":[]},
    {"number":2,"over":1,"ball":1,"score":{"runs":1,"wickets":0},"bowler":"Khan","striker":"Ames","non_striker":"Birch","call":"no_ball","bat_runs":1,"extras":{"wides":0,"no_balls":1,"byes":0,"leg_byes":0,"penalties":5},"out":{"batter":"Ames","how":"run_out"},"inferred":[]},
    {"number":3,"over":1,"ball":1,"score":{"runs":8,"wickets":1},"bowler":"Khan","striker":"Cole","non_striker":"Birch","call":"fair","bat_runs":2,"extras":{"wides":0,"no_balls":0,"byes":0,"leg_byes":0},"out":null,"inferred":[]}
  ],
  "inferred_stretches": []
}
