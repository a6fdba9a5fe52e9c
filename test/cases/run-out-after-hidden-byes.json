{
  "total": {"runs":4,"wickets":1},
  "deliveries": [
    {"number":1,"over":1,"ball":1,"score":{"runs":0,"wickets":0},"bowler":"Khan","striker":"Ames","non_striker":"Birch","call":"fair","bat_runs":0,"extras":{"wides":0,"no_balls":0,"byes":4,"leg_byes":0},"out":null,"inferred":[]},
    {"number":2,"over":1,"ball":2,"score":{"runs":4,"wickets":0},"bowler":"Khan","striker":"Ames","non_striker":"Birch","call":"fair","bat_runs":0,"extras":{"wides":0,"no_balls":0,"byes":0,"leg_byes":0},"out":{"batter":"Birch","how":"run_out"},"inferred":[]}
  ],
  "inferred_stretches": []
}
