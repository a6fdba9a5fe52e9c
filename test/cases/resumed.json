{
  "total": {"runs":3,"wickets":2},
  "deliveries": [
    {"number":1,"over":1,"ball":1,"score":{"runs":0,"wickets":0},"bowler":"Khan","striker":"Ames","non_striker":"Birch","call":"fair","bat_runs":1,"extras":{"wides":0,"no_balls":0,"byes":0,"leg_byes":0},"out":{"batter":"Ames","how":"retired"},"inferred":[]},
    {"number":2,"over":1,"ball":2,"score":{"runs":1,"wickets":0},"bowler":"Khan","striker":"Birch","non_striker":"Cole","call":"fair","bat_runs":0,"extras":{"wides":0,"no_balls":0,"byes":0,"leg_byes":0},"out":{"batter":"Birch","how":"caught"},"inferred":[]},
    {"number":3,"over":1,"ball":3,"score":{"runs":1,"wickets":1},"bowler":"Khan","striker":"Ames (resumed)","non_striker":"Cole","call":"fair","bat_runs":1,"extras":{"wides":0,"no_balls":0,"byes":0,"leg_byes":0},"out":null,"inferred":[]},
    {"number":4,"over":1,"ball":4,"score":{"runs":2,"wickets":1},"bowler":"Khan","striker":"Cole","non_striker":"Ames (resumed)","call":"fair","bat_runs":1,"extras":{"wides":0,"no_balls":0,"byes":0,"leg_byes":0},"out":{"batter":"Cole","how":"run_out"},"inferred":[]}
  ],
  "inferred_stretches": []
}
