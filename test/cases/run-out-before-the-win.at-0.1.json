{
  "total": {"runs":1,"wickets":1},
  "deliveries": [
    {"number":1,"over":1,"ball":1,"score":{"runs":0,"wickets":0},"bowler":"Khan","striker":"Ames","non_striker":"Birch","call":"fair","bat_runs":0,"extras":{"wides":0,"no_balls":0,"byes":0,"leg_byes":0},"out":{"batter":"Birch","how":"run_out"},"inferred":[]},
    {"number":2,"over":1,"ball":2,"score":{"runs":0,"wickets":1},"bowler":"Khan","striker":"Ames","non_striker":"Cole","call":"fair","bat_runs":1,"extras":{"wides":0,"no_balls":0,"byes":0,"leg_byes":0},"out":null,"inferred":[]}
  ],
  "inferred_stretches": [],
  "situations": [
    {"at":"0.1","next":2,"score":{"runs":0,"wickets":1},"needed":1,"balls_left":null,"bowler":"Khan","striker":"Ames","non_striker":"Cole","batters":[{"name":"Ames","status":"in","runs":0,"balls":1,"inferred":[]},{"name":"Birch","status":"run_out","runs":0,"balls":0,"inferred":[]},{"name":"Cole","status":"in","runs":0,"balls":0,"inferred":[]}],"bowlers":[{"name":"Khan","balls":1,"maidens":0,"runs":0,"wickets":0,"inferred":[]}],"inferred":[]}
  ]
}
