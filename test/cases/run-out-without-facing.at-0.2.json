{
  "total": {"runs":7,"wickets":2},
  "deliveries": [
    {"number":1,"over":1,"ball":1,"score":{"runs":0,"wickets":0},"bowler":"Ames","striker":"Ede","non_striker":"Frost","call":"fair","bat_runs":2,"extras":{"wides":0,"no_balls":0,"byes":0,"leg_byes":0},"out":{"batter":"Frost","how":"run_out"},"inferred":[]},
    {"number":2,"over":1,"ball":2,"score":{"runs":2,"wickets":1},"bowler":"Ames","striker":"Gale","non_striker":"Ede","call":"fair","bat_runs":0,"extras":{"wides":0,"no_balls":0,"byes":0,"leg_byes":0},"out":{"batter":"Gale","how":"lbw"},"inferred":[]},
    {"number":3,"over":1,"ball":3,"score":{"runs":2,"wickets":2},"bowler":"Ames","striker":"Hart","non_striker":"Ede","call":"fair","bat_runs":1,"extras":{"wides":0,"no_balls":0,"byes":0,"leg_byes":0},"out":null,"inferred":[]},
    {"number":4,"over":1,"ball":4,"score":{"runs":3,"wickets":2},"bowler":"Ames","striker":"Ede","non_striker":"Hart","call":"fair","bat_runs":4,"extras":{"wides":0,"no_balls":0,"byes":0,"leg_byes":0},"out":null,"inferred":[]}
  ],
  "inferred_stretches": [],
  "situations": [
    {"at":"0.2","next":3,"score":{"runs":2,"wickets":2},"needed":null,"balls_left":null,"bowler":"Ames","striker":"Hart","non_striker":"Ede","batters":[{"name":"Ede","status":"in","runs":2,"balls":1,"inferred":[]},{"name":"Frost","status":"run_out","runs":0,"balls":0,"inferred":[]},{"name":"Gale","status":"lbw","runs":0,"balls":1,"inferred":[]},{"name":"Hart","status":"in","runs":0,"balls":0,"inferred":[]}],"bowlers":[{"name":"Ames","balls":2,"maidens":0,"runs":2,"wickets":1,"inferred":[]}],"inferred":[]}
  ]
}
