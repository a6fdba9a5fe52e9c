{
  "total": {"runs":12,"wickets":0},
  "deliveries": [
    {"number":1,"over":1,"ball":1,"score":{"runs":0,"wickets":0},"bowler":"Ames","striker":"Ede","non_striker":"Frost","call":"fair","bat_runs":4,"extras":{"wides":0,"no_balls":0,"byes":0,"leg_byes":0},"out":{"batter":"Ede","how":"retired"},"inferred":[]},
    {"number":2,"over":1,"ball":2,"score":{"runs":4,"wickets":0},"bowler":"Ames","striker":"Gale","non_striker":"Frost","call":"fair","bat_runs":2,"extras":{"wides":0,"no_balls":0,"byes":0,"leg_byes":0},"out":null,"inferred":[]},
    {"number":3,"over":1,"ball":3,"score":{"runs":6,"wickets":0},"bowler":"Ames","striker":"Gale","non_striker":"Frost","call":"fair","bat_runs":6,"extras":{"wides":0,"no_balls":0,"byes":0,"leg_byes":0},"out":null,"inferred":[]}
  ],
  "inferred_stretches": [],
  "situations": [
    {"at":"0.2","next":3,"score":{"runs":6,"wickets":0},"needed":null,"balls_left":null,"bowler":"Ames","striker":"Gale","non_striker":"Frost","batters":[{"name":"Ede","status":"retired","runs":4,"balls":1,"inferred":[]},{"name":"Frost","status":"in","runs":0,"balls":0,"inferred":[]},{"name":"Gale","status":"in","runs":2,"balls":1,"inferred":[]}],"bowlers":[{"name":"Ames","balls":2,"maidens":0,"runs":6,"wickets":0,"inferred":[]}],"inferred":[]}
  ]
}
