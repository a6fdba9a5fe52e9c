{
  "total": {"runs":10,"wickets":1},
  "deliveries": [
    {"number":1,"over":1,"ball":1,"score":{"runs":0,"wickets":0},"bowler":"Ames","striker":"Ede","non_striker":"Frost","call":"fair","bat_runs":4,"extras":{"wides":0,"no_balls":0,"byes":0,"leg_byes":0},"out":null,"inferred":[]},
    {"number":2,"over":1,"ball":2,"score":{"runs":4,"wickets":0},"bowler":"Ames","striker":"Ede","non_striker":"Frost","call":"wide","bat_runs":0,"extras":{"wides":1,"no_balls":0,"byes":0,"leg_byes":0},"out":null,"inferred":[]},
    {"number":3,"over":1,"ball":2,"score":{"runs":5,"wickets":0},"bowler":"Ames","striker":"Ede","non_striker":"Frost","call":"fair","bat_runs":2,"extras":{"wides":0,"no_balls":0,"byes":0,"leg_byes":0},"out":null,"inferred":[]},
    {"number":4,"over":1,"ball":3,"score":{"runs":7,"wickets":0},"bowler":"Ames","striker":"Ede","non_striker":"Frost","call":"fair","bat_runs":0,"extras":{"wides":0,"no_balls":0,"byes":0,"leg_byes":0},"out":{"batter":"Ede","how":"bowled"},"inferred":[]},
    {"number":5,"over":1,"ball":4,"score":{"runs":7,"wickets":1},"bowler":"Ames","striker":"Gale","non_striker":"Frost","call":"fair","bat_runs":1,"extras":{"wides":0,"no_balls":0,"byes":0,"leg_byes":0},"out":null,"inferred":[]},
    {"number":6,"over":1,"ball":5,"score":{"runs":8,"wickets":1},"bowler":"Ames","striker":"Frost","non_striker":"Gale","call":"fair","bat_runs":2,"extras":{"wides":0,"no_balls":0,"byes":0,"leg_byes":0},"out":null,"inferred":[]},
    {"number":7,"over":1,"ball":6,"score":{"runs":10,"wickets":1},"bowler":"Ames","striker":"Frost","non_striker":"Gale","call":"fair","bat_runs":0,"extras":{"wides":0,"no_balls":0,"byes":0,"leg_byes":0},"out":null,"inferred":[]}
  ],
  "inferred_stretches": [],
  "situations": [
    {"at":"0.3","next":5,"score":{"runs":7,"wickets":1},"needed":null,"balls_left":null,"bowler":"Ames","striker":"Gale","non_striker":"Frost","batters":[{"name":"Ede","status":"bowled","runs":6,"balls":3,"inferred":[]},{"name":"Frost","status":"in","runs":0,"balls":0,"inferred":[]},{"name":"Gale","status":"in","runs":0,"balls":0,"inferred":[]}],"bowlers":[{"name":"Ames","balls":3,"maidens":0,"runs":7,"wickets":1,"inferred":[]}],"inferred":[]}
  ]
}
