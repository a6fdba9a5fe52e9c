{
  "total": {"runs":17,"wickets":1},
  "deliveries": [
    {"number":1,"over":1,"ball":1,"score":{"runs":0,"wickets":0},"bowler":"Cole","striker":"Ede","non_striker":"Frost","call":"fair","bat_runs":4,"extras":{"wides":0,"no_balls":0,"byes":0,"leg_byes":0},"out":null,"inferred":[]},
    {"number":2,"over":1,"ball":2,"score":{"runs":4,"wickets":0},"bowler":"Cole","striker":"Ede","non_striker":"Frost","call":"fair","bat_runs":0,"extras":{"wides":0,"no_balls":0,"byes":0,"leg_byes":0},"out":null,"inferred":["extras"]},
    {"number":3,"over":1,"ball":3,"score":{"runs":4,"wickets":0},"bowler":"Cole","striker":"Ede","non_striker":"Frost","call":"fair","bat_runs":1,"extras":{"wides":0,"no_balls":0,"byes":0,"leg_byes":0},"out":null,"inferred":["score"]},
    {"number":4,"over":1,"ball":4,"score":{"runs":5,"wickets":0},"bowler":"Cole","striker":"Frost","non_striker":"Ede","call":"fair","bat_runs":0,"extras":{"wides":0,"no_balls":0,"byes":0,"leg_byes":0},"out":null,"inferred":["score","extras"]},
    {"number":5,"over":1,"ball":5,"score":{"runs":5,"wickets":0},"bowler":"Cole","striker":"Frost","non_striker":"Ede","call":"fair","bat_runs":2,"extras":{"wides":0,"no_balls":0,"byes":0,"leg_byes":0},"out":null,"inferred":["score"]},
    {"number":6,"over":1,"ball":6,"score":{"runs":7,"wickets":0},"bowler":"Cole","striker":"Frost","non_striker":"Ede","call":"fair","bat_runs":0,"extras":{"wides":0,"no_balls":0,"byes":2,"leg_byes":0},"out":null,"inferred":["score","extras"]},
    {"number":7,"over":2,"ball":1,"score":{"runs":9,"wickets":0},"bowler":"Ames","striker":"Ede","non_striker":"Frost","call":"wide","bat_runs":0,"extras":{"wides":1,"no_balls":0,"byes":0,"leg_byes":0},"out":null,"inferred":[]},
    {"number":8,"over":2,"ball":1,"score":{"runs":10,"wickets":0},"bowler":"Ames","striker":"Ede","non_striker":"Frost","call":"fair","bat_runs":0,"extras":{"wides":0,"no_balls":0,"byes":0,"leg_byes":0},"out":{"batter":"Ede","how":"bowled"},"inferred":[]},
    {"number":9,"over":2,"ball":2,"score":{"runs":10,"wickets":1},"bowler":"Ames","striker":"Gale","non_striker":"Frost","call":"fair","bat_runs":1,"extras":{"wides":0,"no_balls":0,"byes":0,"leg_byes":0},"out":null,"inferred":[]},
    {"number":10,"over":2,"ball":3,"score":{"runs":11,"wickets":1},"bowler":"Ames","striker":"Frost","non_striker":"Gale","call":"fair","bat_runs":0,"extras":{"wides":0,"no_balls":0,"byes":0,"leg_byes":0},"out":null,"inferred":[]},
    {"number":11,"over":2,"ball":4,"score":{"runs":11,"wickets":1},"bowler":"Ames","striker":"Frost","non_striker":"Gale","call":"fair","bat_runs":2,"extras":{"wides":0,"no_balls":0,"byes":0,"leg_byes":0},"out":null,"inferred":[]},
    {"number":12,"over":2,"ball":5,"score":{"runs":13,"wickets":1},"bowler":"Ames","striker":"Frost","non_striker":"Gale","call":"fair","bat_runs":4,"extras":{"wides":0,"no_balls":0,"byes":0,"leg_byes":0},"out":null,"inferred":[]}
  ],
  "inferred_stretches": [
    {"first":2,"last":6,"inferred":["score","extras"]}
  ],
  "situations": [
    {"at":"0.3","next":4,"score":{"runs":5,"wickets":0},"needed":10,"balls_left":9,"bowler":"Cole","striker":"Frost","non_striker":"Ede","batters":[{"name":"Ede","status":"in","runs":5,"balls":3,"inferred":[]},{"name":"Frost","status":"in","runs":0,"balls":0,"inferred":[]},{"name":"Gale","status":"to_come","runs":0,"balls":0,"inferred":[]}],"bowlers":[{"name":"Cole","balls":3,"maidens":0,"runs":5,"wickets":0,"inferred":[]},{"name":"Ames","balls":0,"maidens":0,"runs":0,"wickets":0,"inferred":[]}],"inferred":["score","needed"]}
  ]
}
