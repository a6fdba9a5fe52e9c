{
  "total": {"runs":8,"wickets":1},
  "deliveries": [
    {"number":1,"over":1,"ball":1,"score":{"runs":0,"wickets":0},"bowler":"Ames","striker":"Ede","non_striker":"Frost","call":"fair","bat_runs":0,"extras":{"wides":0,"no_balls":0,"byes":0,"leg_byes":0},"out":null,"inferred":["extras"]},
    {"number":2,"over":1,"ball":2,"score":{"runs":0,"wickets":0},"bowler":"Ames","striker":"Ede","non_striker":"Frost","call":"fair","bat_runs":0,"extras":{"wides":0,"no_balls":0,"byes":2,"leg_byes":0},"out":null,"inferred":["score","extras"]},
    {"number":3,"over":1,"ball":3,"score":{"runs":2,"wickets":0},"bowler":"Ames","striker":"Ede","non_striker":"Frost","call":"fair","bat_runs":4,"extras":{"wides":0,"no_balls":0,"byes":0,"leg_byes":0},"out":null,"inferred":[]},
    {"number":4,"over":1,"ball":4,"score":{"runs":6,"wickets":0},"bowler":"Ames","striker":"Ede","non_striker":"Frost","call":"fair","bat_runs":0,"extras":{"wides":0,"no_balls":0,"byes":0,"leg_byes":0},"out":{"batter":"Ede","how":"bowled"},"inferred":[]},
    {"number":5,"over":1,"ball":5,"score":{"runs":6,"wickets":1},"bowler":"Ames","striker":"Gale","non_striker":"Frost","call":"fair","bat_runs":1,"extras":{"wides":0,"no_balls":0,"byes":0,"leg_byes":0},"out":null,"inferred":[]},
    {"number":6,"over":1,"ball":6,"score":{"runs":7,"wickets":1},"bowler":"Ames","striker":"Frost","non_striker":"Gale","call":"fair","bat_runs":1,"extras":{"wides":0,"no_balls":0,"byes":0,"leg_byes":0},"out":null,"inferred":[]}
  ],
  "inferred_stretches": [
    {"first":1,"last":2,"inferred":["score","extras"]}
  ],
  "situations": [
    {"at":"0.0","next":1,"score":{"runs":0,"wickets":0},"needed":8,"balls_left":6,"bowler":"Ames","striker":"Ede","non_striker":"Frost","batters":[{"name":"Ede","status":"in","runs":0,"balls":0,"inferred":[]},{"name":"Frost","status":"in","runs":0,"balls":0,"inferred":[]},{"name":"Gale","status":"to_come","runs":0,"balls":0,"inferred":[]}],"bowlers":[{"name":"Ames","balls":0,"maidens":0,"runs":0,"wickets":0,"inferred":[]}],"inferred":[]},
    {"at":"0.1","next":2,"score":{"runs":0,"wickets":0},"needed":8,"balls_left":5,"bowler":"Ames","striker":"Ede","non_striker":"Frost","batters":[{"name":"Ede","status":"in","runs":0,"balls":1,"inferred":[]},{"name":"Frost","status":"in","runs":0,"balls":0,"inferred":[]},{"name":"Gale","status":"to_come","runs":0,"balls":0,"inferred":[]}],"bowlers":[{"name":"Ames","balls":1,"maidens":0,"runs":0,"wickets":0,"inferred":[]}],"inferred":["score","needed"]},
    {"at":"0.2","next":3,"score":{"runs":2,"wickets":0},"needed":6,"balls_left":4,"bowler":"Ames","striker":"Ede","non_striker":"Frost","batters":[{"name":"Ede","status":"in","runs":0,"balls":2,"inferred":[]},{"name":"Frost","status":"in","runs":0,"balls":0,"inferred":[]},{"name":"Gale","status":"to_come","runs":0,"balls":0,"inferred":[]}],"bowlers":[{"name":"Ames","balls":2,"maidens":0,"runs":0,"wickets":0,"inferred":[]}],"inferred":[]},
    {"at":"0.3","next":4,"score":{"runs":6,"wickets":0},"needed":2,"balls_left":3,"bowler":"Ames","striker":"Ede","non_striker":"Frost","batters":[{"name":"Ede","status":"in","runs":4,"balls":3,"inferred":[]},{"name":"Frost","status":"in","runs":0,"balls":0,"inferred":[]},{"name":"Gale","status":"to_come","runs":0,"balls":0,"inferred":[]}],"bowlers":[{"name":"Ames","balls":3,"maidens":0,"runs":4,"wickets":0,"inferred":[]}],"inferred":[]},
    {"at":"0.4","next":5,"score":{"runs":6,"wickets":1},"needed":2,"balls_left":2,"bowler":"Ames","striker":"Gale","non_striker":"Frost","batters":[{"name":"Ede","status":"bowled","runs":4,"balls":4,"inferred":[]},{"name":"Frost","status":"in","runs":0,"balls":0,"inferred":[]},{"name":"Gale","status":"in","runs":0,"balls":0,"inferred":[]}],"bowlers":[{"name":"Ames","balls":4,"maidens":0,"runs":4,"wickets":1,"inferred":[]}],"inferred":[]},
    {"at":"0.5","next":6,"score":{"runs":7,"wickets":1},"needed":1,"balls_left":1,"bowler":"Ames","striker":"Frost","non_striker":"Gale","batters":[{"name":"Ede","status":"bowled","runs":4,"balls":4,"inferred":[]},{"name":"Frost","status":"in","runs":0,"balls":0,"inferred":[]},{"name":"Gale","status":"in","runs":1,"balls":1,"inferred":[]}],"bowlers":[{"name":"Ames","balls":5,"maidens":0,"runs":5,"wickets":1,"inferred":[]}],"inferred":[]}
  ]
}
