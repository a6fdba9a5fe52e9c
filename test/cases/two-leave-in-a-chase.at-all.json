{
  "total": {"runs":10,"wickets":1},
  "deliveries": [
    {"number":1,"over":1,"ball":1,"score":{"runs":0,"wickets":0},"bowler":"Khan","striker":"Ames","non_striker":"Birch","call":"wide","bat_runs":0,"extras":{"wides":1,"no_balls":0,"byes":0,"leg_byes":0},"out":null,"inferred":[]},
    {"number":2,"over":1,"ball":1,"score":{"runs":1,"wickets":0},"bowler":"Khan","striker":"Ames","non_striker":"Birch","call":"fair","bat_runs":0,"extras":{"wides":0,"no_balls":0,"byes":0,"leg_byes":0},"out":{"batter":"Ames","how":"bowled"},"also_out":{"batter":"Birch","how":"retired"},"inferred":[]},
    {"number":3,"over":1,"ball":2,"score":{"runs":1,"wickets":1},"bowler":"Khan","striker":"Cole","non_striker":"Dunn","call":"fair","bat_runs":4,"extras":{"wides":0,"no_balls":0,"byes":0,"leg_byes":0,"penalties":5},"out":null,"inferred":[]}
  ],
  "inferred_stretches": [],
  "situations": [
    {"at":"0.0","next":1,"score":{"runs":0,"wickets":0},"needed":12,"balls_left":6,"bowler":"Khan","striker":"Ames","non_striker":"Birch","batters":[{"name":"Ames","status":"in","runs":0,"balls":0,"inferred":[]},{"name":"Birch","status":"in","runs":0,"balls":0,"inferred":[]},{"name":"Cole","status":"to_come","runs":0,"balls":0,"inferred":[]},{"name":"Dunn","status":"to_come","runs":0,"balls":0,"inferred":[]}],"bowlers":[{"name":"Khan","balls":0,"maidens":0,"runs":0,"wickets":0,"inferred":[]}],"inferred":[]},
    {"at":"0.1","next":3,"score":{"runs":1,"wickets":1},"needed":11,"balls_left":5,"bowler":"Khan","striker":"Cole","non_striker":"Dunn","batters":[{"name":"Ames","status":"bowled","runs":0,"balls":1,"inferred":[]},{"name":"Birch","status":"retired","runs":0,"balls":0,"inferred":[]},{"name":"Cole","status":"in","runs":0,"balls":0,"inferred":[]},{"name":"Dunn","status":"in","runs":0,"balls":0,"inferred":[]}],"bowlers":[{"name":"Khan","balls":1,"maidens":0,"runs":1,"wickets":1,"inferred":[]}],"inferred":[]}
  ]
}
