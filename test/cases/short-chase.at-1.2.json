{
  "total": {"runs":15,"wickets":1},
  "deliveries": [
    {"number":1,"over":1,"ball":1,"score":{"runs":0,"wickets":0},"bowler":"Khan","striker":"Ames","non_striker":"Birch","call":"fair","bat_runs":0,"extras":{"wides":0,"no_balls":0,"byes":0,"leg_byes":0},"out":null,"inferred":[]},
    {"number":2,"over":1,"ball":2,"score":{"runs":0,"wickets":0},"bowler":"Khan","striker":"Ames","non_striker":"Birch","call":"fair","bat_runs":0,"extras":{"wides":0,"no_balls":0,"byes":0,"leg_byes":0},"out":null,"inferred":[]},
    {"number":3,"over":1,"ball":3,"score":{"runs":0,"wickets":0},"bowler":"Khan","striker":"Ames","non_striker":"Birch","call":"fair","bat_runs":0,"extras":{"wides":0,"no_balls":0,"byes":0,"leg_byes":0},"out":null,"inferred":[]},
    {"number":4,"over":1,"ball":4,"score":{"runs":0,"wickets":0},"bowler":"Khan","striker":"Ames","non_striker":"Birch","call":"fair","bat_runs":0,"extras":{"wides":0,"no_balls":0,"byes":0,"leg_byes":0},"out":null,"inferred":[]},
    {"number":5,"over":1,"ball":5,"score":{"runs":0,"wickets":0},"bowler":"Khan","striker":"Ames","non_striker":"Birch","call":"fair","bat_runs":0,"extras":{"wides":0,"no_balls":0,"byes":0,"leg_byes":0},"out":null,"inferred":[]},
    {"number":6,"over":1,"ball":6,"score":{"runs":0,"wickets":0},"bowler":"Khan","striker":"Ames","non_striker":"Birch","call":"fair","bat_runs":0,"extras":{"wides":0,"no_balls":0,"byes":0,"leg_byes":0},"out":null,"inferred":[]},
    {"number":7,"over":2,"ball":1,"score":{"runs":0,"wickets":0},"bowler":"Lee","striker":"Birch","non_striker":"Ames","call":"wide","bat_runs":0,"extras":{"wides":1,"no_balls":0,"byes":0,"leg_byes":0},"out":null,"inferred":[]},
    {"number":8,"over":2,"ball":1,"score":{"runs":1,"wickets":0},"bowler":"Lee","striker":"Birch","non_striker":"Ames","call":"no_ball","bat_runs":1,"extras":{"wides":0,"no_balls":1,"byes":0,"leg_byes":0},"out":null,"inferred":[]},
    {"number":9,"over":2,"ball":1,"score":{"runs":3,"wickets":0},"bowler":"Lee","striker":"Ames","non_striker":"Birch","call":"fair","bat_runs":4,"extras":{"wides":0,"no_balls":0,"byes":0,"leg_byes":0},"out":null,"inferred":[]},
    {"number":10,"over":2,"ball":2,"score":{"runs":7,"wickets":0},"bowler":"Lee","striker":"Ames","non_striker":"Birch","call":"fair","bat_runs":0,"extras":{"wides":0,"no_balls":0,"byes":0,"leg_byes":0},"out":{"batter":"Ames","how":"bowled"},"inferred":[]},
    {"number":11,"over":2,"ball":3,"score":{"runs":7,"wickets":1},"bowler":"Lee","striker":"Cole","non_striker":"Birch","call":"wide","bat_runs":0,"extras":{"wides":1,"no_balls":0,"byes":0,"leg_byes":0},"out":null,"inferred":[]},
    {"number":12,"over":2,"ball":3,"score":{"runs":8,"wickets":1},"bowler":"Lee","striker":"Cole","non_striker":"Birch","call":"fair","bat_runs":1,"extras":{"wides":0,"no_balls":0,"byes":0,"leg_byes":0},"out":null,"inferred":[]},
    {"number":13,"over":2,"ball":4,"score":{"runs":9,"wickets":1},"bowler":"Lee","striker":"Birch","non_striker":"Cole","call":"fair","bat_runs":6,"extras":{"wides":0,"no_balls":0,"byes":0,"leg_byes":0},"out":null,"inferred":[]}
  ],
  "inferred_stretches": [],
  "situations": [
    {"at":"1.2","next":11,"score":{"runs":7,"wickets":1},"needed":6,"balls_left":4,"bowler":"Lee","striker":"Cole","non_striker":"Birch","batters":[{"name":"Ames","status":"bowled","runs":4,"balls":8,"inferred":[]},{"name":"Birch","status":"in","runs":1,"balls":1,"inferred":[]},{"name":"Cole","status":"in","runs":0,"balls":0,"inferred":[]}],"bowlers":[{"name":"Khan","balls":6,"maidens":1,"runs":0,"wickets":0,"inferred":[]},{"name":"Lee","balls":2,"maidens":0,"runs":7,"wickets":1,"inferred":[]}],"inferred":[]}
  ]
}
