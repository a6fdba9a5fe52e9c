{
  "total": {"runs":28,"wickets":2},
  "deliveries": [
    {"number":1,"over":1,"ball":1,"score":{"runs":0,"wickets":0},"bowler":"Khan","striker":"Ames","non_striker":"Birch","call":"fair","bat_runs":0,"extras":{"wides":0,"no_balls":0,"byes":0,"leg_byes":0},"out":null,"inferred":[]},
    {"number":2,"over":1,"ball":2,"score":{"runs":0,"wickets":0},"bowler":"Khan","striker":"Ames","non_striker":"Birch","call":"fair","bat_runs":4,"extras":{"wides":0,"no_balls":0,"byes":0,"leg_byes":0},"out":null,"inferred":[]},
    {"number":3,"over":1,"ball":3,"score":{"runs":4,"wickets":0},"bowler":"Khan","striker":"Ames","non_striker":"Birch","call":"fair","bat_runs":0,"extras":{"wides":0,"no_balls":0,"byes":0,"leg_byes":0},"out":null,"inferred":[]},
    {"number":4,"over":1,"ball":4,"score":{"runs":4,"wickets":0},"bowler":"Khan","striker":"Ames","non_striker":"Birch","call":"fair","bat_runs":1,"extras":{"wides":0,"no_balls":0,"byes":0,"leg_byes":0},"out":null,"inferred":[]},
    {"number":5,"over":1,"ball":5,"score":{"runs":5,"wickets":0},"bowler":"Khan","striker":"Birch","non_striker":"Ames","call":"fair","bat_runs":0,"extras":{"wides":0,"no_balls":0,"byes":0,"leg_byes":0},"out":null,"inferred":["extras"]},
    {"number":6,"over":1,"ball":6,"score":{"runs":5,"wickets":0},"bowler":"Khan","striker":"Birch","non_striker":"Ames","call":"fair","bat_runs":2,"extras":{"wides":0,"no_balls":0,"byes":0,"leg_byes":0},"out":null,"inferred":["score","striker","non_striker"]},
    {"number":7,"over":2,"ball":1,"score":{"runs":7,"wickets":0},"bowler":"Lee","striker":"Ames","non_striker":"Birch","call":"fair","bat_runs":2,"extras":{"wides":0,"no_balls":0,"byes":0,"leg_byes":0},"out":null,"inferred":["score","striker","non_striker"]},
    {"number":8,"over":2,"ball":2,"score":{"runs":9,"wickets":0},"bowler":"Lee","striker":"Ames","non_striker":"Birch","call":"wide","bat_runs":0,"extras":{"wides":1,"no_balls":0,"byes":0,"leg_byes":0},"out":null,"inferred":["score","striker","non_striker"]},
    {"number":9,"over":2,"ball":2,"score":{"runs":10,"wickets":0},"bowler":"Lee","striker":"Ames","non_striker":"Birch","call":"fair","bat_runs":0,"extras":{"wides":0,"no_balls":0,"byes":0,"leg_byes":0},"out":null,"inferred":["score","striker","non_striker","extras"]},
    {"number":10,"over":2,"ball":3,"score":{"runs":10,"wickets":0},"bowler":"Lee","striker":"Ames","non_striker":"Birch","call":"fair","bat_runs":0,"extras":{"wides":0,"no_balls":0,"byes":0,"leg_byes":1},"out":null,"inferred":["score","striker","non_striker","extras"]},
    {"number":11,"over":2,"ball":4,"score":{"runs":11,"wickets":0},"bowler":"Lee","striker":"Birch","non_striker":"Ames","call":"no_ball","bat_runs":6,"extras":{"wides":0,"no_balls":1,"byes":0,"leg_byes":0},"out":null,"inferred":[]},
    {"number":12,"over":2,"ball":4,"score":{"runs":18,"wickets":0},"bowler":"Lee","striker":"Birch","non_striker":"Ames","call":"fair","bat_runs":0,"extras":{"wides":0,"no_balls":0,"byes":0,"leg_byes":0},"out":null,"inferred":[]},
    {"number":13,"over":2,"ball":5,"score":{"runs":18,"wickets":0},"bowler":"Lee","striker":"Birch","non_striker":"Ames","call":"fair","bat_runs":4,"extras":{"wides":0,"no_balls":0,"byes":0,"leg_byes":0},"out":null,"inferred":[]},
    {"number":14,"over":2,"ball":6,"score":{"runs":22,"wickets":0},"bowler":"Lee","striker":"Birch","non_striker":"Ames","call":"fair","bat_runs":0,"extras":{"wides":0,"no_balls":0,"byes":0,"leg_byes":0},"out":null,"inferred":[]},
    {"number":15,"over":3,"ball":1,"score":{"runs":22,"wickets":0},"bowler":"Khan","striker":"Ames","non_striker":"Birch","call":"fair","bat_runs":0,"extras":{"wides":0,"no_balls":0,"byes":0,"leg_byes":0},"out":{"batter":"Ames","how":"caught"},"inferred":[]},
    {"number":16,"over":3,"ball":2,"score":{"runs":22,"wickets":1},"bowler":"Khan","striker":"Cole","non_striker":"Birch","call":"fair","bat_runs":1,"extras":{"wides":0,"no_balls":0,"byes":0,"leg_byes":0},"out":null,"inferred":[]},
    {"number":17,"over":3,"ball":3,"score":{"runs":23,"wickets":1},"bowler":"Khan","striker":"Birch","non_striker":"Cole","call":"fair","bat_runs":1,"extras":{"wides":0,"no_balls":0,"byes":0,"leg_byes":0},"out":null,"inferred":[]},
    {"number":18,"over":3,"ball":4,"score":{"runs":24,"wickets":1},"bowler":"Khan","striker":"Cole","non_striker":"Birch","call":"fair","bat_runs":1,"extras":{"wides":0,"no_balls":0,"byes":0,"leg_byes":0},"out":null,"inferred":["out"]},
    {"number":19,"over":3,"ball":5,"score":{"runs":25,"wickets":1},"bowler":"Khan","striker":"Birch","non_striker":"Cole","call":"fair","bat_runs":0,"extras":{"wides":0,"no_balls":0,"byes":0,"leg_byes":0},"out":{"batter":"Birch","how":"run_out"},"inferred":["score","striker","out"]},
    {"number":20,"over":3,"ball":6,"score":{"runs":25,"wickets":2},"bowler":"Khan","striker":"Dunn","non_striker":"Cole","call":"fair","bat_runs":3,"extras":{"wides":0,"no_balls":0,"byes":0,"leg_byes":0},"out":null,"inferred":[]}
  ],
  "inferred_stretches": [
    {"first":5,"last":10,"inferred":["score","striker","non_striker","extras"]},
    {"first":18,"last":19,"inferred":["score","striker","out"]}
  ],
  "situations": [
    {"at":"2.0","next":15,"score":{"runs":22,"wickets":0},"needed":null,"balls_left":null,"bowler":"Khan","striker":"Ames","non_striker":"Birch","batters":[{"name":"Ames","status":"in","runs":7,"balls":7,"inferred":["balls"]},{"name":"Birch","status":"in","runs":12,"balls":6,"inferred":["balls"]},{"name":"Cole","status":"to_come","runs":0,"balls":0,"inferred":[]},{"name":"Dunn","status":"to_come","runs":0,"balls":0,"inferred":[]}],"bowlers":[{"name":"Khan","balls":6,"maidens":0,"runs":7,"wickets":0,"inferred":[]},{"name":"Lee","balls":6,"maidens":0,"runs":14,"wickets":0,"inferred":[]}],"inferred":["batters"]}
  ]
}
