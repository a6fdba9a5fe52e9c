{
  "total": {"runs":1,"wickets":0},
  "deliveries": [
    {"number":1,"over":1,"ball":1,"score":{"runs":0,"wickets":0},"bowler":"Khan","striker":"Ames","non_striker":"Birch","call":"fair","bat_runs":0,"extras":{"wides":0,"no_balls":0,"byes":0,"leg_byes":0},"out":null,"inferred":[]},
    {"number":2,"over":1,"ball":2,"score":{"runs":0,"wickets":0},"bowler":"Khan","striker":"Ames","non_striker":"Birch","call":"fair","bat_runs":0,"extras":{"wides":0,"no_balls":0,"byes":0,"leg_byes":0},"out":null,"inferred":[]},
    {"number":3,"over":1,"ball":3,"score":{"runs":0,"wickets":0},"bowler":"Khan","striker":"Ames","non_striker":"Birch","call":"fair","bat_runs":0,"extras":{"wides":0,"no_balls":0,"byes":0,"leg_byes":0},"out":null,"inferred":[]},
    {"number":4,"over":1,"ball":4,"score":{"runs":0,"wickets":0},"bowler":"Khan","striker":"Ames","non_striker":"Birch","call":"fair","bat_runs":0,"extras":{"wides":0,"no_balls":0,"byes":0,"leg_byes":0},"out":null,"inferred":[]},
    {"number":5,"over":1,"ball":5,"score":{"runs":0,"wickets":0},"bowler":"Khan","striker":"Ames","non_striker":"Birch","call":"fair","bat_runs":0,"extras":{"wides":0,"no_balls":0,"byes":0,"leg_byes":0},"out":null,"inferred":[]},
    {"number":6,"over":1,"ball":6,"score":{"runs":0,"wickets":0},"bowler":"Khan","striker":"Ames","non_striker":"Birch","call":"fair","bat_runs":0,"extras":{"wides":0,"no_balls":0,"byes":0,"leg_byes":0},"out":null,"inferred":[]},
    {"number":7,"over":2,"ball":1,"score":{"runs":0,"wickets":0},"bowler":"Lee","striker":"Birch","non_striker":"Ames","call":"fair","bat_runs":0,"extras":{"wides":0,"no_balls":0,"byes":0,"leg_byes":0},"out":null,"inferred":[]},
    {"number":8,"over":2,"ball":2,"score":{"runs":0,"wickets":0},"bowler":"Lee","striker":"Birch","non_striker":"Ames","call":"fair","bat_runs":0,"extras":{"wides":0,"no_balls":0,"byes":0,"leg_byes":0},"out":null,"inferred":[]},
    {"number":9,"over":2,"ball":3,"score":{"runs":0,"wickets":0},"bowler":"Lee","striker":"Birch","non_striker":"Ames","call":"fair","bat_runs":0,"extras":{"wides":0,"no_balls":0,"byes":0,"leg_byes":0},"out":null,"inferred":[]},
    {"number":10,"over":2,"ball":4,"score":{"runs":0,"wickets":0},"bowler":"Lee","striker":"Birch","non_striker":"Ames","call":"fair","bat_runs":0,"extras":{"wides":0,"no_balls":0,"byes":0,"leg_byes":0},"out":null,"inferred":[]},
    {"number":11,"over":2,"ball":5,"score":{"runs":0,"wickets":0},"bowler":"Lee","striker":"Birch","non_striker":"Ames","call":"fair","bat_runs":0,"extras":{"wides":0,"no_balls":0,"byes":0,"leg_byes":0},"out":null,"inferred":[]},
    {"number":12,"over":2,"ball":6,"score":{"runs":0,"wickets":0},"bowler":"Lee","striker":"Birch","non_striker":"Ames","call":"fair","bat_runs":0,"extras":{"wides":0,"no_balls":0,"byes":0,"leg_byes":0},"out":null,"inferred":[]},
    {"number":13,"over":3,"ball":1,"score":{"runs":0,"wickets":0},"bowler":"Khan","striker":"Ames","non_striker":"Birch","call":"fair","bat_runs":0,"extras":{"wides":0,"no_balls":0,"byes":0,"leg_byes":0},"out":null,"inferred":["bowler"]},
    {"number":14,"over":3,"ball":2,"score":{"runs":0,"wickets":0},"bowler":"Khan","striker":"Ames","non_striker":"Birch","call":"fair","bat_runs":0,"extras":{"wides":0,"no_balls":0,"byes":0,"leg_byes":0},"out":null,"inferred":["bowler","call","extras"]},
    {"number":15,"over":3,"ball":3,"score":{"runs":0,"wickets":0},"bowler":"Khan","striker":"Ames","non_striker":"Birch","call":"fair","bat_runs":0,"extras":{"wides":0,"no_balls":0,"byes":0,"leg_byes":0},"out":null,"inferred":["ball","score","bowler"]},
    {"number":16,"over":3,"ball":4,"score":{"runs":0,"wickets":0},"bowler":"Khan","striker":"Ames","non_striker":"Birch","call":"fair","bat_runs":0,"extras":{"wides":0,"no_balls":0,"byes":0,"leg_byes":0},"out":null,"inferred":["ball","score","bowler"]},
    {"number":17,"over":3,"ball":5,"score":{"runs":0,"wickets":0},"bowler":"Khan","striker":"Ames","non_striker":"Birch","call":"fair","bat_runs":0,"extras":{"wides":0,"no_balls":0,"byes":0,"leg_byes":0},"out":null,"inferred":["ball","score","bowler"]},
    {"number":18,"over":3,"ball":6,"score":{"runs":0,"wickets":0},"bowler":"Khan","striker":"Ames","non_striker":"Birch","call":"fair","bat_runs":0,"extras":{"wides":0,"no_balls":0,"byes":0,"leg_byes":0},"out":null,"inferred":["ball","score","bowler"]},
    {"number":19,"over":4,"ball":1,"score":{"runs":0,"wickets":0},"bowler":"Moss","striker":"Birch","non_striker":"Ames","call":"fair","bat_runs":0,"extras":{"wides":0,"no_balls":0,"byes":0,"leg_byes":0},"out":null,"inferred":["over","ball","score","striker","non_striker"]},
    {"number":20,"over":4,"ball":2,"score":{"runs":0,"wickets":0},"bowler":"Moss","striker":"Birch","non_striker":"Ames","call":"wide","bat_runs":0,"extras":{"wides":1,"no_balls":0,"byes":0,"leg_byes":0},"out":null,"inferred":["ball","score","bowler","call","extras"]},
    {"number":21,"over":4,"ball":2,"score":{"runs":1,"wickets":0},"bowler":"Moss","striker":"Birch","non_striker":"Ames","call":"fair","bat_runs":0,"extras":{"wides":0,"no_balls":0,"byes":0,"leg_byes":0},"out":null,"inferred":["bowler"]},
    {"number":22,"over":4,"ball":3,"score":{"runs":1,"wickets":0},"bowler":"Moss","striker":"Birch","non_striker":"Ames","call":"fair","bat_runs":0,"extras":{"wides":0,"no_balls":0,"byes":0,"leg_byes":0},"out":null,"inferred":["bowler"]},
    {"number":23,"over":4,"ball":4,"score":{"runs":1,"wickets":0},"bowler":"Moss","striker":"Birch","non_striker":"Ames","call":"fair","bat_runs":0,"extras":{"wides":0,"no_balls":0,"byes":0,"leg_byes":0},"out":null,"inferred":["bowler"]},
    {"number":24,"over":4,"ball":5,"score":{"runs":1,"wickets":0},"bowler":"Moss","striker":"Birch","non_striker":"Ames","call":"fair","bat_runs":0,"extras":{"wides":0,"no_balls":0,"byes":0,"leg_byes":0},"out":null,"inferred":["bowler"]},
    {"number":25,"over":4,"ball":6,"score":{"runs":1,"wickets":0},"bowler":"Moss","striker":"Birch","non_striker":"Ames","call":"fair","bat_runs":0,"extras":{"wides":0,"no_balls":0,"byes":0,"leg_byes":0},"out":null,"inferred":["bowler"]}
  ],
  "inferred_stretches": [
    {"first":13,"last":25,"inferred":["over","ball","score","bowler","striker","non_striker","call","extras"]}
  ],
  "situations": [
    {"at":"3.0","next":19,"score":{"runs":0,"wickets":0},"needed":null,"balls_left":null,"bowler":"Moss","striker":"Birch","non_striker":"Ames","batters":[{"name":"Ames","status":"in","runs":0,"balls":12,"inferred":[]},{"name":"Birch","status":"in","runs":0,"balls":6,"inferred":[]}],"bowlers":[{"name":"Khan","balls":12,"maidens":2,"runs":0,"wickets":0,"inferred":["balls","maidens"]},{"name":"Lee","balls":6,"maidens":1,"runs":0,"wickets":0,"inferred":[]},{"name":"Moss","balls":0,"maidens":0,"runs":0,"wickets":0,"inferred":["balls","runs"]}],"inferred":["next","score","bowler","bowlers"]}
  ]
}
