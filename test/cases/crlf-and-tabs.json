{
  "total": {"runs":0,"wickets":0},
  "deliveries": [
    {"number":1,"over":1,"ball":1,"score":{"runs":0,"wickets":0},"bowler":"Khan","striker":"Ames","non_striker":"Birch","call":"fair","bat_runs":0,"extras":{"wides":0,"no_balls":0,"byes":0,"leg_byes":0},"out":null,"inferred":[]},
    {"number":2,"over":1,"ball":2,"score":{"runs":0,"wickets":0},"bowler":"Khan","striker":"Ames","non_striker":"Birch","call":"fair","bat_runs":0,"extras":{"wides":0,"no_balls":0,"byes":0,"leg_byes":0},"out":null,"inferred":[]},
    {"number":3,"over":1,"ball":3,"score":{"runs":0,"wickets":0},"bowler":"Khan","striker":"Ames","non_striker":"Birch","call":"fair","bat_runs":0,"extras":{"wides":0,"no_balls":0,"byes":0,"leg_byes":0},"out":null,"inferred":[]},
    {"number":4,"over":1,"ball":4,"score":{"runs":0,"wickets":0},"bowler":"Khan","striker":"Ames","non_striker":"Birch","call":"fair","bat_runs":0,"extras":{"wides":0,"no_balls":0,"byes":0,"leg_byes":0},"out":null,"inferred":[]},
    {"number":5,"over":1,"ball":5,"score":{"runs":0,"wickets":0},"bowler":"Khan","striker":"Ames","non_striker":"Birch","call":"fair","bat_runs":0,"extras":{"wides":0,"no_balls":0,"byes":0,"leg_byes":0},"out":null,"inferred":[]},
    {"number":6,"over":1,"ball":6,"score":{"runs":0,"wickets":0},"bowler":"Khan","striker":"Ames","non_striker":"Birch","call":"fair","bat_runs":0,"extras":{"wides":0,"no_balls":0,"byes":0,"leg_byes":0},"out":null,"inferred":[]},
    {"number":7,"over":2,"ball":1,"score":{"runs":0,"wickets":0},"bowler":"Lee","striker":"Birch","non_striker":"Ames","call":"fair","bat_runs":0,"extras":{"wides":0,"no_balls":0,"byes":0,"leg_byes":0},"out":null,"inferred":[]},
    {"number":8,"over":2,"ball":2,"score":{"runs":0,"wickets":0},"bowler":"Lee","striker":"Birch","non_striker":"Ames","call":"fair","bat_runs":0,"extras":{"wides":0,"no_balls":0,"byes":0,"leg_byes":0},"out":null,"inferred":[]},
    {"number":9,"over":2,"ball":3,"score":{"runs":0,"wickets":0},"bowler":"Lee","striker":"Birch","non_striker":"Ames","call":"fair","bat_runs":0,"extras":{"wides":0,"no_balls":0,"byes":0,"leg_byes":0},"out":null,"inferred":[]},
    {"number":10,"over":2,"ball":4,"score":{"runs":0,"wickets":0},"bowler":"Lee","striker":"Birch","non_striker":"Ames","call":"fair","bat_runs":0,"extras":{"wides":0,"no_balls":0,"byes":0,"leg_byes":0},"out":null,"inferred":[]},
    {"number":11,"over":2,"ball":5,"score":{"runs":0,"wickets":0},"bowler":"Lee","striker":"Birch","non_striker":"Ames","call":"fair","bat_runs":0,"extras":{"wides":0,"no_balls":0,"byes":0,"leg_byes":0},"out":null,"inferred":[]},
    {"number":12,"over":2,"ball":6,"score":{"runs":0,"wickets":0},"bowler":"Lee","striker":"Birch","non_striker":"Ames","call":"fair","bat_runs":0,"extras":{"wides":0,"no_balls":0,"byes":0,"leg_byes":0},"out":null,"inferred":[]},
    {"number":13,"over":3,"ball":1,"score":{"runs":0,"wickets":0},"bowler":"Moss","striker":"Ames","non_striker":"Birch","call":"fair","bat_runs":0,"extras":{"wides":0,"no_balls":0,"byes":0,"leg_byes":0},"out":null,"inferred":[]},
    {"number":14,"over":3,"ball":2,"score":{"runs":0,"wickets":0},"bowler":"Moss","striker":"Ames","non_striker":"Birch","call":"fair","bat_runs":0,"extras":{"wides":0,"no_balls":0,"byes":0,"leg_byes":0},"out":null,"inferred":[]},
    {"number":15,"over":3,"ball":3,"score":{"runs":0,"wickets":0},"bowler":"Moss","striker":"Ames","non_striker":"Birch","call":"fair","bat_runs":0,"extras":{"wides":0,"no_balls":0,"byes":0,"leg_byes":0},"out":null,"inferred":[]},
    {"number":16,"over":3,"ball":4,"score":{"runs":0,"wickets":0},"bowler":"Moss","striker":"Ames","non_striker":"Birch","call":"fair","bat_runs":0,"extras":{"wides":0,"no_balls":0,"byes":0,"leg_byes":0},"out":null,"inferred":[]},
    {"number":17,"over":3,"ball":5,"score":{"runs":0,"wickets":0},"bowler":"Moss","striker":"Ames","non_striker":"Birch","call":"fair","bat_runs":0,"extras":{"wides":0,"no_balls":0,"byes":0,"leg_byes":0},"out":null,"inferred":[]},
    {"number":18,"over":3,"ball":6,"score":{"runs":0,"wickets":0},"bowler":"Moss","striker":"Ames","non_striker":"Birch","call":"fair","bat_runs":0,"extras":{"wides":0,"no_balls":0,"byes":0,"leg_byes":0},"out":null,"inferred":[]},
    {"number":19,"over":4,"ball":1,"score":{"runs":0,"wickets":0},"bowler":"Khan","striker":"Birch","non_striker":"Ames","call":"fair","bat_runs":0,"extras":{"wides":0,"no_balls":0,"byes":0,"leg_byes":0},"out":null,"inferred":[]},
    {"number":20,"over":4,"ball":2,"score":{"runs":0,"wickets":0},"bowler":"Khan","striker":"Birch","non_striker":"Ames","call":"fair","bat_runs":0,"extras":{"wides":0,"no_balls":0,"byes":0,"leg_byes":0},"out":null,"inferred":[]},
    {"number":21,"over":4,"ball":3,"score":{"runs":0,"wickets":0},"bowler":"Khan","striker":"Birch","non_striker":"Ames","call":"fair","bat_runs":0,"extras":{"wides":0,"no_balls":0,"byes":0,"leg_byes":0},"out":null,"inferred":[]},
    {"number":22,"over":4,"ball":4,"score":{"runs":0,"wickets":0},"bowler":"Khan","striker":"Birch","non_striker":"Ames","call":"fair","bat_runs":0,"extras":{"wides":0,"no_balls":0,"byes":0,"leg_byes":0},"out":null,"inferred":[]},
    {"number":23,"over":4,"ball":5,"score":{"runs":0,"wickets":0},"bowler":"Khan","striker":"Birch","non_striker":"Ames","call":"fair","bat_runs":0,"extras":{"wides":0,"no_balls":0,"byes":0,"leg_byes":0},"out":null,"inferred":[]},
    {"number":24,"over":4,"ball":6,"score":{"runs":0,"wickets":0},"bowler":"Khan","striker":"Birch","non_striker":"Ames","call":"fair","bat_runs":0,"extras":{"wides":0,"no_balls":0,"byes":0,"leg_byes":0},"out":null,"inferred":[]}
  ],
  "inferred_stretches": []
}
