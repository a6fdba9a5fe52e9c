{
  "total": {"runs":8,"wickets":2},
  "deliveries": [
    {"number":1,"over":1,"ball":1,"score":{"runs":0,"wickets":0},"bowler":"Khan","striker":"Ames","non_striker":"Birch","call":"fair","bat_runs":0,"extras":{"wides":0,"no_balls":0,"byes":2,"leg_byes":0},"out":null,"inferred":[]},
    {"number":2,"over":1,"ball":2,"score":{"runs":2,"wickets":0},"bowler":"Khan","striker":"Ames","non_striker":"Birch","call":"fair","bat_runs":0,"extras":{"wides":0,"no_balls":0,"byes":0,"leg_byes":1},"out":null,"inferred":[]},
    {"number":3,"over":1,"ball":3,"score":{"runs":3,"wickets":0},"bowler":"Khan","striker":"Birch","non_striker":"Ames","call":"wide","bat_runs":0,"extras":{"wides":1,"no_balls":0,"byes":0,"leg_byes":0},"out":{"batter":"Birch","how":"stumped"},"inferred":[]},
    {"number":4,"over":1,"ball":3,"score":{"runs":4,"wickets":1},"bowler":"Khan","striker":"Cole","non_striker":"Ames","call":"no_ball","bat_runs":0,"extras":{"wides":0,"no_balls":1,"byes":1,"leg_byes":0},"out":null,"inferred":[]},
    {"number":5,"over":1,"ball":3,"score":{"runs":6,"wickets":1},"bowler":"Khan","striker":"Ames","non_striker":"Cole","call":"fair","bat_runs":0,"extras":{"wides":0,"no_balls":0,"byes":0,"leg_byes":0},"out":{"batter":"Ames","how":"hit_wicket"},"inferred":[]},
    {"number":6,"over":1,"ball":4,"score":{"runs":6,"wickets":2},"bowler":"Khan","striker":"Dunn","non_striker":"Cole","call":"fair","bat_runs":2,"extras":{"wides":0,"no_balls":0,"byes":0,"leg_byes":0},"out":null,"inferred":[]}
  ],
  "inferred_stretches": []
}
