{
  "total": {"runs":10,"wickets":1},
  "deliveries": [
    {"number":1,"over":1,"ball":1,"score":{"runs":0,"wickets":0},"bowler":"Khan","striker":"Ames","non_striker":"Birch","call":"fair","bat_runs":4,"extras":{"wides":0,"no_balls":0,"byes":0,"leg_byes":0},"out":null,"inferred":[]},
    {"number":2,"over":1,"ball":2,"score":{"runs":4,"wickets":0},"bowler":"Khan","striker":"Ames","non_striker":"Birch","call":"fair","bat_runs":0,"extras":{"wides":0,"no_balls":0,"byes":0,"leg_byes":0},"out":{"batter":"Ames","how":"bowled"},"inferred":[]},
    {"number":3,"over":1,"ball":3,"score":{"runs":4,"wickets":1},"bowler":"Khan","striker":"Cole","non_striker":"Birch","call":"fair","bat_runs":1,"extras":{"wides":0,"no_balls":0,"byes":0,"leg_byes":0,"penalties":5},"out":null,"inferred":[]}
  ],
  "inferred_stretches": []
}
