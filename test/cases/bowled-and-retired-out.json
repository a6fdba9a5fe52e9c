{
  "total": {"runs":4,"wickets":2},
  "deliveries": [
    {"number":1,"over":1,"ball":1,"score":{"runs":0,"wickets":0},"bowler":"Khan","striker":"Ames","non_striker":"Birch","call":"fair","bat_runs":0,"extras":{"wides":0,"no_balls":0,"byes":0,"leg_byes":0},"out":{"batter":"Ames","how":"bowled"},"also_out":{"batter":"Birch","how":"retired_out"},"inferred":[]},
    {"number":2,"over":1,"ball":2,"score":{"runs":0,"wickets":2},"bowler":"Khan","striker":"Cole","non_striker":"Dunn","call":"fair","bat_runs":4,"extras":{"wides":0,"no_balls":0,"byes":0,"leg_byes":0},"out":null,"inferred":[]}
  ],
  "inferred_stretches": []
}
