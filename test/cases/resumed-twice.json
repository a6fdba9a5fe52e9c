{
  "total": {"runs":12,"wickets":2},
  "deliveries": [
    {"number":1,"over":1,"ball":1,"score":{"runs":0,"wickets":0},"bowler":"Khan","striker":"Ames","non_striker":"Birch","call":"fair","bat_runs":2,"extras":{"wides":0,"no_balls":0,"byes":0,"leg_byes":0},"out":{"batter":"Ames","how":"retired"},"inferred":[]},
    {"number":2,"over":1,"ball":2,"score":{"runs":2,"wickets":0},"bowler":"Khan","striker":"Cole","non_striker":"Birch","call":"fair","bat_runs":0,"extras":{"wides":0,"no_balls":0,"byes":0,"leg_byes":0},"out":{"batter":"Cole","how":"bowled"},"inferred":[]},
    {"number":3,"over":1,"ball":3,"score":{"runs":2,"wickets":1},"bowler":"Khan","striker":"Ames (resumed)","non_striker":"Birch","call":"fair","bat_runs":4,"extras":{"wides":0,"no_balls":0,"byes":0,"leg_byes":0},"out":{"batter":"Ames (resumed)","how":"retired"},"inferred":[]},
    {"number":4,"over":1,"ball":4,"score":{"runs":6,"wickets":1},"bowler":"Khan","striker":"Dunn","non_striker":"Birch","call":"fair","bat_runs":0,"extras":{"wides":0,"no_balls":0,"byes":0,"leg_byes":0},"out":{"batter":"Dunn","how":"lbw"},"inferred":[]},
    {"number":5,"over":1,"ball":5,"score":{"runs":6,"wickets":2},"bowler":"Khan","striker":"Ames (resumed) (resumed)","non_striker":"Birch","call":"fair","bat_runs":6,"extras":{"wides":0,"no_balls":0,"byes":0,"leg_byes":0},"out":null,"inferred":[]}
  ],
  "inferred_stretches": []
}
