{
  "total": {"runs":0,"wickets":1},
  "deliveries": [
    {"number":1,"over":1,"ball":1,"score":{"runs":0,"wickets":0},"bowler":"Khan","striker":"Ames","non_striker":"Birch","call":"fair","bat_runs":0,"extras":{"wides":0,"no_balls":0,"byes":0,"leg_byes":0},"out":{"batter":"Ames","how":"caught"},"inferred":[]},
    {"number":2,"over":1,"ball":2,"score":{"runs":0,"wickets":1},"bowler":"Khan","striker":"Cole","non_striker":"Birch","call":"fair","bat_runs":0,"extras":{"wides":0,"no_balls":0,"byes":0,"leg_byes":0},"out":null,"inferred":["striker","non_striker"]}
  ],
  "inferred_stretches": [
    {"first":2,"last":2,"inferred":["striker","non_striker"]}
  ],
  "situations": [
    {"at":"0.1","next":2,"score":{"runs":0,"wickets":1},"needed":null,"balls_left":null,"bowler":"Khan","striker":"Cole","non_striker":"Birch","batters":[{"name":"Ames","status":"caught","runs":0,"balls":1,"inferred":[]},{"name":"Birch","status":"in","runs":0,"balls":0,"inferred":[]},{"name":"Cole","status":"in","runs":0,"balls":0,"inferred":[]}],"bowlers":[{"name":"Khan","balls":1,"maidens":0,"runs":0,"wickets":1,"inferred":[]}],"inferred":["striker","non_striker"]}
  ]
}
