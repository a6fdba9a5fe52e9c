{
  "total": {"runs":0,"wickets":0},
  "deliveries": [],
  "inferred_stretches": [],
  "situations": []
}
