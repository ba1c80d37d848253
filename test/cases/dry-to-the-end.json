{
  "margin_hours": 3,
  "forecast": [{"hour": 0, "level_m": 19}, {"hour": 6, "level_m": 19.6}],
  "villages": [{"name": "Ghat", "people": 50}],
  "shelters": [{"name": "School", "capacity": 50}],
  "junctions": [],
  "roads": [
    {"name": "Low Road", "from": "Ghat", "to": "School", "hours": 4, "people_per_hour": 100, "floods_at_m": 19.6},
    {"name": "High Road", "from": "Ghat", "to": "School", "hours": 6, "people_per_hour": 100, "floods_at_m": 21}
  ]
}
