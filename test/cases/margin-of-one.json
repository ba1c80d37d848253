{
  "margin_hours": 1,
  "forecast": [{"hour": 0, "level_m": 19}, {"hour": 6, "level_m": 19.6}],
  "villages": [{"name": "Char", "people": 200}],
  "shelters": [{"name": "School", "capacity": 300}],
  "junctions": [],
  "roads": [
    {"name": "Causeway", "from": "Char", "to": "School", "hours": 1, "people_per_hour": 100, "floods_at_m": 19.2},
    {"name": "Embankment", "from": "Char", "to": "School", "hours": 3, "people_per_hour": 100, "floods_at_m": 21}
  ]
}
