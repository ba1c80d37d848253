{
  "forecast": [{"hour": 0, "level_m": 19}, {"hour": 6, "level_m": 19.6}],
  "villages": [
    {"name": "Ghat", "people": 50, "vulnerable": 50},
    {"name": "Char", "people": 100, "vulnerable": 101}
  ],
  "shelters": [{"name": "School", "capacity": 100}],
  "junctions": [],
  "roads": [{"name": "Lane", "from": "Char", "to": "School", "hours": 1, "people_per_hour": 100, "floods_at_m": 19.3}]
}
