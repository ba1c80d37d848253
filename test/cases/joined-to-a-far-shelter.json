{
  "margin_hours": 0,
  "forecast": [{ "hour": 0, "level_m": 19 }, { "hour": 10, "level_m": 20 }],
  "villages": [{ "name": "Char", "people": 100, "vulnerable": 100 }, { "name": "Ghat", "people": 100 }],
  "shelters": [{ "name": "School", "capacity": 100 }, { "name": "College", "capacity": 100 }],
  "junctions": [],
  "roads": [
    { "name": "Lane", "from": "Char", "to": "School", "hours": 1, "people_per_hour": 100, "floods_at_m": 19.2 },
    { "name": "Path", "from": "Ghat", "to": "School", "hours": 2, "people_per_hour": 100, "floods_at_m": 19.9 },
    { "name": "Highway", "from": "Char", "to": "College", "hours": 30, "people_per_hour": 100, "floods_at_m": 21 }
  ]
}
