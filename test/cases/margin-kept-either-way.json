{
  "margin_hours": 2,
  "forecast": [{ "hour": 0, "level_m": 19 }, { "hour": 10, "level_m": 20 }],
  "villages": [{ "name": "Char", "people": 100 }],
  "shelters": [{ "name": "School", "capacity": 400 }],
  "roads": [
    { "name": "Low Lane", "from": "Char", "to": "School", "hours": 1, "people_per_hour": 100, "floods_at_m": 19.3 },
    { "name": "Bund", "from": "Char", "to": "School", "hours": 2, "people_per_hour": 100, "floods_at_m": 19.9 }
  ]
}
