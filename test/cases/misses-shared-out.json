{
  "margin_hours": 3,
  "forecast": [{ "hour": 0, "level_m": 19 }, { "hour": 10, "level_m": 20 }],
  "villages": [{ "name": "Char", "people": 250 }],
  "shelters": [{ "name": "School", "capacity": 400 }],
  "roads": [
    { "name": "Low Lane", "from": "Char", "to": "School", "hours": 1, "people_per_hour": 100, "floods_at_m": 19.2 },
    { "name": "Bund", "from": "Char", "to": "School", "hours": 3, "people_per_hour": 100, "floods_at_m": 19.5 }
  ]
}
