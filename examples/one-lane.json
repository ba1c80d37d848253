{
  "forecast": [{ "hour": 0, "level_m": 19.00 }, { "hour": 6, "level_m": 20.20 }],
  "villages": [{ "name": "Char", "people": 250 }],
  "shelters": [{ "name": "School", "capacity": 400 }],
  "roads": [
    { "name": "Lane", "from": "Char", "to": "School", "hours": 1, "people_per_hour": 100, "floods_at_m": 19.50 }
  ]
}
