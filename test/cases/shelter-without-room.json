{
  "margin_hours": 0,
  "forecast": [{ "hour": 0, "level_m": 19 }, { "hour": 10, "level_m": 20 }],
  "villages": [{ "name": "Char", "people": 100 }],
  "shelters": [{ "name": "Hut", "capacity": 0 }, { "name": "School", "capacity": 100 }],
  "junctions": [],
  "roads": [
    { "name": "Lane", "from": "Char", "to": "Hut", "hours": 1, "people_per_hour": 100, "floods_at_m": 19.5 },
    { "name": "Bund", "from": "Hut", "to": "School", "hours": 1, "people_per_hour": 100, "floods_at_m": 21 }
  ]
}
