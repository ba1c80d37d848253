{
  "margin_hours": 0,
  "forecast": [
    { "hour": 0, "level_m": 19 },
    { "hour": 1, "level_m": 18.5 },
    { "hour": 4, "level_m": 19.5 },
    { "hour": 5, "level_m": 18.5 },
    { "hour": 10, "level_m": 18.5 }
  ],
  "villages": [{ "name": "Char", "people": 400 }, { "name": "Beel", "people": 50 }],
  "shelters": [{ "name": "School", "capacity": 500 }],
  "junctions": [],
  "roads": [
    { "name": "Lane", "from": "Char", "to": "School", "hours": 1, "people_per_hour": 100, "floods_at_m": 19.4 },
    { "name": "Ford", "from": "Beel", "to": "School", "hours": 1, "people_per_hour": 100, "floods_at_m": 19.0 }
  ]
}
