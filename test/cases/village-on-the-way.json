{
  "margin_hours": 0,
  "forecast": [{ "hour": 0, "level_m": 19 }, { "hour": 10, "level_m": 20 }],
  "villages": [{ "name": "Char", "people": 300 }, { "name": "Para", "people": 0 }],
  "shelters": [{ "name": "School", "capacity": 300 }],
  "junctions": ["Bazar"],
  "roads": [
    { "name": "Char Road", "from": "Char", "to": "Para", "hours": 1, "people_per_hour": 300, "floods_at_m": 19.1 },
    { "name": "Path", "from": "Para", "to": "Bazar", "hours": 1, "people_per_hour": 300, "floods_at_m": 21 },
    { "name": "Lane", "from": "Bazar", "to": "School", "hours": 1, "people_per_hour": 100, "floods_at_m": 21 }
  ]
}
