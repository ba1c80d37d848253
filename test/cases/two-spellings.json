{
  "margin_hours": 0,
  "forecast": [{ "hour": 0, "level_m": 19 }, { "hour": 10, "level_m": 20 }],
  "villages": [{ "name": "P\u0101\u1e5b\u0101", "people": 100 }],
  "shelters": [{ "name": "School", "capacity": 100 }],
  "junctions": [],
  "roads": [
    { "name": "Lane", "from": "Pa\u0304r\u0323a\u0304 ", "to": "School", "hours": 1, "people_per_hour": 100, "floods_at_m": 19.3 }
  ]
}
