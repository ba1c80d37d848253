{
  "margin_hours": 0,
  "forecast": [{ "hour": 0, "level_m": 19 }, { "hour": 10, "level_m": 20 }],
  "villages": [{ "name": "Far", "people": 100 }, { "name": "Near", "people": 100 }],
  "shelters": [{ "name": "School", "capacity": 100 }],
  "junctions": [],
  "roads": [
    { "name": "Bund", "from": "Far", "to": "School", "hours": 2, "people_per_hour": 100, "floods_at_m": 19.5 },
    { "name": "Lane", "from": "Near", "to": "School", "hours": 1, "people_per_hour": 100, "floods_at_m": 19.5 }
  ]
}
