{
  "forecast": [{"hour": 0, "level_m": 19}, {"hour": 6, "level_m": 19.6}],
  "villages": [
    {"name": "Ghat", "people": 300},
    {"name": "Char", "people": 200}
  ],
  "shelters": [{"name": "School", "capacity": 1000}],
  "junctions": ["Bazar"],
  "roads": [
    {"name": "Ghat Road", "from": "Ghat", "to": "Bazar", "hours": 1, "people_per_hour": 300, "floods_at_m": 21},
    {"name": "Causeway", "from": "Char", "to": "Bazar", "hours": 2, "people_per_hour": 100, "floods_at_m": 19.3},
    {"name": "Bridge", "from": "Bazar", "to": "School", "hours": 1, "people_per_hour": 100, "floods_at_m": 19.4}
  ]
}
