{
  "forecast": [{"hour": 0, "level_m": 19}, {"hour": 6, "level_m": 19.6}],
  "villages": [
    {"name": "Uchu Para", "people": 100, "vulnerable": 40},
    {"name": "Ghat", "people": 100, "vulnerable": 30},
    {"name": "Char", "people": 100, "vulnerable": 10}
  ],
  "shelters": [{"name": "School", "capacity": 120}],
  "junctions": [],
  "roads": [
    {"name": "High Road", "from": "Uchu Para", "to": "School", "hours": 1, "people_per_hour": 100, "floods_at_m": 21},
    {"name": "Ghat Road", "from": "Ghat", "to": "School", "hours": 1, "people_per_hour": 100, "floods_at_m": 19.6},
    {"name": "Causeway", "from": "Char", "to": "School", "hours": 2, "people_per_hour": 100, "floods_at_m": 19.2}
  ]
}
