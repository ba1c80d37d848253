{
  "forecast": [{"hour": 0, "level_m": 19}, {"hour": 6, "level_m": 19.6}],
  "villages": [
    {"name": "Uchu Para", "people": 300},
    {"name": "Char", "people": 250}
  ],
  "shelters": [{"name": "School", "capacity": 300}],
  "junctions": [],
  "roads": [
    {"name": "High Road", "from": "Uchu Para", "to": "School", "hours": 1, "people_per_hour": 300, "floods_at_m": 21},
    {"name": "Causeway", "from": "Char", "to": "School", "hours": 2, "people_per_hour": 100, "floods_at_m": 19.4}
  ]
}
