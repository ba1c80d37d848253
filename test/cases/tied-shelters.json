{
  "forecast": [{"hour": 0, "level_m": 19}, {"hour": 6, "level_m": 19.6}],
  "villages": [{"name": "Char", "people": 200, "vulnerable": 120}],
  "shelters": [
    {"name": "Madrasa", "capacity": 80},
    {"name": "School", "capacity": 30},
    {"name": "College", "capacity": 20}
  ],
  "junctions": [],
  "roads": [
    {"name": "Lane", "from": "Char", "to": "Madrasa", "hours": 1, "people_per_hour": 50, "floods_at_m": 19.1},
    {"name": "School Road", "from": "Char", "to": "School", "hours": 2, "people_per_hour": 100, "floods_at_m": 19.5},
    {"name": "College Road", "from": "Char", "to": "College", "hours": 2, "people_per_hour": 100, "floods_at_m": 19.3}
  ]
}
