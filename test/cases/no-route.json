{
  "forecast": [{"hour": 0, "level_m": 19}, {"hour": 6, "level_m": 19.6}],
  "villages": [
    {"name": "Hill", "people": 40, "vulnerable": 5},
    {"name": "Char", "people": 60, "vulnerable": 20},
    {"name": "Island", "people": 30},
    {"name": "Empty", "people": 0},
    {"name": "Beel", "people": 20},
    {"name": "Ghat", "people": 50}
  ],
  "shelters": [
    {"name": "School", "capacity": 500},
    {"name": "Ruin", "capacity": 0}
  ],
  "junctions": [],
  "roads": [
    {"name": "Long Road", "from": "Hill", "to": "School", "hours": 7, "people_per_hour": 100, "floods_at_m": 21},
    {"name": "Causeway", "from": "Char", "to": "School", "hours": 3, "people_per_hour": 100, "floods_at_m": 19.2},
    {"name": "Broken Bridge", "from": "Island", "to": "School", "hours": 1, "people_per_hour": 0, "floods_at_m": 21},
    {"name": "Path", "from": "Beel", "to": "Ruin", "hours": 1, "people_per_hour": 100, "floods_at_m": 21},
    {"name": "Ghat Road", "from": "Ghat", "to": "School", "hours": 1, "people_per_hour": 100, "floods_at_m": 19.2}
  ]
}
