{
  "forecast": [{"hour": 0, "level_m": 19}, {"hour": 6, "level_m": 19.6}],
  "villages": [
    {"name": "Char", "people": 100, "vulnerable": 100},
    {"name": "Ghat", "people": 100}
  ],
  "shelters": [
    {"name": "School", "capacity": 100},
    {"name": "College", "capacity": 100}
  ],
  "junctions": [],
  "roads": [
    {"name": "Lane", "from": "Char", "to": "School", "hours": 1, "people_per_hour": 100, "floods_at_m": 19.1},
    {"name": "Causeway", "from": "Char", "to": "College", "hours": 3, "people_per_hour": 100, "floods_at_m": 19.3},
    {"name": "Ghat Road", "from": "Ghat", "to": "School", "hours": 1, "people_per_hour": 100, "floods_at_m": 19.5}
  ]
}
