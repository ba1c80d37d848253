{
  "margin_hours": 1,
  "forecast": [{"hour": 0, "level_m": 19}, {"hour": 6, "level_m": 19.6}],
  "villages": [{"name": "Char", "people": 200, "vulnerable": 120}],
  "shelters": [
    {"name": "School", "capacity": 60},
    {"name": "College", "capacity": 40}
  ],
  "junctions": [],
  "roads": [
    {"name": "Lane", "from": "Char", "to": "School", "hours": 1, "people_per_hour": 60, "floods_at_m": 19.2},
    {"name": "College Road", "from": "Char", "to": "College", "hours": 3, "people_per_hour": 100, "floods_at_m": 19.5}
  ]
}
