{
  "margin_hours": 2,
  "forecast": [{"hour": 0, "level_m": 19}, {"hour": 6, "level_m": 19.6}],
  "villages": [{"name": "Char", "people": 80, "vulnerable": 20}],
  "shelters": [
    {"name": "School", "capacity": 100},
    {"name": "College", "capacity": 100}
  ],
  "junctions": ["Bazar", "Mor"],
  "roads": [
    {"name": "Char Road", "from": "Char", "to": "Bazar", "hours": 1, "people_per_hour": 100, "floods_at_m": 19.3},
    {"name": "Bridge", "from": "Bazar", "to": "Mor", "hours": 1, "people_per_hour": 100, "floods_at_m": 19.3},
    {"name": "Lane", "from": "Mor", "to": "School", "hours": 1, "people_per_hour": 100, "floods_at_m": 19.3},
    {"name": "Embankment", "from": "Bazar", "to": "College", "hours": 3, "people_per_hour": 100, "floods_at_m": 19.6}
  ]
}
