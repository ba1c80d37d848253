{
  "margin_hours": 1,
  "forecast": [{"hour": 0, "level_m": 19}, {"hour": 6, "level_m": 19.6}],
  "villages": [
    {"name": "Uchu Para", "people": 100},
    {"name": "Char", "people": 200}
  ],
  "shelters": [{"name": "School", "capacity": 500}],
  "junctions": ["Bazar"],
  "roads": [
    {"name": "High Road", "from": "Uchu Para", "to": "Bazar", "hours": 1, "people_per_hour": 100, "floods_at_m": 21},
    {"name": "Causeway", "from": "Char", "to": "Bazar", "hours": 1, "people_per_hour": 100, "floods_at_m": 19.3},
    {"name": "Bridge", "from": "Bazar", "to": "School", "hours": 1, "people_per_hour": 100, "floods_at_m": 21}
  ]
}
