{
  "forecast": [
    { "hour": 0, "level_m": 19.10 },
    { "hour": 3, "level_m": 19.40 },
    { "hour": 6, "level_m": 19.85 },
    { "hour": 12, "level_m": 20.30 }
  ],
  "villages": [
    { "name": "Char Para", "people": 900 },
    { "name": "Majhi Para", "people": 600 },
    { "name": "Noya Char", "people": 350 }
  ],
  "shelters": [
    { "name": "School", "capacity": 800 },
    { "name": "College", "capacity": 1200 }
  ],
  "junctions": ["Bazar"],
  "roads": [
    { "name": "Char Road", "from": "Char Para", "to": "Bazar", "hours": 1, "people_per_hour": 300, "floods_at_m": 19.60 },
    { "name": "Ghat Road", "from": "Majhi Para", "to": "Bazar", "hours": 1, "people_per_hour": 300, "floods_at_m": 19.90 },
    { "name": "Causeway", "from": "Noya Char", "to": "School", "hours": 2, "people_per_hour": 150, "floods_at_m": 19.45 },
    { "name": "School Lane", "from": "Bazar", "to": "School", "hours": 1, "people_per_hour": 400, "floods_at_m": 19.75 },
    { "name": "Embankment", "from": "Bazar", "to": "College", "hours": 3, "people_per_hour": 300, "floods_at_m": 21.00 }
  ]
}
