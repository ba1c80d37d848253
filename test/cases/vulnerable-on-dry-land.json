{
  "forecast": [{"hour": 0, "level_m": 19}, {"hour": 6, "level_m": 19.6}],
  "villages": [
    {"name": "Far", "people": 100, "vulnerable": 40},
    {"name": "Near", "people": 100, "vulnerable": 0}
  ],
  "shelters": [{"name": "School", "capacity": 90}],
  "junctions": [],
  "roads": [
    {"name": "Long Road", "from": "Far", "to": "School", "hours": 3, "people_per_hour": 100, "floods_at_m": 21},
    {"name": "Lane", "from": "Near", "to": "School", "hours": 1, "people_per_hour": 100, "floods_at_m": 21}
  ]
}
