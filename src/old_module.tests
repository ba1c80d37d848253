// These tests call the real Python module.

// The river rises, falls, and then rises higher.
const two_crests: List<Reading> = [
  Reading { hour: 0, level_m: 19.00 },
  Reading { hour: 6, level_m: 19.60 },
  Reading { hour: 12, level_m: 19.20 },
  Reading { hour: 24, level_m: 20.40 },
]

test "a road closes when the river first reaches it, rounded down to the hour" {
  expect OldModule.closing_hour(two_crests, 19.29) == 2
  expect OldModule.closing_hour(two_crests, 19.30) == 3
  expect OldModule.closing_hour(two_crests, 19.39) == 3
  expect OldModule.closing_hour(two_crests, 19.60) == 6
  expect OldModule.closing_hour(two_crests, 19.61) == 16
}

test "a road may be under water from the start, or never" {
  expect OldModule.closing_hour(two_crests, 18.00) == 0
  expect OldModule.closing_hour(two_crests, 19.00) == 0
  expect OldModule.closing_hour(two_crests, 20.41) is none
}

test "the widest levels and hours are still exact" {
  forecast = [
    Reading { hour: 0, level_m: Metres.units(Int.min_value()) },
    Reading { hour: 65_535, level_m: Metres.units(Int.max_value()) },
  ]

  expect OldModule.closing_hour(forecast, Metres.units(Int.max_value() - 1)) == 65_534
}

// The school is nearer, by way of the bazar. The college is three hours along the dyke.
const two_shelters = `
  {
  "forecast": [{"hour": 0, "level_m": 0}, {"hour": 9, "level_m": 0}],
  "villages": [{"name": "Char", "people": 250}, {"name": "Empty", "people": 0}],
  "shelters": [{"name": "School", "capacity": 10}, {"name": "College", "capacity": 900}],
  "junctions": ["Bazar"],
  "roads": [
    {"name": "Lane", "from": "Char", "to": "Bazar", "hours": 1, "people_per_hour": 5, "floods_at_m": 1},
    {"name": "Path", "from": "School", "to": "Bazar", "hours": 1, "people_per_hour": 5, "floods_at_m": 1},
    {"name": "Dyke", "from": "Char", "to": "College", "hours": 3, "people_per_hour": 5, "floods_at_m": 1}
  ]
  }
  `

// Each leg of each group, when the lane, the path and the dyke close at these hours.
fn planned(closings: [Hour?]) -> List<Text> {
  given = scenario.parse(two_shelters)
  district = District(given, closings)
  plan(given, district).flat_map(group => group.legs.map(leg => {
    "{group.people} at {leg.hour} to {district.places[leg.to].name}"
  }))
}

test "a whole village goes at once to the nearest shelter that it can reach" {
  expect planned([none, 2, none]) == ["250 at 0 to Bazar", "250 at 1 to School"]
  expect planned([none, 1, 3]) == ["250 at 0 to College"]
  expect planned([none, 1, 2]).is_empty()
}

test "a route that doesn't lead to a shelter is refused" {
  route = each("Ferry", "Path", "Lane Dyke", "Lane", "").words().map(name => copy name)
  var routes = Map<Text, List<Text>>()
  routes["Char"] = route
  OldModule.nearest_shelter_plan.answer_next(routes)
  expect planned([none, none, none]) fails BadRoute { village: "Char" }
}
