// These tests call the real Python module.
import random
import ./samples

// The river rises, falls, and then rises higher.
const two_crests: List<Reading> = [
  Reading { hour: 0, level_m: 19.00 },
  Reading { hour: 6, level_m: 19.60 },
  Reading { hour: 12, level_m: 19.20 },
  Reading { hour: 24, level_m: 20.40 },
]

test "a road closes when the river first reaches it, rounded down to the hour" {
  expect OldModule.closing_hour(two_crests, 19.29) == 2
  expect OldModule.closing_hour(two_crests, 19.30) == 3
  expect OldModule.closing_hour(two_crests, 19.39) == 3
  expect OldModule.closing_hour(two_crests, 19.60) == 6
  expect OldModule.closing_hour(two_crests, 19.61) == 16
}

test "a road may be under water from the start, or never" {
  expect OldModule.closing_hour(two_crests, 18.00) == 0
  expect OldModule.closing_hour(two_crests, 19.00) == 0
  expect OldModule.closing_hour(two_crests, 20.41) is none
}

test "the widest levels and hours are still exact" {
  forecast = [
    Reading { hour: 0, level_m: Metres.units(Int.min_value()) },
    Reading { hour: 65_535, level_m: Metres.units(Int.max_value()) },
  ]

  expect OldModule.closing_hour(forecast, Metres.units(Int.max_value() - 1)) == 65_534
}

// A model that watches the gauge hour by hour, and never divides. If it finds the river above the
// road, then the road went under during the hour before.
fn watched_closing_hour(forecast: [Reading], floods_at_m: Metres) -> Hour? {
  if forecast[0].level_m >= floods_at_m { return 0 }
  for at in 1..forecast.size {
    (from, to) = (forecast[at - 1], forecast[at])
    for hour in from.hour + 1..=to.hour {
      river = from.level_m * (to.hour - hour) + to.level_m * (hour - from.hour)
      road = floods_at_m * (to.hour - from.hour)
      if river == road { return hour }
      if river > road { return hour - 1 }
    }
  }

  none
}

test "closing hours agree with watching the gauge, at every level of a long forecast" (seed: u64) {
  forecast = samples.random_forecast(seed)
  for level in samples.levels_around(forecast) {
    expect OldModule.closing_hour(forecast, level) == watched_closing_hour(forecast, level)
  }
}

test "the check allows the hour that Python gives, and no later one" (seed: u64) {
  forecast = samples.random_forecast(seed)
  last_hour = forecast[forecast.size - 1].hour
  for level in samples.levels_around(forecast) {
    closing = OldModule.closing_hour(forecast, level) else last_hour
    expect river.stays_below(forecast, level, closing)
    expect closing == last_hour or not river.stays_below(forecast, level, closing + 1)
  }
}

test "a river that levels off at a road's height closes it at the start of that stretch" {
  levels: List<Metres> = [19.00, 19.00, 19.50, 19.50, 19.50, 19.10, 19.60]
  forecast = List.filled_by(levels.size, hour => Reading { hour, level_m: levels[hour] })
  expect OldModule.closing_hour(forecast, 19.01) == 1
  expect OldModule.closing_hour(forecast, 19.50) == 2
  expect OldModule.closing_hour(forecast, 19.51) == 5
}

// The school is nearer, by way of the bazar. The college is three hours along the dyke.
const two_shelters = `
  {
  "forecast": [{"hour": 0, "level_m": 0}, {"hour": 9, "level_m": 0}],
  "villages": [{"name": "Char", "people": 250}, {"name": "Empty", "people": 0}],
  "shelters": [{"name": "School", "capacity": 10}, {"name": "College", "capacity": 900}],
  "junctions": ["Bazar"],
  "roads": [
    {"name": "Lane", "from": "Char", "to": "Bazar", "hours": 1, "people_per_hour": 5, "floods_at_m": 1},
    {"name": "Path", "from": "School", "to": "Bazar", "hours": 1, "people_per_hour": 5, "floods_at_m": 1},
    {"name": "Dyke", "from": "Char", "to": "College", "hours": 3, "people_per_hour": 5, "floods_at_m": 1}
  ]
  }
  `

// Each leg of each group, when the lane, the path and the dyke close at these hours.
fn planned(closings: [Hour?], source: Str = two_shelters) -> List<Text> {
  given = scenario.parse(source)
  district = District(given, closings)
  plan(given, district).flat_map(group => group.legs.map(leg => {
    "{group.people} at {leg.hour} to {district.places[leg.to].name}"
  }))
}

test "a whole village goes at once to the nearest shelter that it can reach" {
  expect planned([none, 2, none]) == ["250 at 0 to Bazar", "250 at 1 to School"]
  expect planned([none, 1, 3]) == ["250 at 0 to College"]
  expect planned([none, 1, 2]).is_empty()
}

test "of two shelters that are equally near, the name that sorts first wins" {
  tied = two_shelters.replace(`"hours": 3`, `"hours": 2`)
  to_school: List<Text> = ["250 at 0 to Bazar", "250 at 1 to School"]
  expect planned([none, none, none], tied) == ["250 at 0 to College"]
  expect planned([none, none, none], tied.replace("College", "Union Hall")) == to_school
  expect planned([none, none, none], tied.replace("College", "college")) == to_school
  expect planned([none, none, 1], tied) == to_school
}

test "of two routes that are equally long, the one whose roads sort first wins" {
  tied = two_shelters.replace(`"to": "College", "hours": 3`, `"to": "School", "hours": 2`)
  expect planned([none, none, none], tied) == ["250 at 0 to School"]
  expect planned([none, none, none], tied.replace("Dyke", "Main Road"))
    == ["250 at 0 to Bazar", "250 at 1 to School"]
}

data Walk { hours: Int = 0, to: Text, roads: List<Text> = [] }

// A model that tries every dry way on from this walk, and returns those that reach a shelter.
fn walks_to_shelters(given: Scenario, so_far: Walk) -> List<Walk> {
  if given.shelters.any(shelter => shelter.name == so_far.to) { return [so_far] }

  var walks = List<Walk>()
  for road in given.roads {
    if so_far.roads.has(road.name) or (road.from != so_far.to and road.to != so_far.to) { continue }

    hours = so_far.hours + road.hours
    if hours <= (watched_closing_hour(given.forecast, road.floods_at_m) else given.last_hour()) {
      to = if road.from == so_far.to { road.to } else { road.from }
      walks += walks_to_shelters(given, Walk { hours, to, roads: so_far.roads + [road.name] })
    }
  }

  walks
}

// The roads are short, so ties are common, and no list is in the order of its names.
fn random_scenario(seed: u64) -> Scenario {
  var rng = random.stream(seed, 1)
  names = rng.sample<Text>(["Bazar", "Char", "Char 2", "Ghat", "Hat", "bil", "চর", "হাট"], 8)
  road_names = rng.sample(List.filled_by(12, number => "Road {number}"), rng.between(6, 12))
  forecast = samples.random_forecast(seed)
  var given = Scenario { forecast, villages: [], shelters: [], roads: [] }
  for name in names[..3] {
    given.villages.push(scenario.Village { name, people: rng.below(9) })
  }

  for name in names[3..6] {
    given.shelters.push(scenario.Shelter { name, capacity: rng.below(9) })
  }

  for name in names[6..] { given.junctions.push(name) }
  for name in road_names {
    ends = rng.sample(names, 2)
    given.roads.push(scenario.Road {
      name,
      from: ends[0],
      to: ends[1],
      hours: rng.between(1, 2),
      people_per_hour: rng.below(9),
      floods_at_m: forecast[0].level_m + Metres.units(rng.below(15)),
    })
  }

  given
}

test "each village takes the best of all its walks to a shelter" (seed: u64) {
  given = random_scenario(seed)
  district = District(given, closing_hours(given))
  groups = plan(given, district)
  expect groups.map(group => group.village).is_sorted()  // A replay breaks ties in this order.
  for village in given.villages.filter(village => village.people > 0) {
    walks = walks_to_shelters(given, Walk { to: village.name })
    best = walks.min_by(walk => (walk.hours, walk.to, walk.roads))
    sent = groups.first_where(group => district.places[group.village].name == village.name)
    expect sent.map(group => group.legs.map(leg => district.roads[leg.road].name)) == best?.roads
  }
}

test "a route that doesn't lead to a shelter is refused" {
  route = each("Ferry", "Path", "Lane Dyke", "Lane", "").words().map(name => copy name)
  var routes = Map<Text, List<Text>>()
  routes["Char"] = route
  OldModule.nearest_shelter_plan.answer_next(routes)
  expect planned([none, none, none]) fails BadRoute { village: "Char" }
}
