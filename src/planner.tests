// The new plan as a whole, and its costs. Ranks, margins and detours have test files of their own.
import ./best_plan_model
import ./districts { Place }
import ./samples { add_road, contested_district, fork, queue_district, random_district }
import ./scenario
import ./validation

// A model that knows nothing of flows. Suppose that an hour is chosen for each place. To be
// sheltered, a person has to live somewhere before its hour, or end somewhere after its hour, or
// else walk from a place after its hour to another before its hour. This tries every choice for the
// tightest limit.
fn tightest_limit(district: District, chosen: [Int] = []) -> Int {
  if chosen.size < district.places.size {
    limits =
      List.filled_by(district.last_hour + 2, hour => tightest_limit(district, chosen + [hour]))
    return limits.min() else panic("there are choices")
  }

  var limit = 0
  for at, place in district.places {
    if chosen[at] > 0 { limit += place.residents }
    if chosen[at] <= district.last_hour { limit += place.capacity }
  }

  for road in district.roads {
    (a, b) = (chosen[Int(road.ends.0)], chosen[Int(road.ends.1)])
    for start in 0..=(road.closes_at else district.last_hour) - road.hours {
      if start >= min(a, b) and start + road.hours < max(a, b) { limit += road.people_per_hour }
    }
  }

  limit
}

test "the new plan shelters as many as a slow model allows" (seed: u64) {
  district = random_district(seed, last_hour: Int(seed % 5))
  expect best_outcome(district).sheltered_count() == tightest_limit(district)
}

// The new plan before its detours are dropped.
pub fn cheapest_plan(district: District) -> List<Group> {
  split_into_groups(district, flows.solve(district))
}

fn one_by_one(groups: [Group]) -> List<Group> {
  groups.flat_map(group => List.filled(group.people, Group { ..group, people: 1 }))
}

// The new plan has to be a plan with the model's best score, apart from the detours.
fn expect_best(district: District) {
  cheapest = cheapest_plan(district)
  expect best_plan_model.score(district, cheapest) == best_plan_model.best_score(district)

  sheltered = one_by_one(best_outcome(district).sheltered)
  direct = one_by_one(cheapest.map(best_plan_model.staying_put))
  expect sheltered.size == direct.size
  for person in direct {
    expect sheltered.count(other => other == person) == direct.count(other => other == person)
  }
}

test "ranks come first, then any hours in hand, and then costs, as in a slow model" (seed: u64) {
  for district in samples.each_kind(seed, margin_hours: 0) + samples.each_kind_with_margin(seed) {
    expect_best(district)
  }
}

test "the new plan is valid as written, and its replay changes nothing" (seed: u64) {
  var district =
    each(random_district(seed, last_hour: 10), contested_district(seed), queue_district(seed))
  district.margin_hours = each(0, 2)
  plan = detours.without_detours(cheapest_plan(district))
  expect validation.first_violation(district, plan) is none

  outcome = replay.run(district, plan)
  expect outcome.sheltered.size == plan.size and plan.all(group => outcome.sheltered.has(group))
  expect outcome.stranded.all(stranded => stranded.obstacle is :not_sent)
}

test "the check refuses a full shelter in which one place has gone to a later rank" {
  bottlenecks = flows.solve(fork()).bottlenecks
  lost = each(0, 1)
  plan = [
    samples.to_school("North", 60, 0, 1),
    samples.to_school("North", 40 - lost, 1, 2),
    samples.to_school("South", 50 + lost, 2, 3),
  ]
  expect serves_each_rank(fork(), replay.run(fork(), plan), bottlenecks) == (lost == 0)
}

// How many of 100 people take a wide road that's 10 hours longer, to avoid a queue for one that
// carries one person an hour. If their own lane closes at hour 1, they have to queue at the
// roadside.
fn people_on_bypass(lane_closes_at: scenario.Hour?) -> Int {
  var district = District { ..fork(), roads: [], last_hour: 120 }
  samples.place_named(edit district, "South").residents = 0
  add_road(edit district, "Lane", ("North", "Bazar"), 1, 100, lane_closes_at)
  add_road(edit district, "Bridge", ("Bazar", "School"), 1, 1)
  add_road(edit district, "Bypass", ("Bazar", "School"), 11, 100)
  bypass = samples.road_id(district, "Bypass")
  best_outcome(district).sheltered
    .filter(group => group.legs[1].road == bypass)
    .sum(group => group.people)
}

test "10 hours of walking count as much as 20 at home, or 13 and a third at the roadside" {
  // Twenty people wait 0 to 19 hours, and for the next one it's a tie.
  expect people_on_bypass(none) is 79 | 80
  expect people_on_bypass(1) == 86
}

test "a village walks to a farther shelter, to leave room for one that has no choice" {
  places: List<Place> = [
    Place { name: "North", is_village: true, residents: 10 },
    Place { name: "South", is_village: true, residents: 10 },
    Place { name: "School", capacity: 10 },
    Place { name: "College", capacity: 10 },
  ]

  var district = District { places, roads: [], last_hour: 9 }
  add_road(edit district, "Lane", ("North", "School"), 1, 10)
  add_road(edit district, "Path", ("South", "School"), 2, 10, closes_at: 2)
  add_road(edit district, "Dyke", ("North", "College"), 5, 10, closes_at: 5)
  expect best_outcome(district).sheltered == [
    samples.group(district, "South", 10, [(0, "Path", "School")]),
    samples.group(district, "North", 10, [(0, "Dyke", "College")]),
  ]
}

test "people wait at home, unless their own lane is about to close" {
  var district = fork()
  samples.place_named(edit district, "South").residents = 0
  first = samples.to_school("North", 60, 0, 1)
  expect best_outcome(district).sheltered == [first, samples.to_school("North", 40, 1, 2)]

  samples.road_named(edit district, "North Lane").closes_at = 1
  expect best_outcome(district).sheltered == [first, samples.to_school("North", 40, 0, 2)]
}

// Both ways out of Char close at hour 1, so most of its people have to wait on the way.
const two_stops = `
  {
  "forecast": [{"hour": 0, "level_m": 0}, {"hour": 9, "level_m": 0}],
  "villages": [{"name": "Char", "people": 8}, {"name": "Para", "people": 0}],
  "shelters": [{"name": "School", "capacity": 9}],
  "junctions": ["Bazar"],
  "roads": [
    {"name": "Lane", "from": "Char", "to": "Bazar", "hours": 1, "people_per_hour": 9, "floods_at_m": 1},
    {"name": "Path", "from": "Char", "to": "Para", "hours": 1, "people_per_hour": 9, "floods_at_m": 1},
    {"name": "Dyke", "from": "Bazar", "to": "School", "hours": 1, "people_per_hour": 1, "floods_at_m": 1},
    {"name": "Bund", "from": "Para", "to": "School", "hours": 1, "people_per_hour": 1, "floods_at_m": 1}
  ]
  }
  `

test "a village where nobody lives is still a better place to wait than the roadside" {
  district = District(scenario.parse(two_stops), [1, 1, none, none])
  sheltered = best_outcome(district).sheltered
  by_para = sheltered.filter(group => group.legs[0].to == samples.place_id(district, "Para"))
  expect by_para.sum(group => group.people) == 5
}

test "the largest population fits" {
  most = 4_294_967_295
  places: List<Place> = [
    Place { name: "A", is_village: true, residents: most },
    Place { name: "B", capacity: most },
  ]
  var district = District { places, roads: [], last_hour: 3 }
  add_road(edit district, "Lane", ("A", "B"), 1, most)
  expect best_outcome(district).sheltered_count() == most

  district.margin_hours = 1
  add_road(edit district, "Path", ("A", "B"), 1, most, closes_at: 1)
  expect best_outcome(district).sheltered
    == [samples.group(district, "A", most, [(0, "Lane", "B")])]
}

test "an empty district has an empty plan, and one too large for the solver is refused" {
  expect best_outcome(District { places: [], roads: [], last_hour: 0 }) == Outcome {}

  places = List.filled(9_000, Place { name: "Bazar" })
  expect best_outcome(District { places, roads: [], last_hour: 65_535 }) fails flows.TooLarge {}
}
