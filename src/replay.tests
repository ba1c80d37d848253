import random
import ./samples { fork, road_id, to_school }

fn at_home(village: Str, people: People, obstacle: Obstacle) -> Stranded {
  Stranded { group: samples.group(fork(), village, people, []), obstacle }
}

fn at_closed_dyke(village: Str, people: People, lane_hour: Size) -> Stranded {
  group = samples.group(fork(), village, people, [(lane_hour, "{village} Lane", "Bazar")])
  Stranded { group, obstacle: :road_closed(road_id(fork(), "Dyke")) }
}

test "a valid plan happens as it's written, and whoever it leaves out needs a boat" {
  plan = [to_school("North", 60, 0, 1), to_school("North", 40, 1, 4)]
  expect run(fork(), plan)
    == Outcome { sheltered: plan, stranded: [at_home("South", 80, :not_sent)] }
}

test "people queue for a road, and the last to reach a full shelter need a boat" {
  outcome = run(fork(), [to_school("North", 100, 0, 1), to_school("South", 80, 0, 1)])
  expect outcome.sheltered == [
    to_school("North", 60, 0, 1),
    to_school("North", 40, 0, 2),
    to_school("South", 20, 0, 2),
    to_school("South", 30, 0, 3),
  ]

  expect outcome.stranded
    == [Stranded { group: to_school("South", 30, 0, 3), obstacle: :shelter_full }]
}

test "the first to join a queue go first, and its tail is stranded when the road closes" {
  outcome = run(fork(), [to_school("North", 100, 1, 3), to_school("South", 80, 0, 3)])
  expect outcome.sheltered
    == [to_school("South", 60, 0, 3), to_school("North", 40, 1, 4), to_school("South", 20, 0, 4)]
  expect outcome.stranded == [at_closed_dyke("North", 60, 1)]
}

test "nobody sets out on a road that would close under them" {
  outcome = run(fork(), [to_school("North", 100, 2, 3), to_school("South", 80, 0, 5)])
  expect outcome.sheltered.is_empty()
  expect outcome.stranded == [
    at_home("North", 100, :road_closed(road_id(fork(), "North Lane"))),
    at_closed_dyke("South", 80, 0),
  ]
}

// Each village sends two groups, at any hours, on routes that may end anywhere.
fn random_plan(seed: u64, district: District) -> List<Group> {
  var rng = random.stream(seed, 1), plan = List<Group>()
  for village: PlaceId, place in district.places {
    for people in [place.residents / 2, place.residents / 3] {
      var group = Group { village, people, legs: [] }
      for road in rng.sample(district.roads, 4) {
        to = road.other_end(group.destination()) else continue
        group.legs.push(Leg { hour: rng.below(4), road: road_id(district, road.name), to })
      }

      plan.push(group)
    }
  }

  plan
}

// Each event has the village that the person comes from, and ends with the hour.
type Event = sets_out(PlaceId, RoadId, Int) | is_let_in(PlaceId, PlaceId, Int)

data Person { plan_index: Size, walked: Size = 0, arrived_at: Int = 0 }

// A model that moves one person at a time, an hour at a time.
fn modeled_events(district: District, plan: [Group]) -> Map<Event, Int> {
  var people = List<Person>(), events = Map<Event, Int>()
  for plan_index, group in plan { people.grow_by(group.people, Person { plan_index }) }

  var shelter_room = district.places.map(place => place.capacity)
  for hour in 0..=district.last_hour {
    var road_room = district.roads.map(road => road.people_per_hour)
    people.sort_by(person => (person.arrived_at, person.plan_index))
    for edit person in people {
      group = plan[person.plan_index]
      if group.legs.get(person.walked) is some(leg) {
        road = district.roads[leg.road]
        is_dry = hour + road.hours <= (road.closes_at else district.last_hour)
        if hour >= max(person.arrived_at, leg.hour) and is_dry and road_room[Int(leg.road)] > 0 {
          road_room[Int(leg.road)] -= 1
          events.increment(:sets_out(group.village, leg.road, hour))
          person.walked += 1
          person.arrived_at = hour + road.hours
        }
      } else if hour == person.arrived_at and shelter_room[Int(group.destination())] > 0 {
        shelter_room[Int(group.destination())] -= 1
        events.increment(:is_let_in(group.village, group.destination(), hour))
      }
    }
  }

  events
}

fn replayed_events(district: District, outcome: Outcome) -> Map<Event, Int> {
  var events = Map<Event, Int>()
  for group in outcome.sheltered + outcome.stranded.map(stranded => stranded.group) {
    for leg in group.legs {
      events.get_or_insert(:sets_out(group.village, leg.road, leg.hour), 0) += group.people
    }
  }

  for group in outcome.sheltered {
    hour = group.legs[group.legs.size - 1].end_hour(district)
    events.get_or_insert(:is_let_in(group.village, group.destination(), hour), 0) += group.people
  }

  events
}

test "roads and shelters take people in the same order as in a slow model" (seed: u64) {
  district = samples.random_district(seed, last_hour: 12)
  plan = random_plan(seed, district)
  expect replayed_events(district, run(district, plan)) == modeled_events(district, plan)
}
