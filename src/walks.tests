import ./districts { PlaceId, RoadId }
import ./planner
import ./samples { add_road, fork, to_school }

const school = 2

test "one more person waits for room on a road, wherever they have to" {
  var district = fork()
  expect soonest(district, [])[0] == Arrival { hour: 3, shelter: school }

  // North Lane closes at hour 2, so they wait at the bazar.
  planned = [to_school("North", 60, 0, 1), to_school("South", 60, 0, 2)]
  expect soonest(district, planned)[0] == Arrival { hour: 5, shelter: school }

  district.roads[2].closes_at = 4
  expect soonest(district, planned)[0] is none
}

test "people who come the other way fill a road too" {
  var district = fork()
  district.roads[0].people_per_hour = 10
  planned = [
    samples.group(district, "North", 10, [(0, "North Lane", "Bazar")]),
    samples.group(district, "South", 10, [(0, "South Lane", "Bazar"), (1, "North Lane", "North")]),
  ]
  expect soonest(district, planned)[0] is none
}

test "a tie goes to the name that sorts first by code point, and never to a shelter of capacity 0" {
  var district = fork()
  for (name, capacity) in [("college", 1), ("Madrasa", 1), ("Annex", 0)] {
    district.places.push(districts.Place { name, capacity })
    add_road(edit district, "{name} Road", ("North", name), 3, 1)
  }

  expect soonest(district, [])[0]
    == Arrival { hour: 3, shelter: Int(samples.place_id(district, "Madrasa")) }
}

// A slow model that goes forward in time, and lists every hour and shelter that can be reached.
fn arrivals(district: District, planned: [Group], home: PlaceId) -> List<(Int, Text)> {
  var reached = Set.of([(home, 0)]), found = List<(Int, Text)>()
  for hour in 0..=district.last_hour {
    for here: PlaceId, place in district.places {
      if not reached.has((here, hour)) { continue }
      if place.capacity > 0 { found.push((hour, place.name)) }

      reached.add((here, hour + 1))
      for id: RoadId, road in district.roads {
        there = road.other_end(here) else continue
        end = hour + road.hours
        walking =
          planned.filter(group => group.legs.any(leg => leg.road == id and leg.hour == hour))
        has_room = walking.sum(group => group.people) < road.people_per_hour
        if has_room and end <= (road.closes_at else end) { reached.add((there, end)) }
      }
    }
  }

  found
}

test "the soonest arrival is a slow model's, on empty roads and beside the new plan" (seed: u64) {
  district = samples.contested_district(seed)
  for planned in [List<Group>(), planner.best_outcome(district).sheltered] {
    found = soonest(district, planned)
    for home: PlaceId, _ in district.places {
      expect found[Int(home)].map(
        first => (Int(first.hour), copy district.places[first.shelter].name)
      ) == arrivals(district, planned, home).min()
    }
  }
}
