// Calls the planners' older Python module, legacy/flood_routes.py. old_module.py answers the port.
import glue
import tasks
import ./districts { District, PlaceId, RoadId }
import ./plans { Group, Leg }
import ./river
import ./rules
import ./scenario { Hour, Metres, Reading, Scenario, WalkingHours }
import ./scenario_rules

pub data NamedRoad { name: Text, ends: (Text, Text), hours: WalkingHours, open_until: Hour }
pub data LateClosing { road: Text }
pub data UnknownVillage { name: Text }
pub data BadRoute { village: Text }

// A call panics if Python exits or crashes, or if its answer has the wrong type. So make each one
// in `tasks.isolated`, which fails instead.
pub port OldModule {
  // Returns none if the river stays below this level for the whole forecast.
  closing_hour(forecast: [Reading], floods_at_m: Metres) readonly -> Hour? fails glue.LibraryError

  // Returns the roads that each village takes, and leaves out a village that has no way out.
  nearest_shelter_plan(villages: [Text], shelters: [Text], roads: [NamedRoad]) readonly
    -> Map<Text, List<Text>> fails glue.LibraryError
}

// Returns the hour at which each road closes, in the scenario's order. The module may close a road
// early, but it can't leave one open under water.
pub fn closing_hours(given: Scenario) -> List<Hour?> {
  claim if succeeds { scenario_rules.closes_in_time(given, result) }
  claim if succeeds {
    every at, road in given.roads {
      any OldModule.closing_hour(forecast, level) returned hour {
        forecast == given.forecast and level == road.floods_at_m and hour == result[at]
      }
    }
  }

  var closings = List<Hour?>()
  for road in given.roads {
    closing = tasks.isolated(() => OldModule.closing_hour(given.forecast, road.floods_at_m))
    if not river.stays_below(given.forecast, road.floods_at_m, closing else given.last_hour()) {
      fail LateClosing { road: road.name }
    }

    closings.push(closing)
  }

  closings
}

spec fn describes(named: NamedRoad, district: District, road: districts.Road) -> Bool {
  named.name == road.name
    and district.places.get(Int(road.ends.0))?.name == named.ends.0
    and district.places.get(Int(road.ends.1))?.name == named.ends.1
    and named.hours == road.hours
    and named.open_until == min(road.closes_at else district.last_hour, district.last_hour)
}

// Returns the old plan, in which each village leaves at hour 0 and never waits. It may break the
// rules, but its routes join up and end at shelters, so it can be replayed.
pub fn plan(given: Scenario, district: District) -> List<Group> {
  // Python is shown the whole map, and nothing else.
  claim before OldModule.nearest_shelter_plan(starts, goals, ways) {
    starts == given.villages.map(village => village.name)
      and goals == given.shelters.map(shelter => shelter.name)
      and ways.size == district.roads.size
      and every at, road in district.roads { describes(ways[at], district, road) }
  }

  claim if succeeds {
    any OldModule.nearest_shelter_plan returned answer {
      rules.sends_all_at_once(district, answer, result)
    }
  }

  claim if succeeds {
    every sent in result {
      end = district.places.get(rules.position(sent, sent.legs.size))?.name
      given.shelters.any(shelter => end == shelter.name)
    }
  }

  // No route is lost because it's under some other name.
  claim if succeeds {
    every OldModule.nearest_shelter_plan returned answer {
      every name, _ in answer { given.villages.any(village => village.name == name) }
    }
  }

  villages: List<Text> = given.villages.map(village => village.name)
  shelters: List<Text> = given.shelters.map(shelter => shelter.name)
  roads = district.roads.map(road => {
    ends = (district.places[road.ends.0].name, district.places[road.ends.1].name)
    NamedRoad { name: road.name, ends, hours: road.hours, open_until: district.open_until(road) }
  })

  routes = tasks.isolated(() => OldModule.nearest_shelter_plan(villages, shelters, roads))
  prove any OldModule.nearest_shelter_plan returned answer { identical(answer, routes) }
  for name, _ in routes {
    if not villages.has(name) { fail UnknownVillage { name } }
  }

  var road_ids = Map<Text, RoadId>(), groups = List<Group>()
  for id: RoadId, road in district.roads { road_ids[road.name] = id }

  for village: PlaceId, place in district.places {
    invariant every id: Int {
      rules.sent_from(groups, id)
        == if id < Int(village) { rules.with_a_route(district, routes, id) } else { 0 }
    }

    if place.residents == 0 { continue }

    route = routes.get(place.name) else continue
    legs = follow(district, road_ids, village, route) else fail BadRoute { village: place.name }
    group = Group { village, people: place.residents, legs }
    if not shelters.has(district.places[group.destination()].name) {
      fail BadRoute { village: place.name }
    }

    groups.push(group)
  }

  prove rules.sends_all_at_once(district, routes, groups)
  groups
}

// Returns none if a road is unknown, or doesn't start where the one before it ends.
fn follow(
  district: District,
  road_ids: Map<Text, RoadId>,
  village: PlaceId,
  route: [Text],
) -> List<Leg>? {
  proved require every name, id in road_ids { district.roads.get(Int(id))?.name == name }
  claim if result is some(found) {
    rules.never_waits_on(district, Group { village, people: 0, legs: found }, route)
  }

  var legs = List<Leg>(), place = village, hour = 0
  for at, name in route {
    spec so_far = Group { village, people: 0, legs }

    invariant Int(place) == rules.position(so_far, at)
      and hour == rules.ready_at(district, so_far, at)

    road = try road_ids.get(name)
    place = try district.roads[road].other_end(place)
    legs.push(Leg { hour, road, to: place })
    hour += district.roads[road].hours
  }

  legs
}
