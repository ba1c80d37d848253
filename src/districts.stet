// A scenario's places and roads, linked by number, with the hour at which each road closes.
import ./scenario { Hour, People, Scenario, WalkingHours }
import ./scenario_rules

pub type PlaceId = index of District.places
pub type RoadId = index of District.roads

// Only a village has residents, and only a shelter has a capacity. A junction has neither.
pub data Place {
  name: Text,
  is_village: Bool = false,
  residents: People = 0,
  vulnerable: People = 0,
  capacity: People = 0,
} where vulnerable <= residents

pub data Road {
  name: Text,
  ends: (PlaceId, PlaceId),
  hours: WalkingHours,
  people_per_hour: People,
  closes_at: Hour?,  // This is none if the road stays dry for the whole forecast.
}

pub data District {
  places: List<Place>,
  roads: List<Road>,
  last_hour: Hour,
  margin_hours: Hour = 0,
}

// The scenario has to come from `scenario.parse`, which checks its names and its numbers.
pub fn District.new(given: Scenario, closing_hours: [Hour?]) -> District {
  require closing_hours.size == given.roads.size
  claim scenario_rules.is_district_of(result, given)
  claim scenario_rules.has_closing_hours(result, closing_hours)

  places = given.villages.map(village => Place {
    name: village.name,
    is_village: true,
    residents: village.people,
    vulnerable: village.vulnerable,
  })
    + given.shelters.map(shelter => Place { name: shelter.name, capacity: shelter.capacity })
    + given.junctions.map(name => Place { name })

  var district = District {
    places,
    roads: [],
    last_hour: given.last_hour(),
    margin_hours: given.margin_hours,
  }

  var ids = Map<Text, PlaceId>()
  for id: PlaceId, place in district.places {
    invariant every name, known in ids { district.places.get(Int(known))?.name == name }

    ids[place.name] = id
  }

  for at, road in given.roads {
    invariant district.roads.size == at

    from = ids.get(road.from) else panic("a road starts at a listed place")
    to = ids.get(road.to) else panic("a road ends at a listed place")
    district.roads.push(Road {
      name: road.name,
      ends: (from, to),
      hours: road.hours,
      people_per_hour: road.people_per_hour,
      closes_at: closing_hours[at],
    })
  }

  district
}

pub fn District.population(self) -> Int { @places.sum(place => place.residents) }

// The hour by which everyone has to be off this road. Nothing is known about the river after the
// forecast ends, so no road is trusted beyond that.
pub fn District.open_until(self, road: Road) -> Hour {
  min(road.closes_at else @last_hour, @last_hour)
}

// Returns none unless the road closes by the end of the forecast.
pub fn District.listed_closing(self, road: Road) -> Hour? {
  hour = try road.closes_at
  if hour <= @last_hour { hour } else { none }
}

// Returns none if the road doesn't touch this place.
pub fn Road.other_end(self, place: PlaceId) -> PlaceId? {
  if place == @ends.0 { @ends.1 } else if place == @ends.1 { @ends.0 } else { none }
}
