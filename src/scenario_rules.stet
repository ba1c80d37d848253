// What a scenario means. Only claims use these definitions, and they share no code with the
// program.
import ./districts { District }
import ./scenario { Hour, Metres, Reading, Scenario }

pub spec fn runs_forward(forecast: [Reading]) -> Bool {
  forecast.size > 0
    and forecast[0].hour == 0
    and every at in 1..forecast.size { forecast[at - 1].hour < forecast[at].hour }
}

pub spec fn place_names(given: Scenario) -> [Text] {
  given.villages.map(village => village.name)
    + given.shelters.map(shelter => shelter.name)
    + given.junctions
}

// No two places or roads share a name, and each road joins two different listed places.
pub spec fn has_clear_names(given: Scenario) -> Bool {
  places = place_names(given)
  every at, name in places {
    every earlier in 0..at { places[earlier] != name }
  }
    and every at, road in given.roads {
      places.has(road.from)
        and places.has(road.to)
        and road.from != road.to
        and every earlier in 0..at { given.roads[earlier].name != road.name }
    }
}

pub spec fn is_well_formed(given: Scenario) -> Bool {
  runs_forward(given.forecast)
    and has_clear_names(given)
    and given.villages.sum(village => village.people) < 1 << 32
    and every village in given.villages { village.vulnerable <= village.people }
}

// A time that needn't be a whole hour. It is `ticks / ticks_per_hour` hours into the forecast.
pub spec data Instant { ticks: Int, ticks_per_hour: Int }

// At this instant, the straight line between two readings is at this level or above it.
pub spec fn line_reaches(from: Reading, to: Reading, level: Metres, instant: Instant) -> Bool {
  since = instant.ticks - from.hour * instant.ticks_per_hour
  until = to.hour * instant.ticks_per_hour - instant.ticks
  since >= 0
    and until >= 0
    and from.level_m.units * until + to.level_m.units * since >= level.units * (since + until)
}

pub spec fn line_stays_below(from: Reading, to: Reading, level: Metres, hour: Int) -> Bool {
  every instant: Instant {
    if instant.ticks_per_hour > 0 and instant.ticks < hour * instant.ticks_per_hour {
      not line_reaches(from, to, level, instant)
    }
  }
}

// The river is below this level at every instant before this hour.
pub spec fn river_stays_below(forecast: [Reading], level: Metres, hour: Int) -> Bool {
  every at in 1..forecast.size {
    line_stays_below(forecast[at - 1], forecast[at], level, hour)
  }
}

pub spec fn last_hour(given: Scenario) -> Int { given.forecast.last()?.hour else 0 }

// Each road is above the river until its closing hour, or if it has none, until the forecast ends.
pub spec fn closes_in_time(given: Scenario, closings: [Hour?]) -> Bool {
  closings.size == given.roads.size and every at, road in given.roads {
    river_stays_below(given.forecast, road.floods_at_m, closings[at] else last_hour(given))
  }
}

// The district has the villages, then the shelters, then the junctions, and nothing else.
pub spec fn has_places_of(district: District, given: Scenario) -> Bool {
  first_shelter = given.villages.size
  first_junction = first_shelter + given.shelters.size
  district.places.size == first_junction + given.junctions.size
    and every at, place in district.places { place.is_village == (at < first_shelter) }
    and every at, village in given.villages {
      is_place(district, at, village.name, village.people, 0)
        and district.places.get(at)?.vulnerable == village.vulnerable
    }
    and every at, shelter in given.shelters {
      is_place(district, first_shelter + at, shelter.name, 0, shelter.capacity)
    }
    and every at, name in given.junctions { is_place(district, first_junction + at, name, 0, 0) }
}

pub spec fn is_place(
  district: District,
  at: Int,
  name: Str,
  residents: Int,
  capacity: Int,
) -> Bool {
  place = district.places.get(at) else return false
  place.name == name and place.residents == residents and place.capacity == capacity
}

pub spec fn is_road(district: District, at: Int, given: scenario.Road) -> Bool {
  road = district.roads.get(at) else return false
  from = district.places.get(Int(road.ends.0)) else return false
  to = district.places.get(Int(road.ends.1)) else return false
  road.name == given.name
    and from.name == given.from
    and to.name == given.to
    and road.hours == given.hours
    and road.people_per_hour == given.people_per_hour
}

pub spec fn is_district_of(district: District, given: Scenario) -> Bool {
  has_places_of(district, given)
    and district.roads.size == given.roads.size
    and every at, road in given.roads { is_road(district, at, road) }
    and district.last_hour == last_hour(given)
    and district.margin_hours == given.margin_hours
}

pub spec fn has_closing_hours(district: District, closings: [Hour?]) -> Bool {
  district.roads.size == closings.size
    and every at, road in district.roads { road.closes_at == closings[at] }
}
