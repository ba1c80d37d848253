// Districts and plans that several modules' tests share.
import random
import ./best_plan_model
import ./districts { District, Place, PlaceId, Road, RoadId }
import ./plans { Group, Leg }
import ./scenario { Hour, Metres, People, Reading, WalkingHours }

pub fn place_id(district: District, name: Str) -> PlaceId {
  at = district.places.find_where(place => place.name == name) else panic("no such place")
  PlaceId.at(district.places, at)
}

pub fn road_id(district: District, name: Str) -> RoadId {
  at = district.roads.find_where(road => road.name == name) else panic("no such road")
  RoadId.at(district.roads, at)
}

pub fn place_named(edit district: District, name: Str) -> edit Place {
  id = place_id(district, name)
  district.places[id]
}

pub fn road_named(edit district: District, name: Str) -> edit Road {
  id = road_id(district, name)
  district.roads[id]
}

pub fn add_road(
  edit district: District,
  name: Str,
  between: (Str, Str),
  hours: WalkingHours,
  people_per_hour: People,
  closes_at: Hour? = none,
) {
  ends = (place_id(district, between.0), place_id(district, between.1))
  district.roads.push(Road { name, ends, hours, people_per_hour, closes_at })
}

// Two villages' lanes meet at a bazar, and one dyke leads from there to the school.
pub fn fork() -> District {
  places: List<Place> = [
    Place { name: "North", is_village: true, residents: 100 },
    Place { name: "South", is_village: true, residents: 80 },
    Place { name: "School", capacity: 150 },
    Place { name: "Bazar" },
  ]

  var district = District { places, roads: [], last_hour: 8 }
  add_road(edit district, "North Lane", ("North", "Bazar"), 1, 100, closes_at: 2)
  add_road(edit district, "South Lane", ("Bazar", "South"), 1, 100)
  add_road(edit district, "Dyke", ("Bazar", "School"), 2, 60, closes_at: 6)
  district
}

// Each leg is an hour, a road and the place that it leads to.
pub fn group(district: District, village: Str, people: People, legs: [(Size, Str, Str)]) -> Group {
  Group {
    village: place_id(district, village),
    people,
    legs: legs.map(((hour, road, to)) => {
      Leg { hour, road: road_id(district, road), to: place_id(district, to) }
    }),
  }
}

// A group in `fork()` that takes its own lane and then the dyke, at these hours.
pub fn to_school(village: Str, people: People, lane_hour: Size, dyke_hour: Size) -> Group {
  lane = "{village} Lane"
  group(fork(), village, people, [(lane_hour, lane, "Bazar"), (dyke_hour, "Dyke", "School")])
}

data DrawnRoad { closes_at: Hour?, hours: WalkingHours, people_per_hour: People }

// Each road joins two places from `among`, which `draw` is given.
fn add_random_roads(
  edit district: District,
  edit rng: random.Rng,
  count: Int,
  among: [Place],
  draw: fn(edit random.Rng, [Place]) -> DrawnRoad,
) {
  for number in 0..count {
    ends = rng.sample(among, 2)
    road = draw(edit rng, ends)
    between = (ends[0].name[..], ends[1].name[..])
    name = "Road {number}"
    add_road(edit district, name, between, road.hours, road.people_per_hour, road.closes_at)
  }
}

fn choose_vulnerable(edit district: District, edit rng: random.Rng) {
  for edit place in district.places {
    if rng.chance(0.7) { place.vulnerable = rng.between(0, place.residents) }
  }
}

// Two villages, two shelters and a junction, with up to nine roads that close at any hour.
pub fn random_district(seed: u64, last_hour: Hour) -> District {
  var rng = random.new(seed)
  places: List<Place> = [
    Place { name: "North", is_village: true, residents: rng.below(20) },
    Place { name: "South", is_village: true, residents: rng.below(20) },
    Place { name: "School", capacity: rng.below(20) },
    Place { name: "College", capacity: rng.below(20) },
    Place { name: "Bazar" },
  ]

  var district = District { places, roads: [], last_hour }
  road_count = rng.below(10)
  add_random_roads(edit district, edit rng, road_count, places, (edit dice, _) => DrawnRoad {
    closes_at: if dice.chance(0.5) { dice.between(0, last_hour) } else { none },
    hours: dice.between(1, 2),
    people_per_hour: dice.below(6),
  })

  choose_vulnerable(edit district, edit rng)
  district
}

// Five villages that are cut off at different hours, and compete for narrow roads and little room.
pub fn contested_district(seed: u64) -> District {
  var rng = random.new(seed), places = List<Place>()
  for name in ["North", "South", "East", "West", "Char"] {
    places.push(Place { name, is_village: true, residents: rng.below(12) })
  }

  for name in ["School", "College", "Madrasa"] {
    places.push(Place { name, capacity: if rng.chance(0.2) { 0 } else { rng.below(16) } })
  }

  var district = District { places, roads: [], last_hour: 6 }
  road_count = rng.between(7, 13)
  add_random_roads(edit district, edit rng, road_count, places, (edit dice, _) => DrawnRoad {
    closes_at: dice.between(1, 8),
    hours: dice.between(1, 2),
    people_per_hour: dice.below(4),
  })

  choose_vulnerable(edit district, edit rng)
  district
}

// Long roads and narrow ones make people choose between waiting at home, waiting on the way and
// walking farther.
fn crowded_district(seed: u64) -> District {
  var rng = random.new(seed), places = List<Place>()
  for name in ["North", "South", "East"] {
    residents = if rng.chance(0.3) { 0 } else { rng.below(25) }
    places.push(Place { name, is_village: true, residents })
  }

  for name in ["School", "College"] { places.push(Place { name, capacity: rng.below(40) }) }
  for name in ["Bazar", "Ghat"] { places.push(Place { name }) }

  var district = District { places, roads: [], last_hour: 16 }
  road_count = rng.between(6, 12)
  add_random_roads(edit district, edit rng, road_count, places, (edit dice, ends) => {
    is_last_stretch = ends.any(place => place.capacity > 0)
    DrawnRoad {
      hours: if dice.chance(0.6) { 1 } else { dice.between(2, 6) },
      people_per_hour: if is_last_stretch { 1 } else { dice.between(1, 9) },
      closes_at: if is_last_stretch or dice.chance(0.3) {
        dice.between(8, 20)
      } else {
        dice.between(1, 4)
      },
    }
  })

  choose_vulnerable(edit district, edit rng)
  district
}

// Char's people have to reach Bazar at once, and queue there for a narrow lane. The other roads may
// lead to a village to wait in, or on to the school.
pub fn queue_district(seed: u64) -> District {
  var rng = random.new(seed)
  ends: List<Place> = [
    Place { name: "Char", is_village: true, residents: rng.between(8, 15) },
    Place { name: "School", capacity: rng.between(8, 20) },
  ]
  on_the_way: List<Place> = [
    Place { name: "Bazar" },
    Place { name: "Ghat" },
    Place { name: "Para", is_village: true, residents: rng.below(3) },
    Place { name: "Tola", is_village: true },
  ]

  var district = District { places: ends + on_the_way, roads: [], last_hour: 16 }
  add_road(edit district, "Char Road", ("Char", "Bazar"), 1, 15, closes_at: 1)
  add_road(edit district, "Lane", ("School", if rng.chance(0.5) { "Bazar" } else { "Ghat" }), 1, 1)
  road_count = rng.between(2, 6)
  add_random_roads(edit district, edit rng, road_count, on_the_way, (edit dice, _) => DrawnRoad {
    hours: 1,
    people_per_hour: dice.between(1, 9),
    closes_at: dice.between(2, 20),
  })

  district
}

// One random district of each of those four kinds.
pub fn each_kind(seed: u64, margin_hours: Hour) -> List<District> {
  small = random_district(seed, last_hour: Int(seed % 9))
  [small, crowded_district(seed), contested_district(seed), queue_district(seed)].map(
    district => District { ..district, margin_hours }
  )
}

// The same, with a margin that the slow model can handle.
pub fn each_kind_with_margin(seed: u64) -> List<District> {
  each_kind(seed, margin_hours: 1 + Int(seed % best_plan_model.widest_margin))
}

// Up to 40 readings, mostly an hour apart, of a river that rises, falls and stays level.
pub fn random_forecast(seed: u64) -> List<Reading> {
  var rng = random.new(seed), forecast = List<Reading>()
  var hour = 0, level_cm = if rng.chance(0.5) { 1900 } else { -5 }
  for _ in 0..=rng.below(40) {
    forecast.push(Reading { hour, level_m: Metres.units(level_cm) })
    hour += if rng.chance(0.6) { 1 } else { rng.between(2, 12) }
    if rng.chance(0.7) { level_cm += rng.between(-6, 9) }
  }

  forecast
}

// Each centimetre from just below the forecast's lowest reading to just above its highest.
pub fn levels_around(forecast: [Reading]) -> List<Metres> {
  levels = forecast.map(reading => reading.level_m.units).sorted()
  (lowest, highest) = (levels[0] - 1, levels[levels.size - 1] + 1)
  List.filled_by(highest - lowest + 1, above => Metres.units(lowest + above))
}
