// The file that planners write: a river forecast, and the places and roads of a district.
import json { Json }
import unicode
import ./scenario_rules

// The flow solver counts people in 32 bits.
pub type People = Int where 0 <= it <= 4_294_967_295

// Hours are counted from the start of the forecast.
pub type Hour = Int where 0 <= it <= 65_535
pub type WalkingHours = Hour where it >= 1
pub type Metres = Decimal(2)

// A name has one spelling, so that `==` tells whether two are the same.
pub type Name = Text where not it.is_blank() and it == standard_spelling(it)

pub Name is Shown {
  fn text(self) -> Text { self }
}

pub Name is FromText {
  misfit = "must be text that isn't blank"

  fn read(typed: Str) -> Name? { Name.of(standard_spelling(typed)) }
}

// Keyboards encode a letter such as ড় in different ways, and a space at either end can't be seen.
fn standard_spelling(typed: Str) -> Text { unicode.nfc(unicode.trim(typed)) }

pub data Reading { hour: Hour, level_m: Metres }
pub data Shelter { name: Name, capacity: People }

// `vulnerable` counts those of its people who are old, sick, pregnant or very young. Its type is
// wider than theirs, so that the message for far too many still names the village.
pub data Village { name: Name, people: People, vulnerable: Size = 0 }

// A road can be walked either way. It goes under when the river reaches `floods_at_m`.
pub data Road {
  name: Name,
  from: Name,
  to: Name,
  hours: WalkingHours,
  people_per_hour: People,
  floods_at_m: Metres,
}

pub data Scenario {
  forecast: List<Reading>,
  margin_hours: Hour = 0,  // how long before a road closes people should be off it
  villages: List<Village>,
  shelters: List<Shelter>,
  junctions: List<Name> = [],
  roads: List<Road>,
}

pub Scenario is Json

pub fn Scenario.last_hour(self) -> Hour {
  @forecast.last()?.hour else panic("a forecast has a reading")
}

pub type Mistake =
  | no_reading_at_start
  | reading_out_of_order(hour: Hour)
  | repeated_place(name: Text)
  | repeated_road(name: Text)
  | unknown_place(road: Text, place: Text)
  | road_to_itself(road: Text)
  | too_many_people
  | too_many_vulnerable(village: Text)

pub fn Mistake.message(self) -> Text {
  match self {
    :no_reading_at_start => "the forecast has to begin with a reading at hour 0"
    :reading_out_of_order(hour) => "the reading at hour {hour} isn't later than the one before it"
    :repeated_place(name) => "two places are named \"{name}\""
    :repeated_road(name) => "two roads are named \"{name}\""
    :unknown_place(road, place) => "the road \"{road}\" ends at \"{place}\", which isn't listed"
    :road_to_itself(road) => "the road \"{road}\" ends where it starts"
    :too_many_people => "the villages have more than 4,294,967,295 people in all"
    :too_many_vulnerable(name) => "the village \"{name}\" has more vulnerable people than people"
  }
}

pub fn parse(source: [u8]) -> Scenario {
  claim if succeeds { scenario_rules.is_well_formed(result) }
  claim if succeeds { result == json.decode_strict<Scenario>(source) }
  claim if json.decode_strict<Scenario>(source) returns decoded {
    succeeds == scenario_rules.is_well_formed(decoded)
  }

  parsed = json.decode_strict<Scenario>(source)
  check_scenario(parsed)
  parsed
}

fn check_scenario(parsed: Scenario) {
  claim succeeds == scenario_rules.is_well_formed(parsed)

  check_forecast(parsed.forecast)
  check_names(parsed)
  if People.of(parsed.villages.sum(village => i128(village.people))) is none {
    fail Mistake.too_many_people
  }

  for village in parsed.villages {
    if village.vulnerable > village.people { fail Mistake.too_many_vulnerable(village.name) }
  }
}

fn check_forecast(forecast: [Reading]) {
  claim succeeds == scenario_rules.runs_forward(forecast)

  if forecast.first()?.hour != 0 { fail Mistake.no_reading_at_start }
  for at in 1..forecast.size {
    hour = forecast[at].hour
    if hour <= forecast[at - 1].hour { fail Mistake.reading_out_of_order(hour) }
  }
}

fn check_names(parsed: Scenario) {
  claim succeeds == scenario_rules.has_clear_names(parsed)

  villages = parsed.villages.map(village => village.name)
  shelters = parsed.shelters.map(shelter => shelter.name)
  names = villages + shelters + parsed.junctions
  var places = Set<Text>(), roads = Set<Text>()
  for at, name in names {
    invariant every seen: Name { places.has(seen) == names[..at].has(seen) }
    invariant every done in 0..at {
      every earlier in 0..done { names[earlier] != names[done] }
    }

    if not places.add(name) { fail Mistake.repeated_place(name) }
  }

  for at, road in parsed.roads {
    invariant every seen: Name {
      roads.has(seen) == any done in 0..at { parsed.roads[done].name == seen }
    }

    invariant every done in 0..at {
      every earlier in 0..done { parsed.roads[earlier].name != parsed.roads[done].name }
    }

    if not roads.add(road.name) { fail Mistake.repeated_road(road.name) }
    if not places.has(road.from) { fail Mistake.unknown_place(road.name, road.from) }
    if not places.has(road.to) { fail Mistake.unknown_place(road.name, road.to) }
    if road.from == road.to { fail Mistake.road_to_itself(road.name) }
  }
}
