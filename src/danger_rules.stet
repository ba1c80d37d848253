// Who is in most danger, and why anyone needs a boat. Only claims use these definitions, and they
// share no code with the program.
import ./districts { District, Road }
import ./rules

pub spec fn links(road: Road, hour: Int, one: Int, other: Int) -> Bool {
  ends = (Int(road.ends.0), Int(road.ends.1))
  (ends == (one, other) or ends == (other, one))
    and road.people_per_hour > 0
    and if road.closes_at is some(closing) { hour < closing }
}

pub spec data Chain { places: List<Int> }

// The chain leads from a shelter to this place, along roads that are open at this hour.
pub spec fn joins(district: District, hour: Int, chain: Chain, place: Int) -> Bool {
  chain.places.last() == place
    and rules.capacity(district, chain.places[0]) > 0
    and every at in 1..chain.places.size {
      any road in district.roads { links(road, hour, chain.places[at - 1], chain.places[at]) }
    }
}

pub spec fn is_joined(district: District, hour: Int, place: Int) -> Bool {
  opaque
  any chain: Chain { joins(district, hour, chain, place) }
}

pub spec fn cut_off_hour(district: District, place: Int) -> Int? {
  range_list(0, district.last_hour + 1).find_where(hour => not is_joined(district, hour, place))
}
