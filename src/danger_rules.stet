// Who is in most danger, and why anyone needs a boat. Only claims use these definitions, and they
// share no code with the program.
import ./districts { District, Road }
import ./plans { Group }
import ./rules

pub spec fn links(road: Road, hour: Int, one: Int, other: Int) -> Bool {
  ends = (Int(road.ends.0), Int(road.ends.1))
  (ends == (one, other) or ends == (other, one))
    and road.people_per_hour > 0
    and if road.closes_at is some(closing) { hour < closing }
}

pub spec data Chain { places: List<Int> }

// The chain leads from a shelter to this place, along roads that are open at this hour.
pub spec fn joins(district: District, hour: Int, chain: Chain, place: Int) -> Bool {
  chain.places.last() == place
    and rules.capacity(district, chain.places[0]) > 0
    and every at in 1..chain.places.size {
      any road in district.roads { links(road, hour, chain.places[at - 1], chain.places[at]) }
    }
}

pub spec fn is_joined(district: District, hour: Int, place: Int) -> Bool {
  opaque
  any chain: Chain { joins(district, hour, chain, place) }
}

pub spec fn cut_off_hour(district: District, place: Int) -> Int? {
  range_list(0, district.last_hour + 1).find_where(hour => not is_joined(district, hour, place))
}

pub spec fn vulnerable(district: District, village: Int) -> Int {
  district.places.get(village)?.vulnerable else 0
}

// The lesser rank goes first.
pub spec fn rank_of(district: District, village: Int, is_vulnerable: Bool) -> (Int, Int) {
  match (cut_off_hour(district, village), is_vulnerable) {
    (some(hour), true) => (1, hour)
    (some(hour), false) => (2, hour)
    (none, true) => (3, 0)
    (none, false) => (4, 0)
  }
}

// How many of a village's people have this rank or an earlier one.
pub spec fn people_up_to(district: District, village: Int, rank: (Int, Int)) -> Int {
  others = rules.residents(district, village) - vulnerable(district, village)
  (if rank_of(district, village, true) <= rank { vulnerable(district, village) } else { 0 })
    + (if rank_of(district, village, false) <= rank { others } else { 0 })
}

// A village's places in a plan go to its vulnerable people first.
pub spec fn sheltered_up_to(district: District, plan: [Group], rank: (Int, Int)) -> Int {
  range_list(0, district.places.size)
    .sum(village => min(rules.sent_from(plan, village), people_up_to(district, village, rank)))
}

pub spec fn is_best_up_to(district: District, sheltered: [Group], rank: (Int, Int)) -> Bool {
  every plan: List<Group> {
    if rules.is_valid(district, plan) {
      sheltered_up_to(district, plan, rank) <= sheltered_up_to(district, sheltered, rank)
    }
  }
}

pub spec fn puts_danger_first(district: District, sheltered: [Group]) -> Bool {
  every village in 0..district.places.size {
    is_best_up_to(district, sheltered, rank_of(district, village, true))
      and is_best_up_to(district, sheltered, rank_of(district, village, false))
  }
}
