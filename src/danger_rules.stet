// Who is in most danger, and why anyone needs a boat. Only claims use these definitions, and they
// share no code with the program.
import ./boats { Reason, Request }
import ./districts { District, Road }
import ./plans { Group, Outcome }
import ./rules

pub spec fn links(road: Road, hour: Int, one: Int, other: Int) -> Bool {
  ends = (Int(road.ends.0), Int(road.ends.1))
  (ends == (one, other) or ends == (other, one))
    and road.people_per_hour > 0
    and if road.closes_at is some(closing) { hour < closing }
}

pub spec data Chain { places: List<Int> }

// The chain leads from a shelter to this place, along roads that are open at this hour.
pub spec fn joins(district: District, hour: Int, chain: Chain, place: Int) -> Bool {
  chain.places.last() == place
    and rules.capacity(district, chain.places[0]) > 0
    and every at in 1..chain.places.size {
      any road in district.roads { links(road, hour, chain.places[at - 1], chain.places[at]) }
    }
}

pub spec fn is_joined(district: District, hour: Int, place: Int) -> Bool {
  opaque
  any chain: Chain { joins(district, hour, chain, place) }
}

pub spec fn cut_off_hour(district: District, place: Int) -> Int? {
  range_list(0, district.last_hour + 1).find_where(hour => not is_joined(district, hour, place))
}

pub spec fn vulnerable(district: District, village: Int) -> Int {
  district.places.get(village)?.vulnerable else 0
}

// The lesser rank goes first.
pub spec fn rank_of(district: District, village: Int, is_vulnerable: Bool) -> (Int, Int) {
  match (cut_off_hour(district, village), is_vulnerable) {
    (some(hour), true) => (1, hour)
    (some(hour), false) => (2, hour)
    (none, true) => (3, 0)
    (none, false) => (4, 0)
  }
}

// How many of a village's people have this rank or an earlier one.
pub spec fn people_up_to(district: District, village: Int, rank: (Int, Int)) -> Int {
  others = rules.residents(district, village) - vulnerable(district, village)
  (if rank_of(district, village, true) <= rank { vulnerable(district, village) } else { 0 })
    + (if rank_of(district, village, false) <= rank { others } else { 0 })
}

// A village's places in a plan go to its vulnerable people first.
pub spec fn sheltered_up_to(district: District, plan: [Group], rank: (Int, Int)) -> Int {
  range_list(0, district.places.size)
    .sum(village => min(rules.sent_from(plan, village), people_up_to(district, village, rank)))
}

pub spec fn is_best_up_to(district: District, sheltered: [Group], rank: (Int, Int)) -> Bool {
  every plan: List<Group> {
    if rules.is_valid(district, plan) {
      sheltered_up_to(district, plan, rank) <= sheltered_up_to(district, sheltered, rank)
    }
  }
}

pub spec fn puts_danger_first(district: District, sheltered: [Group]) -> Bool {
  every village in 0..district.places.size {
    is_best_up_to(district, sheltered, rank_of(district, village, true))
      and is_best_up_to(district, sheltered, rank_of(district, village, false))
  }
}

// The walker's route is safe, and the planned groups leave room for one more on each of its legs.
pub spec fn fits_beside(district: District, planned: [Group], walker: Group) -> Bool {
  rules.has_safe_route(district, walker) and every leg in walker.legs {
    rules.traffic(planned, Int(leg.road), leg.hour) < rules.people_per_hour(district, Int(leg.road))
  }
}

pub spec fn finds_shelter(
  district: District,
  planned: [Group],
  village: Int,
  walker: Group,
) -> Bool {
  Int(walker.village) == village
    and fits_beside(district, planned, walker)
    and rules.capacity(district, rules.position(walker, walker.legs.size)) > 0
}

pub spec fn has_way_out(district: District, planned: [Group], village: Int) -> Bool {
  any walker: Group { finds_shelter(district, planned, village, walker) }
}

pub spec fn name(district: District, place: Int) -> Text {
  district.places.get(place)?.name else ""
}

// When the walker arrives, and the name of that place.
pub spec fn ending(district: District, walker: Group) -> (Int, Text) {
  (
    rules.ready_at(district, walker, walker.legs.size),
    name(district, rules.position(walker, walker.legs.size)),
  )
}

pub spec fn is_first_shelter(
  district: District,
  planned: [Group],
  village: Int,
  shelter: Int,
) -> Bool {
  any walker: Group {
    finds_shelter(district, planned, village, walker)
      and rules.position(walker, walker.legs.size) == shelter
      and every other: Group {
        if finds_shelter(district, planned, village, other) {
          ending(district, walker) <= ending(district, other)
        }
      }
  }
}

pub spec fn is_true_reason(
  district: District,
  planned: [Group],
  village: Int,
  reason: Reason,
) -> Bool {
  match reason {
    :no_route => not has_way_out(district, [], village)
    :shelter_full(shelter) => is_first_shelter(district, planned, village, shelter)
      and rules.sent_to(planned, shelter) == rules.capacity(district, shelter)
    :roads_full =>
      has_way_out(district, [], village) and not has_way_out(district, planned, village)
  }
}

pub spec fn is_true_request(district: District, outcome: Outcome, request: Request) -> Bool {
  village = request.village
  others = rules.residents(district, village) - vulnerable(district, village)
  request.people == rules.stranded_from(outcome.stranded, village)
    and request.vulnerable == request.people - min(request.people, others)
    and request.cut_off_at == cut_off_hour(district, village)
    and is_true_reason(district, outcome.sheltered, village, request.reason)
}
