// What makes a plan valid. Only claims use these definitions, and they share no code with the
// program. Places and roads are given by their positions in the district.
import ./districts { District, RoadId }
import ./plans { Group, Leg, Outcome, Routes, Stranded }

pub spec fn position(group: Group, leg_count: Int) -> Int {
  Int(group.legs.get(leg_count - 1)?.to else group.village)
}

// The hour at which the group finishes this many legs.
pub spec fn ready_at(district: District, group: Group, leg_count: Int) -> Int {
  leg = group.legs.get(leg_count - 1) else return 0
  leg.hour + (district.roads.get(Int(leg.road))?.hours else 0)
}

// This leg takes a real road from where the group is, and doesn't start before the group is there.
pub spec fn is_walkable(district: District, group: Group, at: Int) -> Bool {
  leg = group.legs.get(at) else return false
  road = district.roads.get(Int(leg.road)) else return false
  ends = (Int(road.ends.0), Int(road.ends.1))
  from = position(group, at)
  (ends == (from, Int(leg.to)) or ends == (Int(leg.to), from))
    and leg.hour >= ready_at(district, group, at)
}

// The group is off the road by the time that it closes, and by the end of the forecast.
pub spec fn is_dry(district: District, leg: Leg) -> Bool {
  road = district.roads.get(Int(leg.road)) else return false
  leg.hour + road.hours <= district.last_hour
    and if road.closes_at is some(closing) { leg.hour + road.hours <= closing }
}

// The road closes within the forecast, and the group has less than the margin in hand as it steps
// off. A valid plan may do this.
pub spec fn misses_margin(district: District, leg: Leg) -> Bool {
  road = district.roads.get(Int(leg.road)) else return false
  closing = road.closes_at else return false
  closing <= district.last_hour and closing - (leg.hour + road.hours) < district.margin_hours
}

pub spec fn has_safe_route(district: District, group: Group) -> Bool {
  every at, leg in group.legs { is_walkable(district, group, at) and is_dry(district, leg) }
}

// The group is never at the same place twice, counting its home. A valid plan may break this.
pub spec fn never_comes_back(group: Group) -> Bool {
  every at, leg in group.legs {
    leg.to != group.village and every earlier in 0..at { group.legs[earlier].to != leg.to }
  }
}

pub spec fn residents(district: District, place: Int) -> Int {
  district.places.get(place)?.residents else 0
}

pub spec fn capacity(district: District, place: Int) -> Int {
  district.places.get(place)?.capacity else 0
}

pub spec fn people_per_hour(district: District, road: Int) -> Int {
  district.roads.get(road)?.people_per_hour else 0
}

pub spec fn people_from(group: Group, place: Int) -> Int {
  if Int(group.village) == place { group.people } else { 0 }
}

pub spec fn sent_from(groups: [Group], place: Int) -> Int {
  groups.sum(group => people_from(group, place))
}

pub spec fn sent_to(groups: [Group], place: Int) -> Int {
  groups.sum(group => if position(group, group.legs.size) == place { group.people } else { 0 })
}

pub spec fn group_traffic(legs: [Leg], people: Int, road: Int, hour: Int) -> Int {
  claim if people >= 0 { result >= 0 }

  legs.sum(leg => if Int(leg.road) == road and leg.hour == hour { people } else { 0 })
}

// How many people step onto this road in this hour, from both of its ends together.
pub spec fn traffic(groups: [Group], road: Int, hour: Int) -> Int {
  groups.sum(group => group_traffic(group.legs, group.people, road, hour))
}

pub spec fn sends_only_residents(district: District, groups: [Group]) -> Bool {
  every place: Int { sent_from(groups, place) <= residents(district, place) }
}

pub spec fn fits_shelters(district: District, groups: [Group]) -> Bool {
  every place: Int { sent_to(groups, place) <= capacity(district, place) }
}

pub spec fn fits_roads(district: District, groups: [Group]) -> Bool {
  every road: Int, hour: Int {
    traffic(groups, road, hour) <= people_per_hour(district, road)
  }
}

pub spec fn is_valid(district: District, groups: [Group]) -> Bool {
  every group in groups { has_safe_route(district, group) }
    and sends_only_residents(district, groups)
    and fits_shelters(district, groups)
    and fits_roads(district, groups)
}

pub spec fn stranded_from(stranded: [Stranded], place: Int) -> Int {
  stranded.sum(each => people_from(each.group, place))
}

pub spec fn stranded_traffic(stranded: [Stranded], road: Int, hour: Int) -> Int {
  claim result >= 0

  stranded.sum(each => group_traffic(each.group.legs, each.group.people, road, hour))
}

// The rules for roads also hold for those who set out and never reach a shelter.
pub spec fn strands_safely(district: District, outcome: Outcome) -> Bool {
  every each in outcome.stranded { has_safe_route(district, each.group) }
    and every road: Int, hour: Int {
      traffic(outcome.sheltered, road, hour) + stranded_traffic(outcome.stranded, road, hour)
        <= people_per_hour(district, road)
    }
}

pub spec fn counts_everyone_once(district: District, outcome: Outcome) -> Bool {
  every village: Int {
    sent_from(outcome.sheltered, village) + stranded_from(outcome.stranded, village)
      == residents(district, village)
  }
}

pub spec fn keeps_every_rule(district: District, outcome: Outcome) -> Bool {
  is_valid(district, outcome.sheltered)
    and strands_safely(district, outcome)
    and counts_everyone_once(district, outcome)
}

pub spec fn headcount(groups: [Group]) -> Int { groups.sum(group => group.people) }

pub spec fn no_plan_shelters_more(district: District, people: Int) -> Bool {
  every plan: List<Group> {
    if is_valid(district, plan) { headcount(plan) <= people }
  }
}

// Suppose that this many of each village's people are chosen. These are the most of them that can
// be in the groups.
pub spec fn headcount_among(district: District, groups: [Group], chosen: [Int]) -> Int {
  range_list(0, district.places.size)
    .sum(village => min(sent_from(groups, village), chosen.get(village) else 0))
}

// Each group that the plan sends is sheltered whole, by its own route and at its own hours, and
// nobody else is. Only those whom it leaves at home need a boat.
pub spec fn happens_as_written(plan: [Group], outcome: Outcome) -> Bool {
  is_permutation(outcome.sheltered, plan.filter(group => group.people > 0))
    and headcount(outcome.sheltered) == headcount(plan)
    and every each in outcome.stranded { each.obstacle is :not_sent and each.group.legs.size == 0 }
}

// The road of this leg is full in each hour before `until` in which the group could have taken it.
pub spec fn has_to_queue(
  district: District,
  planned: Group,
  group: Group,
  at: Int,
  until: Int,
  is_full: fn(Int, Int) -> Bool,
) -> Bool {
  leg = planned.legs.get(at) else return true
  every hour in max(leg.hour, ready_at(district, group, at))..until { is_full(Int(leg.road), hour) }
}

// The group has walked the start of the planned route, never early, and late only by queueing.
pub spec fn keeps_to(
  district: District,
  planned: Group,
  group: Group,
  is_full: fn(Int, Int) -> Bool,
) -> Bool {
  group.village == planned.village
    and group.legs.size <= planned.legs.size
    and every at, leg in group.legs {
      leg.road == planned.legs[at].road
        and leg.to == planned.legs[at].to
        and leg.hour >= planned.legs[at].hour
        and has_to_queue(district, planned, group, at, leg.hour, is_full)
    }
}

pub spec fn finishes(
  district: District,
  planned: Group,
  group: Group,
  is_full: fn(Int, Int) -> Bool,
) -> Bool {
  keeps_to(district, planned, group, is_full) and group.legs.size == planned.legs.size
}

// This road is the group's next, and it's full for as long as there's time to walk it.
pub spec fn is_stopped_at_road(
  district: District,
  planned: Group,
  group: Group,
  id: RoadId,
  is_full: fn(Int, Int) -> Bool,
) -> Bool {
  road = district.roads.get(Int(id)) else return false
  last_start = min(road.closes_at else district.last_hour, district.last_hour) - road.hours
  keeps_to(district, planned, group, is_full)
    and planned.legs.get(group.legs.size)?.road == id
    and has_to_queue(district, planned, group, group.legs.size, last_start + 1, is_full)
}

pub spec fn has_good_reason(
  district: District,
  plan: [Group],
  sheltered: [Group],
  stranded: Stranded,
  is_full: fn(Int, Int) -> Bool,
) -> Bool {
  group = stranded.group
  place = position(group, group.legs.size)
  match stranded.obstacle {
    :not_sent => group.legs.size == 0
    :road_closed(id) => any planned in plan {
      is_stopped_at_road(district, planned, group, id, is_full)
    }
    :shelter_full => sent_to(sheltered, place) == capacity(district, place)
      and any planned in plan { finishes(district, planned, group, is_full) }
  }
}

pub spec fn not_sent_from(stranded: [Stranded], village: Int) -> Int {
  stranded.sum(each => if each.obstacle is :not_sent {
    people_from(each.group, village)
  } else {
    0
  })
}

pub spec fn is_road_full(district: District, outcome: Outcome, road: Int, hour: Int) -> Bool {
  traffic(outcome.sheltered, road, hour) + stranded_traffic(outcome.stranded, road, hour)
    == people_per_hour(district, road)
}

// All whom the plan sends set out along its routes. Only a full road holds them up, and only a
// closed road or a full shelter stops them. This doesn't say who goes first in a queue.
pub spec fn gets_as_far_as_it_can(district: District, plan: [Group], outcome: Outcome) -> Bool {
  every group in outcome.sheltered {
    any planned in plan {
      finishes(
        district,
        planned,
        group,
        (road, hour) => is_road_full(district, outcome, road, hour),
      )
    }
  }
    and every each in outcome.stranded {
      has_good_reason(
        district,
        plan,
        outcome.sheltered,
        each,
        (road, hour) => is_road_full(district, outcome, road, hour),
      )
    }
    and every village: Int {
      not_sent_from(outcome.stranded, village)
        == residents(district, village) - sent_from(plan, village)
    }
}

// The group leaves at hour 0, and walks the roads that have these names without a stop.
pub spec fn never_waits_on(district: District, group: Group, route: [Text]) -> Bool {
  group.legs.size == route.size and every at, leg in group.legs {
    is_walkable(district, group, at)
      and leg.hour == ready_at(district, group, at)
      and district.roads.get(Int(leg.road))?.name == route[at]
  }
}

pub spec fn takes_its_route(district: District, routes: Routes, group: Group) -> Bool {
  village = district.places.get(Int(group.village)) else return false
  route = routes.get(village.name) else return false
  never_waits_on(district, group, route)
}

pub spec fn with_a_route(district: District, routes: Routes, village: Int) -> Int {
  place = district.places.get(village) else return 0
  if routes.has(place.name) { place.residents } else { 0 }
}

pub spec fn sends_all_at_once(district: District, routes: Routes, plan: [Group]) -> Bool {
  every group in plan { takes_its_route(district, routes, group) } and every village: Int {
    sent_from(plan, village) == with_a_route(district, routes, village)
  }
}
