// Decides whether a plan keeps the rules, and if it doesn't, says how it breaks them.
import ./districts { District }
import ./plans { Group }
import ./rules

pub type Violation =
  | broken_route(village: Text)
  | on_closed_road(village: Text, road: Text, open_until: Int)
  | too_many_sent(village: Text, people: Int, residents: Int)
  | overfilled(shelter: Text, people: Int, capacity: Int)
  | overloaded(road: Text, hour: Int, people: Int, people_per_hour: Int)

pub fn Violation.message(self) -> Text {
  match self {
    :broken_route(village) => "a route from {village} can't be walked"
    :on_closed_road(village, road, hour) => "people from {village} are on {road} after hour {hour}"
    :too_many_sent(village, people, residents) =>
      "{village} sends {people.with_commas()} but has only {residents.with_commas()}"
    :overfilled(shelter, people, capacity) =>
      "{shelter} is sent {people.with_commas()} but holds {capacity.with_commas()}"
    :overloaded(road, hour, people, limit) =>
      "{road} is given {people.with_commas()} at hour {hour} but carries {limit.with_commas()}"
  }
}

pub fn first_violation(district: District, groups: [Group]) -> Violation? {
  claim (result is none) == rules.is_valid(district, groups)

  validate(district, groups) catch violation { return violation }
  none
}

fn validate(district: District, groups: [Group]) {
  claim succeeds == rules.is_valid(district, groups)

  for group in groups { check_route(district, group) }
  check_villages(district, groups)
  check_shelters(district, groups)
  check_roads(district, groups)
}

fn check_route(district: District, group: Group) {
  claim succeeds == rules.has_safe_route(district, group)

  village = district.places[group.village].name
  var place = group.village, ready_at = 0
  for at, leg in group.legs {
    invariant Int(place) == rules.position(group, at)
    invariant ready_at == rules.ready_at(district, group, at)

    road = district.roads[leg.road]
    is_joined = road.ends == (place, leg.to) or road.ends == (leg.to, place)
    if not is_joined or leg.hour < ready_at { fail Violation.broken_route(village) }

    place = leg.to
    ready_at = leg.hour + road.hours
    open_until = district.open_until(road)
    if ready_at > open_until {
      fail Violation.on_closed_road(village, road.name, open_until)
    }
  }
}

fn check_villages(district: District, groups: [Group]) {
  claim succeeds == rules.sends_only_residents(district, groups)

  var sent = Map<Int, Int>()
  for at, group in groups {
    invariant every id: Int { (sent.get(id) else 0) == rules.sent_from(groups[..at], id) }

    sent.get_or_insert(Int(group.village), 0) += group.people
  }

  for id, people in sent {
    village = district.places[id]
    if people > village.residents {
      fail Violation.too_many_sent(village.name, people, village.residents)
    }
  }
}

fn check_shelters(district: District, groups: [Group]) {
  claim succeeds == rules.fits_shelters(district, groups)

  var sent = Map<Int, Int>()
  for at, group in groups {
    invariant every id: Int { (sent.get(id) else 0) == rules.sent_to(groups[..at], id) }

    sent.get_or_insert(Int(group.destination()), 0) += group.people
  }

  for id, people in sent {
    shelter = district.places[id]
    if people > shelter.capacity {
      fail Violation.overfilled(shelter.name, people, shelter.capacity)
    }
  }
}

// Returns the number of people for each road and hour that the plan uses.
pub fn count_traffic(groups: [Group]) -> Map<(Int, Int), Int> {
  claim every id: Int, hour: Int {
    (result.get((id, hour)) else 0) == rules.traffic(groups, id, hour)
  }

  var traffic = Map<(Int, Int), Int>()
  for at, group in groups {
    invariant every id: Int, hour: Int {
      (traffic.get((id, hour)) else 0) == rules.traffic(groups[..at], id, hour)
    }

    for walked, leg in group.legs {
      invariant every id: Int, hour: Int {
        (traffic.get((id, hour)) else 0)
          == rules.traffic(groups[..at], id, hour)
            + rules.group_traffic(group.legs[..walked], group.people, id, hour)
      }

      traffic.get_or_insert((Int(leg.road), leg.hour), 0) += group.people
    }
  }

  traffic
}

fn check_roads(district: District, groups: [Group]) {
  claim succeeds == rules.fits_roads(district, groups)

  for (id, hour), people in count_traffic(groups) {
    road = district.roads[id]
    if people > road.people_per_hour {
      fail Violation.overloaded(road.name, hour, people, road.people_per_hour)
    }
  }
}
