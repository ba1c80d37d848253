// Shows that working back from the last hour finds the soonest of all walks. `can_arrive` describes
// a walk by its first step, as the search does, and the lemmas tie that to a group's list of legs.
part of walks

// One more person can step onto this road at this hour, from this place.
spec fn can_take(district: District, planned: [Group], id: Int, place: Int, hour: Int) -> Bool {
  road = district.roads.get(id) else return false
  (Int(road.ends.0) == place or Int(road.ends.1) == place)
    and hour + road.hours <= district.open_until(road)
    and rules.traffic(planned, id, hour) < road.people_per_hour
}

spec fn far_end(road: districts.Road, place: Int) -> districts.PlaceId {
  if Int(road.ends.0) == place { road.ends.1 } else { road.ends.0 }
}

spec fn can_arrive(
  district: District,
  planned: [Group],
  place: Int,
  hour: Int,
  arrival: Arrival,
) -> Bool {
  decreases district.last_hour - hour

  (rules.capacity(district, place) > 0 and arrival.hour == hour and arrival.shelter == place)
    or (hour < district.last_hour and can_arrive(district, planned, place, hour + 1, arrival))
    or any id, road in district.roads {
      can_take(district, planned, id, place, hour)
        and can_arrive(district, planned, Int(far_end(road, place)), hour + road.hours, arrival)
    }
}

spec fn is_no_later(district: District, one: Arrival?, other: Arrival?) -> Bool {
  b = other else return true
  a = one else return false
  (a.hour, danger_rules.name(district, a.shelter))
    <= (b.hour, danger_rules.name(district, b.shelter))
}

spec fn is_soonest(
  district: District,
  planned: [Group],
  place: Int,
  hour: Int,
  found: Arrival?,
) -> Bool {
  (if found is some(first) { can_arrive(district, planned, place, hour, first) })
    and every arrival: Arrival {
      if can_arrive(district, planned, place, hour, arrival) {
        is_no_later(district, found, arrival)
      }
    }
}

spec fn are_soonest(district: District, planned: [Group], hour: Int, by_place: [Arrival?]) -> Bool {
  by_place.size == district.places.size
    and every place, found in by_place { is_soonest(district, planned, place, hour, found) }
}

// It's possible, and isn't beaten by staying or by any of the first `road_count` roads.
spec fn is_soonest_so_far(
  district: District,
  planned: [Group],
  by_hour: [ByPlace],
  road_count: Int,
  place: Int,
  hour: Int,
  found: Arrival?,
) -> Bool {
  (if found is some(first) { can_arrive(district, planned, place, hour, first) })
    and every here: Arrival {
      if rules.capacity(district, place) > 0 and here.hour == hour and here.shelter == place {
        is_no_later(district, found, here)
      }
    }
    and (hour >= district.last_hour
      or is_no_later(district, found, entry(by_hour, place, hour + 1)))
    and every id, road in district.roads {
      if id < road_count and can_take(district, planned, id, place, hour) {
        Int(far_end(road, place)) < district.places.size
          and is_no_later(
            district,
            found,
            entry(by_hour, Int(far_end(road, place)), hour + road.hours),
          )
      }
    }
}

spec fn entry(by_hour: [ByPlace], place: Int, hour: Int) -> Arrival? {
  if 0 <= hour < by_hour.size and 0 <= place < by_hour[hour].size {
    by_hour[hour][place]
  } else {
    none
  }
}

proof fn no_step_is_left(
  district: District,
  planned: [Group],
  by_hour: [ByPlace],
  place: Int,
  hour: Hour,
  found: Arrival?,
) {
  require 0 <= place < district.places.size, by_hour.size == district.last_hour + 1
  require every later in hour + 1..by_hour.size {
    are_soonest(district, planned, later, by_hour[later])
  }

  require is_soonest_so_far(district, planned, by_hour, district.roads.size, place, hour, found)
  claim is_soonest(district, planned, place, hour, found)
}

proof fn can_wait(
  district: District,
  planned: [Group],
  place: Int,
  hour: Int,
  until: Int,
  arrival: Arrival,
) {
  require hour <= until <= district.last_hour, can_arrive(district, planned, place, until, arrival)
  claim can_arrive(district, planned, place, hour, arrival)
  decreases until - hour

  if hour < until { can_wait(district, planned, place, hour + 1, until, arrival) }
}

proof fn walker_arrives(district: District, planned: [Group], walker: Group, walked: Int) {
  spec place = rules.position(walker, walked)
  spec hour = rules.ready_at(district, walker, walked)

  require danger_rules.finds_shelter(district, planned, Int(walker.village), walker),
    0 <= walked <= walker.legs.size

  claim can_arrive(district, planned, place, hour, arrival_of(district, walker))

  decreases walker.legs.size - walked

  if walker.legs.get(walked) is some(leg) {
    walker_arrives(district, planned, walker, walked + 1)
    can_wait(district, planned, place, hour, leg.hour, arrival_of(district, walker))
  }
}

spec fn arrival_of(district: District, walker: Group) -> Arrival {
  require rules.has_safe_route(district, walker)

  Arrival {
    hour: rules.ready_at(district, walker, walker.legs.size),
    shelter: rules.position(walker, walker.legs.size),
  }
}

spec fn has_walker(district: District, planned: [Group], village: Int, arrival: Arrival) -> Bool {
  any walker: Group {
    danger_rules.finds_shelter(district, planned, village, walker)
      and rules.position(walker, walker.legs.size) == arrival.shelter
      and rules.ready_at(district, walker, walker.legs.size) <= arrival.hour
  }
}

spec fn has_ids(district: District) -> Bool {
  district.places.size <= 1 << 32 and district.roads.size <= 1 << 32
}

proof fn walk_goes_on(
  district: District,
  planned: [Group],
  walker: Group,
  hour: Int,
  arrival: Arrival,
) {
  spec place = rules.position(walker, walker.legs.size)

  require has_ids(district), danger_rules.fits_beside(district, planned, walker)
  require walker.legs.size
    <= rules.ready_at(district, walker, walker.legs.size)
    <= hour
    <= district.last_hour
  require can_arrive(district, planned, place, hour, arrival)

  claim has_walker(district, planned, Int(walker.village), arrival)

  decreases district.last_hour - hour

  if hour < district.last_hour and can_arrive(district, planned, place, hour + 1, arrival) {
    walk_goes_on(district, planned, walker, hour + 1, arrival)
  }

  prove every id, road in district.roads {
    if can_take(district, planned, id, place, hour)
        and can_arrive(district, planned, Int(far_end(road, place)), hour + road.hours, arrival) {
      has_walker(district, planned, Int(walker.village), arrival)
    }
  } by {
    leg = plans.Leg {
      hour,
      road: districts.RoadId.at(district.roads, id),
      to: far_end(road, place),
    }

    walk_goes_on(
      district,
      planned,
      Group { ..walker, legs: walker.legs + [leg] },
      hour + road.hours,
      arrival,
    )
  }
}

proof fn is_soonest_walk(district: District, planned: [Group], village: Int, found: Arrival?) {
  require has_ids(district)
  require 0 <= village < district.places.size, is_soonest(district, planned, village, 0, found)
  claim (found is not none) == danger_rules.has_way_out(district, planned, village)
  claim if found is some(first) {
    danger_rules.is_first_shelter(district, planned, village, first.shelter)
  }

  prove every walker: Group {
    if danger_rules.finds_shelter(district, planned, village, walker) {
      is_no_later(district, found, arrival_of(district, walker))
    }
  } by {
    walker_arrives(district, planned, walker, 0)
  }

  if found is some(arrival) {
    at_home = Group { village: districts.PlaceId.at(district.places, village), people: 1, legs: [] }
    walk_goes_on(district, planned, at_home, 0, arrival)
  }
}
