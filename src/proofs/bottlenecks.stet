// Shows that a bottleneck limits every valid plan. A plan's load on one counts each person who
// meets it. Everyone meets it at least once, and a valid plan loads no part of it beyond its limit.
part of bottlenecks

spec fn Bottleneck.is_inside(self, place: Int, hour: Int) -> Bool {
  hour >= (@inside_from.get(place) else 0)
}

spec fn Bottleneck.leads_outside(self, district: District, id: Int, hour: Int) -> Bool {
  road = district.roads.get(id) else return false
  (one, other) = (Int(road.ends.0), Int(road.ends.1))
  arrival = hour + road.hours
  arrival <= district.open_until(road)
    and ((@is_inside(one, hour) and not @is_inside(other, arrival))
      or (@is_inside(other, hour) and not @is_inside(one, arrival)))
}

spec fn Bottleneck.place_limit(self, district: District, place: Int) -> Int {
  (if @is_inside(place, 0) { 0 } else { rules.residents(district, place) })
    + (if @is_inside(place, district.last_hour) { rules.capacity(district, place) } else { 0 })
}

spec fn Bottleneck.place_load(self, district: District, plan: [Group], place: Int) -> Int {
  (if @is_inside(place, 0) { 0 } else { rules.sent_from(plan, place) })
    + (if @is_inside(place, district.last_hour) { rules.sent_to(plan, place) } else { 0 })
}

spec fn Bottleneck.hour_limit(self, district: District, road: Int, hour: Int) -> Int {
  if @leads_outside(district, road, hour) { rules.people_per_hour(district, road) } else { 0 }
}

spec fn Bottleneck.hour_load(self, district: District, plan: [Group], road: Int, hour: Int) -> Int {
  if @leads_outside(district, road, hour) { rules.traffic(plan, road, hour) } else { 0 }
}

spec fn Bottleneck.road_limit(self, district: District, road: Int) -> Int {
  range_list(0, district.last_hour).sum(hour => @hour_limit(district, road, hour))
}

spec fn Bottleneck.road_load(self, district: District, plan: [Group], road: Int) -> Int {
  range_list(0, district.last_hour).sum(hour => @hour_load(district, plan, road, hour))
}

spec fn Bottleneck.places_load(self, district: District, plan: [Group]) -> Int {
  range_list(0, district.places.size).sum(place => @place_load(district, plan, place))
}

spec fn Bottleneck.roads_load(self, district: District, plan: [Group]) -> Int {
  range_list(0, district.roads.size).sum(road => @road_load(district, plan, road))
}

spec fn Bottleneck.total_limit(self, district: District) -> Int {
  range_list(0, district.places.size).sum(place => @place_limit(district, place))
    + range_list(0, district.roads.size).sum(road => @road_limit(district, road))
}

spec fn Bottleneck.unchosen_outside(self, district: District, chosen: [Int], place: Int) -> Int {
  if @is_inside(place, 0) {
    0
  } else {
    rules.residents(district, place) - (chosen.get(place) else 0)
  }
}

proof fn limits_every_plan(district: District, bottleneck: Bottleneck, plan: [Group]) {
  require rules.is_valid(district, plan)
  claim rules.headcount(plan) <= bottleneck.total_limit(district)

  everyone_meets_the_bottleneck(district, bottleneck, plan)
  prove every road in 0..district.roads.size {
    bottleneck.road_load(district, plan, road) <= bottleneck.road_limit(district, road)
  }
}

// Those who start outside and aren't chosen come off both the load and the limit.
proof fn limits_the_chosen(
  district: District,
  bottleneck: Bottleneck,
  plan: [Group],
  chosen: [Int],
) {
  spec places = range_list(0, district.places.size)

  require rules.is_valid(district, plan)

  claim rules.headcount_among(district, plan, chosen)
    <= bottleneck.total_limit(district)
      - places.sum(place => bottleneck.unchosen_outside(district, chosen, place))

  everyone_meets_the_bottleneck(district, bottleneck, plan)
  sent_once(plan, district.places.size)
  limits_the_places(district, bottleneck, plan, chosen, district.places.size)
  prove every road in 0..district.roads.size {
    bottleneck.road_load(district, plan, road) <= bottleneck.road_limit(district, road)
  }
}

proof fn limits_the_places(
  district: District,
  bottleneck: Bottleneck,
  plan: [Group],
  chosen: [Int],
  count: Int,
) {
  spec places = range_list(0, count)

  require rules.is_valid(district, plan)

  claim places.sum(place => min(rules.sent_from(plan, place), chosen.get(place) else 0))
      + places.sum(place => bottleneck.place_load(district, plan, place))
      + places.sum(place => bottleneck.unchosen_outside(district, chosen, place))
    <= places.sum(place => rules.sent_from(plan, place))
      + places.sum(place => bottleneck.place_limit(district, place))

  if count > 0 {
    limits_the_places(district, bottleneck, plan, chosen, count - 1)
  }
}

proof fn sent_once(plan: [Group], count: Int) {
  claim range_list(0, count).sum(place => rules.sent_from(plan, place))
    == plan.sum(group => if Int(group.village) < count { group.people } else { 0 })
    <= rules.headcount(plan)

  if count > 0 { sent_once(plan, count - 1) }
}

proof fn everyone_meets_the_bottleneck(district: District, bottleneck: Bottleneck, plan: [Group]) {
  require rules.is_valid(district, plan)
  claim rules.headcount(plan)
    <= bottleneck.places_load(district, plan) + bottleneck.roads_load(district, plan)

  if plan.last() is some(group) {
    rest = plan[..plan.size - 1]
    prove plan == rest + [group]
    stays_valid_without(district, rest, group)
    everyone_meets_the_bottleneck(district, bottleneck, rest)
    loads_places(district, bottleneck, rest, group)
    loads_roads(district, bottleneck, rest, group)
    stays_inside(district, bottleneck, group, group.legs.size)
  }
}

proof fn stays_valid_without(district: District, rest: [Group], group: Group) {
  require rules.is_valid(district, rest + [group])
  claim rules.is_valid(district, rest) and rules.has_safe_route(district, group)
  claim group.people <= rules.residents(district, Int(group.village))
  claim group.people <= rules.capacity(district, rules.position(group, group.legs.size))
}

// A group that starts inside is still inside after these legs, unless one of them leads outside.
proof fn stays_inside(district: District, bottleneck: Bottleneck, group: Group, walked: Int) {
  require rules.has_safe_route(district, group), 0 <= walked <= group.legs.size
  claim rules.ready_at(district, group, walked) <= district.last_hour
  claim not bottleneck.is_inside(Int(group.village), 0)
    or bottleneck.is_inside(rules.position(group, walked), rules.ready_at(district, group, walked))
    or any leg in group.legs { bottleneck.leads_outside(district, Int(leg.road), leg.hour) }

  if walked > 0 { stays_inside(district, bottleneck, group, walked - 1) }
}

proof fn loads_places(district: District, bottleneck: Bottleneck, rest: [Group], group: Group) {
  spec village = Int(group.village)
  spec shelter = rules.position(group, group.legs.size)
  spec gain =
    bottleneck.places_load(district, rest + [group]) - bottleneck.places_load(district, rest)

  require group.people <= rules.residents(district, village)
  require group.people <= rules.capacity(district, shelter)

  claim gain >= 0
  claim if not bottleneck.is_inside(village, 0)
      or bottleneck.is_inside(shelter, district.last_hour) {
    gain >= group.people
  }

  sum_gains(
    district.places.size,
    place => bottleneck.place_load(district, rest, place),
    place => bottleneck.place_load(district, rest + [group], place),
    if bottleneck.is_inside(village, 0) { shelter } else { village },
  )
}

proof fn loads_roads(district: District, bottleneck: Bottleneck, rest: [Group], group: Group) {
  spec gain =
    bottleneck.roads_load(district, rest + [group]) - bottleneck.roads_load(district, rest)
  claim gain >= 0
  claim every leg in group.legs {
    if bottleneck.leads_outside(district, Int(leg.road), leg.hour) { gain >= group.people }
  } by {
    loads_one_hour(district, bottleneck, rest, group, Int(leg.road), leg.hour)
  }

  loads_one_hour(district, bottleneck, rest, group, 0, 0)
}

proof fn loads_one_hour(
  district: District,
  bottleneck: Bottleneck,
  rest: [Group],
  group: Group,
  road: Int,
  hour: Int,
) {
  spec plan = rest + [group]
  spec gain = bottleneck.roads_load(district, plan) - bottleneck.roads_load(district, rest)
  claim gain >= 0
  claim if bottleneck.leads_outside(district, road, hour) {
    gain >= rules.group_traffic(group.legs, group.people, road, hour)
  }

  prove every id in 0..district.roads.size {
    bottleneck.road_load(district, plan, id) - bottleneck.road_load(district, rest, id)
      >= bottleneck.hour_load(district, plan, id, hour)
        - bottleneck.hour_load(district, rest, id, hour)
      >= 0
  } by {
    sum_gains(
      district.last_hour,
      at => bottleneck.hour_load(district, rest, id, at),
      at => bottleneck.hour_load(district, plan, id, at),
      hour,
    )
  }

  sum_gains(
    district.roads.size,
    id => bottleneck.road_load(district, rest, id),
    id => bottleneck.road_load(district, plan, id),
    road,
  )
}

// If no term of a sum falls, then the sum gains at least as much as any one term does.
proof fn sum_gains(count: Int, low: fn(Int) -> Int, high: fn(Int) -> Int, chosen: Int) {
  spec gain = range_list(0, count).sum(high) - range_list(0, count).sum(low)

  require every at in 0..count { low(at) <= high(at) }

  claim gain >= 0
  claim if 0 <= chosen < count { gain >= high(chosen) - low(chosen) }

  if count > 0 { sum_gains(count - 1, low, high, chosen) }
}

proof fn sum_of_a_range(count: Int, term: fn(Int) -> Int, start: Int, end: Int, value: Int) {
  require start >= 0,
    every at in 0..count {
      term(at) == if start <= at < end { value } else { 0 }
    }

  claim range_list(0, count).sum(term) == max(min(end, count) - start, 0) * value

  if count > 0 { sum_of_a_range(count - 1, term, start, end, value) }
}
