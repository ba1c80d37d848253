part of boats

// If one had room, then adding one more person would make a valid plan that shelters more.
proof fn reachable_shelters_are_full(district: District, plan: [Group], village: Int) {
  require rules.is_valid(district, plan),
    rules.no_plan_shelters_more(district, rules.headcount(plan))
  require rules.sent_from(plan, village) < rules.residents(district, village)
  require plan.size < 1 << 48
  claim every walker: Group {
    shelter = rules.position(walker, walker.legs.size)
    if danger_rules.finds_shelter(district, plan, village, walker) {
      rules.sent_to(plan, shelter) == rules.capacity(district, shelter)
    }
  } by {
    one_more_fits(district, plan, village, Group { ..walker, people: 1 })
  }
}

proof fn one_more_fits(district: District, plan: [Group], village: Int, walker: Group) {
  spec shelter = rules.position(walker, walker.legs.size)

  require rules.is_valid(district, plan), walker.people == 1
  require rules.sent_from(plan, village) < rules.residents(district, village)

  claim if danger_rules.finds_shelter(district, plan, village, walker)
      and rules.sent_to(plan, shelter) < rules.capacity(district, shelter) {
    rules.is_valid(district, plan + [walker])
  } by {
    prove every road: Int, hour: Int {
      rules.traffic(plan + [walker], road, hour) <= rules.people_per_hour(district, road)
    } by {
      takes_each_road_once(district, plan, walker, walker.legs.size, road, hour)
    }
  }
}

// A walker's legs start at different hours, so one place on each is enough.
proof fn takes_each_road_once(
  district: District,
  plan: [Group],
  walker: Group,
  walked: Int,
  road: Int,
  hour: Int,
) {
  spec added = rules.group_traffic(walker.legs[..walked], 1, road, hour)

  require danger_rules.fits_beside(district, plan, walker), 0 <= walked <= walker.legs.size

  claim added == 0
    or (added == 1
      and hour < rules.ready_at(district, walker, walked)
      and rules.traffic(plan, road, hour) < rules.people_per_hour(district, road))

  if walked > 0 {
    takes_each_road_once(district, plan, walker, walked - 1, road, hour)
  }
}
