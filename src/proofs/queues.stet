// Shows that a replay gets everyone as far as it can. People only wait at a road that's full, and
// are only turned away by a shelter that's full, and whatever is full stays full.
part of replay

spec fn is_full(district: District, traffic: Traffic, road: Int, hour: Int) -> Bool {
  (traffic.get((road, hour)) else 0) == rules.people_per_hour(district, road)
}

spec fn is_pressing_on(district: District, plan: [Group], traffic: Traffic, party: Party) -> Bool {
  opaque
  planned = plan.get(party.plan_index) else return false
  rules.keeps_to(
    district,
    planned,
    party.group,
    (road, hour) => is_full(district, traffic, road, hour),
  )
    and rules.has_to_queue(
      district,
      planned,
      party.group,
      party.group.legs.size,
      party.next_try,
      (road, hour) => is_full(district, traffic, road, hour),
    )
}

spec fn has_finished(district: District, plan: [Group], traffic: Traffic, group: Group) -> Bool {
  opaque
  any planned in plan {
    rules.finishes(district, planned, group, (road, hour) => is_full(district, traffic, road, hour))
  }
}

spec fn is_stuck(
  district: District,
  plan: [Group],
  traffic: Traffic,
  sheltered: [Group],
  stranded: Stranded,
) -> Bool {
  opaque
  rules.has_good_reason(
    district,
    plan,
    sheltered,
    stranded,
    (road, hour) => is_full(district, traffic, road, hour),
  )
}

spec fn Replay.not_sent(self, village: Int) -> Int {
  rules.not_sent_from(@outcome.stranded, village)
}

spec fn stays_full(district: District, was: Traffic, now: Traffic) -> Bool {
  every road: Int, hour: Int {
    if is_full(district, was, road, hour) { is_full(district, now, road, hour) }
  }
}

proof fn survives_more_traffic(replay: Replay, now: Traffic) {
  spec district = replay.district
  spec plan = replay.plan
  spec sheltered = replay.outcome.sheltered

  require stays_full(district, replay.traffic, now)

  claim every party in replay.parties.unordered() {
    is_pressing_on(district, plan, now, party)
  } by {
    prove is_pressing_on(district, plan, replay.traffic, party)
  }

  claim every group in sheltered { has_finished(district, plan, now, group) }

  claim every each in replay.outcome.stranded {
    is_stuck(district, plan, now, sheltered, each)
  } by {
    prove is_stuck(district, plan, replay.traffic, sheltered, each)
  }
}

// Once nobody is on the way, the recorded traffic is the outcome's own.
proof fn ends_as_far_as_it_can(replay: Replay) {
  spec district = replay.district
  spec plan = replay.plan
  spec outcome = replay.outcome

  require replay.parties.size == 0
  require every road: Int, hour: Int { replay.spare_traffic(road, hour) == 0 }
  require every id: Int {
    replay.not_sent(id) == rules.residents(district, id) - rules.sent_from(plan, id)
  }

  claim rules.gets_as_far_as_it_can(district, plan, outcome)

  prove every road: Int, hour: Int {
    if is_full(district, replay.traffic, road, hour) {
      rules.is_road_full(district, outcome, road, hour)
    }
  }

  prove every each in outcome.stranded {
    rules.has_good_reason(
      district,
      plan,
      outcome.sheltered,
      each,
      (road, hour) => rules.is_road_full(district, outcome, road, hour),
    )
  } by {
    prove is_stuck(district, plan, replay.traffic, outcome.sheltered, each)
  }
}
