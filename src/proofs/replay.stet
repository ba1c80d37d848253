// Shows that a valid plan happens as it's written. While nobody has been held up, those who are
// sheltered or on their way are just the plan's groups, each with some of its legs behind it. So
// they have used no more of a road or a shelter than the plan does, and there's room for the next
// step.
part of replay

// The party is a whole group of the plan, and has walked its first legs at the planned hours.
spec fn keeps_time(district: District, plan: [Group], party: Party) -> Bool {
  planned = plan.get(party.plan_index) else return false
  party.group.village == planned.village
    and party.group.people == planned.people
    and planned.people > 0
    and party.group.legs.is_prefix_of(planned.legs)
    and party.next_try == rules.ready_at(district, planned, party.group.legs.size)
}

spec fn Replay.is_on_time(self) -> Bool {
  every party in @parties.unordered() { keeps_time(@district, @plan, party) }
    and every each in @outcome.stranded { each.obstacle is :not_sent and each.group.legs.size == 0 }
}

spec fn stands_for(plan: [Group], party: Party, group: Group) -> Int {
  if party.group.people > 0 and plan.get(party.plan_index) == group { 1 } else { 0 }
}

// How many copies of a planned group are sheltered or on their way.
spec fn Replay.due(self, group: Group) -> Int {
  @outcome.sheltered.count_of(group)
    + @parties.unordered().sum(party => stands_for(@plan, party, group))
}

spec fn copies_sent(plan: [Group], group: Group) -> Int {
  if group.people > 0 { plan.count_of(group) } else { 0 }
}

// `moving` has the party that's out of the heap for its next step, if there is one.
spec fn Replay.is_on_schedule(self, moving: [Party]) -> Bool {
  rules.is_valid(@district, @plan)
    and @is_on_time()
    and every party in moving { keeps_time(@district, @plan, party) }
    and every group: Group {
      @due(group) + moving.sum(party => stands_for(@plan, party, group))
        == copies_sent(@plan, group)
    }
}

spec fn planned_for(plan: [Group], party: Party) -> Group {
  plan.get(party.plan_index) else party.group
}

proof fn counts_planned(district: District, plan: [Group], parties: [Party], group: Group) {
  require every party in parties { keeps_time(district, plan, party) }
  claim parties.map(party => planned_for(plan, party)).count_of(group)
    == parties.sum(party => stands_for(plan, party, group))

  if parties.size > 0 {
    counts_planned(district, plan, parties[..parties.size - 1], group)
  }
}

proof fn counts_sent(plan: [Group], group: Group) {
  claim plan.filter(each => each.people > 0).count_of(group) == copies_sent(plan, group)
}

// Whatever the groups use, the sheltered and the parties are to use no more of it than the plan
// does.
proof fn within_plan(replay: Replay, party: Party, used: fn(Group) -> Int) {
  spec plan = replay.plan
  spec parties = replay.parties.unordered()

  require replay.is_on_schedule([party]), every group in plan { used(group) >= 0 }

  claim replay.outcome.sheltered.sum(used)
      + parties.sum(each => used(planned_for(plan, each)))
      + used(planned_for(plan, party))
    <= plan.sum(used)

  pending = parties.map(each => planned_for(plan, each))
  due = replay.outcome.sheltered + pending + [planned_for(plan, party)]
  sent = plan.filter(each => each.people > 0)
  prove every group: Group { due.count_of(group) == sent.count_of(group) } by {
    counts_planned(replay.district, plan, parties, group)
    counts_sent(plan, group)
  }

  prove is_permutation(due, sent)
  permutation_sum(due, sent, used)
  prove sent.sum(used) <= plan.sum(used)
  prove pending.sum(used) == parties.sum(each => used(planned_for(plan, each)))
}

proof fn splits_traffic(legs: [Leg], first: Int, rest: Int, road: Int, hour: Int) {
  claim rules.group_traffic(legs, first, road, hour) + rules.group_traffic(legs, rest, road, hour)
    == rules.group_traffic(legs, first + rest, road, hour)
}

proof fn prefix_traffic(walked: [Leg], legs: [Leg], people: People, road: Int, hour: Int) {
  require walked.is_prefix_of(legs)
  claim rules.group_traffic(walked, people, road, hour)
    <= rules.group_traffic(legs, people, road, hour)
}

proof fn road_has_room(replay: Replay, party: Party, leg: Leg) {
  spec road = Int(leg.road)

  require replay.plan.get(party.plan_index)?.legs.get(party.group.legs.size) == leg
  require replay.spare_traffic(road, leg.hour) == traffic_of(party.group, road, leg.hour)

  claim if replay.is_on_schedule([party]) {
    party.next_try <= leg.hour
      and rules.is_dry(replay.district, leg)
      and (replay.traffic.get((road, leg.hour)) else 0) + party.group.people
        <= rules.people_per_hour(replay.district, road)
  }

  if replay.is_on_schedule([party]) {
    planned = planned_for(replay.plan, party)
    parties = replay.parties.unordered()
    within_plan(replay, party, group => traffic_of(group, road, leg.hour))
    prefix_traffic(party.group.legs + [leg], planned.legs, planned.people, road, leg.hour)

    sum_le(
      parties,
      each => traffic_of(each.group, road, leg.hour),
      each => traffic_of(planned_for(replay.plan, each), road, leg.hour),
    )
    prove rules.stranded_traffic(replay.outcome.stranded, road, leg.hour) == 0
    prove rules.traffic(replay.outcome.sheltered, road, leg.hour)
      == replay.outcome.sheltered.sum(group => traffic_of(group, road, leg.hour))
    prove rules.traffic(replay.plan, road, leg.hour)
      == replay.plan.sum(group => traffic_of(group, road, leg.hour))
  }
}

proof fn shelter_has_room(replay: Replay, party: Party) {
  spec shelter = rules.position(party.group, party.group.legs.size)

  require replay.plan.get(party.plan_index)?.legs.get(party.group.legs.size) is none

  claim if replay.is_on_schedule([party]) {
    replay.plan.get(party.plan_index) == party.group
      and rules.sent_to(replay.outcome.sheltered, shelter) + party.group.people
        <= rules.capacity(replay.district, shelter)
  }

  if replay.is_on_schedule([party]) {
    within_plan(replay, party, group => if rules.position(group, group.legs.size) == shelter {
      group.people
    } else {
      0
    })
  }
}

proof fn ends_as_written(replay: Replay) {
  require replay.is_on_schedule([]), replay.parties.size == 0
  claim rules.happens_as_written(replay.plan, replay.outcome)

  sent = replay.plan.filter(group => group.people > 0)

  permutation_sum(replay.outcome.sheltered, sent, group => group.people)
}
