// Plays a plan out in order of time. People keep to their routes, but they queue at a crowded road,
// and get no further than a closed road or a full shelter. So whatever a plan asks for, the part of
// it that succeeds is valid.
import ./districts { District, PlaceId, RoadId }
import ./plans { Group, Leg, Obstacle, Outcome, Stranded }
import ./rules { people_from }
import ./scenario { People }

part proofs/queues, proofs/replay

// Some or all of a planned group, on their way. `group` has the legs that they've walked so far.
type Party {
  plan_index: Size,
  group: Group,
  arrived_at: Size = 0,
  next_try: Size = 0,  // This is later than `arrived_at` if they've had to queue.
}

// First come, first served. A tie goes to the group that the plan lists first.
fn is_ahead(a: Party, b: Party) -> Bool {
  (a.arrived_at, a.plan_index) < (b.arrived_at, b.plan_index)
}

type Traffic = Map<(Int, Int), People>  // by road and hour

type Replay {
  district: read District,
  plan: [Group],
  parties: Heap<Party> = Heap(),
  traffic: Traffic = Map(),
  occupants: Map<Int, People> = Map(),
  outcome: Outcome = Outcome {},
}
  claim every party in @parties.unordered() { is_safe(@district, party) }
  claim every group in @outcome.sheltered { rules.has_safe_route(@district, group) }
  claim every each in @outcome.stranded { rules.has_safe_route(@district, each.group) }
  claim every place: Int {
    rules.sent_to(@outcome.sheltered, place) == (@occupants.get(place) else 0)
  }
  claim rules.fits_shelters(@district, @outcome.sheltered)
  claim every road: Int, hour: Int {
    (@traffic.get((road, hour)) else 0) <= rules.people_per_hour(@district, road)
  }
  claim every party in @parties.unordered() { is_pressing_on(@district, @plan, @traffic, party) }
  claim every group in @outcome.sheltered { has_finished(@district, @plan, @traffic, group) }
  claim every each in @outcome.stranded {
    is_stuck(@district, @plan, @traffic, @outcome.sheltered, each)
  }

spec fn is_safe(district: District, party: Party) -> Bool {
  rules.has_safe_route(district, party.group)
    and party.next_try >= rules.ready_at(district, party.group, party.group.legs.size)
}

// How many of a village's people are sheltered, stranded or on their way.
spec fn Replay.counted(self, village: Int) -> Int {
  rules.sent_from(@outcome.sheltered, village)
    + rules.stranded_from(@outcome.stranded, village)
    + @parties.unordered().sum(party => people_from(party.group, village))
}

// The recorded traffic, less that of the people who are sheltered, stranded or on their way.
spec fn Replay.spare_traffic(self, road: Int, hour: Int) -> Int {
  (@traffic.get((road, hour)) else 0)
    - rules.traffic(@outcome.sheltered, road, hour)
    - rules.stranded_traffic(@outcome.stranded, road, hour)
    - @parties.unordered().sum(party => traffic_of(party.group, road, hour))
}

spec fn traffic_of(group: Group, road: Int, hour: Int) -> Int {
  rules.group_traffic(group.legs, group.people, road, hour)
}

// The plan's routes have to join up, and it can't send more people than a village has.
pub fn run(district: District, plan: [Group]) -> Outcome {
  claim rules.is_valid(district, result.sheltered)
  claim rules.strands_safely(district, result)
  claim rules.counts_everyone_once(district, result)
  claim rules.gets_as_far_as_it_can(district, plan, result)
  claim if rules.is_valid(district, plan) { rules.happens_as_written(plan, result) }

  var replay = Replay(district, plan)
  while replay.parties.pop(is_ahead) is some(party) {
    invariant every village: Int {
      replay.counted(village) == rules.residents(district, village)
    }

    invariant every road: Int, hour: Int { replay.spare_traffic(road, hour) == 0 }

    invariant if rules.is_valid(district, plan) { replay.is_on_schedule([]) }

    match plan[party.plan_index].legs.get(party.group.legs.size) {
      some(leg) => replay.try_road(party, leg)
      none => replay.admit(party)
    }
  }

  proof ends_as_far_as_it_can(replay)
  prove if rules.is_valid(district, plan) { rules.happens_as_written(plan, replay.outcome) } by {
    ends_as_written(replay)
  }

  replay.outcome
}

fn Replay.new(district: District, plan: [Group]) -> Replay {
  claim identical(result.district, district) and identical(result.plan, plan)
  claim if rules.is_valid(district, plan) { result.is_on_schedule([]) }
  claim every village: Int {
    result.counted(village) == rules.residents(district, village)
  }

  claim every id: Int {
    result.not_sent(id) == rules.residents(district, id) - rules.sent_from(plan, id)
  }

  claim every road: Int, hour: Int { result.spare_traffic(road, hour) == 0 }

  var replay = Replay { district, plan }
  var at_home: List<People> = district.places.map(place => place.residents)
  for plan_index, group in plan {
    invariant every road: Int, hour: Int { replay.spare_traffic(road, hour) == 0 }
    invariant replay.is_on_time()
    invariant every each: Group { replay.due(each) == copies_sent(plan[..plan_index], each) }
    invariant replay.outcome.stranded.size == 0
    invariant every id: Int {
      replay.counted(id) == rules.sent_from(plan[..plan_index], id)
    }

    invariant every id: Int {
      (at_home.get(id) else 0)
        == rules.residents(district, id) - rules.sent_from(plan[..plan_index], id)
    }

    at_home[Int(group.village)] -= group.people
    replay.enqueue(Party { plan_index, group: Group { ..group, legs: [] } })
  }

  for at, people in at_home {
    invariant every id: Int {
      replay.counted(id) + (if id < at { 0 } else { at_home.get(id) else 0 })
        == rules.residents(district, id)
    }

    invariant every road: Int, hour: Int { replay.spare_traffic(road, hour) == 0 }
    invariant replay.is_on_time()
    invariant every each: Group { replay.due(each) == copies_sent(plan, each) }
    invariant every id: Int {
      replay.not_sent(id) == if id < at { at_home.get(id) else 0 } else { 0 }
    }

    replay.strand(Group { village: PlaceId.at(district.places, at), people, legs: [] }, :not_sent)
  }

  replay
}

// Sends as many of the party along the road as it has room for. The rest try again in an hour.
fn Replay.try_road(edit self, party: Party, planned: Leg) {
  proved require is_safe(@district, party)
  proved require is_pressing_on(@district, @plan, @traffic, party)
  proved require @plan.get(party.plan_index)?.legs.get(party.group.legs.size) == planned
  proved require every id: Int, at: Int {
    @spare_traffic(id, at) == traffic_of(party.group, id, at)
  }

  require @district.roads[planned.road].other_end(party.group.destination()) == planned.to
  claim every id: Int {
    @counted(id) == (old self).counted(id) + people_from(party.group, id)
  }

  claim every id: Int, at: Int {
    @spare_traffic(id, at) == (old self).spare_traffic(id, at) - traffic_of(party.group, id, at)
  }

  claim every id: Int { @not_sent(id) == (old self).not_sent(id) }
  claim if (old self).is_on_schedule([party]) { @is_on_schedule([]) }

  proof road_has_room(self, party, planned)
  road = @district.roads[planned.road]
  hour = max(party.next_try, planned.hour)
  arrival = hour + road.hours
  if arrival > @district.open_until(road) {
    return @strand(party.group, :road_closed(planned.road))
  }

  people = @take_room(planned.road, hour, party.group.people)
  walking = Group { ..party.group, people, legs: party.group.legs + [Leg { ..planned, hour }] }
  waiting = Group { ..party.group, people: party.group.people - people }
  prove every id: Int, at: Int {
    traffic_of(walking, id, at) + traffic_of(waiting, id, at)
      == traffic_of(party.group, id, at)
        + if (id, at) == (Int(planned.road), hour) { people } else { 0 }
  } by {
    splits_traffic(party.group.legs, people, waiting.people, id, at)
  }

  @enqueue(Party { ..party, group: walking, arrived_at: arrival, next_try: arrival })
  @enqueue(Party { ..party, group: waiting, next_try: hour + 1 })
}

// Returns how many of these people can still step onto the road in this hour, and counts them.
fn Replay.take_room(edit self, road: RoadId, hour: Size, wanted: People) -> People {
  claim identical(self, Replay { ..old self, traffic: @traffic })
  claim result == wanted or (result < wanted and is_full(@district, @traffic, Int(road), hour))
  claim stays_full(@district, old @traffic, @traffic)
  claim every id: Int, at: Int {
    (@traffic.get((id, at)) else 0)
      == ((old @traffic).get((id, at)) else 0)
        + if (id, at) == (Int(road), hour) { result } else { 0 }
  }

  edit traffic = @traffic.get_or_insert((Int(road), hour), 0)
  people = min(wanted, @district.roads[road].people_per_hour - traffic)
  traffic += people
  proof survives_more_traffic(old self, @traffic)
  people
}

// Lets in as many of the party as its shelter has room for.
fn Replay.admit(edit self, party: Party) {
  proved require is_safe(@district, party)
  proved require is_pressing_on(@district, @plan, @traffic, party)
  proved require @plan.get(party.plan_index)?.legs.get(party.group.legs.size) is none
  claim every id: Int {
    @counted(id) == (old self).counted(id) + people_from(party.group, id)
  }

  claim every id: Int, at: Int {
    @spare_traffic(id, at) == (old self).spare_traffic(id, at) - traffic_of(party.group, id, at)
  }

  claim every id: Int { @not_sent(id) == (old self).not_sent(id) }
  claim if (old self).is_on_schedule([party]) { @is_on_schedule([]) }

  proof shelter_has_room(self, party)
  group = party.group
  shelter = Int(group.destination())
  occupants = @occupants.get(shelter) else 0
  people = min(group.people, @district.places[shelter].capacity - occupants)

  // Those who get in and those who don't have used the same roads.
  prove every id: Int, at: Int {
    rules.group_traffic(group.legs, people, id, at)
        + rules.group_traffic(group.legs, group.people - people, id, at)
      == traffic_of(group, id, at)
  } by {
    splits_traffic(group.legs, people, group.people - people, id, at)
  }

  if people > 0 {
    @occupants[shelter] = occupants + people
    @outcome.sheltered.push(Group { ..group, people })
  }

  @strand(Group { ..group, people: group.people - people }, :shelter_full)
}

fn Replay.enqueue(edit self, take party: Party) {
  proved require is_safe(@district, party)
  proved require party.group.people == 0 or is_pressing_on(@district, @plan, @traffic, party)
  claim every id: Int {
    @counted(id) == (old self).counted(id) + people_from(party.group, id)
  }

  claim every id: Int, at: Int {
    @spare_traffic(id, at) == (old self).spare_traffic(id, at) - traffic_of(party.group, id, at)
  }

  claim every group: Group {
    @due(group) == (old self).due(group) + stands_for(@plan, party, group)
  }

  claim if (old self).is_on_time()
      and (party.group.people == 0 or keeps_time(@district, @plan, party)) {
    @is_on_time()
  }

  if party.group.people > 0 { @parties.push(party, is_ahead) }
}

fn Replay.strand(edit self, group: Group, obstacle: Obstacle) {
  proved require rules.has_safe_route(@district, group)
  proved require group.people == 0
    or is_stuck(@district, @plan, @traffic, @outcome.sheltered, Stranded { group, obstacle })

  if group.people > 0 { @outcome.stranded.push(Stranded { group, obstacle }) }
}
