// A slow model of the best plan: it shelters the most of each rank in turn, then keeps the most
// hours in hand, then costs the least, and makes no detours. Its rules come from README.md and
// NOTES.md, and it shares no code with the planner or the flow library.
import ./districts { District, Place, Road }
import ./plans { Group }

const walking_cost = 4

fn waiting_cost(place: Place) -> Int {
  if place.is_village { 2 } else { 3 }
}

fn has_chain(district: District, hour: Int, visited: [Int]) -> Bool {
  here = visited[visited.size - 1]
  if district.places[here].capacity > 0 { return true }

  for road in district.roads {
    if road.people_per_hour == 0 or hour >= (road.closes_at else Int.max_value()) { continue }

    (a, b) = (Int(road.ends.0), Int(road.ends.1))
    for (from, to) in [(a, b), (b, a)] {
      if from == here and not visited.has(to) and has_chain(district, hour, visited + [to]) {
        return true
      }
    }
  }

  false
}

fn rank(district: District, village: Int, is_vulnerable: Bool) -> Int {
  hour_count = district.last_hour + 1
  for hour in 0..hour_count {
    if not has_chain(district, hour, [village]) {
      return if is_vulnerable { hour } else { hour_count + hour }
    }
  }

  2 * hour_count + if is_vulnerable { 0 } else { 1 }
}

// The model's districts have under 200 spots, so no change of route takes 200 steps. Then a tight
// step costs more than all its waiting and walking, one with an hour less in hand more than all its
// safer steps, and a rank more than all of those.
pub const widest_margin = 10
const rank_cost: i128 = tight_cost(-1)

fn tight_cost(hours_in_hand: Int) -> i128 {
  var cost: i128 = 100_000
  for _ in hours_in_hand + 1..widest_margin { cost *= 200 }
  cost
}

fn hours_in_hand(district: District, road: Road, start_hour: Int) -> Int? {
  closing = try road.closes_at
  if closing <= district.last_hour { closing - (start_hour + road.hours) } else { none }
}

fn is_tight(district: District, road: Road, start_hour: Int) -> Bool {
  hours_in_hand(district, road, start_hour) is some(hours) and hours < district.margin_hours
}

fn step_cost(district: District, road: Road, start_hour: Int) -> i128 {
  require district.margin_hours <= widest_margin

  walking: i128 = road.hours * walking_cost
  hours = hours_in_hand(district, road, start_hour) else return walking
  if hours < district.margin_hours { walking + tight_cost(hours) } else { walking }
}

// How many steps have no hours in hand, how many have 1, and so on. Each person's count.
pub fn steps_by_hours_in_hand(district: District, groups: [Group]) -> List<Int> {
  var steps = List.filled(district.last_hour + 1, 0)
  for group in groups {
    for leg in group.legs {
      hours = hours_in_hand(district, district.roads[leg.road], leg.hour) else continue
      steps[hours] += group.people
    }
  }

  steps
}

pub data Score { sheltered_by_rank: Map<Int, Int> = Map(), cost: i128 = 0 }

pub fn score(district: District, groups: [Group]) -> Score {
  var total = Score {}
  for at, village in district.places {
    sheltered = groups.filter(group => Int(group.village) == at).sum(group => group.people)
    for person in 0..sheltered {
      total.sheltered_by_rank.increment(rank(district, at, person < village.vulnerable))
    }
  }

  for group in groups {
    var place = group.village, hour = 0
    for leg in group.legs {
      road = district.roads[leg.road]
      waited = leg.hour - hour
      total.cost += group.people
        * (waited * waiting_cost(district.places[place]) + step_cost(district, road, leg.hour))
      (place, hour) = (leg.to, leg.hour + road.hours)
    }
  }

  total
}

// From each place, the group takes only the step by which it leaves there for the last time.
pub fn staying_put(group: Group) -> Group {
  places = [group.village] + group.legs.map(leg => leg.to)
  var direct = Group { ..group, legs: [] }
  while direct.destination() != group.destination() {
    last_visit =
      places.find_last_where(place => place == direct.destination()) else panic("it's there")
    direct.legs.push(group.legs[last_visit])
  }

  direct
}

// Steps come in pairs. The second undoes the first, and has room for as many as have taken that.
data Step { from: Int, to: Int, room: Int, cost: i128 }

fn pair(from: Int, to: Int, room: Int, cost: i128) -> List<Step> {
  [Step { from, to, room, cost }, Step { from: to, to: from, room: 0, cost: -cost }]
}

const start = 0
const safe = 1

// The hour after the last stands for being inside the place's shelter.
fn spot(district: District, place: Int, hour: Int) -> Int {
  2 + hour * district.places.size + place
}

fn all_steps(district: District, may_be_tight: Bool) -> List<Step> {
  everyone = district.places.sum(place => place.residents)
  inside = district.last_hour + 1
  var steps = List<Step>()
  for at, place in district.places {
    (home, others) = (spot(district, at, 0), place.residents - place.vulnerable)
    steps += pair(start, home, place.vulnerable, rank(district, at, true) * rank_cost)
    steps += pair(start, home, others, rank(district, at, false) * rank_cost)
    steps += pair(spot(district, at, inside), safe, place.capacity, 0)
  }

  for hour in 0..=district.last_hour {
    for at, place in district.places {
      here = spot(district, at, hour)
      if hour > 0 {
        steps += pair(spot(district, at, hour - 1), here, everyone, waiting_cost(place))
      }

      steps += pair(here, spot(district, at, inside), everyone, 0)
    }

    for road in district.roads {
      end = hour + road.hours
      if end > district.last_hour or end > (road.closes_at else end) { continue }
      if is_tight(district, road, hour) and not may_be_tight { continue }

      (a, b) = (Int(road.ends.0), Int(road.ends.1))
      cost = step_cost(district, road, hour)
      steps += pair(spot(district, a, hour), spot(district, b, end), road.people_per_hour, cost)
      steps += pair(spot(district, b, hour), spot(district, a, end), road.people_per_hour, cost)
    }
  }

  steps
}

// Returns the positions of the steps that shelter one more person most cheaply, by Bellman-Ford.
fn cheapest_way(steps: [Step], spot_count: Size) -> List<Int>? {
  var costs = List<i128?>.filled(spot_count, none), reached_by = List.filled(spot_count, 0)
  costs[start] = 0
  var has_improved = true
  while has_improved {
    has_improved = false
    for at, step in steps {
      cost = (costs[step.from] else continue) + step.cost
      if step.room > 0 and cost < (costs[step.to] else i128.max_value()) {
        (costs[step.to], reached_by[step.to], has_improved) = (cost, at, true)
      }
    }
  }

  if costs[safe] is none { return none }

  var way = List<Int>(), here = safe
  while here != start {
    way.push(reached_by[here])
    here = steps[reached_by[here]].from
  }

  way
}

// Shelters one person at a time, who may displace earlier ones. Each direction of a road gets its
// whole capacity, which can only lower the cost. So a valid plan that has this score is the best.
pub fn best_score(district: District, may_be_tight: Bool = true) -> Score {
  var steps = all_steps(district, may_be_tight), total = Score {}
  while cheapest_way(steps, spot(district, 0, district.last_hour + 2)) is some(way) {
    for at in way {
      if steps[at].from == start {
        total.sheltered_by_rank.increment(Int(steps[at].cost / rank_cost))
      } else {
        total.cost += steps[at].cost
      }

      steps[at].room -= 1
      steps[at ^ 1].room += 1
    }
  }

  total
}
