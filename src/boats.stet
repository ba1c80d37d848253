// Says whom the new plan leaves to the boats, and why.
import ./cut_offs
import ./danger_rules
import ./districts { District }
import ./plans { Group, Outcome }
import ./rules
import ./scenario { Hour, People }
import ./walks

part proofs/boats

pub type Reason = no_route | shelter_full(shelter: Size) | roads_full

// The people who are left in one village. `vulnerable` counts those among them.
pub data Request {
  village: Size,
  people: People,
  vulnerable: People,
  cut_off_at: Hour?,
  reason: Reason,
}

// No plan may shelter more than this outcome does. That's why a shelter within reach is full.
pub fn requests(district: District, outcome: Outcome) -> List<Request> {
  proved require rules.keeps_every_rule(district, outcome)
  proved require rules.no_plan_shelters_more(district, rules.headcount(outcome.sheltered))
  require outcome.sheltered.size < 1 << 48  // A list has room for the proof's one more group.
  claim every request in result { danger_rules.is_true_request(district, outcome, request) }
  claim every id in 0..district.places.size {
    result.count(request => request.village == id)
      == if rules.stranded_from(outcome.stranded, id) > 0 { 1 } else { 0 }
  }

  cut_off_hours = cut_offs.hours(district)
  on_empty_roads = walks.soonest(district, [])
  beside_plan = walks.soonest(district, outcome.sheltered)

  var found = List<Request>()
  for village, sheltered in outcome.sheltered_by_village(district) {
    invariant every id in 0..district.places.size {
      found.count(request => request.village == id)
        == if id < village and rules.stranded_from(outcome.stranded, id) > 0 { 1 } else { 0 }
    }

    place = district.places[village]
    if sheltered == place.residents { continue }

    proof reachable_shelters_are_full(district, outcome.sheltered, village)
    found.push(Request {
      village,
      people: place.residents - sheltered,
      vulnerable: max(place.vulnerable - sheltered, 0),
      cut_off_at: cut_off_hours[village],
      reason: reason(on_empty_roads[village], beside_plan[village]),
    })
  }

  found
}

fn reason(on_empty_roads: walks.Arrival?, beside_plan: walks.Arrival?) -> Reason {
  if on_empty_roads is none { return :no_route }
  if beside_plan is some(arrival) { :shelter_full(arrival.shelter) } else { :roads_full }
}
