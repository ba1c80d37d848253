// A limit on how many people any valid plan can shelter, which shows that the new plan is the best.
//
// A bottleneck chooses an hour for each place, and says that whoever is there from that hour on is
// inside. Each sheltered person starts outside, or ends inside, or walks from inside to outside. So
// the villages, shelters and roads where that can happen put a limit on every plan, whichever hours
// are chosen. In the theory of flows, this is a cut.
import ./districts { District }
import ./plans { Group }
import ./rules

part proofs/bottlenecks

pub data Bottleneck { inside_from: List<Size> }

pub fn Bottleneck.limit(self, district: District) -> Int {
  require @inside_from.size == district.places.size
  claim rules.no_plan_shelters_more(district, result)
  claim result == @total_limit(district)

  var total = 0
  for id, place in district.places {
    // The lemmas speak of the limit as a sum over places and a sum over roads.
    invariant total == range_list(0, id).sum(each => @place_limit(district, each))

    if @inside_from[id] > 0 { total += place.residents }
    if @inside_from[id] <= district.last_hour { total += place.capacity }
  }

  spec places_total = total
  for id in 0..district.roads.size {
    invariant total == places_total + range_list(0, id).sum(each => @road_limit(district, each))

    total += @outward_capacity(district, id)
  }

  prove every plan: List<Group> {
    if rules.is_valid(district, plan) { rules.headcount(plan) <= total }
  } by {
    limits_every_plan(district, self, plan)
  }

  total
}

// The same limit for just some of the people. `chosen` says how many they are in each place.
pub fn Bottleneck.limit_among(self, district: District, chosen: [Int]) -> Int {
  require chosen.size == district.places.size
  claim every plan: List<Group> {
    if rules.is_valid(district, plan) { rules.headcount_among(district, plan, chosen) <= result }
  } by {
    limits_the_chosen(district, self, plan, chosen)
  }

  var total = @limit(district)
  for id, place in district.places {
    if @inside_from[id] > 0 { total -= place.residents - chosen[id] }
  }

  total
}

// How many people can set out along this road from inside, and arrive outside.
fn Bottleneck.outward_capacity(self, district: District, id: Size) -> Int {
  claim result == @road_limit(district, id)

  road = district.roads[id]
  (one, other) = (@inside_from[Int(road.ends.0)], @inside_from[Int(road.ends.1)])
  earliest = min(one, other)
  too_late = min(max(one, other), district.open_until(road) + 1) - road.hours
  proof sum_of_a_range(
    district.last_hour,
    hour => @hour_limit(district, id, hour),
    earliest,
    too_late,
    road.people_per_hour,
  )

  max(too_late - earliest, 0) * road.people_per_hour
}
