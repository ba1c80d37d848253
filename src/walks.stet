// Finds where one more person could walk, without changing anyone's planned journey.
import ./districts { District }
import ./plans { Group }
import ./scenario { Hour }
import ./validation

pub data Arrival { hour: Hour, shelter: Size }

type ByPlace = List<Arrival?>

// For each place, the soonest that someone from there could reach a shelter, whether or not it's
// full. On a tie, it's the shelter whose name sorts first.
pub fn soonest(district: District, planned: [Group]) -> List<Arrival?> {
  traffic = validation.count_traffic(planned)
  var by_hour = List.filled(district.last_hour + 1, ByPlace())
  for hour in reverse 0..district.last_hour + 1 {
    by_hour[hour] = soonest_from(district, traffic, by_hour, hour)
  }

  by_hour[0]
}

// The same for someone who is at each place at this hour. `by_hour` has it for all later hours.
fn soonest_from(
  district: District,
  traffic: Map<(Int, Int), Int>,
  by_hour: [ByPlace],
  hour: Hour,
) -> ByPlace {
  var best: ByPlace = List.filled_by(district.places.size, place => {
    if district.places[place].capacity > 0 { return Arrival { hour, shelter: place } }
    if hour < district.last_hour { by_hour[hour + 1][place] } else { none }
  })

  for id, road in district.roads {
    end = hour + road.hours
    if end > district.open_until(road) { continue }
    if (traffic.get((id, hour)) else 0) >= road.people_per_hour { continue }

    (one, other) = (Int(road.ends.0), Int(road.ends.1))
    best[one] = sooner(district, best[one], by_hour[end][other])
    best[other] = sooner(district, best[other], by_hour[end][one])
  }

  best
}

fn sooner(district: District, one: Arrival?, other: Arrival?) -> Arrival? {
  a = one else return other
  b = other else return one
  if a.hour != b.hour {
    return if a.hour < b.hour { a } else { b }
  }

  if district.places[a.shelter].name <= district.places[b.shelter].name { a } else { b }
}
