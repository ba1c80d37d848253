// Finds where one more person could walk, without changing anyone's planned journey.
import ./danger_rules
import ./districts { District }
import ./plans { Group }
import ./rules
import ./scenario { Hour }
import ./validation

part proofs/walks

pub data Arrival { hour: Hour, shelter: Size }

type ByPlace = List<Arrival?>

// For each place, the soonest that someone from there could reach a shelter, whether or not it's
// full. On a tie, it's the shelter whose name sorts first.
pub fn soonest(district: District, planned: [Group]) -> List<Arrival?> {
  // A walk names its places and roads by ids, which have 32 bits.
  require district.places.size <= 1 << 32, district.roads.size <= 1 << 32
  claim result.size == district.places.size
  claim every place, found in result {
    (found is not none) == danger_rules.has_way_out(district, planned, place)
      and if found is some(first) {
        danger_rules.is_first_shelter(district, planned, place, first.shelter)
      }
  } by {
    is_soonest_walk(district, planned, place, found)
  }

  traffic = validation.count_traffic(planned)
  var by_hour = List.filled(district.last_hour + 1, ByPlace())
  for hour in reverse 0..district.last_hour + 1 {
    // The hours that are done have their final answers.
    invariant every later in hour..by_hour.size {
      are_soonest(district, planned, later, by_hour[later])
    }

    by_hour[hour] = soonest_from(district, planned, traffic, by_hour, hour)
  }

  by_hour[0]
}

// The same for someone who is at each place at this hour. `by_hour` has it for all later hours.
fn soonest_from(
  district: District,
  planned: [Group],
  traffic: Map<(Int, Int), Int>,
  by_hour: [ByPlace],
  hour: Hour,
) -> ByPlace {
  proved require every id: Int, at: Int {
    (traffic.get((id, at)) else 0) == rules.traffic(planned, id, at)
  }

  proved require hour < by_hour.size == district.last_hour + 1
  proved require every later in hour + 1..by_hour.size {
    are_soonest(district, planned, later, by_hour[later])
  }

  claim are_soonest(district, planned, hour, result)

  var best: ByPlace = List.filled_by(district.places.size, place => {
    here: Arrival? = if district.places[place].capacity > 0 {
      Arrival { hour, shelter: place }
    } else {
      none
    }

    if hour < district.last_hour { sooner(district, here, by_hour[hour + 1][place]) } else { here }
  })

  for id, road in district.roads {
    invariant every place, found in best {
      is_soonest_so_far(district, planned, by_hour, id, place, hour, found)
    }

    end = hour + road.hours
    if end > district.open_until(road) { continue }
    if (traffic.get((id, hour)) else 0) >= road.people_per_hour { continue }

    (one, other) = (Int(road.ends.0), Int(road.ends.1))
    best[one] = sooner(district, best[one], by_hour[end][other])
    best[other] = sooner(district, best[other], by_hour[end][one])
  }

  prove every place, found in best { is_soonest(district, planned, place, hour, found) } by {
    no_step_is_left(district, planned, by_hour, place, hour, found)
  }

  best
}

fn sooner(district: District, one: Arrival?, other: Arrival?) -> Arrival? {
  a = one else return other
  b = other else return one
  if a.hour != b.hour {
    return if a.hour < b.hour { a } else { b }
  }

  if district.places[a.shelter].name <= district.places[b.shelter].name { a } else { b }
}
