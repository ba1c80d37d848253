// Finds the hour at which the water cuts each place off from every shelter.
import ./districts { District }
import ./scenario { Hour }

// Returns an hour for each place, or none if it's still joined to a shelter when the forecast ends.
pub fn hours(district: District) -> List<Hour?> {
  roads_at = roads_by_place(district)
  var cut_off_at = List<Hour?>.filled(district.places.size, none)
  for hour in 0..district.last_hour + 1 {
    for place, is_joined in joined_places(district, roads_at, hour) {
      if cut_off_at[place] is none and not is_joined { cut_off_at[place] = hour }
    }
  }

  cut_off_at
}

fn roads_by_place(district: District) -> List<List<Size>> {
  var roads_at = List.filled(district.places.size, List<Size>())
  for id, road in district.roads {
    roads_at[Int(road.ends.0)].push(id)
    roads_at[Int(road.ends.1)].push(id)
  }

  roads_at
}

// Searches outward from the shelters, along the roads that are open at this hour.
fn joined_places(district: District, roads_at: [List<Size>], hour: Hour) -> List<Bool> {
  var is_joined = district.places.map(place => place.capacity > 0), pending = List<Size>()
  for place, is_shelter in is_joined {
    if is_shelter { pending.push(place) }
  }

  while pending.pop() is some(place) {
    for id in roads_at[place] {
      road = district.roads[id]
      next = Int(if Int(road.ends.0) == place { road.ends.1 } else { road.ends.0 })
      is_closed = road.closes_at is some(closing) and closing <= hour
      if is_closed or road.people_per_hour == 0 or is_joined[next] { continue }

      is_joined[next] = true
      pending.push(next)
    }
  }

  is_joined
}
