// Finds the hour at which the water cuts each place off from every shelter.
import ./danger_rules { Chain }
import ./districts { District }
import ./rules
import ./scenario { Hour }

part proofs/cut_offs

// Returns an hour for each place, or none if it's still joined to a shelter when the forecast ends.
pub fn hours(district: District) -> List<Hour?> {
  claim result.size == district.places.size
  claim every place, found in result { found == danger_rules.cut_off_hour(district, place) }

  roads_at = roads_by_place(district)
  var cut_off_at = List<Hour?>.filled(district.places.size, none)
  for hour in 0..district.last_hour + 1 {
    for place, is_joined in joined_places(district, roads_at, hour) {
      if cut_off_at[place] is none and not is_joined { cut_off_at[place] = hour }
    }
  }

  cut_off_at
}

fn roads_by_place(district: District) -> List<List<Size>> {
  claim lists_roads(district, result, district.roads.size)

  var roads_at = List.filled(district.places.size, List<Size>())
  for id, road in district.roads {
    roads_at[Int(road.ends.0)].push(id)
    roads_at[Int(road.ends.1)].push(id)
  }

  roads_at
}

// Searches outward from the shelters, along the roads that are open at this hour.
fn joined_places(district: District, roads_at: [List<Size>], hour: Hour) -> List<Bool> {
  proved require lists_roads(district, roads_at, district.roads.size)
  claim result.size == district.places.size
  claim every at, found in result { found == danger_rules.is_joined(district, hour, at) }

  var is_joined = district.places.map(place => place.capacity > 0), pending = List<Size>()
  for place, is_shelter in is_joined {
    if is_shelter { pending.push(place) }
  }

  prove every at in 0..is_joined.size {
    if is_joined[at] { danger_rules.is_joined(district, hour, at) }
  } by {
    shelter_is_joined(district, hour, at)
  }

  while pending.pop() is some(place) {
    // Nothing is marked wrongly, and no marked place is forgotten.
    invariant is_sound(district, hour, is_joined, pending)
    invariant every at in 0..is_joined.size { is_handled(district, hour, is_joined, pending, at) }

    for done, id in roads_at[place] {
      invariant is_sound(district, hour, is_joined, pending) and is_joined[place]
      invariant every at in 0..is_joined.size {
        at == place or is_handled(district, hour, is_joined, pending, at)
      }

      invariant every earlier in roads_at[place][..done] {
        is_followed(district.roads[earlier], hour, is_joined, place)
      }

      road = district.roads[id]
      next = Int(if Int(road.ends.0) == place { road.ends.1 } else { road.ends.0 })
      is_closed = road.closes_at is some(closing) and closing <= hour
      if is_closed or road.people_per_hour == 0 or is_joined[next] { continue }

      proof neighbor_is_joined(district, hour, id, place, next)
      is_joined[next] = true
      pending.push(next)
    }
  }

  proof misses_no_place(district, hour, is_joined)
  is_joined
}
