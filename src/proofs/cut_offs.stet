// Shows that the search marks just the places that a chain of open roads joins to a shelter.
part of cut_offs

spec fn lists_roads(district: District, roads_at: [List<Size>], road_count: Int) -> Bool {
  roads_at.size == district.places.size and every place, ids in roads_at {
    every id: Size {
      ids.has(id) == (id < road_count and touches(district, id, place))
    }
  }
}

spec fn touches(district: District, id: Int, place: Int) -> Bool {
  road = district.roads.get(id) else return false
  Int(road.ends.0) == place or Int(road.ends.1) == place
}

// If this road is open and leads from this place, its other end is marked.
spec fn is_followed(road: districts.Road, hour: Int, is_marked: [Bool], place: Int) -> Bool {
  every next: Int {
    if danger_rules.links(road, hour, place, next) { is_marked.get(next) == true }
  }
}

// The shelters and the pending places are marked, and all marked places are joined.
spec fn is_sound(district: District, hour: Int, is_marked: [Bool], pending: [Size]) -> Bool {
  is_marked.size == district.places.size
    and every at in pending { is_marked.get(at) == true }
    and every at, place in district.places {
      if is_marked[at] { danger_rules.is_joined(district, hour, at) } else { place.capacity == 0 }
    }
}

// A marked place is pending until all its roads have been followed.
spec fn is_handled(
  district: District,
  hour: Int,
  is_marked: [Bool],
  pending: [Size],
  place: Size,
) -> Bool {
  is_marked.get(place) != true
    or pending.has(place)
    or every road in district.roads { is_followed(road, hour, is_marked, place) }
}

proof fn shelter_is_joined(district: District, hour: Int, place: Int) {
  require rules.capacity(district, place) > 0
  claim danger_rules.is_joined(district, hour, place)

  prove danger_rules.joins(district, hour, Chain { places: [place] }, place)
}

proof fn neighbor_is_joined(district: District, hour: Int, id: Size, place: Int, next: Int) {
  require id < district.roads.size, danger_rules.links(district.roads[id], hour, place, next)
  require danger_rules.is_joined(district, hour, place)
  claim danger_rules.is_joined(district, hour, next)

  prove every chain: Chain {
    if danger_rules.joins(district, hour, chain, place) {
      danger_rules.is_joined(district, hour, next)
    }
  } by {
    prove danger_rules.joins(district, hour, Chain { places: chain.places + [next] }, next)
  }
}

proof fn misses_no_place(district: District, hour: Int, is_marked: [Bool]) {
  require is_marked.size == district.places.size
  require every at, place in district.places {
    if place.capacity > 0 { is_marked[at] }
  }

  require every at in 0..is_marked.size {
    if is_marked[at] {
      every road in district.roads { is_followed(road, hour, is_marked, at) }
    }
  }

  claim every at in 0..is_marked.size {
    if danger_rules.is_joined(district, hour, at) { is_marked[at] }
  }

  prove every chain: Chain, end: Int {
    if danger_rules.joins(district, hour, chain, end) { is_marked.get(end) == true }
  } by {
    prove every at in 0..chain.places.size { is_marked.get(chain.places[at]) == true }
  }
}
