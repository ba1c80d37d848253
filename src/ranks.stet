// Decides who goes first when not everyone can be sheltered.
import ./cut_offs
import ./danger_rules
import ./districts { District }

// A class from 1 to 4, and then a cut-off hour. The lesser rank goes first.
pub type Rank = (Int, Int)

pub data PlaceRanks { vulnerable: Rank, others: Rank }

pub fn by_place(district: District) -> List<PlaceRanks> {
  claim result.size == district.places.size
  claim every at, place in result {
    place.vulnerable == danger_rules.rank_of(district, at, true)
      and place.others == danger_rules.rank_of(district, at, false)
  }

  cut_offs.hours(district).map(cut_off_at => match cut_off_at {
    some(hour) => PlaceRanks { vulnerable: (1, hour), others: (2, hour) }
    none => PlaceRanks { vulnerable: (3, 0), others: (4, 0) }
  })
}

// Each of these places' ranks once, earliest first.
pub fn in_order(places: [PlaceRanks]) -> List<Rank> {
  claim every place in places { result.has(place.vulnerable) and result.has(place.others) }

  var found = Set<Rank>()
  for place in places {
    found.add(place.vulnerable)
    found.add(place.others)
  }

  found.keys().sorted()
}

// How many of each place's people have this rank or an earlier one.
pub fn people_up_to(district: District, places: [PlaceRanks], rank: Rank) -> List<Int> {
  List.filled_by(places.size, at => {
    if places[at].others <= rank { return district.places[at].residents }
    if places[at].vulnerable <= rank { district.places[at].vulnerable } else { 0 }
  })
}
