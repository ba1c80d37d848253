// Decides who goes first when not everyone can be sheltered.
import ./cut_offs
import ./districts { District }

// A class from 1 to 4, and then a cut-off hour. The lesser rank goes first.
pub type Rank = (Int, Int)

pub data PlaceRanks { vulnerable: Rank, others: Rank }

pub fn by_place(district: District) -> List<PlaceRanks> {
  cut_offs.hours(district).map(cut_off_at => match cut_off_at {
    some(hour) => PlaceRanks { vulnerable: (1, hour), others: (2, hour) }
    none => PlaceRanks { vulnerable: (3, 0), others: (4, 0) }
  })
}

// Each of these places' ranks once, earliest first.
pub fn in_order(places: [PlaceRanks]) -> List<Rank> {
  var found = Set<Rank>()
  for place in places {
    found.add(place.vulnerable)
    found.add(place.others)
  }

  found.keys().sorted()
}
