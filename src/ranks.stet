// Decides who goes first when not everyone can be sheltered.
import ./cut_offs
import ./danger_rules
import ./districts { District }
import ./scenario { Hour }

// The classes, in the order that they go. The last two are of villages that aren't cut off.
const cut_off_vulnerable = 1
const cut_off_others = 2
const joined_vulnerable = 3
const joined_others = 4

// The lesser rank goes first: by class, and then by the hour when the village is cut off. That hour
// is 0 for every village that isn't.
pub data Rank { class: Int, cut_off_hour: Hour = 0 }

Rank is Ordered

// danger_rules writes a rank as a pair, so that it shares neither these classes nor their order.
pub spec fn Rank.as_pair(self) -> (Int, Int) { (@class, @cut_off_hour) }

pub data PlaceRanks { vulnerable: Rank, others: Rank }

pub fn by_place(district: District) -> List<PlaceRanks> {
  claim result.size == district.places.size
  claim every at, place in result {
    place.vulnerable.as_pair() == danger_rules.rank_of(district, at, true)
      and place.others.as_pair() == danger_rules.rank_of(district, at, false)
  }

  cut_offs.hours(district).map(cut_off_at => match cut_off_at {
    some(hour) => PlaceRanks {
      vulnerable: Rank { class: cut_off_vulnerable, cut_off_hour: hour },
      others: Rank { class: cut_off_others, cut_off_hour: hour },
    }
    none => PlaceRanks {
      vulnerable: Rank { class: joined_vulnerable },
      others: Rank { class: joined_others },
    }
  })
}

// Each of these places' ranks once, earliest first.
pub fn in_order(places: [PlaceRanks]) -> List<Rank> {
  claim every place in places { result.has(place.vulnerable) and result.has(place.others) }

  var found = Set<Rank>()
  for place in places {
    found.add(place.vulnerable)
    found.add(place.others)
  }

  found.keys().sorted()
}

// How many of each place's people have this rank or an earlier one.
pub fn people_up_to(district: District, places: [PlaceRanks], rank: Rank) -> List<Int> {
  List.filled_by(places.size, at => {
    if places[at].others <= rank { return district.places[at].residents }
    if places[at].vulnerable <= rank { district.places[at].vulnerable } else { 0 }
  })
}
