// A plan is a list of groups. Whoever isn't in one stays at home, and needs a boat.
import ./districts { District, PlaceId, RoadId }
import ./rules
import ./scenario { People }

// The group steps onto `road` at `hour`, and walks along it to `to`.
pub data Leg { hour: Size, road: RoadId, to: PlaceId }

pub fn Leg.end_hour(self, district: District) -> Int { @hour + district.roads[@road].hours }

// Returns none if the road isn't listed as closing.
pub fn Leg.hours_in_hand(self, district: District) -> Int? {
  closing = try district.listed_closing(district.roads[@road])
  closing - @end_hour(district)
}

pub fn Leg.is_tight(self, district: District) -> Bool {
  claim result == rules.misses_margin(district, self)
  claim if district.margin_hours == 0 and rules.is_dry(district, self) { not result }

  @hours_in_hand(district) is some(hours) and hours < district.margin_hours
}

// People of one village who leave together and take the same route.
pub data Group { village: PlaceId, people: People, legs: List<Leg> }

// Where the group is once it has walked this many legs.
pub fn Group.place_after(self, leg_count: Size) -> PlaceId {
  require leg_count <= @legs.size

  if leg_count == 0 { @village } else { @legs[leg_count - 1].to }
}

pub fn Group.destination(self) -> PlaceId { @place_after(@legs.size) }

// The names of the roads that each village takes, by the village's name.
pub type Routes = Map<Text, List<Text>>

pub type Obstacle = not_sent | road_closed(RoadId) | shelter_full

// People who need a boat. The group's legs lead to the place where it has to fetch them.
pub data Stranded { group: Group, obstacle: Obstacle }

// What comes of following a plan. The sheltered groups have the hours at which they really walk.
pub data Outcome { sheltered: List<Group> = [], stranded: List<Stranded> = [] }

pub fn Outcome.sheltered_count(self) -> Int { @sheltered.sum(group => group.people) }
pub fn Outcome.stranded_count(self) -> Int { @stranded.sum(stranded => stranded.group.people) }

// How many of each place's own people are sheltered.
pub fn Outcome.sheltered_by_village(self, district: District) -> List<Int> {
  claim result.size == district.places.size
  claim every village, count in result { count == rules.sent_from(@sheltered, village) }

  var people = List.filled(district.places.size, 0)
  for group in @sheltered { people[Int(group.village)] += group.people }

  people
}
