// A plan is a list of groups. Whoever isn't in one stays at home, and needs a boat.
import ./districts { PlaceId, RoadId }
import ./scenario { People }

// The group steps onto `road` at `hour`, and walks along it to `to`.
pub data Leg { hour: Size, road: RoadId, to: PlaceId }

// People of one village who leave together and take the same route.
pub data Group { village: PlaceId, people: People, legs: List<Leg> }

// Where the group is once it has walked this many legs.
pub fn Group.place_after(self, leg_count: Size) -> PlaceId {
  require leg_count <= @legs.size

  if leg_count == 0 { @village } else { @legs[leg_count - 1].to }
}

pub fn Group.destination(self) -> PlaceId { @place_after(@legs.size) }
