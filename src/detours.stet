// The cheapest flow may send people out to a village and back, as waiting there costs less. This
// has them stay where they were instead.
import ./districts { PlaceId }
import ./plans { Group, Leg }
import ./rules
import ./scenario { People }

// Groups whose journeys are then the same become one.
pub fn without_detours(plan: [Group]) -> List<Group> {
  claim every group in result { rules.never_comes_back(group) }

  var journeys = Map<(PlaceId, List<Leg>), People>()
  for group in plan {
    journeys.get_or_insert((group.village, direct_legs(group)), 0) += group.people
  }

  journeys.map(((village, legs), people) => Group { village, people, legs })
}

fn direct_legs(group: Group) -> List<Leg> {
  claim rules.never_comes_back(Group { ..group, legs: result })

  var legs = List<Leg>()
  for leg in group.legs {
    if leg.to == group.village {
      legs.clear()
    } else if legs.find_where(earlier => earlier.to == leg.to) is some(first_visit) {
      legs.truncate(first_visit + 1)
    } else {
      legs.push(leg)
    }
  }

  legs
}
