// Makes the new plan from a flow. A flow only counts people, so this decides who they are.
// Then it checks that no valid plan shelters more, in all or up to any rank.
import ./bottlenecks { Bottleneck }
import ./danger_rules
import ./detours
import ./districts { District, PlaceId }
import ./flows { Flow }
import ./plans { Group, Outcome }
import ./ranks { Rank }
import ./replay
import ./rules
import ./scenario { People }

// Makes the new plan, and returns its replay.
pub fn best_outcome(district: District) -> Outcome {
  claim fails == ((district.places.size + district.roads.size) * (district.last_hour + 2) > 1 << 29)
  claim if succeeds { rules.keeps_every_rule(district, result) }
  claim if succeeds {
    rules.no_plan_shelters_more(district, rules.headcount(result.sheltered))
  }

  claim if succeeds { danger_rules.puts_danger_first(district, result.sheltered) }
  claim if succeeds {
    every group in result.sheltered { rules.never_comes_back(group) }
  }

  flow = flows.solve(district)
  outcome = replay.run(district, detours.without_detours(split_into_groups(district, flow)))

  // Nothing is proved about the solver, so its bottlenecks have to show that no plan could do
  // better. The last rank takes in everyone, so the second check covers the first. But the claim
  // about the whole headcount is proved from the first, and so doesn't depend on the ranks.
  if outcome.sheltered_count() != flow.bottleneck_for_everyone().limit(district) {
    panic("the new plan isn't the best")
  }

  if not serves_each_rank(district, outcome, flow.bottlenecks) { panic("a rank has lost a place") }

  outcome
}

// Whether each rank, together with the earlier ones, has as many sheltered as its bottleneck
// allows.
fn serves_each_rank(
  district: District,
  outcome: Outcome,
  bottlenecks: Map<Rank, Bottleneck>,
) -> Bool {
  claim if result { danger_rules.puts_danger_first(district, outcome.sheltered) }

  by_place = ranks.by_place(district)
  sheltered = outcome.sheltered_by_village(district)
  in_order = ranks.in_order(by_place)
  for done, rank in in_order {
    invariant every earlier in in_order[..done] {
      danger_rules.is_best_up_to(district, outcome.sheltered, earlier.as_pair())
    }

    people = ranks.people_up_to(district, by_place, rank)
    var served = 0
    for at in 0..people.size {
      invariant served == range_list(0, at).sum(
        village => min(
          rules.sent_from(outcome.sheltered, village),
          danger_rules.people_up_to(district, village, rank.as_pair()),
        )
      )

      served += min(sheltered[at], people[at])
    }

    if served != bottlenecks[rank].limit_among(district, people) { return false }
    prove every plan: List<Group> {
      rules.headcount_among(district, plan, people)
        == danger_rules.sheltered_up_to(district, plan, rank.as_pair())
    }
  }

  true
}

fn split_into_groups(district: District, flow: Flow) -> List<Group> {
  var present = SideTable<PlaceId, List<Group>>.new()
  for village: PlaceId, place in district.places {
    present.push([Group { village, people: place.residents, legs: [] }])
  }

  var on_roads = Heap<(Int, Group)>(), plan = List<Group>()
  for (move, people) in flow.moves {
    while on_roads.peek() is some((arrival, _)) and arrival <= move.hour {
      (_, group) = on_roads.pop(arrives_sooner) else panic("the heap isn't empty")
      present[group.destination()].push(group)
    }

    for group in take_people(edit present[move.place], people) {
      match move.action {
        :enter_shelter => plan.push(group)
        :walk(leg) => {
          walking = Group { ..group, legs: group.legs + [leg] }
          on_roads.push((leg.end_hour(district), walking), arrives_sooner)
        }
      }
    }
  }

  plan
}

fn arrives_sooner(a: (Int, Group), b: (Int, Group)) -> Bool { a.0 < b.0 }

// Takes the latest to arrive, so that travelers keep moving while a village's own people wait at
// home.
fn take_people(edit present: List<Group>, people: People) -> List<Group> {
  var taken = List<Group>(), wanted = people
  while wanted > 0 {
    var group = present.pop() else panic("a flow only moves people who are there")
    if group.people > wanted {
      present.push(Group { ..group, people: group.people - wanted })
      group.people = wanted
    }

    wanted -= group.people
    taken.push(group)
  }

  taken
}
