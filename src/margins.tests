// How the new plan keeps the margin, and when it misses it.
import ./best_plan_model
import ./districts { District, Place }
import ./planner { best_outcome, cheapest_plan }
import ./samples { add_road, fork }

test "a margin costs no rank a place, and is kept whenever that allows" (seed: u64) {
  for district in samples.each_kind_with_margin(seed) {
    sheltered = best_outcome(district).sheltered
    score = best_plan_model.score(district, sheltered)
    without_margin = best_outcome(District { ..district, margin_hours: 0 }).sheltered
    expect score.sheltered_by_rank
      == best_plan_model.score(district, without_margin).sheltered_by_rank

    within_margin = best_plan_model.best_score(district, may_be_tight: false)
    if within_margin.sheltered_by_rank == score.sheltered_by_rank {
      expect sheltered.all(group => not group.legs.any(leg => leg.is_tight(district)))
      expect best_plan_model.score(district, cheapest_plan(district)) == within_margin
    }
  }
}

test "a wider margin never gives a riskier plan" (seed: u64) {
  for district in samples.each_kind_with_margin(seed) {
    narrow = min(district.margin_hours, district.last_hour + 1)
    steps = best_plan_model.steps_by_hours_in_hand(district, best_outcome(district).sheltered)
    for margin_hours in [district.margin_hours + 1, district.margin_hours + 3, 65_535] {
      wider = best_outcome(District { ..district, margin_hours }).sheltered
      expect best_plan_model.steps_by_hours_in_hand(district, wider)[..narrow] == steps[..narrow]
    }
  }
}

test "only those who would otherwise need a boat miss the margin" {
  var district = District { ..fork(), roads: [], margin_hours: 1 }
  add_road(edit district, "Lane", ("North", "School"), 1, 40, closes_at: 2)
  add_road(edit district, "Dyke", ("North", "School"), 8, 50)
  expect best_outcome(district).sheltered == [
    samples.group(district, "North", 40, [(0, "Lane", "School")]),
    samples.group(district, "North", 10, [(1, "Lane", "School")]),
    samples.group(district, "North", 50, [(0, "Dyke", "School")]),
  ]
}

test "the last places go to an earlier rank on a tight step, not to a later one on a dry road" {
  var district = District { ..fork(), roads: [], margin_hours: each(1, 65_535) }
  samples.place_named(edit district, "School").capacity = 80
  add_road(edit district, "Lane", ("North", "School"), 1, 100, closes_at: 1)
  add_road(edit district, "Dyke", ("South", "School"), 1, 100)
  expect best_outcome(district).sheltered
    == [samples.group(district, "North", 80, [(0, "Lane", "School")])]
}

test "one tight step outweighs the longest walk" {
  var district = District { ..fork(), roads: [], last_hour: 65_535, margin_hours: 1 }
  add_road(edit district, "Lane", ("North", "School"), 1, 100, closes_at: 1)
  add_road(edit district, "Highway", ("North", "School"), 65_535, 100)
  expect best_outcome(district).sheltered
    == [samples.group(district, "North", 100, [(0, "Highway", "School")])]
}

test "the largest population can share a safe road and a tight one in the middle of its way" {
  (most, half) = (4_294_967_295, 2_147_483_648)
  places: List<Place> = [
    Place { name: "A", is_village: true, residents: most },
    Place { name: "B" },
    Place { name: "C" },
    Place { name: "School", capacity: most },
  ]
  var district = District { places, roads: [], last_hour: 3, margin_hours: 1 }
  for name in ["North", "South"] {
    add_road(edit district, "{name} Lane", ("A", "B"), 1, half)
    add_road(edit district, "{name} Path", ("C", "School"), 1, half)
  }

  add_road(edit district, "Dyke", ("B", "C"), 1, half)
  add_road(edit district, "Ford", ("B", "C"), 1, most, closes_at: 2)
  sheltered = best_outcome(district).sheltered
  expect sheltered.sum(group => group.people) == most
  expect sheltered.filter(group => group.legs[1].is_tight(district)).sum(group => group.people)
    == most - half
}
