// Whom the new plan shelters when it can't shelter everyone.
import ./districts { Place }
import ./planner { best_outcome }
import ./samples { add_road, fork }

test "an earlier rank outweighs the longest walk" {
  var district = District { ..fork(), roads: [], last_hour: 65_535 }
  samples.place_named(edit district, "South").vulnerable = 1
  samples.place_named(edit district, "School").capacity = 1
  add_road(edit district, "Lane", ("North", "School"), 1, 10)
  add_road(edit district, "Highway", ("South", "School"), 65_535, 10)
  expect best_outcome(district).sheltered
    == [samples.group(district, "South", 1, [(0, "Highway", "School")])]
}

test "the largest population is ranked too, when there's one place too few" {
  most = 4_294_967_295
  places: List<Place> = [
    Place { name: "A", is_village: true, residents: most - 1, vulnerable: most - 2 },
    Place { name: "B", is_village: true, residents: 1 },
    Place { name: "School", capacity: most - 1 },
  ]
  var district = District { places, roads: [], last_hour: 3 }
  add_road(edit district, "Lane", ("A", "School"), 1, most)
  add_road(edit district, "Path", ("B", "A"), 1, most, closes_at: 1)
  expect best_outcome(district).sheltered_by_village(district) == [most - 2, 1, 0]
}
