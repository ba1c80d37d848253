import ./planner { best_outcome }
import ./samples { add_road, fork, queue_district }

test "no route comes back to a place that it has left" (seed: u64) {
  for district in samples.each_kind_with_margin(seed) + [queue_district(seed)] {
    for group in best_outcome(district).sheltered {
      visited = [group.village] + group.legs.map(leg => leg.to)
      expect Set.of(visited).size == visited.size
    }
  }
}

test "detours that repeat or lead home are all dropped, and like journeys are joined" {
  var district = fork()
  add_road(edit district, "Path", ("North", "South"), 1, 100)
  wandering = samples.group(district, "North", 5, [
    (0, "North Lane", "Bazar"),
    (1, "South Lane", "South"),
    (2, "Path", "North"),
    (3, "North Lane", "Bazar"),
    (4, "South Lane", "South"),
    (5, "South Lane", "Bazar"),
    (6, "South Lane", "South"),
    (7, "South Lane", "Bazar"),
    (8, "Dyke", "School"),
  ])

  plan = [wandering, samples.to_school("North", 7, 3, 8)]
  expect without_detours(plan) == [samples.to_school("North", 12, 3, 8)]
}
