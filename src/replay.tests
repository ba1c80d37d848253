import ./samples { fork, place_id, road_id, to_school }

fn stranded(village: Str, people: People, place: Str, obstacle: Obstacle) -> Stranded {
  Stranded { village: place_id(fork(), village), people, place: place_id(fork(), place), obstacle }
}

test "a valid plan happens as it's written, and whoever it leaves out needs a boat" {
  plan = [to_school("North", 60, 0, 1), to_school("North", 40, 1, 4)]
  expect run(fork(), plan)
    == Outcome { sheltered: plan, stranded: [stranded("South", 80, "South", :not_sent)] }
}

test "people queue for a road, and the last to reach a full shelter need a boat" {
  outcome = run(fork(), [to_school("North", 100, 0, 1), to_school("South", 80, 0, 1)])
  expect outcome.sheltered == [
    to_school("North", 60, 0, 1),
    to_school("North", 40, 0, 2),
    to_school("South", 20, 0, 2),
    to_school("South", 30, 0, 3),
  ]

  expect outcome.stranded == [stranded("South", 30, "School", :shelter_full)]
}

test "the first to join a queue go first, and its tail is stranded when the road closes" {
  outcome = run(fork(), [to_school("North", 100, 1, 3), to_school("South", 80, 0, 3)])
  expect outcome.sheltered
    == [to_school("South", 60, 0, 3), to_school("North", 40, 1, 4), to_school("South", 20, 0, 4)]
  expect outcome.stranded == [stranded("North", 60, "Bazar", :road_closed(road_id(fork(), "Dyke")))]
}

test "nobody sets out on a road that would close under them" {
  outcome = run(fork(), [to_school("North", 100, 2, 3), to_school("South", 80, 0, 5)])
  expect outcome.sheltered.is_empty()
  expect outcome.stranded == [
    stranded("North", 100, "North", :road_closed(road_id(fork(), "North Lane"))),
    stranded("South", 80, "Bazar", :road_closed(road_id(fork(), "Dyke"))),
  ]
}
