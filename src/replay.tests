import ./samples { fork, road_id, to_school }

fn at_home(village: Str, people: People, obstacle: Obstacle) -> Stranded {
  Stranded { group: samples.group(fork(), village, people, []), obstacle }
}

fn at_closed_dyke(village: Str, people: People, lane_hour: Size) -> Stranded {
  group = samples.group(fork(), village, people, [(lane_hour, "{village} Lane", "Bazar")])
  Stranded { group, obstacle: :road_closed(road_id(fork(), "Dyke")) }
}

test "a valid plan happens as it's written, and whoever it leaves out needs a boat" {
  plan = [to_school("North", 60, 0, 1), to_school("North", 40, 1, 4)]
  expect run(fork(), plan)
    == Outcome { sheltered: plan, stranded: [at_home("South", 80, :not_sent)] }
}

test "people queue for a road, and the last to reach a full shelter need a boat" {
  outcome = run(fork(), [to_school("North", 100, 0, 1), to_school("South", 80, 0, 1)])
  expect outcome.sheltered == [
    to_school("North", 60, 0, 1),
    to_school("North", 40, 0, 2),
    to_school("South", 20, 0, 2),
    to_school("South", 30, 0, 3),
  ]

  expect outcome.stranded
    == [Stranded { group: to_school("South", 30, 0, 3), obstacle: :shelter_full }]
}

test "the first to join a queue go first, and its tail is stranded when the road closes" {
  outcome = run(fork(), [to_school("North", 100, 1, 3), to_school("South", 80, 0, 3)])
  expect outcome.sheltered
    == [to_school("South", 60, 0, 3), to_school("North", 40, 1, 4), to_school("South", 20, 0, 4)]
  expect outcome.stranded == [at_closed_dyke("North", 60, 1)]
}

test "nobody sets out on a road that would close under them" {
  outcome = run(fork(), [to_school("North", 100, 2, 3), to_school("South", 80, 0, 5)])
  expect outcome.sheltered.is_empty()
  expect outcome.stranded == [
    at_home("North", 100, :road_closed(road_id(fork(), "North Lane"))),
    at_closed_dyke("South", 80, 0),
  ]
}
