import ./samples { add_road, fork }

// The hours are for North, South, the school and the bazar.
test "a place is cut off when its last chain of roads loses one, however long that chain is" {
  var district = fork()
  expect hours(district) == [2, 6, none, 6]

  add_road(edit district, "Bund", ("South", "North"), 500, 1, closes_at: 4)
  expect hours(district) == [4, 6, none, 6]
}

test "a road that closes at the forecast's last hour cuts places off, and a later one doesn't" {
  var district = fork()
  district.roads[2].closes_at = 8
  expect hours(district) == [2, 8, none, 8]

  district.roads[2].closes_at = 9
  expect hours(district) == [2, none, none, none]
}

test "a road that carries nobody joins nothing" {
  var district = fork()
  district.roads[2].people_per_hour = 0
  expect hours(district) == [0, 0, none, 0]
}

test "a shelter of capacity 0 is no shelter, but a chain may lead through it" {
  var district = fork()
  district.places[2].capacity = 0
  expect hours(district) == [0, 0, 0, 0]

  district.places.push(districts.Place { name: "College", capacity: 1 })
  add_road(edit district, "Bund", ("School", "College"), 1, 1)
  expect hours(district) == [2, 6, none, 6, none]
}
