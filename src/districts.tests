const lane: Str = embed "../examples/one-lane.json"

test "a district keeps the scenario's numbers, and links its roads to its places" {
  district = District(scenario.parse(lane), [2])
  expect district.places == [
    Place { name: "Char", is_village: true, residents: 250 },
    Place { name: "School", capacity: 400 },
  ]

  ends = (PlaceId.at(district.places, 0), PlaceId.at(district.places, 1))
  expect district.roads
    == [Road { name: "Lane", ends, hours: 1, people_per_hour: 100, closes_at: 2 }]
  expect district.open_until(district.roads[0]) == 2
}

test "a dry road is open until the forecast ends" {
  district = District(scenario.parse(lane), [none])
  expect district.open_until(district.roads[0]) == 6
}
