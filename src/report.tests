import ./replay
import ./samples { fork, to_school }
import ./scenario

test "roads are listed in the order that they close" {
  var district = fork()
  district.roads[0].closes_at = 7
  expect closings(district) == """
    Roads that close by hour 8
      Hour  Road
         6  Dyke
         7  North Lane

    """
}

test "a road that closes after the forecast ends isn't listed" {
  var district = fork()
  district.roads[0].closes_at = 999
  expect closings(district) == """
    Roads that close by hour 8
      Hour  Road
         6  Dyke

    """
}

test "a road is first listed by a forecast that reaches its closing hour" (seed: u64) {
  var district = samples.random_district(seed, last_hour: 12), tables = List<Text>()
  for hour in 0..=12 {
    district.last_hour = hour
    tables.push(closings(district))
  }

  for road in district.roads {
    expect tables.find_where(text => text.contains(road.name)) == road.closes_at
  }
}

test "cut-off villages that have people are listed by hour, and then in the scenario's order" {
  var district = fork()
  district.roads[1].closes_at = 1
  district.places.push(districts.Place { name: "Island", is_village: true, residents: 1_000 })
  district.places.push(districts.Place { name: "Empty", is_village: true })
  district.places.push(districts.Place { name: "Beel", is_village: true, residents: 5 })
  old_outcome = replay.run(district, [to_school("North", 100, 0, 1)])
  new_outcome = replay.run(district, [to_school("South", 50, 0, 1)])
  expect cut_off_villages(district, old_outcome, new_outcome) == """
    Villages cut off by hour 8
      Hour  Village  People  Sheltered (old)  Sheltered (new)
         0  Island    1,000                0                0
         0  Beel          5                0                0
         1  South        80                0               50
         2  North       100              100                0

    """
}

test "a replay's departures, waits, arrivals and boats are all listed" {
  outcome = replay.run(fork(), [to_school("North", 100, 0, 3), to_school("South", 70, 1, 2)])
  expect details(fork(), outcome, old_plan_boats(fork(), outcome)) == """
    Departures
      Village  Hour  People  Route
      North       0      60  North Lane to Bazar, wait until hour 3, Dyke to School
      North       0      30  North Lane to Bazar, wait until hour 4, Dyke to School
      North       0      10  North Lane to Bazar, wait until hour 4, Dyke to School, stranded
      South       1      60  South Lane to Bazar, Dyke to School
      South       1      10  South Lane to Bazar, wait until hour 4, Dyke to School, stranded

    Arrivals
      Shelter  Hour  People  From       Filled
      School      4      60  South   60 of 150
      School      5      60  North  120 of 150
      School      6      30  North  150 of 150

    Villages that need boats
      Village     People  Waiting at  Why
      North    10 of 100  School      the shelter is full
      South     10 of 80  South       not in the plan
      South     10 of 80  School      the shelter is full

    """
}

test "each step that misses the margin is marked, even for people who are stranded" {
  district = District { ..fork(), margin_hours: 1 }
  outcome = replay.run(district, [to_school("North", 100, 1, 2), to_school("South", 70, 0, 3)])
  expect departures(district, outcome) == """
    Departures
      Village  Hour  People  Route
      North       1      60  North Lane to Bazar (tight), Dyke to School
      North       1      30  North Lane to Bazar (tight), wait until hour 4, Dyke to School (tight)
      North       1      10  North Lane to Bazar (tight), wait until hour 4, Dyke to School (tight), stranded
      South       0      60  South Lane to Bazar, wait until hour 3, Dyke to School
      South       0      10  South Lane to Bazar, wait until hour 4, Dyke to School (tight), stranded

    """
}

test "only a road that's listed as closing needs a margin" {
  var district = District { ..fork(), margin_hours: 65_535 }
  closings: List<scenario.Hour?> = [8, 9, none]
  district.roads[2].closes_at = each(closings)
  mark = if district.roads[2].closes_at == 8 { " (tight)" } else { "" }
  expect route(district, to_school("South", 1, 5, 6)) == "South Lane to Bazar, Dyke to School{mark}"
}

test "a name can't send control codes to the terminal" {
  var district = fork()
  district.places[0].name = "North\u{1b}[2J"
  text = old_plan(district, :broken_route(district.places[0].name), replay.run(district, []))
  expect not text.has(0x1b)
}
