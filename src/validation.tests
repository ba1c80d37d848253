import ./samples { fork, to_school }

fn verdict(groups: [Group]) -> Text {
  validate(fork(), groups) catch violation { return violation.message() }
  "valid"
}

test "a group may leave a road as it closes, but no later" {
  expect verdict([to_school("North", 60, 1, 4)]) == "valid"
  expect verdict([to_school("North", 60, 2, 4)])
    == "people from North are on North Lane after hour 2"
  expect verdict([to_school("North", 60, 1, 5)]) == "people from North are on Dyke after hour 6"
  expect verdict([to_school("South", 60, 8, 9)])
    == "people from South are on South Lane after hour 8"
}

test "a route has to join up, in place and in time" {
  expect verdict([to_school("North", 1, 1, 1)]) == "a route from North can't be walked"
  expect verdict([samples.group(fork(), "North", 1, [(0, "Dyke", "School")])])
    == "a route from North can't be walked"
}

test "a village can't send more people than it has" {
  expect verdict([]) == "valid"
  expect verdict([to_school("South", 40, 0, 1), to_school("South", 40, 0, 2)]) == "valid"
  expect verdict([to_school("South", 40, 0, 1), to_school("South", 41, 0, 2)])
    == "South sends 81 but has only 80"
}

test "a shelter can be filled but not overfilled, and a junction is no shelter" {
  north = [to_school("North", 50, 0, 1), to_school("North", 50, 0, 2)]
  expect verdict(north + [to_school("South", 50, 0, 3)]) == "valid"
  expect verdict(north + [to_school("South", 51, 0, 3)]) == "School is sent 151 but holds 150"
  expect verdict([samples.group(fork(), "North", 1, [(0, "North Lane", "Bazar")])])
    == "Bazar is sent 1 but holds 0"
}

test "all groups share a road's limit, whichever way they walk" {
  expect verdict([to_school("North", 30, 0, 1), to_school("South", 30, 0, 1)]) == "valid"
  expect verdict([to_school("North", 30, 0, 1), to_school("South", 31, 0, 1)])
    == "Dyke is given 61 at hour 1 but carries 60"

  detour = samples.group(fork(), "North", 60, [
    (0, "North Lane", "Bazar"),
    (1, "South Lane", "South"),
    (2, "South Lane", "Bazar"),
    (3, "Dyke", "School"),
  ])

  expect verdict([detour, to_school("South", 41, 1, 2)])
    == "South Lane is given 101 at hour 1 but carries 100"
}
