// These tests call the real Python module.

// The river rises, falls, and then rises higher.
const two_crests: List<Reading> = [
  Reading { hour: 0, level_m: 19.00 },
  Reading { hour: 6, level_m: 19.60 },
  Reading { hour: 12, level_m: 19.20 },
  Reading { hour: 24, level_m: 20.40 },
]

test "a road closes when the river first reaches it, rounded down to the hour" {
  expect OldModule.closing_hour(two_crests, 19.29) == 2
  expect OldModule.closing_hour(two_crests, 19.30) == 3
  expect OldModule.closing_hour(two_crests, 19.39) == 3
  expect OldModule.closing_hour(two_crests, 19.60) == 6
  expect OldModule.closing_hour(two_crests, 19.61) == 16
}

test "a road may be under water from the start, or never" {
  expect OldModule.closing_hour(two_crests, 18.00) == 0
  expect OldModule.closing_hour(two_crests, 19.00) == 0
  expect OldModule.closing_hour(two_crests, 20.41) is none
}

test "the widest levels and hours are still exact" {
  forecast = [
    Reading { hour: 0, level_m: Metres.units(Int.min_value()) },
    Reading { hour: 65_535, level_m: Metres.units(Int.max_value()) },
  ]

  expect OldModule.closing_hour(forecast, Metres.units(Int.max_value() - 1)) == 65_534
}
