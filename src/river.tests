// The river peaks at hour 4, and then falls back.
const crest: List<Reading> = [
  Reading { hour: 0, level_m: 19.00 },
  Reading { hour: 4, level_m: 19.40 },
  Reading { hour: 5, level_m: 19.00 },
]

test stays_below {
  crest, 19.00, 0 => true
  crest, 19.00, 1 => false
  crest, 19.29, 2 => true
  crest, 19.29, 3 => false
  crest, 19.30, 3 => true
  crest, 19.40, 4 => true
  crest, 19.40, 5 => false
  crest, 19.41, 5 => true
}

test "a last reading that just reaches the road counts against any later hour" {
  expect not stays_below(crest[..2], 19.40, 5)
}

test "the widest levels and hours don't overflow" {
  forecast = [
    Reading { hour: 0, level_m: Metres.units(Int.min_value()) },
    Reading { hour: 65_535, level_m: Metres.units(Int.max_value()) },
  ]

  expect stays_below(forecast, Metres.units(Int.max_value()), 65_535)
  expect not stays_below(forecast, Metres.units(Int.max_value() - 1), 65_535)
}
