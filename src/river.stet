// Checks a closing hour against the forecast, since nothing is proved about the Python that gave
// it.
import ./scenario { Hour, Metres, Reading }
import ./scenario_rules { Instant }

// Whether a road that floods at this level is above the river until this hour.
pub fn stays_below(forecast: [Reading], level: Metres, hour: Hour) -> Bool {
  claim result == scenario_rules.river_stays_below(forecast, level, hour)

  for at in 1..forecast.size {
    if not line_stays_below(forecast[at - 1], forecast[at], level, hour) { return false }
  }

  true
}

// A straight line is highest at one of its ends, so only those need a look.
fn line_stays_below(from: Reading, to: Reading, level: Metres, hour: Hour) -> Bool {
  require from.hour < to.hour
  claim result == scenario_rules.line_stays_below(from, to, level, hour)

  if hour <= from.hour { return true }

  headroom = i128(level.units) - from.level_m.units
  rise = i128(to.level_m.units) - from.level_m.units
  span = to.hour - from.hour

  // If the road goes under, it's at one of these two instants.
  spec start = Instant { ticks: from.hour, ticks_per_hour: 1 }
  spec crossing = Instant { ticks: from.hour * rise + headroom * span, ticks_per_hour: rise }
  prove if headroom <= 0 { scenario_rules.line_reaches(from, to, level, start) }
  prove if 0 < headroom <= rise { scenario_rules.line_reaches(from, to, level, crossing) }

  if headroom <= 0 { return false }
  if hour > to.hour { rise < headroom } else { rise * (hour - from.hour) <= headroom * span }
}
