// What a scenario means. Only claims use these definitions, and they share no code with the
// program.
import ./scenario { Hour, Metres, Reading, Scenario }

// A time that needn't be a whole hour. It is `ticks / ticks_per_hour` hours into the forecast.
pub spec data Instant { ticks: Int, ticks_per_hour: Int }

// At this instant, the straight line between two readings is at this level or above it.
pub spec fn line_reaches(from: Reading, to: Reading, level: Metres, instant: Instant) -> Bool {
  since = instant.ticks - from.hour * instant.ticks_per_hour
  until = to.hour * instant.ticks_per_hour - instant.ticks
  since >= 0
    and until >= 0
    and from.level_m.units * until + to.level_m.units * since >= level.units * (since + until)
}

pub spec fn line_stays_below(from: Reading, to: Reading, level: Metres, hour: Int) -> Bool {
  every instant: Instant {
    if instant.ticks_per_hour > 0 and instant.ticks < hour * instant.ticks_per_hour {
      not line_reaches(from, to, level, instant)
    }
  }
}

// The river is below this level at every instant before this hour.
pub spec fn river_stays_below(forecast: [Reading], level: Metres, hour: Int) -> Bool {
  every at in 1..forecast.size {
    line_stays_below(forecast[at - 1], forecast[at], level, hour)
  }
}

pub spec fn last_hour(given: Scenario) -> Int { given.forecast.last()?.hour else 0 }

// Each road is above the river until its closing hour, or if it has none, until the forecast ends.
pub spec fn closes_in_time(given: Scenario, closings: [Hour?]) -> Bool {
  closings.size == given.roads.size and every at, road in given.roads {
    river_stays_below(given.forecast, road.floods_at_m, closings[at] else last_hour(given))
  }
}
