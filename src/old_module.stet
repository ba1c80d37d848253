// Calls the planners' older Python module, legacy/flood_routes.py. old_module.py answers the port.
import glue
import ./scenario { Hour, Metres, Reading, Scenario }

pub port OldModule {
  // Returns none if the river stays below this level for the whole forecast.
  closing_hour(forecast: [Reading], floods_at_m: Metres) readonly -> Hour? fails glue.LibraryError
}

// Returns the hour at which each road closes, in the scenario's order.
pub fn closing_hours(given: Scenario) -> List<Hour?> {
  given.roads.map(road => OldModule.closing_hour(given.forecast, road.floods_at_m))
}
