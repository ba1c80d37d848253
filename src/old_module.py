"""The Python side of old_module.stet. It only converts values for flood_routes."""
import flood_routes


def closing_hour(forecast, floods_at_m):
    readings = [(reading.hour, reading.level_m) for reading in forecast]
    return flood_routes.closing_hour(readings, floods_at_m)


def nearest_shelter_plan(villages, shelters, roads):
    rows = [(road.name, *road.ends, road.hours, road.open_until) for road in roads]
    return flood_routes.nearest_shelter_plan(villages, shelters, rows)
