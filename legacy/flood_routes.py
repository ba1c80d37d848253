"""The planners' older module. It works on plain Python values, and knows nothing of the command."""
import heapq
from collections import defaultdict


def closing_hour(forecast, flood_level):
    """Returns the hour at which the river first reaches flood_level, or None if it never does.

    The forecast is a list of (hour, level) in order of time, and the river is taken to move in a
    straight line between readings. The hour is rounded down, so a road never closes too late.
    """
    first_hour, first_level = forecast[0]
    if first_level >= flood_level:
        return first_hour

    for (start, low), (end, high) in zip(forecast, forecast[1:]):
        if high >= flood_level:
            return start + int((flood_level - low) * (end - start) // (high - low))
    return None


def nearest_shelter_plan(villages, shelters, roads):
    """Sends each whole village, at hour 0, to the nearest shelter that it can reach on dry roads.

    Each road is (name, one end, other end, hours to walk it, closing hour). Returns a dict from each
    village to the names of the roads that it takes, and leaves out a village that has no way out.
    It takes no notice of how many people a road carries or a shelter holds.
    """
    exits = defaultdict(list)
    for name, one_end, other_end, hours, closes in roads:
        exits[one_end].append((name, other_end, hours, closes))
        exits[other_end].append((name, one_end, hours, closes))

    shelters = set(shelters)
    routes = {village: _route_to_nearest(village, shelters, exits) for village in villages}
    return {village: route for village, route in routes.items() if route is not None}


def _route_to_nearest(village, shelters, exits):
    """Dijkstra's search. A tie goes to the shelter whose name sorts first."""
    queue, visited = [(0, village, [])], set()
    while queue:
        hour, place, route = heapq.heappop(queue)
        if place in shelters:
            return route
        if place in visited:
            continue

        visited.add(place)
        for name, to, hours, closes in exits[place]:
            if to not in visited and hour + hours <= closes:
                heapq.heappush(queue, (hour + hours, to, route + [name]))
    return None
